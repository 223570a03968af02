// What a patched cell's report says.
import server/scenarios
import ./tool { expect_transcript }

with scenarios

test "an attempt that opens a cell ends with a quality report" {
  expect_transcript("--trouble ideal --seed 5", [
    "the cell is open",
    "Patched in 40.00 s. Quality: good",
  ])
}

test "a report keeps its numbers, even when noise has put one far from the truth" {
  expect_transcript("--trouble leaky-cell --seed 42354174", ["cell capacitance  27.3 pF"])
}

// The seal.

test "a cell that opens at the first burst is reported with the seal that it had by then" {
  expect_transcript("--trouble ideal --seed 1", ["sealed at 1.17 GΩ", "seal              1.43 GΩ"])
}

test "clipped and unreadable pulses don't move the reported seal" {
  expect_transcript("--trouble sparks --seed 23", [
    "seal              2.70 GΩ",
    "12 clipped, 9 unreadable",
  ])
}

test "sparks leave the reported seal close to what it is without them" {
  // Without sparks, this seed reports 4.13 GΩ.
  expect_transcript("--trouble sparks --seed 5", ["seal              4.15 GΩ"])
}

test "a leaky cell's seal is reported without the cell's own leak" {
  expect_transcript("--trouble leaky-cell --seed 3", [
    "seal              3.72 GΩ",
    "input resistance  51.6 MΩ",
  ])
}

test "each attempt reports its own seal" {
  expect_transcript("-n 4 --seed 2", ["seal              3.71 GΩ", "seal              4.25 GΩ"])
}

// The noise.

test "a low access needs the wide range, and the noise says so" {
  expect_transcript("--trouble ideal --seed 136279", [
    "8.54 MΩ",
    "6.6 pA RMS, on the amplifier's wide range",
  ])
}

test "a large leak needs the wide range, and the noise says so" {
  expect_transcript("--trouble leaky-cell --seed 231", [
    "-894 pA",
    "6.2 pA RMS, on the amplifier's wide range",
  ])
}

test "a few sparks don't put a report's noise on the wide range" {
  expect_transcript("--trouble sparks --seed 2944", ["1.6 pA RMS\n", "19 clipped"])
}

// The grades.

test "an access that's printed as 25.0 MΩ is good" {
  expect_transcript("--trouble ideal --seed 1628", ["Quality: good", "25.0 MΩ (good)"])
}

test "an access that's printed as 25.1 MΩ is fair" {
  expect_transcript("--trouble ideal --seed 1525", ["Quality: fair", "25.1 MΩ (fair)"])
}
