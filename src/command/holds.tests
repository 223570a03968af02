// What --hold does, and what it prints.
import server/scenarios { CommandResult }
import ./tool { autopatch, expect_transcript, transcript_of }

with scenarios

test "a steady cell is usable for its whole hold" {
  expect_transcript("--trouble ideal --seed 1 --hold 60", [
    "Held for 60 s, with 60 s usable.",
    "Usable for the whole hold: 1.",
  ])
}

test "only patched cells are held" {
  expect_transcript("-n 4 --seed 2 --hold 10", [
    "Held for 10 s",
    "Attempt 4",
    "Held for 10 s",
    "Usable for the whole hold: 2.",
  ])
}

test "a run that patches no cell says that none was usable" {
  unheld = transcript_of("--trouble static-storm")
  stdout = unheld.replace("Patched 0 of 1.", "Patched 0 of 1. Usable for the whole hold: 0.")
  expect autopatch("--trouble static-storm --hold 5") == CommandResult { exit_code: 1, stdout }
}

test "the troubles of an open cell are ideal until long after its report" {
  trouble = each("resealing-cell", "drifting-cell", "dying-cell")
  expect autopatch("--trouble {trouble} --csv") == autopatch("--trouble ideal --csv")
}

test "--csv and --timing cover a hold's pulses" {
  result = autopatch("--trouble ideal --hold 2 --csv --timing")
  rows = result.stdout.lines()
  expect result.stdout.starts_with(autopatch("--trouble ideal --csv").stdout)
  expect rows.size == 1 + 766 + 50 and result.stdout.count(",hold,144,0,-70000,") == 50
  expect rows[767].starts_with("1,30680,hold,") and rows[816].starts_with("1,32640,hold,")
  story = autopatch("--trouble ideal --hold 2").stdout
  expect result.stderr.starts_with("{story}816 pulses took ")
}

// The words for its seconds.

test "a cell that closes is opened again, each time" {
  expect_transcript("--trouble resealing-cell --seed 4 --hold 60", [
    "18 to 25 s        closed, suction to -180 mbar",
    "44 to 51 s        closed, suction to -180 mbar",
    "51 to 60 s        usable",
  ])
}

test "a second with six pulses beyond 300 pA is leaky" {
  expect_transcript("--trouble leaky-cell --seed 947 --hold 30", ["7 to 8 s          leaky"])
}

test "a few sparks don't spoil a second" {
  expect_transcript("--trouble sparks --seed 4 --hold 30", ["Held for 30 s, with 30 s usable."])
}

test "one unclear second keeps a cell from being usable for its whole hold" {
  expect_transcript("--trouble sparks --seed 393 --hold 120", [
    "98 to 99 s        unclear",
    "Usable for the whole hold: 0.",
  ])
}

test "a cell on the wide range is held like any other" {
  expect_transcript("--trouble drifting-cell --seed 6800 --hold 60", [
    "on the amplifier's wide range",
    "25 to 45 s        drifted",
  ])
}

// Letting go.

test "a cell whose access drifts is let go" {
  expect_transcript("--trouble drifting-cell --seed 108 --hold 60", [
    "Let go after 45 s",
    "25 to 45 s        drifted",
  ])
}

test "a leaky cell has no usable second, and still counts as patched" {
  expect_transcript("--trouble leaky-cell --seed 3 --hold 60", [
    "Let go after 20 s, with 0 s usable.",
    "Patched 1 of 1.",
  ])
}

test "a cell that has been lost for 20 s as its hold ends was held to the end" {
  expect_transcript("--trouble dying-cell --seed 1 --hold 38", [
    "Held for 38 s",
    "18 to 38 s        lost",
  ])
}

test "a cell that has been lost for 20 s with a second still to go is let go" {
  held_to_the_end = transcript_of("--trouble dying-cell --seed 1 --hold 38")
  stdout = held_to_the_end.replace("Held for 38 s", "Let go after 38 s")
  expect autopatch("--trouble dying-cell --seed 1 --hold 39") == CommandResult { stdout }
}
