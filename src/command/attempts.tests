// How an abandoned attempt ends, and how one attempt follows another.
import server/scenarios
import ./tool { autopatch, expect_transcript }

with scenarios

test "an abandoned attempt ends with its reason" {
  expect_transcript(
    "--trouble static-storm",
    ["Abandoned after 3.28 s: the amplifier kept clipping."],
    exit_code: 1,
  )
}

test "a seal that tears gets no report" {
  expect_transcript(
    "--trouble fragile-seal --seed 4",
    ["sealed at 1.40 GΩ", "the seal was lost."],
    exit_code: 1,
  )
}

test "a seal that never forms gets suction up to 60 mbar, and is given up after 60 s" {
  expect_transcript(
    "--trouble dirty-tip --seed 5",
    ["21.60 s  contact", "sucking at -60 mbar", "after 81.60 s: no gigaseal formed."],
    exit_code: 1,
  )
}

test "a membrane that holds through the strongest burst is given up" {
  expect_transcript(
    "--trouble tough-membrane --seed 5",
    ["burst of suction at -340 mbar", "the membrane wouldn't open."],
    exit_code: 1,
  )
}

test "attempts differ, and one patched cell among them is a success" {
  result = autopatch("-n 4 --seed 2")
  pipettes = result.stdout.lines().filter(line => line.contains(" s  pipette is "))
  expect pipettes.size > 1 and Set.of(pipettes).size == pipettes.size
  expect result.stdout.contains("Abandoned after") and result.stdout.contains("Patched in")
  expect result.exit_code == 0
}

test "each attempt has a site of its own" {
  output = autopatch("--trouble broken-tip -n 22").stdout
  expect output.contains("Attempt 2, at x = 50 µm, y = 0 µm")
  expect output.contains("Attempt 22, at x = 50 µm, y = 50 µm")
  expect output.ends_with("Patched 0 of 22.\n")
}
