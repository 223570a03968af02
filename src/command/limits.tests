// The examples in README.md's "Limits" still show what it says that they do.
import server/scenarios
import ./tool { autopatch }

with scenarios

test "each rare case that README.md gives a seed for happens with that seed" {
  (arguments, phrase) = each(
    ("--trouble ideal --seed 64865185", "input resistance  332 MΩ"),
    ("--trouble broken-tip --seed 3182583", "after 1.00 s: the amplifier kept clipping."),
    ("--trouble sparks --seed 230533", "the membrane wouldn't open."),
  )
  expect autopatch(arguments).stdout.contains(phrase)
}
