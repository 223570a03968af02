// What --csv and --timing print, and on which stream.
import server/scenarios
import /src/pulse_log
import ./tool { autopatch, transcript_of }

with scenarios

test "--csv prints a row for each pulse, and moves the story to standard error" {
  result = autopatch("--trouble static-storm --csv")
  rows = result.stdout.lines()
  expect rows.size == 1 + 82 and rows[0] == pulse_log.header
  expect rows[82] == "1,3280,descent,0,800,0,wide,clipped,,,,"
  expect result.stderr == autopatch("--trouble static-storm").stdout
}

test "the story and --timing count the same pulses as --csv prints" {
  result = autopatch("--trouble sparks --csv --timing")
  taken = result.stdout.lines().size - 1
  clipped = result.stdout.count(",clipped,")
  unreadable = result.stdout.count(",unreadable,")
  expect clipped > 0 and unreadable > 0
  expect result.stderr.contains(" {taken} taken, {clipped} clipped, {unreadable} unreadable\n")
  expect result.stderr.contains("\n{taken} pulses took ")
}

test "the rows of an attempt that's abandoned in the bath show the cancellation settling" {
  result = autopatch("--trouble broken-tip --csv")
  expect result.exit_code == 1 and result.stdout == transcript_of("--trouble broken-tip --csv")
  expect result.stderr.contains("the tip is broken")
}
