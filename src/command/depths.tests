// Where each attempt starts its hunt, and how deep it may go.
import server/scenarios { CommandResult }
import /src/simulator/preparation { Trouble }
import ./tool { autopatch, expect_transcript }

with scenarios

test "the depth options reach the attempt" {
  output = autopatch("--trouble no-cell --start-depth 8 --depth-limit 10").stdout
  expect output.contains("hunting from 8 µm")
  expect output.contains("Abandoned after 3.96 s: no cell was found within the depth limit.")
}

test "each attempt starts deeper than the last one started, wherever that found its cell" {
  expect_transcript("-n 4 --start-depth 40 --deeper-by 60 --trouble ideal --seed 5", [
    "hunting from 40 µm",
    "hunting from 100 µm",
    "contact at 279 µm",
    "hunting from 160 µm",
    "hunting from 220 µm",
  ])
}

test "an attempt that's abandoned in the bath still counts towards the depth" {
  expect_transcript("-n 3 --deeper-by 35 --seed 114", [
    "from 100 µm",
    "blocked before it left the bath",
    "from 170 µm",
  ])
}

test "the starts can be far apart, and begin at the surface" {
  expect_transcript(
    "-n 3 --start-depth 0 --deeper-by 1501 --depth-limit 5000 --trouble ideal --seed 2",
    ["from 0 µm", "from 1501 µm", "from 3002 µm"],
  )
}

test "with --deeper-by 0, every attempt starts at the same depth" {
  expect_transcript("-n 2 --deeper-by 0 --seed 7", ["from 100 µm", "from 100 µm"])
}

test "a deeper start leaves the depth limit where it was" {
  expect_transcript(
    "-n 2 --deeper-by 75 --trouble no-cell",
    ["from 100 µm", "after 44.48 s: no cell", "from 175 µm", "after 30.24 s: no cell"],
    exit_code: 1,
  )
}

test "the last attempt may start at the depth limit" {
  expect_transcript(
    "-n 3 --deeper-by 100 --trouble no-cell",
    ["hunting from 300 µm", "Patched 0 of 3."],
    exit_code: 1,
  )
}

test "a cell that's found from a deeper start is held like any other" {
  expect_transcript("-n 2 --deeper-by 50 --trouble resealing-cell --seed 4 --hold 30", [
    "from 150 µm",
    "Held for 30 s, with 25 s usable.",
  ])
}

// The depths are small, to keep the descents and the hunts short.
data Series {
  seed: Int,
  trouble: Trouble?,
  start_depth: Int where 0 <= it <= 60,
  deeper_by: Int where 0 <= it <= 60,
  attempts: Int where 2 <= it <= 3,
}

fn Series.run(self, attempts: Int, depths: Str) -> CommandResult {
  trouble = @trouble.map(named => " --trouble {named.name.replace("_", "-")}") else ""
  autopatch("-n {attempts} --seed {@seed} {depths} --depth-limit 180 --hold 2 --csv{trouble}")
}

// Returns an attempt's rows of the CSV, and its story, report and hold.
fn printed_for(number: Int, result: CommandResult) -> (List<Text>, Text) {
  rows = result.stdout.lines().filter(row => row.starts_with("{number},"))
  (rows.map(row => "{row}"), result.stderr.split_text("\n\n")[number - 1])
}

test "an attempt is the same as in a run that was given its depth as --start-depth" (
  series: Series,
) {
  depths = "--start-depth {series.start_depth} --deeper-by {series.deeper_by}"
  deepening = series.run(series.attempts, depths)
  var depth: Int = series.start_depth
  for number in 1..=series.attempts {
    level = series.run(number, "--start-depth {depth}")
    expect printed_for(number, deepening) == printed_for(number, level)
    depth += series.deeper_by
  }
}
