// Which options are accepted, and which are refused.
import server/scenarios { CommandResult }
import ./tool { autopatch }

with scenarios

test "a wrong option moves nothing" {
  message = "autopatch: --start-depth is beyond --depth-limit (see --help)\n"
  expect autopatch("--depth-limit 50") == CommandResult { exit_code: 2, stderr: message }
  for arguments in ["-n 0", "--depth-limit 20001", "--start-depth -1", "--trouble gremlins"] {
    result = autopatch(arguments)
    expect result.exit_code == 2 and result.stdout == ""
  }
}

test "a hold lasts from 1 to 3600 s" {
  for seconds in ["0", "-1", "3601", "1.5"] {
    result = autopatch("--hold {seconds}")
    expect result.exit_code == 2 and result.stdout == "" and result.stderr.contains("--hold")
  }

  for seconds in [1, 3600] {
    result = autopatch("--trouble broken-tip --hold {seconds}")
    expect result.exit_code == 1
    expect result.stdout.ends_with("unreadable\n\nPatched 0 of 1. Usable for the whole hold: 0.\n")
  }
}

test "--deeper-by takes an integer from 0 to 20000, and --help lists it" {
  for microns in ["20001", "-1", "1.5", "deep"] {
    result = autopatch("--deeper-by {microns}")
    expect result.exit_code == 2 and result.stdout == "" and result.stderr.contains("--deeper-by")
  }

  // A single attempt never takes the step.
  expect autopatch("--deeper-by 20000") == autopatch("")
  expect autopatch("--help").stdout.contains("  --deeper-by MICRONS ")
}

test "a run that would start an attempt beyond the depth limit moves nothing" {
  arguments = each(
    "-n 6 --deeper-by 50",
    "-n 3 --deeper-by 100 --depth-limit 299",
    "-n 4 --deeper-by 100 --csv",
    "-n 2 --start-depth 1 --deeper-by 20000 --depth-limit 20000",
    "-n {Int.max_value()} --deeper-by 20000",
    "-n {(1 << 50) + 1} --deeper-by {1 << 14}",  // In 64 bits, these steps would add up to 0.
  )
  message =
    "autopatch: --deeper-by would start the last attempt beyond --depth-limit (see --help)\n"
  expect autopatch(arguments) == CommandResult { exit_code: 2, stderr: message }
}
