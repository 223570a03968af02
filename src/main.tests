// These tests run the real main on a simulated machine.
import system { Env, FakeEnv, FakeStdout }
import server/scenarios { CommandResult, run_command }

fn with_tool(scene: fn()) { scenarios.run(main, autostart: false, scene) }

test "a seal that tears gets no report" with scenarios {
  expected = """
    Attempt 1, at x = 0 µm, y = 0 µm
        1.28 s  pipette is 6.10 MΩ, with 6.9 pF cancelled
        4.28 s  hunting from 100 µm, with a baseline of 6.10 MΩ
       15.08 s  contact at 149 µm, where it rose to 6.84 MΩ
       17.08 s  seal stalled at 7.30 MΩ, so sucking at -10 mbar
       24.88 s  sealed at 1.40 GΩ
       25.36 s  trimmed the pipette's cancellation to 7.1 pF
       25.40 s  burst of suction at -100 mbar
       27.40 s  burst of suction at -140 mbar
       29.40 s  burst of suction at -180 mbar
      Abandoned after 30.56 s: the seal was lost.
        test pulses       764 taken, 1 clipped, 0 unreadable

    Patched 0 of 1.

    """
  with_tool(() => {
    expect run_command("--trouble fragile-seal --seed 4")
      == CommandResult { exit_code: 1, stdout: expected }
  })
}

test "an abandoned attempt ends with its reason" with scenarios {
  expected = """
    Attempt 1, at x = 0 µm, y = 0 µm
        1.28 s  pipette is 7.14 MΩ, with 7.2 pF cancelled
      Abandoned after 3.28 s: the amplifier kept clipping.
        test pulses       82 taken, 25 clipped, 0 unreadable

    Patched 0 of 1.

    """
  with_tool(() => {
    expect run_command("--trouble static-storm") == CommandResult { exit_code: 1, stdout: expected }
  })
}

test "each attempt has a site of its own" with scenarios {
  with_tool(() => {
    output = run_command("--trouble broken-tip -n 22").stdout
    expect output.contains("Attempt 2, at x = 50 µm, y = 0 µm")
    expect output.contains("Attempt 22, at x = 50 µm, y = 50 µm")
    expect output.ends_with("Patched 0 of 22.\n")
  })
}

test "the sites start again after 400 attempts, and the depths stay as they were" {
  options = Options {
    attempts: 1_000_022,
    start_depth: 8,
    depth_limit: 10,
    trouble: none,
    hold: none,
    csv: false,
    timing: false,
  }

  (number, x, y) = each((1, 0, 0), (400, 950, 950), (401, 0, 0), (1_000_022, 50, 50))
  expect plan_for(number, options) == Plan { site: Site { x, y }, start_depth: 8, depth_limit: 10 }
}

test "--csv prints a row for each pulse, and moves the story to standard error" with scenarios {
  with_tool(() => {
    result = run_command("--trouble static-storm --csv")
    rows = result.stdout.lines()
    expect rows.size == 1 + 82 and rows[0] == pulse_log.header
    expect rows[82] == "1,3280,descent,0,800,0,wide,clipped,,,,"
    expect result.stderr == run_command("--trouble static-storm").stdout
  })
}

test "attempts differ, and one patched cell among them is a success" with scenarios {
  with_tool(() => {
    result = run_command("-n 4 --seed 2")
    pipettes = result.stdout.lines().filter(line => line.contains(" s  pipette is "))
    expect pipettes.size > 1 and Set.of(pipettes).size == pipettes.size
    expect result.stdout.contains("Abandoned after") and result.stdout.contains("Patched in")
    expect result.exit_code == 0
  })
}

test "the story and --timing count the same pulses as --csv prints" with scenarios {
  with_tool(() => {
    result = run_command("--trouble sparks --csv --timing")
    taken = result.stdout.lines().size - 1
    clipped = result.stdout.count(",clipped,")
    unreadable = result.stdout.count(",unreadable,")
    expect clipped > 0 and unreadable > 0
    expect result.stderr.contains(" {taken} taken, {clipped} clipped, {unreadable} unreadable\n")
    expect result.stderr.contains("\n{taken} pulses took ")
  })
}

test "a wrong option moves nothing" with scenarios {
  with_tool(() => {
    message = "autopatch: --start-depth is beyond --depth-limit (see --help)\n"
    expect run_command("--depth-limit 50") == CommandResult { exit_code: 2, stderr: message }
    for arguments in ["-n 0", "--depth-limit 20001", "--start-depth -1", "--trouble gremlins"] {
      result = run_command(arguments)
      expect result.exit_code == 2 and result.stdout == ""
    }
  })
}

// Refuses one write, as a disk does that's full for a moment.
shared type FlakyStderr { refused: Int?, writes: Int = 0 }

FlakyStderr is Stderr {
  fn write(edit self, _bytes: [u8]) -> Stderr.write {
    @writes += 1
    if @refused == @writes { :failed(:full) } else { :done }
  }
}

data Printed { exit_code: u8, stdout: List<u8>, stderr_writes: Int }

fn run_refusing(refused: Int?, arguments: Str) -> Printed {
  env = FakeEnv { arguments: arguments.words().map(word => "{word}"), trusts_arguments: true }
  with Env = env, Stdout, Console = FakeStdout.new(), Stderr = FlakyStderr { refused } {
    exit_code = main()
    Printed { exit_code, stdout: Stdout.out, stderr_writes: Stderr.writes }
  }
}

test "whichever write to standard error is lost, the run goes on and then exits with 101" {
  (arguments, exit_code) = each(
    ("--trouble ideal --csv --timing", 0),
    ("--trouble ideal --csv --hold 1", 0),
    ("--trouble static-storm -n 2 --csv", 1),
    ("--trouble broken-tip --timing", 1),
  )
  whole = run_refusing(none, arguments)
  expect whole.exit_code == exit_code and whole.stderr_writes > 0
  for refused in 1..=whole.stderr_writes {
    expect run_refusing(refused, arguments) == Printed { ..whole, exit_code: 101 }
  }
}

test "a hold lasts from 1 to 3600 s" with scenarios {
  with_tool(() => {
    for seconds in ["0", "-1", "3601", "1.5"] {
      result = run_command("--hold {seconds}")
      expect result.exit_code == 2 and result.stdout == "" and result.stderr.contains("--hold")
    }

    for seconds in [1, 3600] {
      result = run_command("--trouble broken-tip --hold {seconds}")
      expect result.exit_code == 1
      expect result.stdout.ends_with(
        "unreadable\n\nPatched 0 of 1. Usable for the whole hold: 0.\n"
      )
    }
  })
}

test "--deeper-by takes an integer from 0 to 20000, and --help lists it" with scenarios {
  with_tool(() => {
    for microns in ["20001", "-1", "1.5", "deep"] {
      result = run_command("--deeper-by {microns}")
      expect result.exit_code == 2 and result.stdout == "" and result.stderr.contains("--deeper-by")
    }

    // A single attempt never takes the step.
    expect run_command("--deeper-by 20000") == run_command("")
    expect run_command("--help").stdout.contains("  --deeper-by MICRONS ")
  })
}

test "a run that would start an attempt beyond the depth limit moves nothing" with scenarios {
  arguments = each(
    "-n 3 --deeper-by 100 --depth-limit 299",
    "-n 4 --deeper-by 100 --csv",
    "-n 2 --start-depth 1 --deeper-by 20000 --depth-limit 20000",
    "-n {Int.max_value()} --deeper-by 20000",
    "-n {(1 << 50) + 1} --deeper-by {1 << 14}",  // In 64 bits, these steps would add up to 0.
  )
  message =
    "autopatch: --deeper-by would start the last attempt beyond --depth-limit (see --help)\n"
  with_tool(() => {
    expect run_command(arguments) == CommandResult { exit_code: 2, stderr: message }
  })
}

test "the depths don't start again with the sites" {
  options = Options {
    attempts: 1000,
    deeper_by: 3,
    depth_limit: 4000,
    trouble: none,
    hold: none,
    csv: false,
    timing: false,
  }

  (number, x, y, start_depth) = each((1, 0, 0, 100), (400, 950, 950, 1297), (401, 0, 0, 1300))
  expect plan_for(number, options) == Plan { site: Site { x, y }, start_depth, depth_limit: 4000 }
}
