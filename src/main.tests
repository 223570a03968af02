// These tests run the real main on a simulated machine.
import system { Env, FakeEnv, FakeStdout }
import server/scenarios { CommandResult, run_command }

fn with_tool(scene: fn()) { scenarios.run(main, autostart: false, scene) }

test "a seal that tears gets no report" with scenarios {
  expected = """
    Attempt 1, at x = 0 µm, y = 0 µm
        1.28 s  pipette is 6.10 MΩ, with 6.9 pF cancelled
        4.28 s  hunting from 100 µm, with a baseline of 6.10 MΩ
       15.08 s  contact at 149 µm, where it rose to 6.84 MΩ
       17.08 s  seal stalled at 7.30 MΩ, so sucking at -10 mbar
       24.88 s  sealed at 1.40 GΩ
       25.36 s  trimmed the pipette's cancellation to 7.1 pF
       25.40 s  burst of suction at -100 mbar
       27.40 s  burst of suction at -140 mbar
       29.40 s  burst of suction at -180 mbar
      Abandoned after 30.56 s: the seal was lost.
        test pulses       764 taken, 1 clipped, 0 unreadable

    Patched 0 of 1.

    """
  with_tool(() => {
    expect run_command("--trouble fragile-seal --seed 4")
      == CommandResult { exit_code: 1, stdout: expected }
  })
}

test "an abandoned attempt ends with its reason" with scenarios {
  expected = """
    Attempt 1, at x = 0 µm, y = 0 µm
        1.28 s  pipette is 7.14 MΩ, with 7.2 pF cancelled
      Abandoned after 3.28 s: the amplifier kept clipping.
        test pulses       82 taken, 25 clipped, 0 unreadable

    Patched 0 of 1.

    """
  with_tool(() => {
    expect run_command("--trouble static-storm") == CommandResult { exit_code: 1, stdout: expected }
  })
}

test "the depth options reach the attempt" with scenarios {
  with_tool(() => {
    output = run_command("--trouble no-cell --start-depth 8 --depth-limit 10").stdout
    expect output.contains("hunting from 8 µm")
    expect output.contains("Abandoned after 3.96 s: no cell was found within the depth limit.")
  })
}

test "each attempt has a site of its own" with scenarios {
  with_tool(() => {
    output = run_command("--trouble broken-tip -n 22").stdout
    expect output.contains("Attempt 2, at x = 50 µm, y = 0 µm")
    expect output.contains("Attempt 22, at x = 50 µm, y = 50 µm")
    expect output.ends_with("Patched 0 of 22.\n")
  })
}

test "the sites start again after 400 attempts, and the depths stay as they were" {
  options = Options {
    attempts: 1_000_022,
    start_depth: 8,
    depth_limit: 10,
    trouble: none,
    hold: none,
    csv: false,
    timing: false,
  }

  (number, x, y) = each((1, 0, 0), (400, 950, 950), (401, 0, 0), (1_000_022, 50, 50))
  expect plan_for(number, options) == Plan { site: Site { x, y }, start_depth: 8, depth_limit: 10 }
}

test "--csv prints a row for each pulse, and moves the story to standard error" with scenarios {
  with_tool(() => {
    result = run_command("--trouble static-storm --csv")
    rows = result.stdout.lines()
    expect rows.size == 1 + 82 and rows[0] == pulse_log.header
    expect rows[82] == "1,3280,descent,0,800,0,wide,clipped,,,,"
    expect result.stderr == run_command("--trouble static-storm").stdout
  })
}

test "attempts differ, and one patched cell among them is a success" with scenarios {
  with_tool(() => {
    result = run_command("-n 4 --seed 2")
    pipettes = result.stdout.lines().filter(line => line.contains(" s  pipette is "))
    expect pipettes.size > 1 and Set.of(pipettes).size == pipettes.size
    expect result.stdout.contains("Abandoned after") and result.stdout.contains("Patched in")
    expect result.exit_code == 0
  })
}

test "the story and --timing count the same pulses as --csv prints" with scenarios {
  with_tool(() => {
    result = run_command("--trouble sparks --csv --timing")
    taken = result.stdout.lines().size - 1
    clipped = result.stdout.count(",clipped,")
    unreadable = result.stdout.count(",unreadable,")
    expect clipped > 0 and unreadable > 0
    expect result.stderr.contains(" {taken} taken, {clipped} clipped, {unreadable} unreadable\n")
    expect result.stderr.contains("\n{taken} pulses took ")
  })
}

test "a wrong option moves nothing" with scenarios {
  with_tool(() => {
    message = "autopatch: --start-depth is beyond --depth-limit (see --help)\n"
    expect run_command("--depth-limit 50") == CommandResult { exit_code: 2, stderr: message }
    for arguments in ["-n 0", "--depth-limit 20001", "--start-depth -1", "--trouble gremlins"] {
      result = run_command(arguments)
      expect result.exit_code == 2 and result.stdout == ""
    }
  })
}

// Refuses one write, as a disk does that's full for a moment.
shared type FlakyStderr { refused: Int?, writes: Int = 0 }

FlakyStderr is Stderr {
  fn write(edit self, _bytes: [u8]) -> Stderr.write {
    @writes += 1
    if @refused == @writes { :failed(:full) } else { :done }
  }
}

data Printed { exit_code: u8, stdout: List<u8>, stderr_writes: Int }

fn run_refusing(refused: Int?, arguments: Str) -> Printed {
  env = FakeEnv { arguments: arguments.words().map(word => "{word}"), trusts_arguments: true }
  with Env = env, Stdout, Console = FakeStdout.new(), Stderr = FlakyStderr { refused } {
    exit_code = main()
    Printed { exit_code, stdout: Stdout.out, stderr_writes: Stderr.writes }
  }
}

test "whichever write to standard error is lost, the run goes on and then exits with 101" {
  (arguments, exit_code) = each(
    ("--trouble ideal --csv --timing", 0),
    ("--trouble ideal --csv --hold 1", 0),
    ("--trouble static-storm -n 2 --csv", 1),
    ("--trouble broken-tip --timing", 1),
  )
  whole = run_refusing(none, arguments)
  expect whole.exit_code == exit_code and whole.stderr_writes > 0
  for refused in 1..=whole.stderr_writes {
    expect run_refusing(refused, arguments) == Printed { ..whole, exit_code: 101 }
  }
}

test "a hold lasts from 1 to 3600 s" with scenarios {
  with_tool(() => {
    for seconds in ["0", "-1", "3601", "1.5"] {
      result = run_command("--hold {seconds}")
      expect result.exit_code == 2 and result.stdout == "" and result.stderr.contains("--hold")
    }

    for seconds in [1, 3600] {
      result = run_command("--trouble broken-tip --hold {seconds}")
      expect result.exit_code == 1
      expect result.stdout.ends_with(
        "unreadable\n\nPatched 0 of 1. Usable for the whole hold: 0.\n"
      )
    }
  })
}

test "each attempt starts deeper than the last one started, wherever that found its cell"
    with scenarios {
  expected = """
    Attempt 1, at x = 0 µm, y = 0 µm
        1.20 s  pipette is 6.92 MΩ, with 6.3 pF cancelled
        3.60 s  hunting from 40 µm, with a baseline of 6.92 MΩ
       13.60 s  contact at 85 µm, where it rose to 7.64 MΩ
       15.60 s  seal stalled at 8.21 MΩ, so sucking at -10 mbar
       22.00 s  sealed at 1.49 GΩ
       22.44 s  trimmed the pipette's cancellation to 6.5 pF
       22.48 s  burst of suction at -100 mbar
       24.48 s  burst of suction at -140 mbar
       26.48 s  burst of suction at -180 mbar
       28.48 s  burst of suction at -220 mbar
       30.48 s  burst of suction at -260 mbar
       31.00 s  the cell is open
      Patched in 32.00 s. Quality: good
        access            22.9 MΩ (good), of which the pipette is 6.92 MΩ
        holding current   -11 pA at -70 mV (good)
        seal              4.20 GΩ
        input resistance  181 MΩ
        cell capacitance  78.2 pF, after cancelling the pipette's 6.5 pF
        noise             1.0 pA RMS
        test pulses       800 taken, 0 clipped, 0 unreadable

    Attempt 2, at x = 50 µm, y = 0 µm
        1.20 s  pipette is 4.82 MΩ, with 7.7 pF cancelled
        4.20 s  hunting from 100 µm, with a baseline of 4.82 MΩ
       41.00 s  contact at 279 µm, where it rose to 5.39 MΩ
       43.00 s  seal stalled at 5.45 MΩ, so sucking at -10 mbar
       45.00 s  seal stalled at 5.69 MΩ, so sucking at -20 mbar
       47.00 s  seal stalled at 6.31 MΩ, so sucking at -30 mbar
       49.00 s  seal stalled at 7.99 MΩ, so sucking at -40 mbar
       61.08 s  sealed at 1.06 GΩ
       61.56 s  trimmed the pipette's cancellation to 8.1 pF
       61.60 s  burst of suction at -100 mbar
       63.60 s  burst of suction at -140 mbar
       65.60 s  burst of suction at -180 mbar
       67.60 s  burst of suction at -220 mbar
       69.60 s  burst of suction at -260 mbar
       70.12 s  the cell is open
      Patched in 71.12 s. Quality: good
        access            13.4 MΩ (good), of which the pipette is 4.82 MΩ
        holding current   -38 pA at -70 mV (good)
        seal              1.99 GΩ
        input resistance  282 MΩ
        cell capacitance  67.5 pF, after cancelling the pipette's 8.1 pF
        noise             1.7 pA RMS
        test pulses       1778 taken, 0 clipped, 0 unreadable

    Attempt 3, at x = 100 µm, y = 0 µm
        1.28 s  pipette is 4.01 MΩ, with 5.0 pF cancelled
        4.88 s  hunting from 160 µm, with a baseline of 4.01 MΩ
       10.08 s  contact at 181 µm, where it rose to 4.46 MΩ
       12.08 s  seal stalled at 4.57 MΩ, so sucking at -10 mbar
       14.08 s  seal stalled at 5.12 MΩ, so sucking at -20 mbar
       25.76 s  sealed at 1.09 GΩ
       26.24 s  trimmed the pipette's cancellation to 5.2 pF
       26.28 s  burst of suction at -100 mbar
       28.28 s  burst of suction at -140 mbar
       28.80 s  the cell is open
      Patched in 29.80 s. Quality: good
        access            8.56 MΩ (good), of which the pipette is 4.01 MΩ
        holding current   -39 pA at -70 mV (good)
        seal              1.57 GΩ
        input resistance  366 MΩ
        cell capacitance  67.3 pF, after cancelling the pipette's 5.2 pF
        noise             5.1 pA RMS, on the amplifier's wide range
        test pulses       745 taken, 0 clipped, 0 unreadable

    Attempt 4, at x = 150 µm, y = 0 µm
        1.32 s  pipette is 5.41 MΩ, with 4.7 pF cancelled
        5.52 s  hunting from 220 µm, with a baseline of 5.41 MΩ
      Abandoned after 21.72 s: no cell was found within the depth limit.
        test pulses       543 taken, 0 clipped, 0 unreadable

    Patched 3 of 4.

    """
  with_tool(() => {
    expect run_command("-n 4 --start-depth 40 --deeper-by 60 --trouble ideal --seed 5")
      == CommandResult { stdout: expected }
  })
}

test "an attempt that's abandoned in the bath still counts towards the depth" with scenarios {
  expected = """
    Attempt 1, at x = 0 µm, y = 0 µm
        1.28 s  pipette is 4.90 MΩ, with 7.6 pF cancelled
        4.28 s  hunting from 100 µm, with a baseline of 4.90 MΩ
       16.68 s  contact at 157 µm, where it rose to 5.49 MΩ
       18.68 s  seal stalled at 5.68 MΩ, so sucking at -10 mbar
       20.68 s  seal stalled at 6.75 MΩ, so sucking at -20 mbar
       28.92 s  sealed at 1.22 GΩ
       29.40 s  trimmed the pipette's cancellation to 7.9 pF
       29.44 s  burst of suction at -100 mbar
       29.96 s  the cell is open
      Patched in 30.96 s. Quality: good
        access            15.7 MΩ (good), of which the pipette is 4.90 MΩ
        holding current   -64 pA at -70 mV (good)
        seal              1.47 GΩ
        input resistance  158 MΩ
        cell capacitance  67.6 pF, after cancelling the pipette's 7.9 pF
        noise             1.5 pA RMS
        test pulses       774 taken, 0 clipped, 0 unreadable

    Attempt 2, at x = 50 µm, y = 0 µm
      Abandoned after 1.00 s: the tip was blocked before it left the bath.
        test pulses       25 taken, 0 clipped, 0 unreadable

    Attempt 3, at x = 100 µm, y = 0 µm
        1.32 s  pipette is 5.01 MΩ, with 6.6 pF cancelled
        5.04 s  hunting from 170 µm, with a baseline of 5.01 MΩ
       10.24 s  contact at 191 µm, where it rose to 5.62 MΩ
       12.24 s  seal stalled at 6.11 MΩ, so sucking at -10 mbar
       18.88 s  sealed at 1.54 GΩ
       19.36 s  trimmed the pipette's cancellation to 6.9 pF
       19.40 s  burst of suction at -100 mbar
       19.92 s  the cell is open
      Patched in 20.92 s. Quality: good
        access            15.0 MΩ (good), of which the pipette is 5.01 MΩ
        holding current   -24 pA at -70 mV (good)
        seal              2.45 GΩ
        input resistance  352 MΩ
        cell capacitance  88.2 pF, after cancelling the pipette's 6.9 pF
        noise             1.7 pA RMS
        test pulses       523 taken, 0 clipped, 0 unreadable

    Patched 2 of 3.

    """
  with_tool(() => {
    expect run_command("-n 3 --deeper-by 35 --seed 114") == CommandResult { stdout: expected }
  })
}

test "a deeper start leaves the depth limit where it was" with scenarios {
  expected = """
    Attempt 1, at x = 0 µm, y = 0 µm
        1.28 s  pipette is 7.14 MΩ, with 7.2 pF cancelled
        4.28 s  hunting from 100 µm, with a baseline of 7.14 MΩ
      Abandoned after 44.48 s: no cell was found within the depth limit.
        test pulses       1112 taken, 0 clipped, 0 unreadable

    Attempt 2, at x = 50 µm, y = 0 µm
        1.28 s  pipette is 6.53 MΩ, with 4.6 pF cancelled
        5.04 s  hunting from 175 µm, with a baseline of 6.53 MΩ
      Abandoned after 30.24 s: no cell was found within the depth limit.
        test pulses       756 taken, 0 clipped, 0 unreadable

    Patched 0 of 2.

    """
  with_tool(() => {
    expect run_command("-n 2 --deeper-by 75 --trouble no-cell")
      == CommandResult { exit_code: 1, stdout: expected }
  })
}

test "a cell that's found from a deeper start is held like any other" with scenarios {
  expected = """
    Attempt 1, at x = 0 µm, y = 0 µm
        1.28 s  pipette is 6.10 MΩ, with 6.9 pF cancelled
        4.28 s  hunting from 100 µm, with a baseline of 6.10 MΩ
       15.08 s  contact at 149 µm, where it rose to 6.84 MΩ
       17.08 s  seal stalled at 7.30 MΩ, so sucking at -10 mbar
       24.88 s  sealed at 1.40 GΩ
       25.36 s  trimmed the pipette's cancellation to 7.1 pF
       25.40 s  burst of suction at -100 mbar
       27.40 s  burst of suction at -140 mbar
       29.40 s  burst of suction at -180 mbar
       29.92 s  the cell is open
      Patched in 30.92 s. Quality: good
        access            17.3 MΩ (good), of which the pipette is 6.10 MΩ
        holding current   -28 pA at -70 mV (good)
        seal              3.85 GΩ
        input resistance  245 MΩ
        cell capacitance  37.7 pF, after cancelling the pipette's 7.1 pF
        noise             1.1 pA RMS
        test pulses       773 taken, 0 clipped, 0 unreadable
      Held for 30 s, with 23 s usable.
        0 to 18 s         usable, access 17.3 MΩ
        18 to 25 s        closed, suction to -180 mbar
        25 to 30 s        usable, access 17.3 MΩ

    Attempt 2, at x = 50 µm, y = 0 µm
        1.24 s  pipette is 5.69 MΩ, with 6.3 pF cancelled
        4.76 s  hunting from 150 µm, with a baseline of 5.69 MΩ
       11.16 s  contact at 177 µm, where it rose to 6.39 MΩ
       13.16 s  seal stalled at 6.62 MΩ, so sucking at -10 mbar
       15.16 s  seal stalled at 7.93 MΩ, so sucking at -20 mbar
       22.88 s  sealed at 1.28 GΩ
       23.36 s  trimmed the pipette's cancellation to 6.6 pF
       23.40 s  burst of suction at -100 mbar
       25.40 s  burst of suction at -140 mbar
       25.92 s  the cell is open
      Patched in 26.92 s. Quality: good
        access            21.2 MΩ (good), of which the pipette is 5.69 MΩ
        holding current   -1 pA at -70 mV (good)
        seal              3.85 GΩ
        input resistance  158 MΩ
        cell capacitance  62.0 pF, after cancelling the pipette's 6.6 pF
        noise             1.3 pA RMS
        test pulses       673 taken, 0 clipped, 0 unreadable
      Held for 30 s, with 25 s usable.
        0 to 18 s         usable, access 21.1 MΩ
        18 to 23 s        closed, suction to -140 mbar
        23 to 30 s        usable, access 21.1 MΩ

    Patched 2 of 2. Usable for the whole hold: 0.

    """
  with_tool(() => {
    expect run_command("-n 2 --deeper-by 50 --trouble resealing-cell --seed 4 --hold 30")
      == CommandResult { stdout: expected }
  })
}

test "the starts can be far apart, and begin at the surface" with scenarios {
  expected = """
    Attempt 1, at x = 0 µm, y = 0 µm
        1.20 s  pipette is 4.52 MΩ, with 6.5 pF cancelled
        3.20 s  hunting from 0 µm, with a baseline of 4.51 MΩ
        8.00 s  contact at 19 µm, where it rose to 5.00 MΩ
       10.00 s  seal stalled at 5.11 MΩ, so sucking at -10 mbar
       12.00 s  seal stalled at 5.66 MΩ, so sucking at -20 mbar
       23.24 s  sealed at 1.20 GΩ
       23.68 s  trimmed the pipette's cancellation to 6.6 pF
       23.72 s  burst of suction at -100 mbar
       25.72 s  burst of suction at -140 mbar
       27.72 s  burst of suction at -180 mbar
       28.24 s  the cell is open
      Patched in 29.24 s. Quality: good
        access            17.1 MΩ (good), of which the pipette is 4.52 MΩ
        holding current   -3 pA at -70 mV (good)
        seal              3.74 GΩ
        input resistance  153 MΩ
        cell capacitance  73.9 pF, after cancelling the pipette's 6.6 pF
        noise             1.0 pA RMS
        test pulses       731 taken, 0 clipped, 0 unreadable

    Attempt 2, at x = 50 µm, y = 0 µm
        1.28 s  pipette is 4.12 MΩ, with 4.0 pF cancelled
       18.32 s  hunting from 1501 µm, with a baseline of 4.12 MΩ
       60.92 s  contact at 1709 µm, where it rose to 4.63 MΩ
       62.92 s  seal stalled at 4.90 MΩ, so sucking at -10 mbar
       72.32 s  sealed at 1.25 GΩ
       72.92 s  trimmed the pipette's cancellation to 5.8 pF
       72.96 s  burst of suction at -100 mbar
       74.96 s  burst of suction at -140 mbar
       76.96 s  burst of suction at -180 mbar
       77.48 s  the cell is open
      Patched in 78.48 s. Quality: good
        access            13.2 MΩ (good), of which the pipette is 4.12 MΩ
        holding current   -39 pA at -70 mV (good)
        seal              2.18 GΩ
        input resistance  282 MΩ
        cell capacitance  91.6 pF, after cancelling the pipette's 5.8 pF
        noise             1.3 pA RMS
        test pulses       1962 taken, 0 clipped, 0 unreadable

    Attempt 3, at x = 100 µm, y = 0 µm
        1.28 s  pipette is 4.00 MΩ, with 4.5 pF cancelled
       33.32 s  hunting from 3002 µm, with a baseline of 4.00 MΩ
       37.72 s  contact at 3019 µm, where it rose to 4.46 MΩ
       39.72 s  seal stalled at 4.52 MΩ, so sucking at -10 mbar
       41.72 s  seal stalled at 4.74 MΩ, so sucking at -20 mbar
       43.72 s  seal stalled at 5.38 MΩ, so sucking at -30 mbar
       58.00 s  sealed at 1.12 GΩ
       58.60 s  trimmed the pipette's cancellation to 7.7 pF
       58.64 s  burst of suction at -100 mbar
       60.64 s  burst of suction at -140 mbar
       62.64 s  burst of suction at -180 mbar
       64.64 s  burst of suction at -220 mbar
       66.64 s  burst of suction at -260 mbar
       67.16 s  the cell is open
      Patched in 68.16 s. Quality: good
        access            15.3 MΩ (good), of which the pipette is 4.00 MΩ
        holding current   -17 pA at -70 mV (good)
        seal              4.24 GΩ
        input resistance  401 MΩ
        cell capacitance  28.0 pF, after cancelling the pipette's 7.7 pF
        noise             1.8 pA RMS
        test pulses       1704 taken, 0 clipped, 0 unreadable

    Patched 3 of 3.

    """
  with_tool(() => {
    expect run_command(
      "-n 3 --start-depth 0 --deeper-by 1501 --depth-limit 5000 --trouble ideal --seed 2"
    ) == CommandResult { stdout: expected }
  })
}

test "with --deeper-by 0, every attempt starts at the same depth" with scenarios {
  expected = """
    Attempt 1, at x = 0 µm, y = 0 µm
        1.24 s  pipette is 6.01 MΩ, with 6.2 pF cancelled
        4.24 s  hunting from 100 µm, with a baseline of 6.01 MΩ
       10.84 s  contact at 128 µm, where it rose to 6.65 MΩ
       12.84 s  seal stalled at 6.88 MΩ, so sucking at -10 mbar
       14.84 s  seal stalled at 8.35 MΩ, so sucking at -20 mbar
       21.80 s  sealed at 1.26 GΩ
       22.28 s  trimmed the pipette's cancellation to 6.5 pF
       22.32 s  burst of suction at -100 mbar
       24.32 s  burst of suction at -140 mbar
       26.32 s  burst of suction at -180 mbar
       26.84 s  the cell is open
      Patched in 27.84 s. Quality: good
        access            19.9 MΩ (good), of which the pipette is 6.01 MΩ
        holding current   -72 pA at -70 mV (good)
        seal              4.78 GΩ
        input resistance  175 MΩ
        cell capacitance  68.6 pF, after cancelling the pipette's 6.5 pF
        noise             1.5 pA RMS
        test pulses       696 taken, 0 clipped, 0 unreadable

    Attempt 2, at x = 50 µm, y = 0 µm
        1.32 s  pipette is 4.95 MΩ, with 7.2 pF cancelled
        4.32 s  hunting from 100 µm, with a baseline of 4.95 MΩ
        8.72 s  contact at 117 µm, where it rose to 5.48 MΩ
       10.72 s  seal stalled at 5.60 MΩ, so sucking at -10 mbar
       12.72 s  seal stalled at 6.19 MΩ, so sucking at -20 mbar
       24.08 s  sealed at 1.15 GΩ
       24.56 s  trimmed the pipette's cancellation to 7.5 pF
       24.60 s  burst of suction at -100 mbar
       26.60 s  burst of suction at -140 mbar
       28.60 s  burst of suction at -180 mbar
       30.60 s  burst of suction at -220 mbar
       31.12 s  the cell is open
      Patched in 32.12 s. Quality: good
        access            14.1 MΩ (good), of which the pipette is 4.95 MΩ
        holding current   -38 pA at -70 mV (good)
        seal              3.63 GΩ
        input resistance  325 MΩ
        cell capacitance  61.3 pF, after cancelling the pipette's 7.5 pF
        noise             1.3 pA RMS
        test pulses       803 taken, 0 clipped, 0 unreadable

    Patched 2 of 2.

    """
  with_tool(() => {
    expect run_command("-n 2 --deeper-by 0 --seed 7") == CommandResult { stdout: expected }
  })
}

test "--deeper-by takes an integer from 0 to 20000, and --help lists it" with scenarios {
  with_tool(() => {
    for microns in ["20001", "-1", "1.5", "deep"] {
      result = run_command("--deeper-by {microns}")
      expect result.exit_code == 2 and result.stdout == "" and result.stderr.contains("--deeper-by")
    }

    // A single attempt never takes the step.
    expect run_command("--deeper-by 20000") == run_command("")
    expect run_command("--help").stdout.contains("  --deeper-by MICRONS ")
  })
}

test "the last attempt may start at the depth limit" with scenarios {
  with_tool(() => {
    output = run_command("-n 3 --deeper-by 100 --trouble no-cell").stdout
    expect output.contains("hunting from 300 µm") and output.ends_with("Patched 0 of 3.\n")
  })
}

test "a run that would start an attempt beyond the depth limit moves nothing" with scenarios {
  arguments = each(
    "-n 3 --deeper-by 100 --depth-limit 299",
    "-n 4 --deeper-by 100 --csv",
    "-n 2 --start-depth 1 --deeper-by 20000 --depth-limit 20000",
    "-n {Int.max_value()} --deeper-by 20000",
    "-n {(1 << 50) + 1} --deeper-by {1 << 14}",  // In 64 bits, these steps would add up to 0.
  )
  message =
    "autopatch: --deeper-by would start the last attempt beyond --depth-limit (see --help)\n"
  with_tool(() => {
    expect run_command(arguments) == CommandResult { exit_code: 2, stderr: message }
  })
}

test "the depths don't start again with the sites" {
  options = Options {
    attempts: 1000,
    deeper_by: 3,
    depth_limit: 4000,
    trouble: none,
    hold: none,
    csv: false,
    timing: false,
  }

  (number, x, y, start_depth) = each((1, 0, 0, 100), (400, 950, 950, 1297), (401, 0, 0, 1300))
  expect plan_for(number, options) == Plan { site: Site { x, y }, start_depth, depth_limit: 4000 }
}

// The depths are small, to keep the descents and the hunts short.
data Series {
  seed: Int,
  trouble: Trouble?,
  start_depth: Int where 0 <= it <= 60,
  deeper_by: Int where 0 <= it <= 60,
  attempts: Int where 2 <= it <= 3,
}

fn Series.run(self, attempts: Int, depths: Str) -> CommandResult {
  trouble = @trouble.map(named => " --trouble {named.name.replace("_", "-")}") else ""
  run_command("-n {attempts} --seed {@seed} {depths} --depth-limit 180 --hold 2 --csv{trouble}")
}

// Returns an attempt's rows of the CSV, and its story, report and hold.
fn printed_for(number: Int, result: CommandResult) -> (List<Text>, Text) {
  rows = result.stdout.lines().filter(row => row.starts_with("{number},"))
  (rows.map(row => "{row}"), result.stderr.split_text("\n\n")[number - 1])
}

test "an attempt is the same as in a run that was given its depth as --start-depth" (series: Series)
    with scenarios {
  with_tool(() => {
    depths = "--start-depth {series.start_depth} --deeper-by {series.deeper_by}"
    deepening = series.run(series.attempts, depths)
    var depth: Int = series.start_depth
    for number in 1..=series.attempts {
      level = series.run(number, "--start-depth {depth}")
      expect printed_for(number, deepening) == printed_for(number, level)
      depth += series.deeper_by
    }
  })
}
