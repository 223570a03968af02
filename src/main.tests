// These tests run the real main on a simulated machine.
import server/scenarios { CommandResult, run_command }

fn with_tool(scene: fn()) { scenarios.run(main, autostart: false, scene) }

test "an attempt that opens a cell ends with a quality report" with scenarios {
  expected = """
    Attempt 1, at x = 0 µm, y = 0 µm
        1.20 s  pipette is 6.92 MΩ, with 6.3 pF cancelled
        4.20 s  hunting from 100 µm, with a baseline of 6.92 MΩ
       21.60 s  contact at 182 µm, where it rose to 7.69 MΩ
       23.60 s  seal stalled at 8.31 MΩ, so sucking at -10 mbar
       29.96 s  sealed at 1.60 GΩ
       30.44 s  trimmed the pipette's cancellation to 6.6 pF
       30.48 s  burst of suction at -100 mbar
       32.48 s  burst of suction at -140 mbar
       34.48 s  burst of suction at -180 mbar
       36.48 s  burst of suction at -220 mbar
       38.48 s  burst of suction at -260 mbar
       39.00 s  the cell is open
      Patched in 40.00 s. Quality: good
        access            22.9 MΩ (good), of which the pipette is 6.92 MΩ
        holding current   -11 pA at -70 mV (good)
        seal              1.60 GΩ
        input resistance  181 MΩ
        cell capacitance  78.2 pF, after cancelling the pipette's 6.6 pF
        noise             1.0 pA RMS
        test pulses       1000 taken, 0 clipped, 0 unreadable

    Patched 1 of 1.

    """
  with_tool(() => {
    expect run_command("--trouble ideal --seed 5") == CommandResult { stdout: expected }
  })
}

test "an abandoned attempt ends with its reason" with scenarios {
  expected = """
    Attempt 1, at x = 0 µm, y = 0 µm
        1.28 s  pipette is 7.14 MΩ, with 7.2 pF cancelled
      Abandoned after 3.28 s: the amplifier kept clipping.
        test pulses       82 taken, 25 clipped, 0 unreadable

    Patched 0 of 1.

    """
  with_tool(() => {
    expect run_command("--trouble static-storm") == CommandResult { exit_code: 1, stdout: expected }
  })
}

test "the depth options reach the attempt" with scenarios {
  with_tool(() => {
    output = run_command("--trouble no-cell --start-depth 8 --depth-limit 10").stdout
    expect output.contains("hunting from 8 µm")
    expect output.contains("Abandoned after 3.96 s: no cell was found within the depth limit.")
  })
}

test "each attempt has a site of its own" with scenarios {
  with_tool(() => {
    output = run_command("--trouble broken-tip -n 22").stdout
    expect output.contains("Attempt 2, at x = 50 µm, y = 0 µm")
    expect output.contains("Attempt 22, at x = 50 µm, y = 50 µm")
    expect output.ends_with("Patched 0 of 22.\n")
  })
}

test "the sites start again after 400 attempts, and the depths stay as they were" {
  options = Options { start_depth: 8, depth_limit: 10, trouble: none, csv: false, timing: false }
  (number, x, y) = each((1, 0, 0), (400, 950, 950), (401, 0, 0), (1_000_022, 50, 50))
  expect plan_for(number, options) == Plan { site: Site { x, y }, start_depth: 8, depth_limit: 10 }
}

test "--csv prints a row for each pulse, and moves the story to standard error" with scenarios {
  with_tool(() => {
    result = run_command("--trouble static-storm --csv")
    rows = result.stdout.lines()
    expect rows.size == 1 + 82 and rows[0] == pulse_log.header
    expect rows[82] == "1,3280,descent,0,800,0,wide,clipped,,,,"
    expect result.stderr == run_command("--trouble static-storm").stdout
  })
}

test "attempts differ, and one patched cell among them is a success" with scenarios {
  with_tool(() => {
    result = run_command("-n 4 --seed 2")
    pipettes = result.stdout.lines().filter(line => line.contains(" s  pipette is "))
    expect pipettes.size > 1 and Set.of(pipettes).size == pipettes.size
    expect result.stdout.contains("Abandoned after") and result.stdout.contains("Patched in")
    expect result.exit_code == 0
  })
}

test "the story and --timing count the same pulses as --csv prints" with scenarios {
  with_tool(() => {
    result = run_command("--trouble sparks --csv --timing")
    taken = result.stdout.lines().size - 1
    clipped = result.stdout.count(",clipped,")
    unreadable = result.stdout.count(",unreadable,")
    expect clipped > 0 and unreadable > 0
    expect result.stderr.contains(" {taken} taken, {clipped} clipped, {unreadable} unreadable\n")
    expect result.stderr.contains("\n{taken} pulses took ")
  })
}

test "a wrong option moves nothing" with scenarios {
  with_tool(() => {
    message = "autopatch: --start-depth is beyond --depth-limit (see --help)\n"
    expect run_command("--depth-limit 50") == CommandResult { exit_code: 2, stderr: message }
    for arguments in ["-n 0", "--depth-limit 20001", "--start-depth -1", "--trouble gremlins"] {
      result = run_command(arguments)
      expect result.exit_code == 2 and result.stdout == ""
    }
  })
}
