// What happens when a write fails. test/lost_output.sh tries real streams.
import system { Env, FakeEnv, FakeStdout, Stdout }
import unix { Stderr }
import /src/main

// Refuses one write, as a disk does that's full for a moment.
shared type FlakyStderr { refused: Int?, writes: Int = 0 }

FlakyStderr is Stderr {
  fn write(edit self, _bytes: [u8]) -> Stderr.write {
    @writes += 1
    if @refused == @writes { :failed(:full) } else { :done }
  }
}

data Printed { exit_code: u8, stdout: List<u8>, stderr_writes: Int }

fn run_refusing(refused: Int?, arguments: Str) -> Printed {
  env = FakeEnv { arguments: arguments.words().map(word => "{word}"), trusts_arguments: true }
  with Env = env, Stdout, Console = FakeStdout.new(), Stderr = FlakyStderr { refused } {
    exit_code = main.main()
    Printed { exit_code, stdout: Stdout.out, stderr_writes: Stderr.writes }
  }
}

test "whichever write to standard error is lost, the run goes on and then exits with 101" {
  (arguments, exit_code) = each(
    ("--trouble ideal --csv --timing", 0),
    ("--trouble ideal --csv --hold 1", 0),
    ("--trouble static-storm -n 2 --csv", 1),
    ("--trouble broken-tip --timing", 1),
  )
  whole = run_refusing(none, arguments)
  expect whole.exit_code == exit_code and whole.stderr_writes > 0
  for refused in 1..=whole.stderr_writes {
    expect run_refusing(refused, arguments) == Printed { ..whole, exit_code: 101 }
  }
}
