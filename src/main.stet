// autopatch: lowers a simulated pipette onto a cell, seals it, opens it and may hold it.
import cli
import system { Stdout }
import unix { Stderr }
import ./amplifier { Amplifier }
import ./attempt { Plan }
import ./driver { Ending }
import ./options { Count, Options }
import ./output { Output }
import ./plans { plan_for }
import ./pulse_log
import ./rig { Positioner, Valve }
import ./simulator/bench { Bench }
import ./stopwatch { Stopwatch }
import ./story { Narrator, Tally }

// The driver's claims cover every move, every change of pressure and every pulse.
claim never uses Positioner except [driver.run]
claim never uses Valve except [driver.run]
claim never uses Amplifier except [driver.run]

// They're about its plan, which has the depths and the hold that the user gave. Each earlier
// attempt makes its start deeper, however that attempt ended.
claim before driver.run(plan, _) {
  any cli.read<Options>(_, _, _, _, _) returned options {
    plan.start_depth == options.start_depth + driver.run.calls.size * options.deeper_by
      and plan.depth_limit == options.depth_limit
      and plan.hold == options.hold
  }
}

// **The user's depth limit,** at the simulated positioner itself.
claim before Bench.move_to_depth(_, depth) {
  any cli.read<Options>(_, _, _, _, _) returned options { depth <= options.depth_limit }
}

fn make_attempt(
  number: Count,
  options: Options,
  edit stopwatch: Stopwatch,
  edit output: Output,
) -> Ending {
  proved require number <= options.attempts

  claim driver.run.calls.size == 1
  claim output.is_whole
    == (old output.is_whole and every Stderr.write(_) returned answer { answer is :done })

  plan = plan_for(number, options)
  var bench = Bench.new(options.seed, number, options.trouble), narrator = Narrator.new()
  output.tell(story.heading(number, plan))
  ending = with Positioner, Valve, Amplifier = edit bench, Amplifier = edit stopwatch {
    run_aloud(number, plan, edit narrator, edit output)
  }

  stopwatch.stop()
  account = if ending.hold is some(held) { story.account_of(held) } else { "" }
  output.tell(narrator.ending(ending.outcome) + account)
  ending
}

// Runs the plan on the rig, and prints each pulse's row and news as it goes. It's apart from
// make_attempt so that its claim is proved without the simulator, which makes the proof too large.
fn run_aloud(number: Count, plan: Plan, edit narrator: Narrator, edit output: Output) -> Ending {
  claim output.is_whole
    == (old output.is_whole and every Stderr.write(_) returned answer { answer is :done })

  driver.run(plan, (pulse, attempt) => {
    if output.has_csv { Console.print(pulse_log.row(number, pulse)) }
    if narrator.line_for(pulse, attempt) is some(line) { output.tell(line) }
  })
}

fn main() -> u8 {
  // **No output is lost silently.** Once the options are read, the exit code is 0 or 1 exactly when
  // every write to standard error succeeded, and so did a flush that came after the last print.
  claim if cli.read<Options> returned _ {
    is_whole = last Stdout.flush() returned :done
      and every Stderr.write(_) returned answer { answer is :done }
    if is_whole { result <= 1 } else { result == 101 }
  }

  claim before Console.print(_) { Stdout.flush never called }

  // The log can't say whether it was written, so it's only for a wrong option.
  claim never uses Log except [cli.report, Stderr.write]

  // Lost output doesn't cut the run short.
  claim every cli.read<Options>(_, _, _, _, _) returned options {
    driver.run.calls.size == options.attempts
  }

  options = cli.read<Options>("autopatch") catch e { return cli.report(e) }
  var tally = Tally {}, stopwatch = Stopwatch.new(), output = Output.new(options.csv)
  if output.has_csv { Console.print(pulse_log.header) }
  for number in 1..=options.attempts {
    invariant driver.run.calls.size == number - 1
    invariant output.is_whole == every Stderr.write(_) returned answer { answer is :done }

    tally.add(make_attempt(number, options, edit stopwatch, edit output))
  }

  output.tell(story.closing(tally, has_holds: options.hold is not none))
  if options.timing { output.print_error(stopwatch.summary()) }
  output.finish()
  if not output.is_whole { return 101 }
  if tally.patched > 0 { 0 } else { 1 }
}
