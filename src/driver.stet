// Runs an attempt, and any hold, on the rig. Nothing else moves the pipette or sets its pressure.
import ./amplifier { Amplifier, Dials }
import ./attempt { Attempt, Outcome, Plan }
import ./hold { Hold }
import ./pulse { Pulse, Setup }
import ./reading
import ./rig { Positioner, Valve, parked_depth }
import ./terms/holding
import ./units { Micrometers }

// There's a hold if the plan has one and the cell was patched.
pub data Ending { outcome: Outcome, hold: Hold? }

// Calls `watch` with each pulse, and with the attempt once it has taken that pulse in. A hold's
// pulses leave the attempt as it was.
pub fn run(plan: Plan, watch: fn(Pulse, Attempt)) -> Ending {
  // **The depth limit.**
  claim before Positioner.move_to_depth(depth) { depth <= plan.depth_limit }

  // **No sideways moves in tissue.** The tissue begins at a depth of 0.
  claim before Positioner.move_across(_) {
    last Positioner.move_to_depth(depth) returned _ and depth < 0
  }

  // Between the first withdrawal and the last, the rig does nothing but make the attempt's pulses,
  // and then the hold's.
  claim never uses Valve except [make_pulse, withdraw]
  claim never uses Positioner.move_to_depth except [make_pulse, withdraw]
  claim never uses Amplifier except [make_pulse]
  claim never uses make_pulse except [patch_cell, hold_cell]
  claim before make_pulse(_, _) { withdraw.calls.size == 1 }
  claim before patch_cell(chosen, _) { chosen == plan and hold_cell never called }
  claim patch_cell.calls.size == 1

  claim any Attempt.observe(attempt, _) returned _ { attempt.outcome == result.outcome }

  // **A hold** is made just when it was asked for and the cell was patched. It's of that cell, at
  // -70 mV, and only the last withdrawal follows it.
  claim hold_cell.calls.size == Int(plan.hold is not none and result.outcome is :patched(_))
  claim before hold_cell(hold, depth, _, _) {
    withdraw.calls.size == 1
      and any Attempt.observe(attempt, _) returned _ {
        attempt.outcome is some(:patched(report))
          and attempt.has_contact()
          and depth == attempt.depth
          and hold.reported_access == report.membrane.access
          and hold.dials == attempt.dials
      }
  }

  claim before hold_cell(hold, _, _, _) {
    plan.hold == hold.length and hold.seen.size == 0 and hold.dials.holding == -70_000
  }

  claim if result.hold is some(held) {
    last hold_cell(_, _, _, _) returned made and made == held
  } else {
    hold_cell never called
  }

  // **A safe ending.**
  claim last Positioner.move_to_depth(depth) returned _ and depth < 0
  claim last Valve.set_pressure(pressure) returned _ and pressure == 0

  // The rig may have been left anywhere.
  withdraw()
  Positioner.move_across(plan.site)

  Finished { attempt, outcome, pulses } = patch_cell(plan, watch)
  var held: Hold? = none
  if outcome is :patched(report) and plan.hold is some(length) {
    hold = Hold.new(length, report.membrane.access, attempt.dials)
    held = hold_cell(hold, attempt.depth, pulses, pulse => watch(pulse, attempt))
  }

  withdraw()
  Ending { outcome, hold: held }
}

// An attempt that has come to its outcome, after this many pulses.
data Finished { attempt: Attempt, outcome: Outcome, pulses: Int }

// Makes an attempt's pulses, from the bath until it has a report or is abandoned.
fn patch_cell(plan: Plan, watch: fn(Pulse, Attempt)) -> Finished {
  // **No suction before contact.**
  claim before Valve.set_pressure(pressure) {
    if pressure < 0 {
      last Attempt.next_setup(current) returned _ and current.has_contact()
    }
  }

  // The rig does just what the attempt asks for, so the attempt's claims hold of the rig.
  claim before make_pulse(setup, _) {
    last Attempt.next_setup(current) returned asked
      and asked == setup
      and current.plan == plan
      and current.outcome is none
  }

  // The attempt takes in every pulse that's made, and no other. So its claims are about real ones.
  claim before make_pulse(_, _) {
    last Attempt.next_setup(current) returned _
      and current.seen.map(seen => seen.reading)
        == reading.read.calls.map(call => call.result else :unreadable)
  }

  claim before Attempt.observe(attempt, found) {
    last Attempt.next_setup(current) returned _
      and current == attempt
      and last make_pulse(_, _) returned pulse
      and pulse.reading == found
      and make_pulse.calls.size == Attempt.observe.calls.size + 1
  }

  // It returns the attempt as its last pulse left it, which is what a hold starts from.
  claim if result.outcome is :patched(_) {
    result.attempt.has_contact() and result.attempt.dials.holding == -70_000
  }

  claim result.attempt.outcome == result.outcome
  claim any Attempt.observe(attempt, _) returned _ { attempt == result.attempt }

  // **It ends,** after a limited number of pulses.
  claim before make_pulse(_, _) {
    last Attempt.next_setup(current) returned _
      and current.seen.size < Attempt.new(plan).most_pulses_left()
  }

  var attempt = Attempt.new(plan), number = 0
  loop {
    invariant attempt.seen.size + attempt.most_pulses_left() <= Attempt.new(plan).most_pulses_left()
    invariant attempt.seen.map(seen => seen.reading)
      == reading.read.calls.map(call => call.result else :unreadable)
    invariant make_pulse.calls.size == Attempt.observe.calls.size

    if attempt.outcome is some(outcome) { return Finished { attempt, outcome, pulses: number } }
    number += 1
    pulse = make_pulse(attempt.next_setup(), number)
    attempt.observe(pulse.reading)
    watch(pulse, attempt)
  }
}

// The pipette is at `depth`, and has made `pulses_before` pulses. Returns the hold once it's over.
fn hold_cell(take start: Hold, depth: Micrometers, pulses_before: Int, watch: fn(Pulse)) -> Hold {
  proved require start.seen.size == 0

  // **A hold never moves the pipette.**
  claim never uses Positioner except [make_pulse]
  claim Positioner.move_to_depth never called

  // **It sucks only straight after a pulse that showed a closed cell behind a tight seal.**
  claim before Valve.set_pressure(pressure) {
    pressure == 0
      or (-340 <= pressure < 0
        and last reading.read(_, _) returned found
        and holding.shows_closed_cell(found))
  }

  claim before Amplifier.test_pulse(dials) {
    dials == Dials { ..old start.dials, range: dials.range }
  }

  // The rig does just what the hold asks for, and the hold takes in every pulse that's made and no
  // other. So its claims are about real ones.
  claim before make_pulse(setup, _) {
    last Hold.next_setup(current, _) returned asked
      and asked == setup
      and current.seen == reading.read.calls.map(call => call.result else :unreadable)
      and not current.is_over()
  }

  claim result.seen == reading.read.calls.map(call => call.result else :unreadable)
  claim result.length == old start.length and result.reported_access == old start.reported_access

  // **It ends,** when its time is up or its cell is let go.
  claim Amplifier.test_pulse.calls.size <= 25 * old start.length
  claim result.is_over()

  var hold = start, number = pulses_before
  while not hold.is_over() {
    invariant hold.seen == reading.read.calls.map(call => call.result else :unreadable)
    invariant if hold.seen.size > 0 {
      last reading.read(_, _) returned found and found == hold.seen[hold.seen.size - 1]
    }

    number += 1
    pulse = make_pulse(hold.next_setup(depth), number)
    hold.observe(pulse.reading)
    watch(pulse)
  }

  hold
}

fn make_pulse(setup: Setup, number: Int) -> Pulse {
  // The rig is told just what the setup says. The jet is on before the pipette moves.
  claim before Valve.set_pressure(pressure) { pressure == setup.pressure }
  claim before Positioner.move_to_depth(depth) {
    setup.phase is :attempt(_) and depth == setup.depth and Valve.set_pressure called
  }

  claim never uses Positioner.move_across
  claim before Amplifier.test_pulse(dials) {
    dials == setup.dials
      and Valve.set_pressure called
      and (setup.phase is :hold or Positioner.move_to_depth called)
  }

  // The reading is of the sweep that the amplifier has just made, and no sweep is thrown away.
  claim before reading.read(sweep, range) {
    range == setup.dials.range and last Amplifier.test_pulse(_) returned made and made == sweep
  }

  claim Amplifier.test_pulse.calls.size == 1
  claim last reading.read(_, _) returned found and result.reading == found

  // What's watched and logged is what was done.
  claim result.number == number and result.setup == setup

  Valve.set_pressure(setup.pressure)

  // A hold gives the positioner no command at all, not even to stay where it is.
  if setup.phase is :attempt(_) { Positioner.move_to_depth(setup.depth) }
  sweep = Amplifier.test_pulse(setup.dials)
  Pulse { number, setup, reading: reading.read(sweep, setup.dials.range) }
}

fn withdraw() {
  // Suction stops first, or the pipette would drag its cell out with it.
  claim before Valve.set_pressure(pressure) { pressure == 0 }
  claim before Positioner.move_to_depth(depth) { depth < 0 and Valve.set_pressure called }

  Valve.set_pressure(0)
  Positioner.move_to_depth(parked_depth)
}
