// Runs an attempt on the rig. Nothing else moves the pipette or sets its pressure.
import ./amplifier { Amplifier, Dials }
import ./attempt { Attempt, Outcome, Plan }
import ./history
import ./hold { Hold }
import ./pulse { Pulse, Setup }
import ./reading
import ./rig { Positioner, Valve, parked_depth }
import ./units { Micrometers }

// There's a hold if the plan has one and the cell was patched.
pub data Ending { outcome: Outcome, hold: Hold? }

// Calls `watch` with each pulse, and with the attempt once it has taken that pulse in. A hold's
// pulses leave the attempt as it was.
pub fn run(plan: Plan, watch: fn(Pulse, Attempt)) -> Ending {
  // **The depth limit.**
  claim before Positioner.move_to_depth(depth) { depth <= plan.depth_limit }

  // **No sideways moves in tissue.** The tissue begins at a depth of 0.
  claim before Positioner.move_across(_) {
    last Positioner.move_to_depth(depth) returned _ and depth < 0
  }

  // Between the first withdrawal and the last, the rig does nothing but make the attempt's pulses,
  // and then the hold's.
  claim never uses Valve except [make_pulse, make_hold_pulse, withdraw]
  claim never uses Positioner.move_to_depth except [make_pulse, withdraw]
  claim never uses Amplifier except [make_pulse, make_hold_pulse]
  claim before make_pulse(attempt, _) {
    withdraw.calls.size == 1 and attempt.plan == plan and attempt.outcome is none
  }

  // The attempt takes in every pulse that's made, and no other. So its claims are about real ones.
  claim before make_pulse(attempt, _) {
    attempt.seen.map(seen => seen.reading)
      == reading.read.calls.map(call => call.result else :unreadable)
  }

  claim before Attempt.observe(attempt, found) {
    last make_pulse(asked, _) returned pulse
      and asked == attempt
      and pulse.reading == found
      and make_pulse.calls.size == Attempt.observe.calls.size + 1
  }

  claim any Attempt.observe(attempt, _) returned _ { attempt.outcome == result.outcome }

  // **A hold** is made just when it was asked for and the cell was patched. It's of that cell, at
  // -70 mV, and only the last withdrawal follows it.
  claim hold_cell.calls.size == Int(plan.hold is not none and result.outcome is :patched(_))
  claim before hold_cell(hold, depth, _, _) {
    withdraw.calls.size == 1
      and any Attempt.observe(attempt, _) returned _ {
        attempt.outcome is some(:patched(report))
          and attempt.has_contact()
          and depth == attempt.depth
          and hold.reported_access == report.membrane.access
          and hold.dials == attempt.dials
      }
  }

  claim before hold_cell(hold, _, _, _) {
    plan.hold == hold.length and hold.seen.size == 0 and hold.dials.holding == -70_000
  }

  claim before make_pulse(_, _) { hold_cell never called }
  claim if result.hold is some(held) {
    last hold_cell(_, _, _, _) returned made and made == held
  } else {
    hold_cell never called
  }

  // **A safe ending,** after a limited number of pulses.
  claim before make_pulse(attempt, _) { attempt.seen.size < Attempt.new(plan).most_pulses_left() }
  claim last Positioner.move_to_depth(depth) returned _ and depth < 0
  claim last Valve.set_pressure(pressure) returned _ and pressure == 0

  // The rig may have been left anywhere.
  withdraw()
  Positioner.move_across(plan.site)

  var attempt = Attempt.new(plan), number = 0
  loop {
    invariant attempt.seen.size + attempt.most_pulses_left() <= Attempt.new(plan).most_pulses_left()

    if attempt.outcome is some(outcome) {
      var held: Hold? = none
      if outcome is :patched(report) and plan.hold is some(length) {
        hold = Hold.new(length, report.membrane.access, attempt.dials)
        held = hold_cell(hold, attempt.depth, number, pulse => watch(pulse, attempt))
      }

      withdraw()
      return Ending { outcome, hold: held }
    }

    number += 1
    pulse = make_pulse(attempt, number)
    attempt.observe(pulse.reading)
    watch(pulse, attempt)
  }
}

fn make_pulse(attempt: Attempt, number: Int) -> Pulse {
  // **No suction before contact.**
  claim before Valve.set_pressure(pressure) {
    if pressure < 0 { attempt.has_contact() }
  }

  // The rig is told just what the attempt asks for, so the attempt's claims hold of the rig. The
  // jet is on before the pipette moves.
  claim before Valve.set_pressure(pressure) { pressure == attempt.pressure() }
  claim before Positioner.move_to_depth(depth) {
    depth == attempt.depth and Valve.set_pressure called
  }

  claim before Amplifier.test_pulse(dials) {
    dials == attempt.dials and Valve.set_pressure called and Positioner.move_to_depth called
  }

  // The reading is of the sweep that the amplifier has just made, and no sweep is thrown away.
  claim before reading.read(sweep, range) {
    range == attempt.dials.range and last Amplifier.test_pulse(_) returned made and made == sweep
  }

  claim Amplifier.test_pulse.calls.size == 1
  claim last reading.read(_, _) returned found and result.reading == found

  // What's watched and logged is what was done.
  claim result.number == number
    and result.setup == Setup {
      phase: :attempt(attempt.stage),
      depth: attempt.depth,
      pressure: attempt.pressure(),
      dials: attempt.dials,
    }

  pressure = attempt.pressure()
  Valve.set_pressure(pressure)
  Positioner.move_to_depth(attempt.depth)
  sweep = Amplifier.test_pulse(attempt.dials)
  Pulse {
    number,
    setup: Setup {
      phase: :attempt(attempt.stage),
      depth: attempt.depth,
      pressure,
      dials: attempt.dials,
    },
    reading: reading.read(sweep, attempt.dials.range),
  }
}

// The pipette is at `depth`, and has made `pulses_before` pulses. Returns the hold once it's over.
fn hold_cell(take start: Hold, depth: Micrometers, pulses_before: Int, watch: fn(Pulse)) -> Hold {
  proved require start.seen.size == 0

  // **A hold never moves the pipette.**
  claim never uses Positioner

  // **It sucks only straight after a pulse that showed a closed cell behind a tight seal.**
  claim before Valve.set_pressure(pressure) {
    pressure == 0
      or (-340 <= pressure < 0
        and last reading.read(_, _) returned found
        and history.shows_closed_cell(found))
  }

  claim before Amplifier.test_pulse(dials) {
    dials == Dials { ..old start.dials, range: dials.range }
  }

  // The hold takes in every pulse that's made, and no other. So its claims are about real ones.
  claim before make_hold_pulse(hold, _, _) {
    hold.seen == reading.read.calls.map(call => call.result else :unreadable) and not hold.is_over()
  }

  claim result.seen == reading.read.calls.map(call => call.result else :unreadable)
  claim result.length == old start.length and result.reported_access == old start.reported_access

  // **It ends,** when its time is up or its cell is let go.
  claim Amplifier.test_pulse.calls.size <= 25 * old start.length
  claim result.is_over()

  var hold = start, number = pulses_before
  while not hold.is_over() {
    number += 1
    pulse = make_hold_pulse(hold, depth, number)
    hold.observe(pulse.reading)
    watch(pulse)
  }

  hold
}

fn make_hold_pulse(hold: Hold, depth: Micrometers, number: Int) -> Pulse {
  // As in an attempt, the rig is told just what the hold asks for, and what's logged is what was
  // done.
  claim before Valve.set_pressure(pressure) { pressure == hold.pressure() }
  claim before Amplifier.test_pulse(dials) { dials == hold.dials and Valve.set_pressure called }
  claim before reading.read(sweep, range) {
    range == hold.dials.range and last Amplifier.test_pulse(_) returned made and made == sweep
  }

  claim Amplifier.test_pulse.calls.size == 1
  claim last reading.read(_, _) returned found and result.reading == found
  claim result.number == number
    and result.setup == Setup { phase: :hold, depth, pressure: hold.pressure(), dials: hold.dials }

  pressure = hold.pressure()
  Valve.set_pressure(pressure)
  sweep = Amplifier.test_pulse(hold.dials)
  Pulse {
    number,
    setup: Setup { phase: :hold, depth, pressure, dials: hold.dials },
    reading: reading.read(sweep, hold.dials.range),
  }
}

fn withdraw() {
  // Suction stops first, or the pipette would drag its cell out with it.
  claim before Valve.set_pressure(pressure) { pressure == 0 }
  claim before Positioner.move_to_depth(depth) { depth < 0 and Valve.set_pressure called }

  Valve.set_pressure(0)
  Positioner.move_to_depth(parked_depth)
}
