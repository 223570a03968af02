// Runs an attempt on the rig. Nothing else moves the pipette or sets its pressure.
import ./amplifier { Amplifier }
import ./attempt { Attempt, Outcome, Plan }
import ./reading { Reading }
import ./rig { Positioner, Valve, parked_depth }
import ./stages { Stage }
import ./units { Micrometers, Millibars }

// One test pulse, and the state of the rig as it was made. They're numbered from 1.
pub data Pulse {
  number: Int,
  stage: Stage,
  depth: Micrometers,
  pressure: Millibars,
  dials: amplifier.Dials,
  reading: Reading,
}

// Calls `watch` with each pulse, and with the attempt once it has taken that pulse in.
pub fn run(plan: Plan, watch: fn(Pulse, Attempt)) -> Outcome {
  // **The depth limit.**
  claim before Positioner.move_to_depth(depth) { depth <= plan.depth_limit }

  // **No sideways moves in tissue.** The tissue begins at a depth of 0.
  claim before Positioner.move_across(_) {
    last Positioner.move_to_depth(depth) returned _ and depth < 0
  }

  // **No suction before contact.** An attempt's `seen` is just the readings of this run's pulses.
  claim never uses Valve except [make_pulse, withdraw]
  claim before make_pulse(attempt, _) {
    attempt.seen.map(seen => seen.reading)
      == reading.read.calls.map(call => call.result else :unreadable)
  }

  // **A safe ending,** after a limited number of pulses.
  claim before make_pulse(attempt, _) { attempt.seen.size < Attempt.new(plan).most_pulses_left() }
  claim last Positioner.move_to_depth(depth) returned _ and depth < 0
  claim last Valve.set_pressure(pressure) returned _ and pressure == 0

  // The rig may have been left anywhere.
  withdraw()
  Positioner.move_across(plan.site)

  var attempt = Attempt.new(plan), number = 0
  loop {
    invariant attempt.seen.size + attempt.most_pulses_left() <= Attempt.new(plan).most_pulses_left()

    if attempt.outcome is some(outcome) {
      withdraw()
      return outcome
    }

    number += 1
    pulse = make_pulse(attempt, number)
    attempt.observe(pulse.reading)
    watch(pulse, attempt)
  }
}

fn make_pulse(attempt: Attempt, number: Int) -> Pulse {
  claim before Valve.set_pressure(pressure) {
    if pressure < 0 { attempt.has_contact() }
  }

  // The rig is told just what the attempt asks for, so the attempt's claims hold of the rig.
  claim before Valve.set_pressure(pressure) { pressure == attempt.pressure() }
  claim before Positioner.move_to_depth(depth) { depth == attempt.depth }
  claim before Amplifier.test_pulse(_) {
    Valve.set_pressure called and Positioner.move_to_depth called
  }

  // The reading is of the sweep that the amplifier has just made.
  claim before reading.read(sweep, _) {
    last Amplifier.test_pulse(_) returned made and made == sweep
  }

  pressure = attempt.pressure()
  Valve.set_pressure(pressure)
  Positioner.move_to_depth(attempt.depth)
  sweep = Amplifier.test_pulse(attempt.dials)
  Pulse {
    number,
    stage: attempt.stage,
    depth: attempt.depth,
    pressure,
    dials: attempt.dials,
    reading: reading.read(sweep, attempt.dials.range),
  }
}

fn withdraw() {
  claim before Valve.set_pressure(pressure) { pressure == 0 }

  Valve.set_pressure(0)
  Positioner.move_to_depth(parked_depth)
}
