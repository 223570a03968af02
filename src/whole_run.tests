// Runs a whole attempt on a test's own rig, and keeps what happened.
import ./attempt { Outcome, Plan }
import ./driver
import ./hold { Hold }
import ./pulse { Pulse }
import ./quality { Report }
import ./simulator/preparation { Preparation }

// What a test can ask its rig, which the driver can't.
pub port Inspection {
  preparation() -> Preparation

  // The pipette is out of the tissue, with the pressure off.
  is_withdrawn() -> Bool
}

// `preparation` is the simulated truth, as the run left it.
pub data Run { outcome: Outcome, hold: Hold?, pulses: List<Pulse>, preparation: Preparation }

// Every run has to end safely, whatever its test is about.
pub fn record(plan: Plan) -> Run {
  var pulses = List<Pulse>()
  ending = driver.run(plan, (pulse, _) => pulses.push(pulse))
  expect Inspection.is_withdrawn()
  Run { outcome: ending.outcome, hold: ending.hold, pulses, preparation: Inspection.preparation() }
}

pub fn Run.report(self) -> Report {
  :patched(report) = @outcome else panic("the attempt ended with {@outcome}")
  report
}

pub fn Run.held(self) -> Hold { @hold else panic("the attempt ended with {@outcome}") }
