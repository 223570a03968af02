// These tests run whole attempts on an ideal preparation, and make something go wrong at a chosen
// pulse. That reaches the endings that none of the simulator's own troubles leads to.
import random
import ./amplifier { Amplifier, Dials, Sweep, sweep_samples }
import ./attempt { Plan }
import ./hold { Length }
import ./rig { Positioner, Site, Valve }
import ./second { Word }
import ./simulator/circuit { Circuit, Spark }
import ./simulator/preparation { Preparation }
import ./stages { Reason, Stage }
import ./truth
import ./units { Micrometers, Millibars }
import ./whole_run { Inspection, Run }

const plan = Plan { site: Site { x: 0, y: 0 }, start_depth: 50, depth_limit: 2000 }

// Each lasts for the rest of the attempt.
type Mishap =
  | cell_opens      // the membrane gives way, whatever the pressure
  | cell_closes     // it heals over the tip
  | cell_falls_off  // the tip is left bare
  | seal_flutters   // it leaks about 1,770 pA for 12 pulses of every 25
  | tip_breaks
  | loose_debris    // it sits on the tip for 1.2 s, and then brushes it once a second
  | stuck_debris    // it stays on the tip
  | amplifier_dies  // it records a flat line
  | ticking         // a small spark bends every sweep
  | flicker         // a large spark clips every tenth sweep

type FaultyRig {
  preparation: Preparation,
  rng: random.Rng,
  mishap: Mishap?,
  sound_pulses: Int,  // how many come before the mishap
  pulses: Int = 0,
  circuit: Circuit = Circuit { leak: 1.0 },
  depth: Micrometers = 0,
  pressure: Millibars = 0,
}

FaultyRig is Positioner {
  fn move_to_depth(edit self, depth: Micrometers) { @depth = depth }

  fn move_across(self, _site: Site) {}
}

FaultyRig is Valve {
  fn set_pressure(edit self, pressure: Millibars) { @pressure = pressure }
}

FaultyRig is Amplifier {
  fn test_pulse(edit self, dials: Dials) -> Sweep {
    since = @pulses - @sound_pulses
    @pulses += 1

    // As in the simulator, a seal stops growing once its cell is open.
    if since < 0 or @mishap != :cell_opens {
      @circuit = @preparation.advance(@depth, @pressure, edit @rng)
    }

    var circuit = copy @circuit, spark: Spark? = none
    if since >= 0 and @mishap is some(mishap) {
      match mishap {
        :cell_opens => circuit.cell = @preparation.cell
        :cell_closes => circuit.cell = none
        :cell_falls_off => {
          circuit.cell = none
          circuit.leak = @preparation.pipette
        }
        :seal_flutters => if since % 25 < 12 { circuit.leak = 0.04 }
        :tip_breaks => circuit.leak = 0.002
        :loose_debris => if since < 30 or since % 25 < 5 { circuit.leak *= 1.3 }
        :stuck_debris => circuit.leak *= 1.3
        :amplifier_dies => return [i16(0); sweep_samples]
        :ticking => spark = Spark { at: 600, size: 500.0 }
        :flicker => if since % 10 == 0 { spark = Spark { at: 600, size: 50_000.0 } }
      }
    }

    circuit.record(dials, edit @rng, spark)
  }
}

FaultyRig is Inspection {
  fn preparation(self) -> Preparation { @preparation }

  fn is_withdrawn(self) -> Bool { @depth < 0 and @pressure == 0 }
}

// The run keeps only the pulses from the mishap on.
fn run_with(seed: Int, mishap: Mishap?, sound_pulses: Int, hold: Length? = none) -> Run {
  var rng = random.new(seed)
  preparation = Preparation.new(:ideal, edit rng)
  var faulty = FaultyRig { preparation, rng, mishap, sound_pulses }
  run = with Positioner, Valve, Amplifier, Inspection = edit faulty {
    whole_run.record(Plan { ..plan, hold })
  }

  Run { ..run, pulses: run.pulses.filter(pulse => pulse.number > sound_pulses) }
}

type Percent = Int where 0 <= it <= 100

// Rehearses the attempt to find the pulse that's this far through the stage, and strikes there.
fn strike(seed: Int, mishap: Mishap, stage: Stage, percent: Percent) -> Run {
  in_stage = run_with(seed, none, 0).pulses.filter(pulse => pulse.setup.phase == :attempt(stage))
  run_with(seed, mishap, in_stage[(in_stage.size - 1) * percent / 100].number - 1)
}

// The first pulse's pressure was chosen before the mishap could be seen.
fn Run.stops_sucking(self) -> Bool { @pulses[1..].all(pulse => pulse.setup.pressure >= 0) }

// A change that's too large for the narrow range costs one clipped pulse before it's seen.
fn Run.expect_abandoned_in_a_second(self, reason: Reason) {
  expect @outcome == :abandoned(reason)
  expect @pulses.size == 25 + Int(@pulses[0].reading is :clipped)
  expect @stops_sucking() and @pulses.all(pulse => pulse.setup.depth == @pulses[0].setup.depth)
}

test "debris that passes for contact and then comes off gets no suction" {
  run = strike(1, :loose_debris, :hunt, 0)
  expect run.pulses.any(pulse => pulse.setup.phase is :attempt(:seal))
    and not run.preparation.is_touching_cell()
  expect run.pulses.count(pulse => pulse.setup.pressure < 0) == 0
  expect run.outcome == :abandoned(:no_seal)
}

// README.md gives this as a limit.
test "debris that stays on the tip passes for contact, but never for a seal" {
  run = strike(1, :stuck_debris, :hunt, 0)
  expect run.pulses.any(pulse => pulse.setup.pressure < 0) and run.outcome == :abandoned(:no_seal)
}

test "suction doesn't begin on a tip that lost its cell, or broke, just after contact" {
  run = strike(1, each(:cell_falls_off, Mishap.tip_breaks), :seal, 0)
  expect run.pulses.count(pulse => pulse.setup.pressure < 0) == 0
}

test "a cell that falls off while it's being sealed is abandoned" (seed: u16, percent: Percent) {
  strike(seed, :cell_falls_off, :seal, percent).expect_abandoned_in_a_second(:contact_lost)
}

test "a tip that breaks early in the seal is abandoned" {
  strike(1, :tip_breaks, :seal, each(0, 50)).expect_abandoned_in_a_second(:tip_broken)
}

test "a cell that opens before the gigaseal is abandoned" (seed: u16, percent: Percent) {
  strike(seed, :cell_opens, :seal, percent).expect_abandoned_in_a_second(:opened_early)
}

test "a cell that opens by itself behind a gigaseal is kept, and gets no burst" (
  seed: u16,
  percent: Percent,
) {
  run = strike(seed, :cell_opens, :cancel, percent)
  truth.expect_true_numbers(run.report(), run.preparation)
  expect run.pulses.all(pulse => pulse.setup.pressure == 0)
}

test "a cell that opens by itself during the bursts gets no more of them" {
  run = strike(each(1, 2), :cell_opens, :opening, each(0, 5, 50))
  truth.expect_true_numbers(run.report(), run.preparation)
  expect run.stops_sucking()
}

test "a cell that's lost while it's measured gets no report" {
  run = strike(each(1, 2), each(:cell_closes, Mishap.cell_falls_off), :assessment, each(0, 50, 100))
  run.expect_abandoned_in_a_second(:cell_lost)
}

test "a cell that falls off a gigaseal isn't taken for one that opened" {
  run = strike(1, :cell_falls_off, each(:cancel, Stage.opening), each(0, 5, 100))
  run.expect_abandoned_in_a_second(:seal_lost)
}

test "a tip that breaks on the way is abandoned" {
  run = strike(1, :tip_breaks, each(:bath, :descent, Stage.hunt), each(0, 50, 100))
  run.expect_abandoned_in_a_second(:tip_broken)
}

// README.md gives this reason as a limit.
test "a tip that breaks at -70 mV gets no more suction, and is abandoned for clipping" {
  run = strike(1, :tip_breaks, each(:seal, :cancel, :opening, Stage.assessment), 95)
  expect run.outcome == :abandoned(:clipping) and run.pulses.size == 25 and run.stops_sucking()
}

test "pulses that can't be fitted end any stage" {
  run = strike(1, each(:amplifier_dies, Mishap.ticking), each(Stage.all), 50)
  run.expect_abandoned_in_a_second(:unreadable)
}

test "readings that never settle end any stage, once its patience runs out" {
  (stage, seconds, reason) = each(
    (Stage.bath, 30, Reason.unsteady),
    (:descent, 30, :unsteady),
    (:hunt, 30, :unsteady),
    (:seal, 60, :no_seal),
    (:cancel, 30, :unsteady),
    (:opening, 14, :membrane_held),
    (:assessment, 30, :unsteady),
  )
  run = strike(1, :flicker, stage, 0)
  expect run.outcome == :abandoned(reason)
    and run.pulses.all(pulse => pulse.setup.phase == :attempt(stage))
  last_depth = run.pulses[run.pulses.size - 1].setup.depth
  expect run.pulses.count(pulse => pulse.setup.depth == last_depth) == seconds * 25
}

test "whatever befalls a held cell, its report stands and the pipette comes out" {
  (mishap, word, seconds, strongest) = each(
    (Mishap.cell_closes, Word.closed, 22, 340),
    (:cell_falls_off, :lost, 22, 0),
    (:seal_flutters, :leaky, 22, 0),
    (:tip_breaks, :unclear, 22, 0),
    (:amplifier_dies, :unclear, 22, 0),
    (:ticking, :unclear, 22, 0),
    (:flicker, :usable, 30, 0),
  )

  // It strikes two seconds into the hold.
  unheld = run_with(1, none, 0)
  run = run_with(1, mishap, unheld.pulses.size + 50, hold: 30)
  expect run.outcome == unheld.outcome
  expect run.held().seconds.map(judged => judged.word)
    == List.filled(2, Word.usable) + List.filled(seconds - 2, word)
  expect run.pulses.size == 25 * (seconds - 2)
  expect run.pulses.map(pulse => pulse.setup.pressure).min() == -strongest
}
