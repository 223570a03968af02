// These tests run whole attempts on the simulated rig, and check them against what it really held.
import ./amplifier { Dials, Sweep }
import ./rig { Site }
import ./simulator/bench { Bench }
import ./simulator/preparation { Preparation, Trouble }
import ./stages { Reason }
import ./truth
import ./units { Millibars }
import ./whole_run { Inspection, Run }

const plan = Plan { site: Site { x: 50, y: 0 }, start_depth: 50, depth_limit: 600 }

// Passes each call on to a bench, and panics at any that would do harm.
type Witness {
  bench: Bench,
  depth_limit: Micrometers,
  leaks: List<F64> = [],  // the true resistance past the tip at each pulse, in GΩ
}

Witness is Positioner {
  fn move_to_depth(edit self, depth: Micrometers) {
    if depth > @depth_limit { panic("too deep") }
    if depth != @bench.depth and @bench.pressure < 0 { panic("moved while sucking") }
    if depth > @bench.depth and @bench.pressure <= 0 { panic("went down with no jet") }
    @bench.move_to_depth(depth)
  }

  fn move_across(edit self, site: Site) { @bench.move_across(site) }
}

Witness is Valve {
  fn set_pressure(edit self, pressure: Millibars) {
    if pressure < 0 and not @bench.preparation.is_touching_cell() { panic("sucked on no cell") }
    @bench.set_pressure(pressure)
  }
}

Witness is Amplifier {
  fn test_pulse(edit self, dials: Dials) -> Sweep {
    if @bench.pressure <= 0 and not @bench.preparation.is_touching_cell() {
      panic("a free tip had no jet")
    }

    sweep = @bench.test_pulse(dials)
    @leaks.push(@bench.preparation.pipette + @bench.preparation.seal)
    sweep
  }
}

Witness is Inspection {
  fn preparation(self) -> Preparation { @bench.preparation }

  fn is_withdrawn(self) -> Bool { @bench.depth < 0 and @bench.pressure == 0 }
}

// Returns the witness too, for a test that needs what only it saw.
fn witnessed(take bench: Bench, chosen: Plan = plan) -> (Run, Witness) {
  var witness = Witness { bench, depth_limit: chosen.depth_limit }
  run = with Positioner, Valve, Amplifier, Inspection = edit witness { whole_run.record(chosen) }
  expect witness.bench.site == chosen.site
  (run, witness)
}

fn run_of(seed: Int, trouble: Trouble, chosen: Plan = plan) -> Run {
  witnessed(Bench.new(seed, 1, trouble), chosen).0
}

test "a cell is patched, and the report has its true numbers" (seed: u16) {
  run = run_of(seed, [:ideal, :debris, Trouble.sparks][seed % 3])
  truth.expect_true_numbers(run.report(), run.preparation)
}

test "a report's seal is what the simulated seal was in the last second before it opened" (
  seed: u16,
) {
  (run, witness) = witnessed(Bench.new(seed, 1, [:ideal, :debris, Trouble.sparks][seed % 3]))
  unopened = run.pulses.filter(pulse => pulse.reading is :clean(found) and found.membrane is none)

  // A simulated seal only grows, so its median is at the middle one of the last 25 pulses.
  middle = unopened[unopened.size - 13]
  expect truth.is_within(7.0, run.report().seal, witness.leaks[middle.number - 1] * 1.0e6)
}

// With these depths, a seed gives what it does in the command.
const default_plan = Plan { ..plan, start_depth: 100, depth_limit: 300 }

fn percent_above(found: Int, actual: F64) -> Text {
  (100.0 * (F64(found) / actual - 1.0)).to_fixed(1)
}

// README.md gives these two. Ordinary attempts are held to the tighter figures in truth.tests.
test "the worst capacitance that has been seen is 7.4% high" {
  run = run_of(42_354_174, :leaky_cell, default_plan)
  actual = run.preparation.cell.capacitance
  expect actual.to_fixed(2) == "25.41"
  expect percent_above(run.report().membrane.capacitance, actual * 1000.0) == "7.4"
}

test "the worst seal that has been seen is 8.6% high" {
  run = run_of(17_864_200, :ideal, default_plan)
  leak = run.preparation.seal + run.preparation.pipette
  expect leak.to_fixed(2) == "4.93" and percent_above(run.report().seal, leak * 1.0e6) == "8.6"
}

test "steady debris doesn't use up a stage's patience" {
  expect run_of(each(614, 1484, 1500), :debris).outcome is :patched(_)
}

test "each trouble is abandoned for its own reason" {
  (trouble, reason) = each(
    (Trouble.broken_tip, Reason.tip_broken),
    (:blocked_tip, :tip_blocked),
    (:clog, :tip_clogged),
    (:no_cell, :no_cell),
    (:dirty_tip, :no_seal),
    (:tough_membrane, :membrane_held),
    (:fragile_seal, :seal_lost),
    (:static_storm, :clipping),
  )
  expect run_of(1, trouble).outcome == :abandoned(reason)
}

test "a leaky cell is graded poor" { expect run_of(1, :leaky_cell).report().grade() is :poor }

test "a depth limit at or just past the start is kept" {
  (start_depth, depth_limit) = each((0, 0), (0, 1), (7, 7), (50, 51))
  run = run_of(1, :ideal, Plan { ..plan, start_depth, depth_limit })
  expect run.outcome == :abandoned(:no_cell)
}

test "a cell at the far end of the positioner's travel is patched" {
  deepest = Plan { ..plan, start_depth: 19_700, depth_limit: 20_000 }
  expect run_of(1, :ideal, deepest).outcome is :patched(_)
}

test "a pipette that was left in the tissue is withdrawn before it moves across" {
  var bench = Bench.new(1, 1, :broken_tip)
  bench.move_to_depth(200)
  expect witnessed(bench).1.bench.site == plan.site
}

test "a hold follows a patched cell's last pulse, and changes nothing before it" {
  trouble = each(Trouble.all)
  unheld = run_of(1, trouble)
  held = run_of(1, trouble, Plan { ..plan, hold: 2 })
  is_patched = unheld.outcome is :patched(_)
  expect unheld.hold is none and (held.hold is not none) == is_patched
  expect held.outcome == unheld.outcome

  count = unheld.pulses.size
  last = unheld.pulses[count - 1]
  expect held.pulses[..count] == unheld.pulses
  expect held.pulses.size == count + if is_patched { 50 } else { 0 }
  for at, pulse in held.pulses[count..] {
    expect pulse.number == count + at + 1
      and pulse.setup.phase is :hold
      and pulse.setup.depth == last.setup.depth
    expect pulse.setup.dials
      == Dials { ..last.setup.dials, range: pulse.setup.dials.range, holding: -70_000 }
  }
}

test "a hold's seconds tell what really happened to the cell" (seed: u16) {
  trouble = [:ideal, :resealing_cell, :drifting_cell, Trouble.dying_cell][seed % 4]
  run = run_of(seed, trouble, Plan { ..plan, hold: 36 })
  hold = run.held()
  stretches = hold.seconds.chunks_by(judged => judged.word)

  // The cell has been open for about 1.4 s when its hold starts.
  found = stretches.map(stretch => (stretch[0].word, stretch.size))
  true_access = run.preparation.cell.access * 1.0e6
  match trouble {
    :resealing_cell => {
      // It needs the burst that first opened it, and the second of that burst is still closed.
      closed = stretches[1]
      strongest = closed[closed.size - 1].suction
      opening = run.pulses.filter(pulse => pulse.setup.phase is :attempt(:opening))
      expect opening.map(pulse => pulse.setup.pressure).min() == -strongest
      size = 3 + (strongest - 100) / 20
      expect found == [(:usable, 18), (:closed, size), (:usable, 18 - size)]
    }
    :drifting_cell => {
      expect found == [(:usable, 25), (:drifted, 11)]
      expect hold.seconds[35].access is some(access)
        and truth.is_within(4.0, access, true_access * 1.5)
    }
    :dying_cell => expect found == [(:usable, 18), (:lost, 18)]
    else => expect found == [(:usable, 36)]
  }

  expect hold.seconds[17].access is some(access) and truth.is_within(4.0, access, true_access)
}
