// One attempt to patch a cell. It takes a reading at a time, and says what the rig should do next.
import ./amplifier { Dials, pulses_per_second }
import ./hold
import ./pulse { Setup }
import ./quality { Report }
import ./reading { Estimate, Reading }
import ./rig { Depth, Site, parked_depth }
import ./stages { Landmarks, Reason, Stage, Verdict }
import ./statistics { median }
import ./suction { Sealing }
import ./terms/basics { has_cell, is_median }
import ./terms/history { Observation, has_baseline, is_evidence, is_run, pulses_to_pass }
import ./terms/reporting
import ./tuning
import ./units { Kilohms, Micrometers, Millibars }

// The pipette goes straight down to `start_depth`, and hunts for a cell from there.
pub data Plan { site: Site, start_depth: Depth, depth_limit: Depth, hold: hold.Length? = none }
  where start_depth <= depth_limit

pub type Outcome = patched(Report) | abandoned(Reason)

pub type Attempt {
  pub readonly plan: Plan,
  pub readonly stage: Stage = :bath,
  pub readonly outcome: Outcome? = none,
  pub readonly depth: Micrometers = parked_depth,
  pub readonly dials: Dials = Dials {},
  pub readonly landmarks: Landmarks = Landmarks {},
  sealing: Sealing = Sealing.new(0),

  // What the report's seal will be the median of. A seal goes on changing after its stage.
  seal_readings: List<Kilohms> = [],

  // Every pulse so far, for the claims.
  pub readonly seen: ProofOnly<List<Observation>> = proof_only([]),

  // These start again whenever the pipette moves or a stage begins.
  waited: Size = 0,
  streak: Streak = Streak {},
}
  claim @depth <= @plan.depth_limit
  claim if @stage is :bath | :descent { @depth <= @plan.start_depth }
  claim every pulse in @seen { Int(pulse.stage) <= Int(@stage) and pulse.depth <= @depth }
  claim history.has_stood(@seen, @waited, @stage, @depth)
  claim if @stage is :hunt {
    has_baseline(@seen, @seen.size - @supporting(), @plan.start_depth, @landmarks.baseline)
  }
  claim if Int(@stage) > Int(Stage.hunt) { @has_contact() }
  claim if @stage is :seal {
    history.keeps_contact(@seen, @sealing.fewest_pulses(), @landmarks.baseline)
  }

  // So a gigaseal is never taken for a bare tip.
  claim @landmarks.bath <= 9000 and @landmarks.baseline <= 10_350

  // A report says that its cell was held at -70 mV.
  claim if Int(@stage) > Int(Stage.seal) or (@stage is :seal and @supporting() > 0) {
    @dials.holding == -70_000
  }

  // The seal's readings are the latest that count, and the gigaseal's push out all earlier ones.
  claim @seal_readings == history.resistances(history.seal_pulses(@seen))
  claim if @stage is :seal { history.ends_on_sealed_cell(@seen, min(@supporting(), 25)) }
  claim if Int(@stage) > Int(Stage.seal) { history.ends_on_sealed_cell(@seen, 25) }

  // These keep its arithmetic in range.
  claim Int(@streak.verdict is not none) <= @streak.size <= @waited <= @seen.size
  claim -tuning.max_offset_microvolts <= @dials.offset <= tuning.max_offset_microvolts

  // The streak holds all of the latest evidence, and nothing else.
  claim is_run(@seen, @seen.size, @supporting(), @stage, @depth, @landmarks)
  claim @streak.evidence.size == @supporting() and every at, estimate in @streak.evidence {
    @seen[@seen.size - @supporting() + at].reading == :clean(estimate)
  }
  claim if @outcome is none and @supporting() < @seen.size {
    not is_evidence(@seen[@seen.size - @supporting() - 1], @stage, @depth, @landmarks)
  }

spec fn Attempt.supporting(self) -> Int {
  if @streak.verdict == :supports { @streak.size } else { 0 }
}

// A sustained rise was seen at the depth where the pipette still is.
pub spec fn Attempt.has_contact(self) -> Bool {
  history.shows_contact(@seen, @plan.start_depth, @depth, @landmarks.baseline)
}

// These pulses end with all the evidence that its stage needs.
pub spec fn Attempt.is_passed_by(self, seen: [Observation]) -> Bool {
  is_in_place = @stage is not :descent or @depth == @plan.start_depth
  is_in_place and is_run(seen, seen.size, pulses_to_pass(@stage), @stage, @depth, @landmarks)
}

// The latest pulses in a row that had the same verdict. If that's `supports`, it keeps their
// numbers.
type Streak { verdict: Verdict? = none, size: Size = 0, evidence: List<Estimate> = [] }

const descent_step = 4
const hunt_step = 1
const pulses_per_hunt_step = 5
const pulses_to_give_up = 25
const pulses_per_reported_seal = 25

// No stage lets the pipette stand still for more than a minute, and each move goes deeper.
pub spec fn Attempt.most_pulses_left(self) -> Int {
  if @outcome is not none { return 0 }
  minute = 60 * pulses_per_second
  stages_and_moves_left = Int(Stage.assessment) - Int(@stage) + @plan.depth_limit - @depth
  stages_and_moves_left * (minute + 1) + max(minute - @waited, 0) + 1
}

pub fn Attempt.new(plan: Plan) -> Attempt {
  claim result.stage is :bath and result.depth < 0 and result.outcome is none

  Attempt { plan }
}

// Suction is only for a pipette whose latest pulse was clean, and showed that more is needed.
pub fn Attempt.pressure(self) -> Millibars {
  claim never panics

  // **No suction before contact.**
  claim if result < 0 { @has_contact() }

  // Until contact a jet keeps the tip clean. After it, nothing blows on the cell.
  claim if @outcome is not none {
    result == 0
  } else {
    match @stage {
      :bath => result == 200
      :descent => result == 800
      :hunt => result == 30
      :seal => -60 <= result <= 0
      :opening => -340 <= result <= 0
      :cancel | :assessment => result == 0
    }
  }

  if @outcome is not none { return 0 }
  if @streak.verdict != :undecided { return @stage.pressure }
  match @stage {
    :seal => -@sealing.strength
    // The stage's first pulse only looks, so the bursts start from its second.
    :opening => -suction.burst_strength(@waited - 1)
    else => @stage.pressure
  }
}

pub fn Attempt.next_setup(self) -> Setup {
  claim result.phase == :attempt(@stage) and result.depth == @depth
  claim result.pressure == @pressure() and result.dials == @dials

  Setup { phase: :attempt(@stage), depth: @depth, pressure: @pressure(), dials: @dials }
}

// Takes the reading of a pulse that was made with `next_setup`.
pub fn Attempt.observe(edit self, reading: Reading) {
  require @outcome is none
  proved require @seen.size < Attempt.new(@plan).most_pulses_left()

  claim @plan == old @plan and @dials == tuning.retune(old @dials, old @stage, reading)
  claim @seen == old @seen + [Observation { stage: old @stage, depth: old @depth, reading }]
  claim @most_pulses_left() < (old self).most_pulses_left()
  claim terminates
  claim never panics

  // **Clipped pulses aren't evidence.** A stage is passed, or a report made, exactly when enough of
  // its own pulses in a row have been clean and shown what it seeks. No stage is skipped.
  claim (@stage != old @stage or @outcome is some(:patched(_))) == (old self).is_passed_by(@seen)
  claim @stage == old @stage or Int(@stage) == Int(old @stage) + 1
  claim if @outcome is some(:patched(_)) { old @stage is :assessment }

  // **No pipette is given up early.**
  claim if @outcome is some(:abandoned(reason)) {
    match reason {
      :no_cell => @stage is :hunt and @depth == @plan.depth_limit
      :no_seal => history.has_stood(@seen, 60 * 25, :seal, @depth)
      :membrane_held => history.has_stood(@seen, 14 * 25, :opening, @depth)
      :unsteady => history.has_stood(@seen, 30 * 25, @stage, @depth)
      else => history.has_stood(@seen, 25, @stage, @depth)
        and not is_evidence(@seen[@seen.size - 1], @stage, @depth, @landmarks)
    }
  }

  // While it can't see, the pipette neither moves nor sucks.
  claim if reading is not :clean(_) { @depth == old @depth and @pressure() >= 0 }

  // Nor does it suck on a cell that it can see is open.
  claim if reading is :clean(estimate) and has_cell(estimate) { @pressure() >= 0 }

  // **No suction on a bare tip.** A contact that was once made isn't enough. To be sealed it has to
  // have lasted through the latest second, and to be opened its seal has to be tight still.
  claim if @pressure() < 0 {
    if @stage is :seal {
      history.keeps_contact(@seen, 25, @landmarks.baseline)
    } else {
      reading is :clean(estimate) and estimate.resistance >= 500_000
    }
  }

  // The hunt stands still for a rise, and otherwise takes one small step at a time.
  claim if old @stage is :hunt and @depth != old @depth {
    @depth == old @depth + 1
      and reading is :clean(estimate)
      and 10 * estimate.resistance < 11 * @landmarks.baseline
  }

  // A landmark is set once, to the median of the pulses that passed its stage. So the baseline
  // can't be lowered to make a rise.
  claim every stage in [Stage.bath, :descent, :hunt, :seal] {
    if old @stage == stage and @stage != stage {
      is_median(history.resistances(@seen[@seen.size - 25..]), history.landmark(@landmarks, stage))
    } else {
      history.landmark(@landmarks, stage) == history.landmark(old @landmarks, stage)
    }
  }

  // A report's cell is measured by the assessment's 25 pulses, and by no others.
  claim if @outcome is some(:patched(report)) {
    report.pipette == @landmarks.bath
      and report.cancelled == @dials.compensation
      and reporting.sums_up(report, history.estimates(@seen[@seen.size - 25..]))
  }

  // **A report's seal** is the one that its cell opened behind.
  claim if @outcome is some(:patched(report)) {
    is_median(history.resistances(history.seal_pulses(@seen)), report.seal)
  }

  // No pulse of a bare tip, a half-made seal or an open cell has a say in it.
  claim if @outcome is some(:patched(_)) { history.ends_on_sealed_cell(@seen, 25) }

  // The pipette isn't driven into its cell.
  claim if Int(@stage) > Int(Stage.hunt) { @depth == old @depth }

  verdict = stages.judge(@stage, @landmarks, reading)
  @dials = tuning.retune(@dials, @stage, reading)
  @streak.add(verdict, reading)
  note_seal(edit @seal_readings, @stage, reading)
  @seen = proof_only(@seen + [Observation { stage: @stage, depth: @depth, reading }])
  @waited += 1

  match verdict {
    :supports => @act_on_support()
    :undecided => @keep_trying(reading)
    :against(reason) => {
      // Or brief rises on a bare tip would add up to a stalled seal, and be sucked on.
      if reason is :contact_lost | :tip_broken { @sealing = Sealing.new(@landmarks.contact) }
      if @streak.size >= pulses_to_give_up { @outcome = :abandoned(reason) }
    }
  }

  if @outcome is none and @waited >= @stage.patience_seconds * pulses_per_second {
    @outcome = :abandoned(@stage.on_timeout)
  }
}

fn Attempt.act_on_support(edit self) {
  proved require @streak.verdict == :supports

  if @stage is :descent and @depth < @plan.start_depth {
    @move_to(min(@depth + descent_step, @plan.start_depth))
  } else if @streak.size >= @stage.pulses_needed {
    @pass_stage()
  }
}

fn Attempt.keep_trying(edit self, reading: Reading) {
  proved require if @stage is :seal {
    history.keeps_contact(@seen, @sealing.fewest_pulses() + 1, @landmarks.baseline)
  }

  if @stage is :seal and reading is :clean(estimate) { @sealing.observe(estimate.resistance) }

  // This doesn't wait for several quiet pulses in a row, which a rise at the threshold never gives.
  if @stage is :hunt and @waited >= pulses_per_hunt_step {
    if @depth + hunt_step <= @plan.depth_limit {
      @move_to(@depth + hunt_step)
    } else {
      @outcome = :abandoned(:no_cell)
    }
  }
}

fn Attempt.pass_stage(edit self) {
  proved require @streak.verdict == :supports and @streak.size >= @stage.pulses_needed
  proved require if @stage is :descent { @depth == @plan.start_depth }

  streak = replace(edit @streak, Streak {})
  evidence = streak.evidence.last_items(@stage.pulses_needed)
  resistances = evidence.map(estimate => estimate.resistance)
  spec pulses = @seen[@seen.size - evidence.size..@seen.size]
  prove evidence == history.estimates(pulses)
  prove resistances == history.resistances(pulses)
  resistance = median(resistances)
  prove if @stage is :descent { history.is_baseline(pulses, @plan.start_depth, resistance) }
  @waited = 0
  match @stage {
    :bath => @landmarks.bath = resistance
    :descent => @landmarks.baseline = resistance
    :hunt => {
      @landmarks.contact = resistance
      @sealing = Sealing.new(resistance)
    }
    :seal => @landmarks.seal = resistance
    :cancel | :opening => {}
    :assessment => {
      prove every estimate in evidence { has_cell(estimate) }
      seal = median(@seal_readings)
      prove is_median(history.resistances(history.seal_pulses(@seen)), seal)
      @outcome = :patched(Report.new(@landmarks.bath, seal, @dials.compensation, evidence))
      return
    }
  }

  @stage = Stage.all[Int(@stage) + 1]
}

fn Attempt.move_to(edit self, depth: Micrometers) {
  proved require @depth < depth <= @plan.depth_limit
  proved require @stage is :hunt or (@stage is :descent and depth <= @plan.start_depth)

  @streak = Streak {}
  @waited = 0
  @depth = depth
}

// Keeps the latest resistances that were read before the assessment, with no open cell behind them.
fn note_seal(edit readings: List<Kilohms>, stage: Stage, reading: Reading) {
  :clean(estimate) = reading else return
  if stage is :assessment or stages.shows_cell(estimate) { return }
  readings.push(estimate.resistance)
  if readings.size > pulses_per_reported_seal { _ = readings.remove(0) }
}

fn Streak.add(edit self, verdict: Verdict, reading: Reading) {
  if @verdict != verdict { self = Streak { verdict } }
  @size += 1
  if verdict is :supports and reading is :clean(estimate) { @evidence.push(estimate) }
}
