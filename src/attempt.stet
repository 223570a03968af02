// One attempt to patch a cell. It takes a reading at a time, and says what the rig should do next.
import ./amplifier { Dials, pulses_per_second }
import ./quality { Report }
import ./reading { Estimate, Reading }
import ./rig { Depth, Site, parked_depth }
import ./stages { Landmarks, Reason, Stage, Verdict }
import ./suction { Sealing }
import ./tuning
import ./units { Micrometers, Millibars }

// The pipette goes straight down to `start_depth`, and hunts for a cell from there.
pub data Plan { site: Site, start_depth: Depth, depth_limit: Depth }
  where start_depth <= depth_limit

pub type Outcome = patched(Report) | abandoned(Reason)

pub type Attempt {
  pub readonly plan: Plan,
  pub readonly stage: Stage = :bath,
  pub readonly outcome: Outcome? = none,
  pub readonly depth: Micrometers = parked_depth,
  pub readonly dials: Dials = Dials {},
  pub readonly landmarks: Landmarks = Landmarks {},
  sealing: Sealing = Sealing.new(0),

  // These start again whenever the pipette moves or a stage begins.
  waited: Size = 0,
  streak: Streak = Streak {},
}
  claim @depth <= @plan.depth_limit

// The latest pulses in a row that had the same verdict. If that's `supports`, it keeps their
// numbers.
type Streak { verdict: Verdict? = none, size: Size = 0, evidence: List<Estimate> = [] }

const descent_step = 4
const hunt_step = 1
const pulses_per_hunt_step = 5
const pulses_to_give_up = 25

pub fn Attempt.new(plan: Plan) -> Attempt { Attempt { plan } }

// Suction is only for a pipette whose latest pulse was clean, and showed that more is needed.
pub fn Attempt.pressure(self) -> Millibars {
  if @outcome is not none { return 0 }
  if @streak.verdict != :undecided { return @stage.pressure }
  match @stage {
    :seal => -@sealing.strength
    :opening => -suction.burst_strength(@waited)
    else => @stage.pressure
  }
}

// Takes the reading of a pulse that was made with this attempt's depth, pressure and dials.
pub fn Attempt.observe(edit self, reading: Reading) {
  require @outcome is none

  claim @plan == old @plan

  verdict = stages.judge(@stage, @landmarks, reading)
  @dials = tuning.retune(@dials, @stage, reading)
  @streak.add(verdict, reading)
  @waited += 1

  match verdict {
    :supports => @act_on_support()
    :undecided => @keep_trying(reading)
    :against(reason) => if @streak.size >= pulses_to_give_up { @outcome = :abandoned(reason) }
  }

  if @outcome is none and @waited >= @stage.patience_seconds * pulses_per_second {
    @outcome = :abandoned(@stage.on_timeout)
  }
}

fn Attempt.act_on_support(edit self) {
  if @stage is :descent and @depth < @plan.start_depth {
    @move_to(min(@depth + descent_step, @plan.start_depth))
  } else if @streak.size >= @stage.pulses_needed {
    @pass_stage()
  }
}

fn Attempt.keep_trying(edit self, reading: Reading) {
  if @stage is :seal and reading is :clean(estimate) { @sealing.observe(estimate.resistance) }

  // This doesn't wait for several quiet pulses in a row, which a rise at the threshold never gives.
  if @stage is :hunt and @waited >= pulses_per_hunt_step {
    if @depth + hunt_step <= @plan.depth_limit {
      @move_to(@depth + hunt_step)
    } else {
      @outcome = :abandoned(:no_cell)
    }
  }
}

fn Attempt.pass_stage(edit self) {
  resistance = quality.median(@streak.evidence.map(estimate => estimate.resistance))
  match @stage {
    :bath => {
      @landmarks.bath = resistance
      @begin(:descent)
    }
    :descent => {
      @landmarks.baseline = resistance
      @begin(:hunt)
    }
    :hunt => {
      @landmarks.contact = resistance
      @sealing = Sealing.new(resistance)
      @begin(:seal)
    }
    :seal => {
      @landmarks.seal = resistance
      @begin(:cancel)
    }
    :cancel => @begin(:opening)
    :opening => @begin(:assessment)
    :assessment =>
      @outcome = :patched(Report.new(@landmarks, @dials.compensation, @streak.evidence))
  }
}

fn Attempt.begin(edit self, stage: Stage) {
  @streak = Streak {}
  @waited = 0
  @stage = stage
}

fn Attempt.move_to(edit self, depth: Micrometers) {
  proved require depth <= @plan.depth_limit

  @streak = Streak {}
  @waited = 0
  @depth = depth
}

fn Streak.add(edit self, verdict: Verdict, reading: Reading) {
  if @verdict != verdict { self = Streak { verdict } }
  @size += 1
  if verdict is :supports and reading is :clean(estimate) { @evidence.push(estimate) }
}
