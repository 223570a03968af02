// The stages of an attempt, and what one test pulse says about each.
import ./reading { Estimate, Reading }
import ./units { Kilohms, Millibars, gigohm, megohm }

// A stage is passed by `pulses_needed` supporting pulses in a row. It's given up, for the reason in
// `on_timeout`, if the pipette has stood still in it for `patience_seconds`.
pub table Stage | pulses_needed: Size | patience_seconds: Size | on_timeout: Reason
    | pressure: Millibars {
  bath       | 25 | 30 | :unsteady      | 200
  descent    | 25 | 30 | :unsteady      | 800
  hunt       | 25 | 30 | :unsteady      | 30
  seal       | 25 | 60 | :no_seal       | 0
  cancel     | 10 | 30 | :unsteady      | 0
  opening    | 10 | 14 | :membrane_held | 0
  assessment | 25 | 30 | :unsteady      | 0
}

pub table Reason | message: Str {
  tip_broken     | "the tip is broken"
  tip_blocked    | "the tip was blocked before it left the bath"
  tip_clogged    | "the tip clogged in the tissue"
  no_cell        | "no cell was found within the depth limit"
  contact_lost   | "the contact was lost before it sealed"
  no_seal        | "no gigaseal formed"
  opened_early   | "the membrane opened before the seal was tight"
  seal_lost      | "the seal was lost"
  membrane_held  | "the membrane wouldn't open"
  cell_lost      | "the cell was lost after it opened"
  clipping       | "the amplifier kept clipping"
  unreadable     | "the test pulses couldn't be fitted"
  unsteady       | "the readings never settled"
}

pub type Verdict = supports | undecided | against(Reason)

// The resistances with which earlier stages were passed. Each is 0 until then.
pub data Landmarks {
  bath: Kilohms = 0,
  baseline: Kilohms = 0,
  contact: Kilohms = 0,
  seal: Kilohms = 0,
}

const min_pipette = 3 * megohm
const max_pipette = 9 * megohm

// These are percentages of the bath's resistance in the descent, and of the baseline after it. A
// contact is lost well below where it's made, so that noise at the threshold can't lose it.
const broken_below = 80
const clogged_in_descent_above = 115
const contact_from = 110
const contact_lost_below = 105
const clogged_in_hunt_above = 200

// How nearly the pipette has to be cancelled. The bath is measured on the noisier range.
const zeroed_picoamps = 10
const cancelled_in_bath_femtofarads = 300
const cancelled_femtofarads = 100

const seal_lost_below = 500 * megohm
const smallest_cell_femtofarads = 5000

pub fn judge(stage: Stage, landmarks: Landmarks, reading: Reading) -> Verdict {
  estimate = match reading {
    :clean(found) => found
    :clipped => return :against(:clipping)
    :unreadable => return :against(:unreadable)
  }

  match stage {
    :bath => judge_bath(estimate)
    :descent => judge_descent(estimate.resistance, landmarks.bath)
    :hunt => judge_hunt(estimate.resistance, landmarks.baseline)
    :seal => judge_seal(estimate, landmarks.baseline)
    :cancel => judge_cancel(estimate)
    :opening => judge_opening(estimate)
    :assessment => if shows_cell(estimate) { :supports } else { :against(:cell_lost) }
  }
}

fn judge_bath(estimate: Estimate) -> Verdict {
  if estimate.resistance < min_pipette { return :against(:tip_broken) }
  if estimate.resistance > max_pipette { return :against(:tip_blocked) }
  is_zeroed = estimate.holding_current.abs() <= zeroed_picoamps
  is_cancelled = estimate.uncancelled.abs() <= cancelled_in_bath_femtofarads
  if is_zeroed and is_cancelled { :supports } else { :undecided }
}

fn judge_descent(resistance: Kilohms, bath: Kilohms) -> Verdict {
  if resistance * 100 < bath * broken_below { return :against(:tip_broken) }
  if resistance * 100 > bath * clogged_in_descent_above { return :against(:tip_clogged) }
  :supports
}

fn judge_hunt(resistance: Kilohms, baseline: Kilohms) -> Verdict {
  if resistance * 100 < baseline * broken_below { return :against(:tip_broken) }
  if resistance * 100 > baseline * clogged_in_hunt_above { return :against(:tip_clogged) }
  if resistance * 100 >= baseline * contact_from { :supports } else { :undecided }
}

fn judge_seal(estimate: Estimate, baseline: Kilohms) -> Verdict {
  if estimate.resistance * 100 < baseline * broken_below { return :against(:tip_broken) }
  if estimate.resistance * 100 < baseline * contact_lost_below { return :against(:contact_lost) }
  if shows_cell(estimate) { return :against(:opened_early) }
  if estimate.resistance >= gigohm { :supports } else { :undecided }
}

// A cell that opens by itself behind a gigaseal is as good as one that was opened.
fn judge_cancel(estimate: Estimate) -> Verdict {
  if has_lost_seal(estimate) { return :against(:seal_lost) }
  if estimate.uncancelled.abs() <= cancelled_femtofarads { :supports } else { :undecided }
}

fn judge_opening(estimate: Estimate) -> Verdict {
  if has_lost_seal(estimate) { return :against(:seal_lost) }
  if shows_cell(estimate) { :supports } else { :undecided }
}

// The resistance falls both when a cell opens and when a seal tears, but only a cell has
// capacitance.
pub fn has_lost_seal(estimate: Estimate) -> Bool {
  estimate.resistance < seal_lost_below and not shows_cell(estimate)
}

pub fn shows_cell(estimate: Estimate) -> Bool {
  estimate.membrane is some(membrane) and membrane.capacitance >= smallest_cell_femtofarads
}
