// Sets the amplifier's dials for the next pulse, from what the last one showed.
import ./amplifier { Dials, Range }
import ./reading { Estimate, Reading }
import ./stages { Stage }
import ./units { megohm }

// The gap between this and the narrow range's full scale keeps the range from flipping back and
// forth.
const narrow_below_picoamps = 700
const wide_from_picoamps = 900

// Near a neuron's resting voltage. It helps a seal along, and keeps an open cell quiet.
pub const holding_microvolts = -70_000

// Below this resistance, the holding voltage would drive a large current.
const hold_from = 100 * megohm

// Where the dials stop. A pipette that's wet for the positioner's whole travel has up to 28 pF.
pub const max_offset_microvolts = 200_000
const max_compensation_femtofarads = 30_000

pub fn retune(dials: Dials, stage: Stage, reading: Reading) -> Dials {
  // Zeroing or cancelling at any other time would take away some of the cell's own current.
  claim if stage is not :bath { result.offset == dials.offset }
  claim if stage is not :bath | :cancel { result.compensation == dials.compensation }

  // The holding voltage comes on as the seal reaches 100 MΩ, and stays on.
  claim if stage is :seal and reading is :clean(found) and found.resistance >= 100_000 {
    result.holding == -70_000
  } else {
    result.holding == dials.holding
  }

  var next = with_range_for(dials, reading)
  :clean(estimate) = reading else return next
  if stage is :bath { next.offset = zeroed_offset(dials, estimate) }

  // More of the wall is wet at depth, so the capacitance is cancelled again once there's a seal.
  if stage is :bath | :cancel { next.compensation = cancelling_compensation(dials, estimate) }

  if stage is :seal and estimate.resistance >= hold_from { next.holding = holding_microvolts }
  next
}

// Changes only the range, so that the next pulse is as quiet as it can be without clipping.
pub fn with_range_for(dials: Dials, reading: Reading) -> Dials {
  match reading {
    :clean(estimate) => Dials { ..dials, range: range_for(estimate, dials.range) }
    :clipped => Dials { ..dials, range: :wide }
    :unreadable => dials
  }
}

fn range_for(estimate: Estimate, range: Range) -> Range {
  if estimate.peak_current < narrow_below_picoamps { return :narrow }
  if estimate.peak_current >= wide_from_picoamps { :wide } else { range }
}

// Both of these move halfway, so that one pulse's noise isn't all passed on.
fn zeroed_offset(dials: Dials, estimate: Estimate) -> units.Microvolts {
  stray_microvolts = estimate.holding_current * estimate.resistance / 1000
  (dials.offset - stray_microvolts / 2).clamp(-max_offset_microvolts, max_offset_microvolts)
}

fn cancelling_compensation(dials: Dials, estimate: Estimate) -> units.Femtofarads {
  (dials.compensation + estimate.uncancelled / 2).clamp(0, max_compensation_femtofarads)
}
