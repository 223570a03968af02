// What an attempt's pulses have shown, in the words that its claims use.
import /src/reading { Estimate, Reading }
import /src/stages { Landmarks, Stage }
import /src/units { Micrometers }
import ./basics { has_cell, is_median }

// A pulse's reading, and where in the attempt it was taken.
pub data Observation { stage: Stage, depth: Micrometers, reading: Reading }

// After the baseline was taken, the pipette stood at this depth for a whole second of the hunt, and
// every pulse was clean and at least a tenth above that baseline.
pub spec fn shows_contact(
  seen: [Observation],
  start_depth: Int,
  depth: Int,
  baseline: Int,
) -> Bool {
  any end in 25..=seen.size {
    has_baseline(seen, end - 25, start_depth, baseline)
      and every at in end - 25..end { is_rise(seen[at], depth, baseline) }
  }
}

pub spec fn is_rise(pulse: Observation, depth: Int, baseline: Int) -> Bool {
  pulse.stage is :hunt
    and pulse.depth == depth
    and pulse.reading is :clean(estimate)
    and 10 * estimate.resistance >= 11 * baseline
}

// None of the last `count` pulses has fallen back to within a twentieth of the baseline.
pub spec fn keeps_contact(seen: [Observation], count: Int, baseline: Int) -> Bool {
  0 <= count <= seen.size and every at in seen.size - count..seen.size {
    if seen[at].reading is :clean(estimate) { 20 * estimate.resistance >= 21 * baseline }
  }
}

// Among the first `count` pulses are 25 clean ones in a row at the start depth, with this median.
pub spec fn has_baseline(seen: [Observation], count: Int, start_depth: Int, baseline: Int) -> Bool {
  count <= seen.size
    and any end in 25..=count { is_baseline(seen[end - 25..end], start_depth, baseline) }
}

pub spec fn is_baseline(pulses: [Observation], start_depth: Int, baseline: Int) -> Bool {
  is_median(resistances(pulses), baseline) and every pulse in pulses {
    pulse.stage is :descent and pulse.depth == start_depth and pulse.reading is :clean(_)
  }
}

pub spec fn resistances(pulses: [Observation]) -> [Int] {
  pulses.map(pulse => if pulse.reading is :clean(estimate) { estimate.resistance } else { 0 })
}

// Claims only use this and `resistances` on pulses that are known to be clean.
pub spec fn estimates(pulses: [Observation]) -> [Estimate] {
  pulses.map(pulse => if pulse.reading is :clean(estimate) {
    estimate
  } else {
    Estimate { resistance: 0 }
  })
}

// It came before the assessment, was clean, and showed no open cell.
spec fn is_unopened(pulse: Observation) -> Bool {
  pulse.stage is not :assessment and pulse.reading is :clean(estimate) and not has_cell(estimate)
}

// The latest 25 of those, which a report's seal is taken from.
pub spec fn seal_pulses(seen: [Observation]) -> [Observation] {
  pulses = seen.filter(pulse => is_unopened(pulse))
  pulses[max(pulses.size - 25, 0)..]
}

// There are at least `count` of those, and the last `count` were all taken on the sealed cell.
pub spec fn ends_on_sealed_cell(seen: [Observation], count: Int) -> Bool {
  pulses = seal_pulses(seen)
  0 <= count <= pulses.size
    and every at in pulses.size - count..pulses.size { is_on_sealed_cell(pulses[at]) }
}

// It was clean and showed no open cell, and it either read a gigaseal or came after one had held.
spec fn is_on_sealed_cell(pulse: Observation) -> Bool {
  pulse.reading is :clean(estimate) and not has_cell(estimate) and match pulse.stage {
    :seal => estimate.resistance >= 1_000_000
    :cancel | :opening => true
    :bath | :descent | :hunt | :assessment => false
  }
}

// The resistance that this stage measures, or 0 if it measures none.
pub spec fn landmark(landmarks: Landmarks, stage: Stage) -> Int {
  match stage {
    :bath => landmarks.bath
    :descent => landmarks.baseline
    :hunt => landmarks.contact
    :seal => landmarks.seal
    :cancel | :opening | :assessment => 0
  }
}

pub spec fn pulses_to_pass(stage: Stage) -> Int {
  if stage is :cancel | :opening { 10 } else { 25 }
}

// The last `count` pulses were all taken in this stage at this depth.
pub spec fn has_stood(seen: [Observation], count: Int, stage: Stage, depth: Int) -> Bool {
  0 <= count <= seen.size and every at in seen.size - count..seen.size {
    seen[at].stage == stage and seen[at].depth == depth
  }
}

// The `count` pulses before `end` were all taken in this stage at this depth, and all support it.
pub spec fn is_run(
  seen: [Observation],
  end: Int,
  count: Int,
  stage: Stage,
  depth: Int,
  landmarks: Landmarks,
) -> Bool {
  0 <= count <= end <= seen.size
    and every at in end - count..end { is_evidence(seen[at], stage, depth, landmarks) }
}

pub spec fn is_evidence(
  pulse: Observation,
  stage: Stage,
  depth: Int,
  landmarks: Landmarks,
) -> Bool {
  pulse.stage == stage
    and pulse.depth == depth
    and pulse.reading is :clean(estimate)
    and is_sought(estimate, stage, landmarks)
}

spec fn is_sought(estimate: Estimate, stage: Stage, landmarks: Landmarks) -> Bool {
  resistance = estimate.resistance
  match stage {
    :bath => 3000 <= resistance <= 9000
      and -10 <= estimate.holding_current <= 10
      and -300 <= estimate.uncancelled <= 300
    :descent => 80 * landmarks.bath <= 100 * resistance <= 115 * landmarks.bath
    :hunt => 11 * landmarks.baseline <= 10 * resistance <= 20 * landmarks.baseline
    :seal => resistance >= 1_000_000 and not has_cell(estimate)
    :cancel => -100 <= estimate.uncancelled <= 100 and (resistance >= 500_000 or has_cell(estimate))
    :opening | :assessment => has_cell(estimate)
  }
}
