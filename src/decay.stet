// Fits a sweep's step by least squares to
//
//   level + fast * exp(-t / filter_ms) + slow * exp(-t / time_constant)
//
// The fast decay is the pipette's, and the slow one is an open cell's. Everything here is in the
// converter's counts.
//
// The samples are first added into 32 bins, which widen as the decay flattens, so that the rest of
// the work is on vectors of 32 numbers. Only the time constant isn't linear. Each candidate for it
// is scored by one dot product with a vector that's worked out at build time, and a parabola
// through the best three scores places it between them.
import ./amplifier { Sweep, baseline_samples, filter_ms, sample_ms, step_samples }

pub data Slow { size: F64, time_constant_ms: F64 }

pub data Fit {
  baseline: F64,
  noise: F64,  // the RMS of one sample
  level: F64,  // above the baseline
  fast: F64,
  slow: Slow?,  // none unless it stands out from the noise
}

const bin_count = 32

const bin_edges: [Int; bin_count + 1] = [
  0, 1, 2, 3, 4, 6, 8, 12, 16, 24, 32, 48, 64, 80, 96, 112, 128,
  160, 192, 224, 256, 288, 320, 352, 384, 416, 448, 480, 512, 576, 640, 704, 768,
]

const baseline_bin_samples = 32
const baseline_bin_count = baseline_samples / baseline_bin_samples

// The candidates are evenly spaced in their logarithm, and reach a little past 0.1 and 10 ms.
const candidate_count = 64
const shortest_candidate_ms = 0.09
const candidate_ratio = 1.079

// How many standard deviations a slow decay has to reach. Noise alone won't in years of pulses.
const significance = 8.0

// A fit may leave this many times the squared error that noise explains, plus this share of the
// decays' own squared size, since the time constant is only interpolated.
const misfit_noise_allowance = 3.0
const misfit_signal_allowance = 1.0e-4

// Each bin's sum, divided by the root of its width so that all are equally noisy.
type Bins = [F64; bin_count]

const flat: Bins = bins_of(bin => F64(bin_edges[bin + 1] - bin_edges[bin]).sqrt())
const bin_weights: Bins = bins_of(bin => 1.0 / flat[bin])
const fast_decay: Bins = binned_decay(filter_ms)

// Two perpendicular unit vectors, which span all that a pipette can record without a cell.
const flat_axis: Bins = normalized(flat)
const fast_axis: Bins = normalized(without(fast_decay, flat_axis))

const candidates = candidate_shapes()

// Returns none if the sweep doesn't have that shape, or is too still to come from a live amplifier.
pub simd fn fit(sweep: Sweep) -> Fit? {
  claim never allocates

  baseline = read_baseline(sweep)
  if baseline.variance == 0.0 { return none }

  var step = bin_step(sweep, baseline.mean), slow: Slow? = none
  decays = without(step, flat_axis)
  if best_time_constant(cell_part(step), baseline.variance) is some(time_constant_ms) {
    shape = binned_decay(time_constant_ms)
    distinct_shape = cell_part(shape)
    size = dot(step, distinct_shape) / dot(distinct_shape, distinct_shape)
    slow = Slow { size, time_constant_ms }
    step = minus(step, size, shape)
  }

  left_over = cell_part(step)
  allowed = misfit_noise_allowance * F64(bin_count + baseline_bin_count) * baseline.variance
    + misfit_signal_allowance * dot(decays, decays)
  if dot(left_over, left_over) + baseline.misfit > allowed { return none }

  fast = dot(step, fast_axis) / dot(fast_decay, fast_axis)
  level = dot(minus(step, fast, fast_decay), flat) / F64(step_samples)
  Fit { baseline: baseline.mean, noise: baseline.variance.sqrt(), level, fast, slow }
}

// `misfit` is the squared error of the baseline's own bins.
data Baseline { mean: F64, variance: F64, misfit: F64 }

inline fn read_baseline(sweep: Sweep) -> Baseline {
  var total = 0, squared_sums = 0
  for bin in 0..baseline_bin_count {
    sum = Int(sum_of(sweep, bin * baseline_bin_samples, (bin + 1) * baseline_bin_samples))
    total += sum
    squared_sums += sum * sum
  }

  // The noise is taken from neighbors' differences, so that a slow wobble can't excuse itself.
  var squared_differences = u64(0)
  for at in 1..baseline_samples {
    difference = u32((i32(sweep[at]) - i32(sweep[at - 1])).abs())
    squared_differences += u64(difference * difference)
  }

  Baseline {
    mean: F64(total) / F64(baseline_samples),
    variance: F64(squared_differences) / F64(2 * (baseline_samples - 1)),
    misfit: F64(squared_sums * baseline_bin_count - total * total) / F64(baseline_samples),
  }
}

inline fn bin_step(sweep: Sweep, baseline: F64) -> Bins {
  var bins = [0.0; bin_count]
  for bin in 0..bin_count {
    sum = sum_of(sweep, baseline_samples + bin_edges[bin], baseline_samples + bin_edges[bin + 1])
    bins[bin] = F64(sum) * bin_weights[bin]
  }

  minus(bins, baseline, flat)
}

inline fn sum_of(sweep: Sweep, start: Int, end: Int) -> i32 {
  var sum = i32(0)
  for sample in sweep[start..end] { sum += i32(sample) }
  sum
}

// Returns none if no positive decay stands out, or the best is at the candidates' edge.
inline fn best_time_constant(cell_current: Bins, variance: F64) -> F64? {
  // No unit vector can score more than this length, so most sweeps without a cell stop here.
  threshold = significance * significance * variance
  if dot(cell_current, cell_current) < threshold { return none }

  var scores = [0.0; candidate_count], best = 0
  for at in 0..candidate_count {
    scores[at] = dot(candidates[at], cell_current)
    if scores[at] > scores[best] { best = at }
  }

  if best == 0 or best == candidate_count - 1 or scores[best] < threshold.sqrt() { return none }
  (before, after) = (scores[best - 1], scores[best + 1])
  candidate_ms(F64(best) + 0.5 * (before - after) / (before - 2.0 * scores[best] + after))
}

fn candidate_shapes() -> [Bins; candidate_count] {
  var shapes = [[0.0; bin_count]; candidate_count]
  for at, edit shape in shapes {
    shape = normalized(cell_part(binned_decay(candidate_ms(F64(at)))))
  }

  shapes
}

fn candidate_ms(position: F64) -> F64 { shortest_candidate_ms * candidate_ratio.pow(position) }

// The bins of exp(-t / time_constant_ms). Each is the sum of a geometric series.
fn binned_decay(time_constant_ms: F64) -> Bins {
  ratio = (-sample_ms / time_constant_ms).exp()
  var bins = [0.0; bin_count], remaining = ratio / (1.0 - ratio)
  for bin in 0..bin_count {
    after = remaining * ratio.powi(bin_edges[bin + 1] - bin_edges[bin])
    bins[bin] = (remaining - after) * bin_weights[bin]
    remaining = after
  }

  bins
}

// Returns the part that no level and no fast decay can account for.
inline fn cell_part(bins: Bins) -> Bins { without(without(bins, flat_axis), fast_axis) }

inline fn without(bins: Bins, axis: Bins) -> Bins { minus(bins, dot(bins, axis), axis) }

fn normalized(bins: Bins) -> Bins {
  length = dot(bins, bins).sqrt()
  bins_of(bin => bins[bin] / length)
}

fn bins_of(value: fn(Int) -> F64) -> Bins {
  var bins = [0.0; bin_count]
  for bin in 0..bin_count { bins[bin] = value(bin) }
  bins
}

inline fn minus(bins: Bins, times: F64, other: Bins) -> Bins {
  var difference = bins
  for bin in 0..bin_count { difference[bin] -= times * other[bin] }
  difference
}

// Keeps eight sums side by side, so that no addition waits for the one before it.
inline fn dot(a: Bins, b: Bins) -> F64 {
  var sums = [0.0; 8]
  for start in 0..bin_count by 8 {
    for lane in 0..8 { sums[lane] += a[start + lane] * b[start + lane] }
  }

  ((sums[0] + sums[4]) + (sums[2] + sums[6])) + ((sums[1] + sums[5]) + (sums[3] + sums[7]))
}
