import random

// A sweep of exactly the fitted shape, with noise.
fn sweep_of(truth: Fit, seed: Int) -> Sweep {
  var rng = random.new(seed), sweep = [i16(0); amplifier.sweep_samples]
  for at, edit sample in sweep {
    var value = truth.baseline + truth.noise * rng.normal()
    if at >= baseline_samples {
      t = F64(at - baseline_samples + 1) * sample_ms
      value += truth.level + truth.fast * (-t / filter_ms).exp()
      if truth.slow is some(slow) { value += slow.size * (-t / slow.time_constant_ms).exp() }
    }

    sample = i16(value.round().to_int() else panic("the test's values are finite"))
  }

  sweep
}

// The plain version fits every sample, with no bins or tables. For a given time constant it solves
// the normal equations, and returns the three sizes and the squared error.
fn plain_solve(step: [F64], time_constant_ms: F64) -> ([F64; 3], F64) {
  var rows = [[0.0; 4]; 3], squares = 0.0
  for at, value in step {
    t = F64(at + 1) * sample_ms
    terms = [1.0, (-t / filter_ms).exp(), (-t / time_constant_ms).exp(), value]
    squares += value * value
    for row in 0..3 {
      for column in 0..4 { rows[row][column] += terms[row] * terms[column] }
    }
  }

  products = rows.map(row => row[3])
  for pivot in 0..3 {
    for row in 0..3 {
      if row == pivot { continue }
      times = rows[row][pivot] / rows[pivot][pivot]
      for column in 0..4 { rows[row][column] -= times * rows[pivot][column] }
    }
  }

  sizes = [rows[0][3] / rows[0][0], rows[1][3] / rows[1][1], rows[2][3] / rows[2][2]]
  (sizes, squares - sizes[0] * products[0] - sizes[1] * products[1] - sizes[2] * products[2])
}

fn step_of(sweep: Sweep) -> List<F64> {
  baseline = sweep[..baseline_samples].sum(sample => F64(sample)) / F64(baseline_samples)
  sweep[baseline_samples..].map(sample => F64(sample) - baseline)
}

// Finds the time constant by ternary search, and returns the level and the two decays.
fn plain_fit(step: [F64]) -> (F64, F64, Slow) {
  var low = 0.08, high = 12.0
  while high / low > 1.0005 {
    third = (high / low).cbrt()
    if plain_solve(step, low * third).1 < plain_solve(step, high / third).1 {
      high /= third
    } else {
      low *= third
    }
  }

  (sizes, _) = plain_solve(step, low)
  (sizes[0], sizes[1], Slow { size: sizes[2], time_constant_ms: low })
}

const pipette = Fit { baseline: -700.0, noise: 50.0, level: 300.0, fast: 9000.0, slow: none }

type TimeConstantMicroseconds = Int where 150 <= it <= 6000
type SlowSize = Int where 5000 <= it <= 20_000
type FastSize = Int where -10_000 <= it <= 10_000

expect bin_edges[bin_count] == step_samples

test "on a quiet sweep, it agrees with a plain fit of every sample" (
  microseconds: TimeConstantMicroseconds,
  size: SlowSize,
  fast: FastSize,
  seed: u16,
) {
  slow = Slow { size: F64(size), time_constant_ms: F64(microseconds) / 1000.0 }
  sweep = sweep_of(Fit { ..pipette, noise: 2.0, fast: F64(fast), slow }, seed)
  (plain_level, plain_fast, plain_slow) = plain_fit(step_of(sweep))
  found = fit(sweep) else panic("the sweep was refused")
  found_slow = found.slow else panic("the decay was missed")
  expect found_slow.time_constant_ms.is_near(
    plain_slow.time_constant_ms,
    0.005 * slow.time_constant_ms,
  )
  expect found_slow.size.is_near(plain_slow.size, 0.005 * slow.size)
  expect found.fast.is_near(plain_fast, 0.005 * slow.size)
  expect found.level.is_near(plain_level, 0.001 * slow.size)
}

// Bins weigh the noise a little differently, so here the two are compared by their errors. Being
// two standard deviations off the best time constant would add four times a sample's variance.
test "on a noisy sweep, it fits the samples about as well as a plain fit" (
  microseconds: TimeConstantMicroseconds,
  size: SlowSize,
  fast: FastSize,
  seed: u16,
) {
  slow = Slow { size: F64(size), time_constant_ms: F64(microseconds) / 1000.0 }
  sweep = sweep_of(Fit { ..pipette, fast: F64(fast), slow }, seed)
  step = step_of(sweep)
  found = fit(sweep)?.slow else panic("the decay was missed")
  least_error = plain_solve(step, plain_fit(step).2.time_constant_ms).1
  expect plain_solve(step, found.time_constant_ms).1 < least_error + 4.0 * pipette.noise.powi(2)
}

test "noise isn't taken for a cell" (seed: u16) {
  found = fit(sweep_of(pipette, seed)) else panic("the sweep was refused")
  expect found.slow is none
  expect found.baseline.is_near(-700.0, 16.0) and found.noise.is_near(50.0, 14.0)
  expect found.level.is_near(300.0, 20.0) and found.fast.is_near(9000.0, 350.0)
}

test "a decay that no cell could give is refused" {
  slow = each(
    Slow { size: -5000.0, time_constant_ms: 1.0 },
    Slow { size: 15_000.0, time_constant_ms: 25.0 },
  )
  expect fit(sweep_of(Fit { ..pipette, slow }, 1)) is none
}

test "a bump anywhere in the sweep is refused" {
  start = each(0, 100, 240, 300, 700, 1000)
  var sweep = sweep_of(pipette, 1)
  for edit sample in sweep[start..start + 16] { sample += 2000 }
  expect fit(sweep) is none
}

test "a dead amplifier's flat line is refused" {
  expect fit([i16(each(-32768, 0, 32767)); amplifier.sweep_samples]) is none
}

fn square_wave(run: Int) -> Sweep {
  var sweep = [i16(0); amplifier.sweep_samples]
  for at, edit sample in sweep {
    sample = if at / run % 2 == 0 { 32767 } else { -32768 }
  }

  sweep
}

test "the widest swings don't overflow" {
  expect fit(square_wave(1)) is some(found) and found.noise > 46_000.0
  expect fit(square_wave(each(32, 256))) is none
}
