// The electrical circuit at the pipette's tip, and what the amplifier records from it.
//
//   amplifier ─┬─ pipette capacitance ───────────────────────────────┬─ bath
//              ├─ leak resistance ───────────────────────────────────┤
//              └─ access resistance ─┬─ membrane capacitance ────────┤
//                                    └─ membrane resistance, battery ┘
//
// It steps through time, and shares no formula with the fit that reads its sweeps. Values are in
// mV, pA, pF, ms and GΩ, which need no factors between them.
import random
import /src/amplifier { Dials, Sweep, baseline_samples, filter_ms, sample_ms, sweep_samples }

pub data Cell { access: F64, resistance: F64, capacitance: F64, resting_voltage: F64 }

pub data Circuit {
  leak: F64,  // through the pipette, and out past whatever its tip touches
  pipette_capacitance: F64 = 0.0,
  electrode_voltage: F64 = 0.0,
  cell: Cell? = none,  // once the membrane under the tip is open
  noise: F64 = 1.5,    // RMS, on the narrow range
}

// A discharge of static, which jumps to `size` at one sample and dies away.
pub data Spark { at: Int, size: F64 }

const wide_range_noise_factor = 4.0
const spark_decay_per_sample = 0.9

// The circuit is taken to have settled since the last pulse.
pub fn Circuit.record(self, dials: Dials, edit rng: random.Rng, spark: Spark? = none) -> Sweep {
  holding = F64(dials.holding + dials.offset) / 1000.0 + @electrode_voltage
  stepped = holding + amplifier.pulse_millivolts
  var currents = [@steady_current(holding); sweep_samples]

  // The pipette charges at once, so the filter alone gives that charge its shape.
  uncancelled = @pipette_capacitance - F64(dials.compensation) / 1000.0
  var filtered = currents[0] + uncancelled * amplifier.pulse_millivolts / filter_ms
  filter_gain = 1.0 - (-sample_ms / filter_ms).exp()

  // The current that charges the membrane is taken at the middle of each sample's interval.
  steady = @steady_current(stepped)
  var charging = 0.0, charging_decay = 0.0
  if @cell is some(cell) {
    charging_decay = (-sample_ms / cell.time_constant()).exp()
    charging = ((stepped - cell.settled_voltage(holding)) / cell.access - cell.current(stepped))
      * charging_decay.sqrt()
  }

  for at in baseline_samples..sweep_samples {
    filtered += filter_gain * (steady + charging - filtered)
    charging *= charging_decay
    currents[at] = filtered
  }

  if spark is some(discharge) { discharge.add_to(edit currents) }
  digitize(currents, dials.range, @noise, edit rng)
}

fn Circuit.steady_current(self, voltage: F64) -> F64 {
  voltage / @leak + (@cell.map(cell => cell.current(voltage)) else 0.0)
}

fn Cell.current(self, voltage: F64) -> F64 {
  (voltage - @resting_voltage) / (@access + @resistance)
}

fn Cell.settled_voltage(self, voltage: F64) -> F64 { voltage - @current(voltage) * @access }

fn Cell.time_constant(self) -> F64 { @capacitance / (1.0 / @access + 1.0 / @resistance) }

fn Spark.add_to(self, edit currents: [F64]) {
  var left = @size
  for edit current in currents[@at..] {
    current += left
    left *= spark_decay_per_sample
  }
}

// Adds the amplifier's noise, and saturates as its converter does.
fn digitize(
  currents: [F64; sweep_samples],
  range: amplifier.Range,
  narrow_noise: F64,
  edit rng: random.Rng,
) -> Sweep {
  noise = if range is :wide { narrow_noise * wide_range_noise_factor } else { narrow_noise }
  counts_per_picoamp = 1.0 / range.picoamps_per_count()
  var sweep = [i16(0); sweep_samples]
  for at, current in currents {
    counts = (current + noise * rng.normal()) * counts_per_picoamp
    sweep[at] = i16(counts.round_half_even().to_int_clamped(-32768, 32767))
  }

  sweep
}
