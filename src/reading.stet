// Turns a sweep into what it says about the pipette and the cell.
import ./amplifier { Range, Sweep, filter_ms, pulse_millivolts }
import ./decay
import ./units { Femtofarads, Kilohms, Picoamps, max_capacitance, max_current, max_resistance }

// Only a clean pulse has numbers, so no decision can be made from another kind.
pub type Reading = clean(Estimate) | clipped | unreadable

pub data Estimate {
  resistance: Kilohms,           // in all, once the current has settled
  uncancelled: Femtofarads = 0,  // the pipette's capacitance, less the compensation
  holding_current: Picoamps = 0,
  peak_current: Picoamps = 0,  // the furthest from zero that any sample was
  noise_femtoamps: Int = 0,
  range: Range = :narrow,      // the one that the pulse was made on
  membrane: Membrane? = none,  // if the pulse charged an open cell
}

// The access resistance includes the pipette's own, and the input resistance includes the seal's
// leak.
pub data Membrane { access: Kilohms, input: Kilohms, capacitance: Femtofarads }

pub fn read(sweep: Sweep, range: Range) -> Reading {
  claim (result is :clipped) == any sample in sweep { sample == -32768 or sample == 32767 }
  claim if result is :clean(estimate) { estimate.range == range }
  claim never allocates
  claim terminates
  claim never panics

  (lowest, highest) = extremes(sweep)
  if lowest == i16.min_value() or highest == i16.max_value() { return :clipped }
  fit = decay.fit(sweep) else return :unreadable
  peak = max(-Int(lowest), Int(highest))
  :clean(interpret(fit, F64(peak), range) else return :unreadable)
}

simd fn extremes(sweep: Sweep) -> (i16, i16) {
  var lowest = sweep[0], highest = sweep[0]
  for sample in sweep {
    lowest = min(lowest, sample)
    highest = max(highest, sample)
  }

  (lowest, highest)
}

// Returns none if no pipette could have given this fit. The arithmetic is in mV, pA, pF, ms and GΩ.
fn interpret(fit: decay.Fit, peak: F64, range: Range) -> Estimate? {
  // Through a tight seal, noise can leave the level a little below zero, but no further.
  if fit.level < -fit.noise { return none }

  picoamps_per_count = range.picoamps_per_count()
  level = fit.level * picoamps_per_count
  resistance = pulse_millivolts / max(level, pulse_millivolts * 1.0e6 / F64(max_resistance))
  slow_size = (fit.slow?.size else 0.0) * picoamps_per_count

  // The filter delays the other two currents by taking their sizes out of the fast decay. With
  // those put back, what's left is the charge that went into the pipette's wall.
  pipette_charge = (fit.fast * picoamps_per_count + level + slow_size) * filter_ms

  var membrane: Membrane? = none
  if fit.slow is some(slow) {
    // The filter also makes a slow decay look a little larger than it was.
    charging = slow_size * (1.0 - filter_ms / slow.time_constant_ms)
    membrane = try membrane_of(resistance, charging, slow.time_constant_ms)
  }

  Estimate {
    resistance: try to_kilohms(resistance),
    uncancelled: try to_femtofarads(pipette_charge / pulse_millivolts),
    holding_current: try to_picoamps(fit.baseline * picoamps_per_count),
    peak_current: try to_picoamps(peak * picoamps_per_count),
    noise_femtoamps: try (fit.noise * picoamps_per_count * 1000.0).round().to_int(),
    range,
    membrane,
  }
}

// At the start of a pulse the membrane is a short circuit, so only the access limits the current.
fn membrane_of(resistance: F64, charging: F64, time_constant_ms: F64) -> Membrane? {
  access = pulse_millivolts / (charging + pulse_millivolts / resistance)
  input = resistance - access
  Membrane {
    access: try to_kilohms(access),
    input: try to_kilohms(input),
    capacitance: try to_femtofarads(time_constant_ms * (1.0 / access + 1.0 / input)),
  }
}

fn to_kilohms(gigohms: F64) -> Kilohms? { (gigohms * 1.0e6).round().to_int(0, max_resistance) }

fn to_femtofarads(picofarads: F64) -> Femtofarads? {
  (picofarads * 1000.0).round().to_int(-max_capacitance, max_capacitance)
}

fn to_picoamps(picoamps: F64) -> Picoamps? { picoamps.round().to_int(-max_current, max_current) }
