// The voltage-clamp amplifier, as its data sheet would describe it.
//
// Every 40 ms it records one sweep of the pipette's current: 256 samples at the holding voltage,
// and then 768 with the test pulse added. The rest of the period is for the controller to think in.
import ./units { Femtofarads, Microvolts }

pub port Amplifier {
  // Sets the dials, and records the next test pulse.
  test_pulse(dials: Dials) -> Sweep
}

pub const pulses_per_second = 25
pub const pulse_millivolts = 10.0

// Each sample is taken at the end of its interval.
pub const sample_microseconds = 20
pub const sample_ms = F64(sample_microseconds) / 1000.0
pub const baseline_samples = 256
pub const step_samples = 768
pub const sweep_samples = baseline_samples + step_samples

// The current passes through a one-pole low-pass filter with this time constant.
pub const filter_ms = 0.04

// A current beyond the range is recorded as the highest or the lowest i16.
pub type Sweep = [i16; sweep_samples]

// The narrow range is the quieter one.
pub table Range | full_scale_picoamps: F64 {
  wide          | 20_000.0
  narrow        | 1000.0
}

pub fn Range.picoamps_per_count(self) -> F64 { @full_scale_picoamps / 32768.0 }

pub data Dials {
  range: Range = :wide,
  holding: Microvolts = 0,
  offset: Microvolts = 0,  // added to the holding voltage, to cancel the electrode's own
  // how much of the pipette's capacitance the amplifier charges itself
  compensation: Femtofarads = 0,
}
