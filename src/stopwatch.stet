// Times the controller by the real clock, from the end of each sweep until it asks for the next.
// That covers the fit, the decision and any printing, but not the simulation.
import ./amplifier {
  Amplifier, Dials, Sweep, pulses_per_second, sample_microseconds, sweep_samples,
}

// What's left of a pulse's period once its sweep has been recorded.
const time_to_think = 1s / pulses_per_second - 1us * sample_microseconds * sweep_samples

pub type Stopwatch {
  started: MonotonicTime? = none,
  pulses: Int = 0,
  late: Int = 0,
  total: Duration = 0s,
  slowest: Duration = 0s,
}

pub fn Stopwatch.new() -> Stopwatch { Stopwatch {} }

// Wraps another amplifier.
pub Stopwatch is Amplifier {
  fn test_pulse(edit self, dials: Dials) -> Sweep {
    // The driver's claims end here, so they'd miss a clipped sweep that was changed on its way.
    claim before Amplifier.test_pulse(passed) { passed == dials }
    claim Amplifier.test_pulse.calls.size == 1
    claim last Amplifier.test_pulse(_) returned made and made == result

    @stop()
    sweep = Amplifier.test_pulse(dials)
    @started = Clock.monotonic()
    sweep
  }
}

// Call this when an attempt ends, since no pulse follows its last.
pub fn Stopwatch.stop(edit self) {
  started = @started.take() else return
  taken = Clock.monotonic() - started
  @pulses += 1
  @late += Int(taken > time_to_think)
  @total += taken
  @slowest = max(@slowest, taken)
}

pub fn Stopwatch.summary(self) -> Text {
  mean_microseconds = @total.float_seconds() * 1.0e6 / F64(@pulses)
  "{@pulses} pulses took {mean_microseconds.to_fixed(1)} µs each to fit and act on, and at most {@slowest.micros()} µs. {@late} took over the {time_to_think.micros()} µs before the next."
}
