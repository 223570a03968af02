import tasks

type Silent {}

Silent is Amplifier {
  fn test_pulse(self, _dials: Dials) -> Sweep { [i16(0); sweep_samples] }
}

test "a pulse is late once the next one is due" with Amplifier = Silent {} {
  var stopwatch = Stopwatch.new()
  with Amplifier = edit stopwatch {
    for thinking in [1ms, 20ms, 9ms] {
      _ = Amplifier.test_pulse(Dials {})
      _ = tasks.sleep(thinking)
    }
  }

  stopwatch.stop()
  expect stopwatch.summary()
    == "3 pulses took 10000.0 µs each to fit and act on, and at most 20000 µs. 1 took over the 19520 µs before the next."
}
