// The expected values here are worked out by hand, from Ohm's law.

// Returns a sweep in pA, with no noise.
fn currents_of(circuit: Circuit, dials: Dials = Dials {}, spark: Spark? = none) -> List<F64> {
  var rng = random.new(1)
  sweep = Circuit { ..circuit, noise: 0.0 }.record(dials, edit rng, spark)
  sweep.map(count => F64(count) * dials.range.picoamps_per_count())
}

test "a 5 MΩ pipette in the bath passes 2 nA" {
  currents = currents_of(Circuit { leak: 0.005 })
  expect currents[255] == 0.0
  expect currents[1023].is_near(2000.0, 0.5)
}

test "the offset dial cancels the electrode's voltage" {
  circuit = Circuit { leak: 0.005, electrode_voltage: 4.0 }
  expect currents_of(circuit)[0].is_near(800.0, 0.5)
  expect currents_of(circuit, Dials { offset: -4000 })[0] == 0.0
}

test "the compensation dial cancels the pipette's spike" {
  circuit = Circuit { leak: 2.0, pipette_capacitance: 6.0 }
  expect currents_of(circuit)[256] > 900.0
  expect currents_of(circuit, Dials { range: :narrow, compensation: 6000 }).all(pa => pa < 5.1)
}

test "an open cell draws the charge of its capacitance" {
  cell = Cell { access: 0.01, resistance: 1000.0, capacitance: 50.0, resting_voltage: 0.0 }
  currents = currents_of(Circuit { leak: 1000.0, cell })
  expect (currents.sum() * sample_ms).is_near(500.0, 2.0)
}

test "a current beyond the range saturates" {
  var rng = random.new(1)
  circuit = Circuit { leak: 0.005 }
  expect circuit.record(Dials { range: :narrow }, edit rng)[1023] == 32767
  expect circuit.record(Dials { range: :narrow, holding: -70_000 }, edit rng)[0] == -32768
}

test "a spark dies away" {
  currents = currents_of(Circuit { leak: 0.005 }, spark: Spark { at: 10, size: 500.0 })
  expect currents[9] == 0.0 and currents[10].is_near(500.0, 0.5) and currents[200] == 0.0
}
