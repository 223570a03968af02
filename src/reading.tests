// These tests read sweeps of simulated circuits, and expect to get the circuits' values back.
import random
import ./amplifier { Dials }
import ./simulator/circuit { Cell, Circuit, Spark }
import ./truth { is_within }

fn reading_of(circuit: Circuit, dials: Dials, seed: Int, spark: Spark? = none) -> Reading {
  var rng = random.new(seed)
  read(circuit.record(dials, edit rng, spark), dials.range)
}

fn estimate_of(circuit: Circuit, dials: Dials, seed: Int) -> Estimate {
  :clean(estimate) = reading_of(circuit, dials, seed) else panic("the pulse wasn't clean")
  estimate
}

type PipetteResistance = Int where 1000 <= it <= 20_000
type PipetteCapacitance = Int where 0 <= it <= 12_000
type AccessMegohms = Int where 8 <= it <= 45
type InputMegohms = Int where 60 <= it <= 600
type CellPicofarads = Int where 20 <= it <= 100

test "a pipette in the bath" (resistance: PipetteResistance, wall: PipetteCapacitance, seed: u16) {
  circuit = Circuit { leak: F64(resistance) / 1.0e6, pipette_capacitance: F64(wall) / 1000.0 }
  found = estimate_of(circuit, Dials { compensation: 2000 }, seed)
  expect is_within(1.0, found.resistance, F64(resistance)) and found.membrane is none
  expect (found.uncancelled - (wall - 2000)).abs() < 200
}

test "a gigaseal" (seed: u16) {
  circuit = Circuit { leak: 2.0, pipette_capacitance: 6.5 }
  found = estimate_of(circuit, Dials { range: :narrow, holding: -70_000, compensation: 6000 }, seed)
  expect is_within(12.0, found.resistance, 2.0e6) and found.membrane is none
  expect (found.uncancelled - 500).abs() < 50 and (found.holding_current + 35).abs() <= 1
  expect is_within(30.0, found.noise_femtoamps, 1500.0)
}

test "a seal too tight to measure reads as a very high one" (seed: u16) {
  expect estimate_of(Circuit { leak: 1.0e6 }, Dials { range: :narrow }, seed).resistance
    > 15_000_000
}

test "a resistance above 50 GΩ reads as 50 GΩ" {
  expect estimate_of(Circuit { leak: 100.0, noise: 0.1 }, Dials { range: :narrow }, 1).resistance
    == 50_000_000
}

test "an open cell's numbers don't depend on the pipette's capacitance" (
  access: AccessMegohms,
  input: InputMegohms,
  capacitance: CellPicofarads,
  wall: PipetteCapacitance,
  seed: u16,
) {
  cell = Cell {
    access: F64(access) / 1000.0,
    resistance: F64(input) / 1000.0,
    capacitance: F64(capacitance),
    resting_voltage: -65.0,
  }

  circuit = Circuit { leak: 1.0e6, pipette_capacitance: F64(wall) / 1000.0, cell, noise: 0.1 }
  found = estimate_of(circuit, Dials { holding: -70_000 }, seed)
  membrane = found.membrane else panic("the cell was missed")
  expect is_within(2.0, membrane.access, F64(access * 1000))
  expect is_within(2.0, membrane.input, F64(input * 1000))
  expect is_within(2.0, membrane.capacitance, F64(capacitance * 1000))
  expect (found.uncancelled - wall).abs() < 50
}

test "one sample at either rail clips the pulse" {
  var rng = random.new(1)
  var sweep = Circuit { leak: 0.005 }.record(Dials {}, edit rng)
  sweep[each(0, 255, 256, 1023)] = each(i16(32767), i16(-32768))
  expect read(sweep, :wide) is :clipped
}

test "a pipette that saturates the range isn't read as a higher resistance" {
  expect reading_of(Circuit { leak: 0.005 }, Dials { range: :narrow }, 1) is :clipped
}

test "a spark that doesn't clip makes the pulse unreadable" {
  spark = Spark { at: each(20, 250, 400, 1000), size: each(-600.0, 600.0) }
  expect reading_of(Circuit { leak: 0.5 }, Dials { range: :narrow }, 1, spark) is :unreadable
}

test "a current that flows against the pulse isn't a seal" {
  expect reading_of(Circuit { leak: each(-0.5, -5.0) }, Dials { range: :narrow }, 1) is :unreadable
}
