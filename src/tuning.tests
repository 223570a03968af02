import random
import ./samples { clean }
import ./simulator/circuit { Circuit }

// Returns the dials after one second of pulses.
fn settled(circuit: Circuit, stage: Stage, start: Dials = Dials {}) -> Dials {
  var rng = random.new(1), dials = start
  for _ in 0..amplifier.pulses_per_second {
    dials = retune(dials, stage, reading.read(circuit.record(dials, edit rng), dials.range))
  }

  dials
}

test "in the bath, the electrode's voltage and the pipette's capacitance are cancelled" {
  dials = settled(Circuit { leak: 0.005, pipette_capacitance: 6.0, electrode_voltage: -8.0 }, :bath)
  expect (dials.offset - 8000).abs() < 10 and (dials.compensation - 6000).abs() < 100
  expect dials.range is :wide and dials.holding == 0
}

test "on a seal, the rest of the capacitance is cancelled on the quiet range" {
  start = Dials { holding: -70_000, compensation: 6000 }
  dials = settled(Circuit { leak: 2.0, pipette_capacitance: 6.5 }, :cancel, start)
  expect (dials.compensation - 6500).abs() < 25 and dials.range is :narrow and dials.offset == 0
}

test "a clipped pulse widens the range, and changes nothing else" {
  dials = Dials { range: :narrow, holding: -70_000, offset: 12, compensation: 6000 }
  expect retune(dials, each(Stage.all), :clipped) == Dials { ..dials, range: :wide }
}

test "the holding voltage comes on once the seal reaches 100 MΩ" {
  expect retune(Dials {}, :seal, clean(99_999)).holding == 0
  expect retune(Dials {}, :seal, clean(100_000)).holding == -70_000
  expect retune(Dials {}, :hunt, clean(100_000)).holding == 0
}

fn range_after(range: Range, peak_current: units.Picoamps) -> Range {
  retune(Dials { range }, :hunt, :clean(Estimate { resistance: 5000, peak_current })).range
}

test range_after {
  :wide, 699   => :narrow
  :wide, 700   => :wide
  :narrow, 899 => :narrow
  :narrow, 900 => :wide
}
