import ./samples { healthy_cell, healthy_membrane }

test "a report has each number's median" {
  high = Membrane { access: 90_000, input: 900_000, capacitance: 90_000 }
  low = Membrane { access: 1000, input: 2000, capacitance: 6000 }
  pulses = [
    Estimate { resistance: 990_000, holding_current: 50, noise_femtoamps: 9000, membrane: high },
    Estimate { resistance: 3000, holding_current: -900, noise_femtoamps: 1, membrane: low },
    Estimate { ..healthy_cell, noise_femtoamps: 1500 },
  ]

  expect Report.new(5000, 1_500_000, 6200, pulses) == Report {
    pipette: 5000,
    seal: 1_500_000,
    cancelled: 6200,
    membrane: healthy_membrane,
    holding_current: -30,
    noise_femtoamps: 1500,
    noise_range: :narrow,
  }
}

fn grade_with(access: Kilohms, holding_current: Picoamps) -> Grade {
  membrane = Membrane { ..healthy_membrane, access }
  Report.new(5000, 1_500_000, 6200, [Estimate { ..healthy_cell, holding_current, membrane }])
    .grade()
}

test grade_with {
  25_049, -100 => :good
  25_050, -100 => :fair
  25_000, -101 => :fair
  40_050, 300  => :fair
  40_051, 0    => :poor
  10_000, -301 => :poor
}
