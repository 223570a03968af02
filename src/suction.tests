import ./stages { Stage }

// Holds each resistance for two seconds, and returns the strength after each.
fn strengths_after(resistances: [Kilohms]) -> List<Strength> {
  var sealing = Sealing.new(5000), strengths = List<Strength>()
  for resistance in resistances {
    for _ in 0..50 { sealing.observe(resistance) }
    strengths.push(sealing.strength)
  }

  strengths
}

test "a seal that grows by itself gets no suction" {
  expect strengths_after([6500, 20_000, 400_000]) == [0, 0, 0]
}

test "suction rises only when the seal stalls" {
  expect strengths_after([6499, 9000, 50_000, 51_000, 10_000]) == [10, 10, 10, 20, 30]
}

test "sealing suction stays gentle" {
  expect strengths_after([5000; 8]) == [10, 20, 30, 40, 50, 60, 60, 60]
}

test burst_strength {
  0   => 100
  9   => 100
  10  => 0
  49  => 0
  50  => 140
  309 => 340
  310 => 0
  350 => 0
}

// The opening stage lasts just long enough for every burst and its rest.
expect Stage.opening.patience_seconds * pulses_per_second
  == burst_strengths.size * burst_period_pulses
