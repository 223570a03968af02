// Holds a pressure for some seconds, and returns the last circuit.
fn Preparation.hold(edit self, depth: Micrometers, pressure: Millibars, seconds: Int) -> Circuit {
  var rng = random.new(1)
  for _ in 0..seconds * pulses_per_second { _ = @advance(depth, pressure, edit rng) }
  @circuit()
}

fn with_cell_at_100(trouble: Trouble) -> Preparation {
  var rng = random.new(1)
  Preparation { ..Preparation.new(trouble, edit rng), cell_depth: 100.0 }
}

test "pressing on a cell raises the resistance" {
  var preparation = with_cell_at_100(:ideal)
  expect preparation.hold(100, 30, 1).leak == preparation.pipette
  expect not preparation.is_touching_cell()
  expect preparation.hold(104, 30, 1).leak.is_near(preparation.pipette * 1.1, 1.0e-9)
  expect preparation.is_touching_cell()
}

test "a strong jet, or pressing too far, loses the cell" {
  var preparation = with_cell_at_100(:ideal)
  (depth, pressure) = each((104, 800), (113, 30))
  expect preparation.hold(depth, pressure, 1).leak == preparation.pipette
}

test "suction seals only onto a cell" {
  var preparation = with_cell_at_100(:ideal)
  expect preparation.hold(90, -30, 30).leak == preparation.pipette
  _ = preparation.hold(104, 30, 1)
  sealed = preparation.hold(104, -30, 30)
  expect sealed.leak > 1.0 and sealed.cell is none
}

test "strong suction opens the cell, unless it's tough or its seal is fragile" {
  trouble = each(:ideal, :tough_membrane, Trouble.fragile_seal)
  var preparation = with_cell_at_100(trouble)
  _ = preparation.hold(104, 30, 1)
  _ = preparation.hold(104, -30, 30)
  after = preparation.hold(104, -300, 1)
  expect (after.cell is not none) == (trouble is :ideal)
  expect (after.leak < 0.1) == (trouble is :fragile_seal)
}
