// Returns the circuit of each of `count` pulses. By default, the tip presses 4 µm into its cell.
fn Preparation.circuits(
  edit self,
  pressure: Millibars,
  count: Int,
  depth: Micrometers = 104,
) -> List<Circuit> {
  var rng = random.new(1)
  List.filled_by(count, _ => @advance(depth, pressure, edit rng))
}

// Stays at one depth and pressure for some seconds, and returns the last circuit.
fn Preparation.stay(edit self, depth: Micrometers, pressure: Millibars, seconds: Int) -> Circuit {
  count = seconds * pulses_per_second
  @circuits(pressure, count, depth)[count - 1]
}

fn with_cell_at_100(trouble: Trouble) -> Preparation {
  var rng = random.new(1)
  Preparation { ..Preparation.new(trouble, edit rng), cell_depth: 100.0 }
}

test "pressing on a cell raises the resistance" {
  var preparation = with_cell_at_100(:ideal)
  expect preparation.stay(100, 30, 1).leak == preparation.pipette
  expect not preparation.is_touching_cell()
  expect preparation.stay(104, 30, 1).leak.is_near(preparation.pipette * 1.1, 1.0e-9)
  expect preparation.is_touching_cell()
}

test "a strong jet, or pressing too far, loses the cell" {
  var preparation = with_cell_at_100(:ideal)
  (depth, pressure) = each((104, 800), (113, 30))
  expect preparation.stay(depth, pressure, 1).leak == preparation.pipette
}

test "suction seals only onto a cell" {
  var preparation = with_cell_at_100(:ideal)
  expect preparation.stay(90, -30, 30).leak == preparation.pipette
  _ = preparation.stay(104, 30, 1)
  sealed = preparation.stay(104, -30, 30)
  expect sealed.leak > 1.0 and sealed.cell is none
}

test "strong suction opens the cell, unless it's tough or its seal is fragile" {
  trouble = each(:ideal, :tough_membrane, Trouble.fragile_seal)
  var preparation = with_cell_at_100(trouble)
  _ = preparation.stay(104, 30, 1)
  _ = preparation.stay(104, -30, 30)
  after = preparation.stay(104, -300, 1)
  expect (after.cell is not none) == (trouble is :ideal)
  expect (after.leak < 0.1) == (trouble is :fragile_seal)
}

// Returns a preparation whose cell opened at the latest pulse.
fn just_opened(trouble: Trouble) -> Preparation {
  var preparation = with_cell_at_100(trouble)
  _ = preparation.stay(104, 30, 1)
  _ = preparation.stay(104, -30, 30)
  expect preparation.circuits(-300, 4).map(circuit => circuit.cell is none)
    == [true, true, true, false]
  preparation
}

test "the other troubles' cells don't change once they're open" {
  var preparation = just_opened(each(:ideal, :leaky_cell, Trouble.sparks))
  opened = preparation.circuit()
  expect preparation.circuits(0, 1500).all(circuit => circuit == opened)
}

test "a resealing cell closes behind the same seal, 20 s after each opening" {
  var preparation = just_opened(:resealing_cell)
  opened = just_opened(:ideal).circuit()
  closed = Circuit { ..opened, cell: none }
  just_enough = -(preparation.rupture_suction.ceil().to_int() else panic("it's finite"))
  for _ in 0..3 {
    expect preparation.circuits(0, 500) == List.filled(499, opened) + [closed]
    expect preparation.circuits(just_enough + 1, 50) == List.filled(50, closed)
    expect preparation.circuits(just_enough, 4) == [closed, closed, closed, opened]
  }
}

test "a drifting cell's access rises evenly by half, from 20 s to 36 s" {
  var preparation = just_opened(:drifting_cell)
  (pulses, factor) = each((500, 1.0), (501, 1.00125), (700, 1.25), (900, 1.5), (2000, 1.5))
  opened = just_opened(:ideal).circuit()
  circuit = preparation.circuits(0, pulses)[pulses - 1]
  expect circuit.leak == opened.leak
    and circuit.cell is some(cell)
    and cell.access.is_near(preparation.cell.access * factor, 1.0e-12)
    and Cell { ..cell, access: preparation.cell.access } == opened.cell
}

test "a dying cell is gone after 20 s, with its seal torn, and no suction brings it back" {
  var preparation = just_opened(:dying_cell)
  opened = just_opened(:ideal).circuit()
  torn = Circuit { ..opened, cell: none, leak: preparation.pipette + 0.04 }
  expect preparation.circuits(0, 500) == List.filled(499, opened) + [torn]
  expect preparation.circuits(-340, 50) == List.filled(50, torn)
}
