import ./samples { clean, open_cell }

const steady = open_cell(15_000)
const closed = clean(2_000_000)
const torn = clean(40_000)

fn hold_for(length: Length) -> Hold { Hold.new(length, 15_000, Dials { holding: -70_000 }) }

// Returns the pressure that each of these pulses was made at.
fn Hold.see(edit self, count: Int, reading: Reading) -> List<Millibars> {
  List.filled_by(count, _ => {
    pressure = @pressure()
    @observe(reading)
    pressure
  })
}

fn Hold.see_seconds(edit self, count: Int, reading: Reading) { _ = @see(25 * count, reading) }

test "a steady cell is held for the whole time, without suction" {
  length = each(1, 30)
  var hold = hold_for(length)
  expect hold.see(25 * length, steady) == List.filled(25 * length, 0)
  expect hold.is_over() and not hold.was_cut_short() and hold.was_all_usable()
  expect hold.seconds == List.filled(length, Second { word: :usable, access: 15_000 })
}

test "a pulse counts only towards its own second" {
  var hold = hold_for(3)
  before = each(25, 49)
  _ = hold.see(before, steady) + hold.see(1, torn) + hold.see(74 - before, steady)
  expect hold.seconds.map(judged => judged.word) == [:usable, :lost, :usable]
  expect hold.usable_seconds() == 2 and not hold.was_all_usable()
}

test "a cell that stays closed gets seven bursts, and is let go after 20 s" {
  var hold = hold_for(60), expected = List.filled(50, 0)
  for pressure in [-100, -140, -180, -220, -260, -300, -340, 0, 0] {
    expected += List.filled(10, pressure) + List.filled(40, 0)
  }

  expect hold.see(500, closed) == expected
  expect hold.is_over() and hold.was_cut_short()
  expect hold.seconds.map(judged => judged.suction)
    == [0, 0, 100, 0, 140, 0, 180, 0, 220, 0, 260, 0, 300, 0, 340, 0, 0, 0, 0, 0]
}

test "a burst skips each pulse that follows one that didn't show a closed cell, and ends on time" {
  var hold = hold_for(60)
  hold.see_seconds(2, closed)
  odd = each(:clipped, :unreadable, clean(499_999), steady)
  expect hold.see(2, odd) + hold.see(9, clean(500_000))
    == [-100, 0, 0, -100, -100, -100, -100, -100, -100, -100, 0]
}

test "a second has the suction that it really got, whatever its word" {
  var hold = hold_for(60)
  (last, suction) = each((closed, 100), (steady, 0))
  _ = hold.see(49, closed) + hold.see(1, last) + hold.see(25, steady)
  expect hold.seconds[2] == Second { word: :usable, access: 15_000, suction }
}

test "any other word starts the bursts again from the weakest" {
  var hold = hold_for(60)
  hold.see_seconds(5, closed)
  hold.see_seconds(1, each(:clipped, torn, open_cell(15_000, -400), open_cell(30_000), steady))
  expect hold.see(51, closed) == List.filled(50, 0) + [-100]
}

test "only a usable second puts off letting go" {
  var hold = hold_for(60)
  hold.see_seconds(19, torn)
  hold.see_seconds(1, steady)
  for reading in [:clipped, torn, closed, open_cell(15_000, -400), open_cell(30_000)] {
    hold.see_seconds(4, reading)
  }

  expect hold.is_over() and hold.was_cut_short() and hold.seconds.size == 40
}

test "a hold that was to end anyway isn't cut short" {
  length = each(20, 21)
  var hold = hold_for(length)
  hold.see_seconds(20, torn)
  expect hold.is_over() and hold.was_cut_short() == (length == 21)
}

test "a reopened cell is still compared with its report" {
  var hold = hold_for(60)
  hold.see_seconds(3, closed)
  hold.see_seconds(2, open_cell(18_001))
  expect hold.seconds[4] == Second { word: :drifted, access: 18_001 }
}

test "the range follows the current, and the other dials stay" {
  dials = Dials { range: :narrow, holding: -70_000, offset: 4000, compensation: 6000 }
  var hold = Hold.new(1, 15_000, dials)
  hold.observe(:clipped)
  expect hold.dials == Dials { ..dials, range: :wide }
  hold.observe(:clean(reading.Estimate { ..samples.healthy_cell, uncancelled: 500 }))
  expect hold.dials == dials
}
