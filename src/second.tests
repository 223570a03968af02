import ./samples { clean, open_cell }

// Judges these runs of pulses against a report of 15 MΩ. Steady pulses make up the 25.
fn judged(runs: [(Int, Reading)]) -> Second {
  var readings = List<Reading>()
  for (count, reading) in runs { readings += List.filled(count, reading) }
  readings.grow_to(25, open_cell(15_000))
  judge(readings, suction: 0, reported_access: 15_000)
}

fn word_for(count: Int, reading: Reading) -> Word { judged([(count, reading)]).word }

test word_for {
  5, :clipped                  => :usable
  6, :clipped                  => :unclear
  5, :unreadable               => :usable
  25, :unreadable              => :unclear
  1, clean(499_999)            => :lost
  1, clean(500_000)            => :closed
  25, open_cell(15_000, -300)  => :usable
  6, open_cell(15_000, -301)   => :leaky
  25, open_cell(15_000, 300)   => :usable
  6, open_cell(15_000, 301)    => :leaky
  5, open_cell(15_000, -9000)  => :usable
  12, open_cell(15_000, -9000) => :leaky
  25, open_cell(18_000)        => :usable
  6, open_cell(18_001)         => :drifted
  25, open_cell(12_000)        => :usable
  6, open_cell(11_999)         => :drifted
  5, open_cell(90_000)         => :usable
  12, open_cell(90_000)        => :drifted
}

test "each count adds both directions together" {
  (low, high, word) = each(
    (open_cell(15_000, -301), open_cell(15_000, 301), Word.leaky),
    (open_cell(11_999), open_cell(18_001), Word.drifted),
  )
  expect judged([(3, low), (2, high)]) == Second { word: :usable, access: 15_000 }
  expect judged([(3, low), (3, high)]) == Second { word, access: 15_000 }
}

test "the counts are separate from each other, and from the pulses that aren't clean" {
  expect judged([(5, open_cell(15_000, -400)), (5, open_cell(30_000)), (5, :clipped)]).word
    is :usable
  expect judged([(5, open_cell(30_000, -400))]).word is :usable
  expect judged([(5, open_cell(30_000, -400)), (1, open_cell(30_000))]).word is :drifted
}

test "the first word that fits is given, with an access only if every clean pulse shows the cell" {
  faults = [
    (6, Reading.clipped),
    (1, clean(40_000)),
    (1, clean(2_000_000)),
    (17, open_cell(30_000, -400)),
  ]
  expect judged(faults) == Second { word: :unclear }
  expect judged(faults[1..]) == Second { word: :lost }
  expect judged(faults[2..]) == Second { word: :closed }
  expect judged(faults[3..]) == Second { word: :leaky, access: 30_000 }
  expect judged([(17, open_cell(30_000))]) == Second { word: :drifted, access: 30_000 }
  expect judged([(17, open_cell(16_000))]) == Second { word: :usable, access: 16_000 }
}

test "an even count's median is the greater middle value" {
  (reading, expected) = each(
    (open_cell(19_000), Second { word: :drifted, access: 19_000 }),
    (open_cell(11_000), Second { word: :drifted, access: 15_000 }),
    (open_cell(15_000, 400), Second { word: :leaky, access: 15_000 }),
    (open_cell(15_000, -400), Second { word: :leaky, access: 15_000 }),
  )
  expect judged([(1, :unreadable), (12, reading)]) == expected
}

test "a capacitance that's too small isn't an open cell" {
  membrane = reading.Membrane { ..samples.healthy_membrane, capacitance: 4999 }
  expect word_for(1, :clean(Estimate { resistance: 500_000, membrane })) is :closed
  expect word_for(1, :clean(Estimate { resistance: 499_999, membrane })) is :lost
}
