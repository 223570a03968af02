import ./reading
import ./samples { clean, open_cell }
import ./stages { Reason }

test ohms {
  5004      => "5.00 MΩ"
  15_640    => "15.6 MΩ"
  25_049    => "25.0 MΩ"
  25_050    => "25.1 MΩ"
  40_050    => "40.0 MΩ"  // As a float, 40.05 is just under the half.
  40_051    => "40.1 MΩ"
  215_400   => "215 MΩ"
  1_170_000 => "1.17 GΩ"
}

fn ending_for(access: Kilohms, holding_current: units.Picoamps) -> Text {
  membrane = reading.Membrane { ..samples.healthy_membrane, access }
  report = Report {
    pipette: 5000,
    seal: gigohm,
    cancelled: 6000,
    membrane,
    holding_current,
    noise_femtoamps: 1500,
    noise_range: :narrow,
  }

  Narrator.new().ending(:patched(report))
}

test "a report prints each part's own grade, and the worse of the two" {
  leaky = ending_for(15_000, -301)
  expect leaky.contains("Quality: poor\n") and leaky.contains("15.0 MΩ (good)")
  expect leaky.contains("-301 pA at -70 mV (poor)")

  narrow = ending_for(30_000, -20)
  expect narrow.contains("Quality: fair\n") and narrow.contains("30.0 MΩ (fair)")
  expect narrow.contains("-20 pA at -70 mV (good)")
}

// Returns the number in a row of a report, and the grade that's beside it.
fn graded_row(ending: Str, label: Str) -> (F64, Text) {
  line = ending.lines().first_where(line => line.starts_with("    {label}")) else panic("no row")
  (digits, some(rest)) = line.trim().trim_prefix(label).trim().cut(' ') else panic("no unit")
  (_, some(grade)) = rest.cut('(') else panic("no grade")
  (digits.to_float() else panic("no number"), grade.cut(')').0)
}

// Works out the grades from the printed numbers alone, as a reader would.
fn expect_grades_as_printed(access: Kilohms, holding_current: units.Picoamps) {
  ending = ending_for(access, holding_current)
  (megohms, access_grade) = graded_row(ending, "access")
  (picoamps, leak_grade) = graded_row(ending, "holding current")
  access_faults = Int(megohms > 25.0) + Int(megohms > 40.0)
  leak_faults = Int(picoamps.abs() > 100.0) + Int(picoamps.abs() > 300.0)
  grades = ["good", "fair", "poor"]
  expect access_grade == grades[access_faults] and leak_grade == grades[leak_faults]
  expect ending.contains("Quality: {grades[max(access_faults, leak_faults)]}\n")
}

test "every grade follows from the numbers as they're printed" {
  for access in 0..=101_000 { expect_grades_as_printed(access, -30) }
  for holding_current in -400..=400 {
    for access in [25_049, 25_050, 40_050, 40_051] {
      expect_grades_as_printed(access, holding_current)
    }
  }
}

test "the noise names the wide range if 13 or more of the 25 pulses were made on it" {
  quiet = reading.Estimate { ..samples.healthy_cell, noise_femtoamps: 1700, range: :narrow }
  noisy = reading.Estimate { ..quiet, noise_femtoamps: 6600, range: :wide }
  wide = each(0..=25)
  pulses = List.filled(wide, noisy) + List.filled(25 - wide, quiet)
  noise = if wide >= 13 { "6.6 pA RMS, on the amplifier's wide range" } else { "1.7 pA RMS" }
  expect details(Report.new(5000, gigohm, 6000, pulses)).ends_with("  {noise}\n")
}

test "no two reasons are worded alike" {
  endings = Reason.all.map(reason => Narrator.new().ending(:abandoned(reason)))
  expect Set.of(endings).size == Reason.all.size
}

test "a stretch gives its last second's access, and then its strongest suction" {
  var hold = Hold.new(12, 15_000, amplifier.Dials {})
  closed = clean(2_000_000)
  for (seconds, found) in [
    (4, closed),
    (1, open_cell(15_000)),
    (1, open_cell(16_000)),
    (2, closed),
    (1, :clipped),
    (2, closed),
    (1, clean(40_000)),
  ] {
    for _ in 0..25 * seconds { hold.observe(found) }
  }

  expect account_of(hold).lines() == [
    "  Held for 12 s, with 2 s usable.",
    "    0 to 4 s          closed, suction to -100 mbar",
    "    4 to 6 s          usable, access 16.0 MΩ, suction to -140 mbar",
    "    6 to 8 s          closed",
    "    8 to 9 s          unclear, suction to -100 mbar",
    "    9 to 11 s         closed",
    "    11 to 12 s        lost, suction to -100 mbar",
  ]
}
