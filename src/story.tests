import ./reading
import ./samples
import ./stages { Reason }

test ohms {
  5004      => "5.00 MΩ"
  15_640    => "15.6 MΩ"
  215_400   => "215 MΩ"
  1_170_000 => "1.17 GΩ"
}

fn ending_for(access: Kilohms, holding_current: units.Picoamps) -> Text {
  membrane = reading.Membrane { ..samples.healthy_membrane, access }
  report = Report {
    pipette: 5000,
    seal: gigohm,
    cancelled: 6000,
    membrane,
    holding_current,
    noise_femtoamps: 1500,
  }

  Narrator.new().ending(:patched(report))
}

test "a report prints each part's own grade, and the worse of the two" {
  leaky = ending_for(15_000, -301)
  expect leaky.contains("Quality: poor\n") and leaky.contains("15.0 MΩ (good)")
  expect leaky.contains("-301 pA at -70 mV (poor)")

  narrow = ending_for(30_000, -20)
  expect narrow.contains("Quality: fair\n") and narrow.contains("30.0 MΩ (fair)")
  expect narrow.contains("-20 pA at -70 mV (good)")
}

test "no two reasons are worded alike" {
  endings = Reason.all.map(reason => Narrator.new().ending(:abandoned(reason)))
  expect Set.of(endings).size == Reason.all.size
}
