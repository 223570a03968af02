import ./pulse { Setup }
import ./reading { Reading }
import ./samples { clean, healthy_cell }

fn row_with(reading: Reading) -> Text {
  dials = amplifier.Dials { range: :narrow, holding: -70_000 }
  setup = Setup { phase: :attempt(:opening), depth: 140, pressure: -100, dials }
  row(2, Pulse { number: 26, setup, reading })
}

test row_with {
  clean(1_500_000)     => "2,1040,opening,140,-100,-70000,narrow,clean,1500000,0,,"
  :clean(healthy_cell) => "2,1040,opening,140,-100,-70000,narrow,clean,215000,0,15000,60000"
  :clipped             => "2,1040,opening,140,-100,-70000,narrow,clipped,,,,"
  :unreadable          => "2,1040,opening,140,-100,-70000,narrow,unreadable,,,,"
}

test "a hold's pulses have a stage of their own" {
  dials = amplifier.Dials { holding: -70_000 }
  setup = Setup { phase: :hold, depth: 140, pressure: 0, dials }
  pulse = Pulse { number: 900, setup, reading: :clipped }
  expect row(1, pulse) == "1,36000,hold,140,0,-70000,wide,clipped,,,,"
}

expect header.count(",") == row_with(:clipped).count(",")
