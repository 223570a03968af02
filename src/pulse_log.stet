// Writes test pulses as CSV, for plotting. A pulse that wasn't clean has no numbers of its own.
import ./amplifier { pulses_per_second }
import ./pulse { Pulse }

pub const header: Str = "attempt,ms,stage,depth_um,pressure_mbar,holding_uv,range,pulse,resistance_kohm,uncancelled_ff,access_kohm,cell_ff"

pub fn row(attempt_number: Int, pulse: Pulse) -> Text {
  milliseconds = pulse.number * 1000 / pulses_per_second
  setup = pulse.setup
  stage = match setup.phase {
    :attempt(current) => current.name
    :hold => "hold"
  }

  state = "{stage},{setup.depth},{setup.pressure},{setup.dials.holding},{setup.dials.range}"
  found = match pulse.reading {
    :clean(estimate) => {
      cell = estimate.membrane.map(membrane => "{membrane.access},{membrane.capacitance}") else ","
      "clean,{estimate.resistance},{estimate.uncancelled},{cell}"
    }
    :clipped => "clipped,,,,"
    :unreadable => "unreadable,,,,"
  }

  "{attempt_number},{milliseconds},{state},{found}"
}
