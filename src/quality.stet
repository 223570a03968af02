// A patched cell's report, and its grades. The cell's numbers come from pulses that were taken once
// it was open. The pipette and the seal were measured before that, and are passed in.
import ./amplifier { Range }
import ./reading { Estimate, Membrane }
import ./statistics { median }
import ./terms/reporting { sums_up }
import ./units { Femtofarads, Kilohms, Picoamps, printed_megohms }

pub data Report {
  pipette: Kilohms,
  seal: Kilohms,
  cancelled: Femtofarads,
  membrane: Membrane,
  holding_current: Picoamps,
  noise_femtoamps: Int,
  noise_range: Range,  // the one that most of the pulses were made on
}

// From the best to the worst.
pub type Grade = good | fair | poor

const max_good_access_megohms = 25.0
const max_fair_access_megohms = 40.0

// These limit the holding current, in either direction.
const max_good_leak_picoamps = 100.0
const max_fair_leak_picoamps = 300.0

// Each number is a median, so one odd pulse can't move it. Every pulse has to show the cell.
pub fn Report.new(
  pipette: Kilohms,
  seal: Kilohms,
  cancelled: Femtofarads,
  pulses: [Estimate],
) -> Report {
  claim result.pipette == pipette and result.seal == seal and result.cancelled == cancelled
  claim sums_up(result, pulses)

  membranes = pulses.map(pulse => pulse.membrane else panic("every assessed pulse shows the cell"))
  wide_pulses = pulses.count(pulse => pulse.range is :wide)
  Report {
    pipette,
    seal,
    cancelled,
    membrane: Membrane {
      access: median(membranes.map(membrane => membrane.access)),
      input: median(membranes.map(membrane => membrane.input)),
      capacitance: median(membranes.map(membrane => membrane.capacitance)),
    },
    holding_current: median(pulses.map(pulse => pulse.holding_current)),
    noise_femtoamps: median(pulses.map(pulse => pulse.noise_femtoamps)),
    noise_range: if 2 * wide_pulses > pulses.size { :wide } else { :narrow },
  }
}

// A high access resistance lets the cell's voltage stray from the one that's asked for. It's
// graded by its printed digits, since any other rounding would differ from them at some tie.
pub fn Report.access_grade(self) -> Grade {
  megohms = printed_megohms(@membrane.access).to_float() else panic("it's printed as a number")
  grade_of(megohms, max_good_access_megohms, max_fair_access_megohms)
}

// A large holding current means that the cell or its seal leaks.
pub fn Report.leak_grade(self) -> Grade {
  grade_of(F64(@holding_current.abs()), max_good_leak_picoamps, max_fair_leak_picoamps)
}

pub fn Report.grade(self) -> Grade { Grade.all[max(Int(@access_grade()), Int(@leak_grade()))] }

fn grade_of(value: F64, good_up_to: F64, fair_up_to: F64) -> Grade {
  if value <= good_up_to { :good } else if value <= fair_up_to { :fair } else { :poor }
}
