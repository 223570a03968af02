// Sums up a recording from the pulses that were taken once the cell was open.
import ./amplifier { Range }
import ./history { is_median }
import ./reading { Estimate, Membrane }
import ./units { Femtofarads, Kilohms, Picoamps, printed_megohms }

pub data Report {
  pipette: Kilohms,
  seal: Kilohms,
  cancelled: Femtofarads,
  membrane: Membrane,
  holding_current: Picoamps,
  noise_femtoamps: Int,
  noise_range: Range,  // the one that most of the pulses were made on
}

// From the best to the worst.
pub type Grade = good | fair | poor

// Each number is a median, so one odd pulse can't move it. Every pulse has to show the cell.
pub fn Report.new(
  pipette: Kilohms,
  seal: Kilohms,
  cancelled: Femtofarads,
  pulses: [Estimate],
) -> Report {
  claim result.pipette == pipette and result.seal == seal and result.cancelled == cancelled
  claim sums_up(result, pulses)

  membranes = pulses.map(pulse => pulse.membrane else panic("every assessed pulse shows the cell"))
  wide_pulses = pulses.count(pulse => pulse.range is :wide)
  Report {
    pipette,
    seal,
    cancelled,
    membrane: Membrane {
      access: median(membranes.map(membrane => membrane.access)),
      input: median(membranes.map(membrane => membrane.input)),
      capacitance: median(membranes.map(membrane => membrane.capacitance)),
    },
    holding_current: median(pulses.map(pulse => pulse.holding_current)),
    noise_femtoamps: median(pulses.map(pulse => pulse.noise_femtoamps)),
    noise_range: if 2 * wide_pulses > pulses.size { :wide } else { :narrow },
  }
}

pub spec fn sums_up(report: Report, pulses: [Estimate]) -> Bool {
  is_median(pulses.map(pulse => pulse.membrane?.access else 0), report.membrane.access)
    and is_median(pulses.map(pulse => pulse.membrane?.input else 0), report.membrane.input)
    and is_median(
      pulses.map(pulse => pulse.membrane?.capacitance else 0),
      report.membrane.capacitance,
    )
    and is_median(pulses.map(pulse => pulse.holding_current), report.holding_current)
    and is_median(pulses.map(pulse => pulse.noise_femtoamps), report.noise_femtoamps)
    and 2 * pulses.count(pulse => pulse.range == report.noise_range) >= pulses.size
}

pub fn median(values: [Int]) -> Int {
  require values.size > 0

  claim is_median(values, result)

  values.sorted()[values.size / 2]
}

// A high access resistance lets the cell's voltage stray from the one that's asked for. It's
// graded by its printed digits, since any other rounding would differ from them at some tie.
pub fn Report.access_grade(self) -> Grade {
  megohms = printed_megohms(@membrane.access).to_float() else panic("it's printed as a number")
  grade_of(megohms, 25.0, 40.0)
}

// A large holding current means that the cell or its seal leaks.
pub fn Report.leak_grade(self) -> Grade { grade_of(F64(@holding_current.abs()), 100.0, 300.0) }

pub fn Report.grade(self) -> Grade { Grade.all[max(Int(@access_grade()), Int(@leak_grade()))] }

fn grade_of(value: F64, good_up_to: F64, fair_up_to: F64) -> Grade {
  if value <= good_up_to { :good } else if value <= fair_up_to { :fair } else { :poor }
}
