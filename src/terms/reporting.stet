// What a report says of the assessment's pulses, in the words that its claims use. Its seal comes
// from earlier pulses, which `history.seal_pulses` picks out.
import /src/quality { Report }
import /src/reading { Estimate }
import ./basics { is_median }

// The report has the medians of these pulses, and the range that most of them were made on.
pub spec fn sums_up(report: Report, pulses: [Estimate]) -> Bool {
  is_median(pulses.map(pulse => pulse.membrane?.access else 0), report.membrane.access)
    and is_median(pulses.map(pulse => pulse.membrane?.input else 0), report.membrane.input)
    and is_median(
      pulses.map(pulse => pulse.membrane?.capacitance else 0),
      report.membrane.capacitance,
    )
    and is_median(pulses.map(pulse => pulse.holding_current), report.holding_current)
    and is_median(pulses.map(pulse => pulse.noise_femtoamps), report.noise_femtoamps)
    and 2 * pulses.count(pulse => pulse.range == report.noise_range) >= pulses.size
}
