// Compares what was measured with the simulated truth.
import ./quality { Report }
import ./simulator/preparation { Preparation }
import ./units

pub fn is_within(percent: F64, found: Int, truth: F64) -> Bool {
  F64(found).is_near(truth, truth * percent / 100.0)
}

pub fn expect_true_numbers(report: Report, preparation: Preparation) {
  cell = preparation.cell
  expect is_within(1.0, report.pipette, preparation.pipette * 1.0e6)
  expect is_within(4.0, report.membrane.access, cell.access * 1.0e6)
  expect is_within(6.0, report.membrane.capacitance, cell.capacitance * 1000.0)
  expect report.seal >= units.gigohm

  // The wall gains up to 0.6 pF on the way down.
  expect 0.0 < F64(report.cancelled) - preparation.wall_capacitance * 1000.0 < 650.0

  // A simulated seal stops growing when its cell opens. One that was still growing fast reads low,
  // since the report has the median of its last second.
  leak = preparation.seal + preparation.pipette
  expect 0.55 <= F64(report.seal) / (leak * 1.0e6) <= 1.07

  // The seal's leak is in parallel with the cell.
  through_cell = cell.access + cell.resistance
  total = report.membrane.access + report.membrane.input
  expect is_within(2.0, total, 1.0e6 / (1.0 / through_cell + 1.0 / leak))
  holding_current = -70.0 / leak + (-70.0 - cell.resting_voltage) / through_cell
  expect F64(report.holding_current).is_near(holding_current, 1.5)
}
