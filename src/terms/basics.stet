// This folder defines the terms that the claims are worded in. None of it is built. history.stet
// has an attempt's, reporting.stet a report's and holding.stet a hold's, and this file has those
// that they share.
//
// The numbers in this folder are README.md's, written out again on purpose. If they came from the
// code that the claims are about, a slip there would change the claims too.
import /src/reading { Estimate }

// No more than half of the values are on either side of it. Of two middle values, it's the greater.
pub spec fn is_median(values: [Int], middle: Int) -> Bool {
  values.has(middle)
    and 2 * values.count(value => value < middle) <= values.size
    and 2 * values.count(value => value > middle) < values.size
}

// The pulse shows an open cell.
pub spec fn has_cell(estimate: Estimate) -> Bool {
  estimate.membrane is some(membrane) and membrane.capacitance >= 5000
}
