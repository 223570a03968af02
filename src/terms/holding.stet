// What a hold's pulses and seconds have shown, in the words that its claims use.
import /src/reading { Estimate, Reading }
import /src/second { Second }
import ./basics { has_cell, is_median }

pub spec fn clean_estimates(readings: [Reading]) -> [Estimate] {
  readings.filter_map(reading => if reading is :clean(estimate) { estimate } else { none })
}

// A second with these pulses has the first word that fits, and its median access if it shows the
// cell.
pub spec fn describes(judged: Second, readings: [Reading], reported_access: Int) -> Bool {
  clean = clean_estimates(readings)
  if clean.size < 20 { return judged.word is :unclear and judged.access is none }
  if any pulse in clean { not has_cell(pulse) } {
    is_lost = any pulse in clean { not has_cell(pulse) and pulse.resistance < 500_000 }
    return judged.word == (if is_lost { :lost } else { :closed }) and judged.access is none
  }

  accesses = clean.map(pulse => pulse.membrane?.access else 0)
  leaks = clean.count(pulse => not (-300 <= pulse.holding_current <= 300))
  drifts = accesses.count(access => not (4 * reported_access <= 5 * access <= 6 * reported_access))
  judged.access is some(access)
    and is_median(accesses, access)
    and judged.word == (if leaks > 5 { :leaky } else if drifts > 5 { :drifted } else { :usable })
}

// What someone who keeps a second's data relies on. At least 20 pulses were clean, and all of those
// showed an open cell. All but 5 had a sound holding current, and all but 5 a sound access.
pub spec fn is_fit_to_use(readings: [Reading], reported_access: Int) -> Bool {
  clean = clean_estimates(readings)
  accesses = clean.map(pulse => pulse.membrane?.access else 0)
  clean.size >= 20
    and every pulse in clean { has_cell(pulse) }
    and clean.count(pulse => -300 <= pulse.holding_current <= 300) >= clean.size - 5
    and accesses.count(access => 4 * reported_access <= 5 * access <= 6 * reported_access)
      >= clean.size - 5
}

// It was clean, and showed neither an open cell nor a lost seal.
pub spec fn shows_closed_cell(reading: Reading) -> Bool {
  reading is :clean(estimate) and estimate.resistance >= 500_000 and not has_cell(estimate)
}

// Exactly the last `count` seconds in a row were closed.
pub spec fn has_been_closed_for(seconds: [Second], count: Int) -> Bool {
  0 <= count <= seconds.size
    and every at in seconds.size - count..seconds.size { seconds[at].word is :closed }
    and (count == seconds.size or seconds[seconds.size - count - 1].word is not :closed)
}

// None of the last 20 seconds was usable.
pub spec fn is_spent(seconds: [Second]) -> Bool {
  seconds.size >= 20
    and every at in seconds.size - 20..seconds.size { seconds[at].word is not :usable }
}
