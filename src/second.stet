// Says whether one second of a hold can be used, from that second's own pulses.
import ./reading { Estimate, Reading }
import ./stages { has_lost_seal, shows_cell }
import ./statistics { median }
import ./suction { Strength }
import ./terms/holding
import ./units { Kilohms }

// A second gets the first of these that fits.
pub type Word = unclear | lost | closed | leaky | drifted | usable

pub data Second {
  word: Word,
  access: Kilohms? = none,  // the median, if it's leaky, drifted or usable
  suction: Strength = 0,    // the strongest that any of its pulses had
}

const min_clean_pulses = 20
const max_holding_picoamps = 300
const max_drift_percent = 20

// This many clean pulses may be beyond each of those two limits.
const max_odd_pulses = 5

// `suction` is the strongest that these pulses had. It has no say in the word.
pub fn judge(readings: [Reading], suction: Strength, reported_access: Kilohms) -> Second {
  claim holding.describes(result, readings, reported_access) and result.suction == suction

  // **No bad second is called usable,** and a few odd pulses never discard a good one.
  claim (result.word is :usable) == holding.is_fit_to_use(readings, reported_access)

  clean = readings.filter_map(reading => if reading is :clean(found) { found } else { none })
  if clean.size < min_clean_pulses { return Second { word: :unclear, suction } }
  if clean.any(pulse => has_lost_seal(pulse)) { return Second { word: :lost, suction } }
  if not clean.all(pulse => shows_cell(pulse)) { return Second { word: :closed, suction } }

  accesses = clean.map(pulse => pulse.membrane?.access else panic("each shows the cell"))
  leaks = clean.count(pulse => pulse.holding_current.abs() > max_holding_picoamps)
  drifts = accesses.count(access => has_drifted(access, reported_access))
  access = median(accesses)
  if leaks > max_odd_pulses { return Second { word: :leaky, access, suction } }
  Second { word: if drifts > max_odd_pulses { :drifted } else { :usable }, access, suction }
}

fn has_drifted(access: Kilohms, reported_access: Kilohms) -> Bool {
  (access - reported_access).abs() * 100 > reported_access * max_drift_percent
}
