// The hold of a patched cell. Like an attempt, it takes a reading at a time, and says what the rig
// should do next. It has no depth to ask for.
import ./amplifier { Dials, pulses_per_second }
import ./reading { Reading }
import ./second { Second, Word }
import ./stages { has_lost_seal, shows_cell }
import ./suction { Strength }
import ./tuning
import ./units { Kilohms, Millibars }

pub type Length = Int where 1 <= it <= 3600

pub type Hold {
  pub readonly length: Length,  // in seconds, unless the cell is let go
  pub readonly reported_access: Kilohms,
  pub readonly dials: Dials,
  pub readonly seconds: List<Second> = [],

  // The latest pulse was clean, and showed a tight seal with no open cell behind it.
  looks_closed: Bool = false,

  // These are of the second that's under way.
  readings: List<Reading> = [],
  strongest: Strength = 0,
}

const closed_seconds_before_bursts = 2
const unusable_seconds_to_let_go = 20

pub fn Hold.new(length: Length, reported_access: Kilohms, dials: Dials) -> Hold {
  Hold { length, reported_access, dials }
}

pub fn Hold.is_over(self) -> Bool {
  @seconds.size >= @length or @in_a_row(word => word is not :usable) >= unusable_seconds_to_let_go
}

pub fn Hold.was_cut_short(self) -> Bool { @seconds.size < @length }

pub fn Hold.usable_seconds(self) -> Int { @seconds.count(judged => judged.word is :usable) }

pub fn Hold.was_all_usable(self) -> Bool { @usable_seconds() == @length }

// A cell that stays closed gets the opening's bursts again.
pub fn Hold.pressure(self) -> Millibars {
  bursting_seconds = @in_a_row(word => word is :closed) - closed_seconds_before_bursts
  if bursting_seconds < 0 or not @looks_closed { return 0 }
  -suction.burst_strength(bursting_seconds * pulses_per_second + @readings.size)
}

// Takes the reading of a pulse that was made with this hold's pressure and dials.
pub fn Hold.observe(edit self, reading: Reading) {
  require not @is_over()

  @strongest = max(@strongest, -@pressure())
  @dials = tuning.retune(@dials, :assessment, reading)
  @looks_closed = reading is :clean(found) and not shows_cell(found) and not has_lost_seal(found)
  @readings.push(reading)
  if @readings.size < pulses_per_second { return }

  @seconds.push(Second { ..second.judge(@readings, @reported_access), suction: @strongest })
  @readings.clear()
  @strongest = 0
}

// Counts back from the latest second that has been judged.
fn Hold.in_a_row(self, fits: fn(Word) -> Bool) -> Int {
  other = @seconds.find_last_where(judged => not fits(judged.word)) else return @seconds.size
  @seconds.size - 1 - other
}
