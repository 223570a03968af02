// The hold of a patched cell. Like an attempt, it takes a reading at a time, and says what the rig
// should do next. It has no depth to ask for.
import ./amplifier { Dials, pulses_per_second }
import ./pulse { Setup }
import ./reading { Reading }
import ./second { Second, Word }
import ./stages { has_lost_seal, shows_cell }
import ./suction { Strength }
import ./terms/holding
import ./tuning
import ./units { Kilohms, Micrometers, Millibars }

pub type Length = Int where 1 <= it <= 3600

pub type Hold {
  pub readonly length: Length,  // in seconds, unless the cell is let go
  pub readonly reported_access: Kilohms,
  pub readonly dials: Dials,
  pub readonly seconds: List<Second> = [],

  // Every pulse so far, for the claims.
  pub readonly seen: ProofOnly<List<Reading>> = proof_only([]),

  // The latest pulse was clean, and showed a tight seal with no open cell behind it.
  looks_closed: Bool = false,

  // These are of the second that's under way.
  readings: List<Reading> = [],
  strongest: Strength = 0,
}
  claim @readings.size < 25 and @seen.size == 25 * @seconds.size + @readings.size
  claim @seen.size <= 25 * @length
  claim @readings == @seen[25 * @seconds.size..]
  claim @looks_closed == (@seen.size > 0 and holding.shows_closed_cell(@seen[@seen.size - 1]))

  // **Each second is judged by its own 25 pulses,** and against the report.
  claim every at, judged in @seconds {
    holding.describes(judged, @seen[25 * at..25 * at + 25], @reported_access)
  }
  claim every at, judged in @seconds {
    (judged.word is :usable)
      == holding.is_fit_to_use(@seen[25 * at..25 * at + 25], @reported_access)
  }

const closed_seconds_before_bursts = 2
const unusable_seconds_to_let_go = 20

pub fn Hold.new(length: Length, reported_access: Kilohms, dials: Dials) -> Hold {
  Hold { length, reported_access, dials }
}

pub fn Hold.is_over(self) -> Bool {
  claim result == (@seconds.size == @length or holding.is_spent(@seconds))
  claim never panics

  @seconds.size >= @length or @in_a_row(word => word is not :usable) >= unusable_seconds_to_let_go
}

pub fn Hold.was_cut_short(self) -> Bool { @seconds.size < @length }

pub fn Hold.usable_seconds(self) -> Int { @seconds.count(judged => judged.word is :usable) }

pub fn Hold.was_all_usable(self) -> Bool { @usable_seconds() == @length }

// A cell that stays closed gets the opening's bursts again.
pub fn Hold.pressure(self) -> Millibars {
  claim never panics

  // **No suction on a cell that's open, lost or unseen.**
  claim -340 <= result <= 0
  claim if result < 0 {
    @seen.size > 0 and holding.shows_closed_cell(@seen[@seen.size - 1])
  }

  // Otherwise, the bursts follow the 2nd, 4th, … 14th closed second in a row.
  claim every count in 0..=@seconds.size {
    if holding.has_been_closed_for(@seconds, count) {
      is_due = 2 <= count <= 14 and count % 2 == 0 and @seen.size % 25 < 10
      is_on = is_due and holding.shows_closed_cell(@seen[@seen.size - 1])
      result == if is_on { -100 - 20 * (count - 2) } else { 0 }
    }
  }

  bursting_seconds = @in_a_row(word => word is :closed) - closed_seconds_before_bursts
  if bursting_seconds < 0 or not @looks_closed { return 0 }
  -suction.burst_strength(bursting_seconds * pulses_per_second + @readings.size)
}

// `depth` is where the attempt left the pipette.
pub fn Hold.next_setup(self, depth: Micrometers) -> Setup {
  claim result.phase is :hold and result.depth == depth
  claim result.pressure == @pressure() and result.dials == @dials

  Setup { phase: :hold, depth, pressure: @pressure(), dials: @dials }
}

// Takes the reading of a pulse that was made with `next_setup`.
pub fn Hold.observe(edit self, reading: Reading) {
  require not @is_over()

  claim @seen == old @seen + [reading]
  claim @length == old @length and @reported_access == old @reported_access
  claim @dials == Dials { ..old @dials, range: @dials.range }
  claim terminates
  claim never panics

  @strongest = max(@strongest, -@pressure())

  // The other dials stay as they were for the report, so that each second can be compared with it.
  @dials = tuning.with_range_for(@dials, reading)
  @looks_closed = reading is :clean(found) and not shows_cell(found) and not has_lost_seal(found)
  @readings.push(reading)
  @seen = proof_only(@seen + [reading])
  if @readings.size < pulses_per_second { return }

  @seconds.push(second.judge(@readings, @strongest, @reported_access))
  @readings.clear()
  @strongest = 0
}

// Counts back from the latest second that has been judged.
fn Hold.in_a_row(self, fits: fn(Word) -> Bool) -> Int {
  other = @seconds.find_last_where(judged => not fits(judged.word)) else return @seconds.size
  @seconds.size - 1 - other
}
