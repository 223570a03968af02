// How hard to suck, first to form a seal and then to open the cell.
import ./amplifier { pulses_per_second }
import ./units { Kilohms }

// In millibars below the atmosphere.
pub type Strength = Int where 0 <= it <= max_strength
pub const max_strength = 340

// A seal is left alone while it grows, and gets a little more suction each time that it stalls.
pub type Sealing {
  pub readonly strength: Strength = 0,
  reviewed_at: Kilohms,
  pulses_since_review: Size = 0,
}
  claim @strength <= max_sealing_strength and @pulses_since_review < review_pulses

const review_pulses = 2 * pulses_per_second
const growing_percent = 130
const sealing_step = 10
const max_sealing_strength = 60

pub fn Sealing.new(contact: Kilohms) -> Sealing { Sealing { reviewed_at: contact } }

// It has observed at least this many.
pub spec fn Sealing.fewest_pulses(self) -> Int {
  if @strength > 0 { review_pulses } else { @pulses_since_review }
}

// Takes the resistance of each clean pulse that shows contact, but no gigaseal yet.
pub fn Sealing.observe(edit self, resistance: Kilohms) {
  @pulses_since_review += 1
  if @pulses_since_review < review_pulses { return }

  is_growing = resistance * 100 >= @reviewed_at * growing_percent
  if not is_growing {
    @strength = min(@strength + sealing_step, max_sealing_strength)
  }

  @reviewed_at = resistance
  @pulses_since_review = 0
}

const burst_strengths: [Strength; 7] = [100, 140, 180, 220, 260, 300, max_strength]
const burst_period_pulses = 2 * pulses_per_second
const burst_pulses = 10

// A cell is opened by short bursts, each stronger than the last, with a rest after each.
pub fn burst_strength(pulses_waited: Size) -> Strength {
  burst = pulses_waited / burst_period_pulses
  is_on = burst < burst_strengths.size and pulses_waited % burst_period_pulses < burst_pulses
  if is_on { burst_strengths[burst] } else { 0 }
}
