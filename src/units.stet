// The units that the controller decides in. They're whole numbers, so that its rules are exact.

pub type Kilohms = Int where 0 <= it <= max_resistance
pub type Femtofarads = Int where -max_capacitance <= it <= max_capacitance
pub type Picoamps = Int where -max_current <= it <= max_current
pub type Microvolts = Int

// Relative to the atmosphere, so suction is negative.
pub type Millibars = Int

// Down from the tissue's surface, so the bath above it is negative.
pub type Micrometers = Int

pub const megohm = 1000
pub const gigohm = 1000 * megohm

// Above this, a test pulse's current is lost in the amplifier's noise.
pub const max_resistance = 50 * gigohm

// The most that the amplifier's wide range can record.
pub const max_current = 20_000

// Ten nanofarads, which is a hundred large neurons.
pub const max_capacitance = 10_000_000

// The digits that are printed for a resistance in MΩ.
pub fn printed_megohms(resistance: Kilohms) -> Text {
  places = if resistance >= 100 * megohm { 0 } else if resistance >= 10 * megohm { 1 } else { 2 }
  (F64(resistance) / F64(megohm)).to_fixed(places)
}
