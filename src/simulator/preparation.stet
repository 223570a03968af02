// A pipette and the tissue under it, and how they respond to being moved and sucked.
//
// The numbers are plausible for a brain slice, but aren't fitted to any recording. Resistances are
// in GΩ, as in a Circuit.
import random
import /src/amplifier { pulses_per_second }
import /src/units { Micrometers, Millibars }
import ./circuit { Cell, Circuit }

// The one thing that's wrong with a preparation. --help lists them in this order. Chance only picks
// those that bench.stet lists, so a new one here doesn't change what a seed gives.
pub type Trouble =
  | ideal
  | broken_tip      // the tip was chipped when it was made
  | blocked_tip     // there's dirt in it
  | clog            // tissue plugs it on the way down
  | no_cell         // there's no cell on its path
  | debris          // things brush past it, and raise its resistance for a moment
  | dirty_tip       // it touches a cell, but can't seal
  | tough_membrane  // no suction opens the cell
  | fragile_seal    // the suction that should open the cell tears the seal
  | leaky_cell      // the cell opens, but is unhealthy
  | sparks          // static clips or spoils some pulses
  | static_storm    // in the tissue, static clips every pulse
  | resealing_cell  // the membrane closes again, 20 s after each opening
  | drifting_cell   // once the cell has been open for 20 s, its access rises by half
  | dying_cell      // once the cell has been open for 20 s, it's gone and the seal is torn

type Tip = free | touching | open | resealed | torn

pub type Preparation {
  pub readonly trouble: Trouble,
  pub readonly cell: Cell,
  pub readonly pipette: F64,
  pub readonly wall_capacitance: F64,
  electrode_voltage: F64,
  noise: F64,

  cell_depth: F64,  // of the top of the next cell down
  stickiness: F64,  // how readily it seals
  tightest_seal: F64,
  rupture_suction: F64,
  tip: Tip = :free,
  depth: F64 = 0.0,
  pub readonly seal: F64 = 0.0,  // what the cell adds to the pipette's resistance
  strain_seconds: F64 = 0.0,
  debris_pulses: Int = 0,
  open_pulses: Int = 0,  // since the cell last opened
}

const pulse_seconds = 1.0 / F64(pulses_per_second)
const mean_cell_spacing = 40.0

// A jet this strong pushes aside any cell that's within this distance of the tip.
const clearing_pressure = 100
const clearing_reach = 10.0

// A dimple raises the resistance by this share for each µm, until the tip goes through the cell.
const rise_per_micrometer = 0.025
const piercing_dimple = 12.0

const rupture_seconds = 0.15

// An open cell's trouble begins after this long.
const sound_pulses = 20 * pulses_per_second

// A drifting cell's access rises by this share, over this long.
const drift = 0.5
const drift_pulses = 16 * pulses_per_second

pub fn Preparation.new(trouble: Trouble, edit rng: random.Rng) -> Preparation {
  pipette = match trouble {
    :broken_tip => between(0.001, 0.0025, edit rng)
    :blocked_tip => between(0.012, 0.05, edit rng)
    else => between(0.004, 0.0075, edit rng)
  }

  is_leaky = trouble is :leaky_cell
  Preparation {
    trouble,
    cell: Cell {
      access: pipette * between(2.0, 4.5, edit rng),
      resistance: between(0.1, 0.5, edit rng) * if is_leaky { 0.2 } else { 1.0 },
      capacitance: between(25.0, 100.0, edit rng),
      resting_voltage: between(-75.0, -58.0, edit rng) + if is_leaky { 35.0 } else { 0.0 },
    },
    pipette,
    wall_capacitance: between(4.0, 8.0, edit rng),
    electrode_voltage: between(-10.0, 10.0, edit rng),
    noise: between(1.0, 2.0, edit rng),
    cell_depth: if trouble is :no_cell { F64.infinity() } else { cell_gap(edit rng) },
    stickiness: between(0.3, 2.0, edit rng),
    tightest_seal: between(1.5, 5.0, edit rng) * if trouble is :dirty_tip { 0.03 } else { 1.0 },
    rupture_suction: if trouble is :tough_membrane {
      1000.0
    } else {
      between(80.0, 280.0, edit rng)
    },
  }
}

pub fn Preparation.is_touching_cell(self) -> Bool { @tip is not :free }

// Lets one pulse's period go by, and returns the circuit at the end of it.
pub fn Preparation.advance(
  edit self,
  depth: Micrometers,
  pressure: Millibars,
  edit rng: random.Rng,
) -> Circuit {
  @depth = F64(depth)
  match @tip {
    :free | :touching if pressure > 0 => @approach(pressure, edit rng)
    :touching => {
      @form_seal(F64(-pressure))
      @strain(F64(-pressure))
    }
    :resealed => @strain(F64(-pressure))
    :open => @age()
    :free | :torn => {}
  }

  if @debris_pulses > 0 {
    @debris_pulses -= 1
  } else if @trouble is :debris and depth > 0 and rng.chance(0.04) {
    // Even the longest is over in half a second, and is followed by a pulse without any.
    @debris_pulses = rng.between(2, 12)
  }

  @circuit()
}

fn Preparation.approach(edit self, pressure: Millibars, edit rng: random.Rng) {
  dimple = @depth - @cell_depth
  is_pushed_aside = pressure >= clearing_pressure and dimple > -clearing_reach
  if is_pushed_aside or dimple > piercing_dimple {
    @cell_depth = @depth + clearing_reach + cell_gap(edit rng)
  }

  @tip = if @depth > @cell_depth { :touching } else { :free }
  @seal = @pipette * rise_per_micrometer * max(@depth - @cell_depth, 0.0)
}

// A seal starts slowly unless it's sucked, then runs away by itself, and levels off at its
// tightest.
fn Preparation.form_seal(edit self, suction: F64) {
  growth_per_second = @stickiness * (0.15 + min(suction, 60.0) / 30.0 + min(@seal * 5.0, 0.5))
  @seal *= 1.0 + growth_per_second * (1.0 - @seal / @tightest_seal) * pulse_seconds
}

// Enough suction for long enough opens the membrane.
fn Preparation.strain(edit self, suction: F64) {
  @strain_seconds = if suction >= @rupture_suction { @strain_seconds + pulse_seconds } else { 0.0 }
  if @strain_seconds < rupture_seconds { return }
  @strain_seconds = 0.0
  @open_pulses = 0
  if @trouble is :fragile_seal { @tear() } else { @tip = :open }
}

fn Preparation.age(edit self) {
  @open_pulses += 1
  if @open_pulses < sound_pulses { return }
  if @trouble is :resealing_cell { @tip = :resealed }
  if @trouble is :dying_cell { @tear() }
}

fn Preparation.tear(edit self) {
  @tip = :torn
  @seal = 0.04
}

fn Preparation.open_cell(self) -> Cell {
  if @trouble is not :drifting_cell { return @cell }
  progress = F64((@open_pulses - sound_pulses).clamp(0, drift_pulses)) / F64(drift_pulses)
  Cell { ..@cell, access: @cell.access * (1.0 + drift * progress) }
}

fn Preparation.circuit(self) -> Circuit {
  var obstruction = 1.0
  if @trouble is :clog and @depth > 30.0 { obstruction *= 2.5 }
  if @debris_pulses > 0 { obstruction *= 1.3 }

  // Each millimeter of wall that's wet adds about 1 pF.
  Circuit {
    leak: @pipette * obstruction + @seal,
    pipette_capacitance: @wall_capacitance + @depth / 1000.0,
    electrode_voltage: @electrode_voltage,
    cell: if @tip is :open { @open_cell() } else { none },
    noise: @noise,
  }
}

fn cell_gap(edit rng: random.Rng) -> F64 { -mean_cell_spacing * (1.0 - rng.float()).ln() }

fn between(low: F64, high: F64, edit rng: random.Rng) -> F64 { low + (high - low) * rng.float() }
