// A whole simulated rig: the positioner, the valve and the amplifier, over one preparation.
import random
import /src/amplifier { Amplifier, Dials, Sweep, sweep_samples }
import /src/rig { Positioner, Site, Valve }
import /src/units { Micrometers, Millibars }
import ./circuit { Spark }
import ./preparation { Preparation, Trouble }

pub type Bench {
  pub readonly preparation: Preparation,
  pub readonly site: Site = Site { x: 0, y: 0 },
  pub readonly depth: Micrometers = rig.parked_depth,
  pub readonly pressure: Millibars = 0,
  rng: random.Rng,
}

const chance_of_trouble = 0.5

// A seed picks a trouble by its position here. So adding one, or changing their order, would change
// what every seed gives.
const troubles_by_chance: [Trouble; _] = [
  :ideal,
  :broken_tip,
  :blocked_tip,
  :clog,
  :no_cell,
  :debris,
  :dirty_tip,
  :tough_membrane,
  :fragile_seal,
  :leaky_cell,
  :sparks,
  :static_storm,
]

// The same seed and number always give the same preparation and the same noise. If no trouble is
// named, it's left to chance.
pub fn Bench.new(seed: Int, attempt_number: Int, trouble: Trouble?) -> Bench {
  var rng = random.stream(seed, attempt_number)
  drawn = if rng.chance(chance_of_trouble) {
    troubles_by_chance[rng.below(troubles_by_chance.size)]
  } else {
    :ideal
  }

  Bench { preparation: Preparation.new(trouble else drawn, edit rng), rng }
}

pub Bench is Positioner {
  pub fn move_to_depth(edit self, depth: Micrometers) { @depth = depth }

  pub fn move_across(edit self, site: Site) {
    if @depth >= 0 { panic("the pipette was dragged sideways through the tissue") }
    @site = site
  }
}

pub Bench is Valve {
  pub fn set_pressure(edit self, pressure: Millibars) { @pressure = pressure }
}

pub Bench is Amplifier {
  pub fn test_pulse(edit self, dials: Dials) -> Sweep {
    circuit = @preparation.advance(@depth, @pressure, edit @rng)
    spark = @next_spark()
    circuit.record(dials, edit @rng, spark)
  }
}

// A large spark clips even the wide range, and a small one only bends the sweep.
const large_spark_picoamps = 50_000.0
const small_spark_picoamps = 500.0

fn Bench.next_spark(edit self) -> Spark? {
  size = match @preparation.trouble {
    :static_storm if @depth >= 0 => large_spark_picoamps
    :sparks if @rng.chance(0.03) => if @rng.chance(0.5) {
      large_spark_picoamps
    } else {
      small_spark_picoamps
    }
    else => return none
  }

  Spark { at: @rng.below(sweep_samples), size }
}
