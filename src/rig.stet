// The rig's moving parts. Each operation returns once it's done.
import ./units { Micrometers, Millibars }

// A place on the tissue's surface.
pub data Site { x: Micrometers, y: Micrometers }

// A depth in the tissue that the positioner can reach.
pub type Depth = Int where 0 <= it <= 20_000

// Where the tip waits, in the bath and clear of the tissue.
pub const parked_depth = -100

pub port Positioner {
  // Moves along the pipette's own axis.
  move_to_depth(depth: Micrometers)

  // Moves sideways, at the same depth.
  move_across(site: Site)
}

pub port Valve {
  set_pressure(pressure: Millibars)
}
