// One test pulse: how the rig was set up for it, and what it showed.
import ./amplifier { Dials }
import ./reading { Reading }
import ./stages { Stage }
import ./units { Micrometers, Millibars }

// A pulse is made either in one of an attempt's stages, or in the hold that may follow them.
pub type Phase = attempt(Stage) | hold

pub data Setup { phase: Phase, depth: Micrometers, pressure: Millibars, dials: Dials }

// An attempt's pulses are numbered from 1, and its hold's carry on from there.
pub data Pulse { number: Int, setup: Setup, reading: Reading }
