// The command line. The comments on Options and its fields are the text of --help.
import cli
import ./hold
import ./rig { Depth }
import ./simulator/preparation { Trouble }

// Patches simulated cells, with a new pipette and a new site for each attempt.
pub data Options {
  attempts: Count = 1,       // how many attempts to make
  seed: Int = 1,             // the same seed gives the same tissue and the same noise
  start_depth: Depth = 100,  // where the hunt for a cell starts, in µm below the surface
  deeper_by: Depth = 0,      // start each attempt's hunt this many µm deeper than the last one's
  depth_limit: Depth = 300,  // the deepest that the pipette may go, in µm
  trouble: Trouble?,         // what's wrong in every attempt, instead of leaving that to chance
  hold: hold.Length?,        // hold each patched cell this long, and say which seconds are usable
  csv: Bool,                 // print every test pulse as CSV, and the story on standard error
  timing: Bool,              // say on standard error how long the pulses took to fit
}
  where start_depth <= depth_limit, "--start-depth is beyond --depth-limit",
    // There may be so many attempts that the last one's depth doesn't fit in an Int.
    start_depth + i128(attempts - 1) * deeper_by <= depth_limit,
    "--deeper-by would start the last attempt beyond --depth-limit"

pub Options is cli.Cli {
  attempts as "-n --attempts N",
  start_depth as "--start-depth MICRONS",
  deeper_by as "--deeper-by MICRONS",
  depth_limit as "--depth-limit MICRONS",
  trouble as "--trouble",
  hold as "--hold SECONDS"
}

pub type Count = Int where it >= 1
