// Works out where each of a run's attempts is made.
import ./attempt { Plan }
import ./options { Count, Options }
import ./rig { Site }

const site_spacing = 50
const sites_per_row = 20

pub fn plan_for(attempt_number: Count, options: Options) -> Plan {
  proved require attempt_number <= options.attempts

  // A run that was accepted never stops partway at a start that's too deep.
  claim never panics

  position = (attempt_number - 1) % (sites_per_row * sites_per_row)
  Plan {
    site: Site {
      x: position % sites_per_row * site_spacing,
      y: position / sites_per_row * site_spacing,
    },
    start_depth: options.start_depth + (attempt_number - 1) * options.deeper_by,
    depth_limit: options.depth_limit,
    hold: options.hold,
  }
}
