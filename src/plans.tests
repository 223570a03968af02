test "the sites start again after 400 attempts, but the depths don't" {
  plain = Options { trouble: none, hold: none, csv: false, timing: false }
  level = Options { ..plain, attempts: 1_000_022, start_depth: 8, depth_limit: 10 }
  deepening = Options { ..plain, attempts: 1000, deeper_by: 3, depth_limit: 4000 }
  (options, number, x, y, start_depth) = each(
    (level, 1, 0, 0, 8),
    (level, 400, 950, 950, 8),
    (level, 401, 0, 0, 8),
    (level, 1_000_022, 50, 50, 8),
    (deepening, 1, 0, 0, 100),
    (deepening, 400, 950, 950, 1297),
    (deepening, 401, 0, 0, 1300),
  )
  expect plan_for(number, options)
    == Plan { site: Site { x, y }, start_depth, depth_limit: options.depth_limit }
}
