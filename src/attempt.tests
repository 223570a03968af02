import ./samples { clean, healthy_cell }

const plan = Plan { site: Site { x: 0, y: 0 }, start_depth: 10, depth_limit: 20 }

fn Attempt.see(edit self, count: Int, reading: Reading) {
  for _ in 0..count { @observe(reading) }
}

// What a textbook attempt would read in each stage.
fn textbook(stage: Stage) -> Reading {
  match stage {
    :bath | :descent => clean(5000)
    :hunt => clean(5500)
    :seal | :cancel => clean(2_000_000)
    :opening | :assessment => :clean(healthy_cell)
  }
}

// Returns an attempt that has just begun this stage, or finished moving in it.
fn attempt_at(stage: Stage, chosen: Plan = plan) -> Attempt {
  var attempt = Attempt.new(chosen)
  while attempt.stage != stage or (stage is :descent and attempt.depth < chosen.start_depth) {
    attempt.observe(textbook(attempt.stage))
  }

  attempt
}

test "a textbook attempt ends with a report" {
  var attempt = attempt_at(:assessment)
  attempt.see(25, :clean(healthy_cell))
  expect attempt.landmarks
    == Landmarks { bath: 5000, baseline: 5000, contact: 5500, seal: 2_000_000 }
  expect attempt.outcome is some(:patched(report)) and report.membrane == samples.healthy_membrane
  expect attempt.depth == 10 and attempt.pressure() == 0
}

test "a pulse that isn't clean starts a stage's evidence again" {
  stage = each(:bath, :descent, :hunt, :seal, :cancel, Stage.opening)
  var attempt = attempt_at(stage)
  attempt.see(stage.pulses_needed - 1, textbook(stage))
  attempt.observe(each(:clipped, Reading.unreadable))
  attempt.see(stage.pulses_needed - 1, textbook(stage))
  expect attempt.stage == stage
  attempt.observe(textbook(stage))
  expect Int(attempt.stage) == Int(stage) + 1
}

test "the hunt steps on while it's quiet, and stands still for a rise" {
  var attempt = attempt_at(:hunt)
  attempt.see(9, clean(5000))
  expect attempt.depth == 11
  attempt.see(24, clean(5500))
  expect attempt.depth == 11 and attempt.pressure() == 30

  // The rise didn't last.
  attempt.observe(clean(5499))
  expect attempt.depth == 12 and attempt.stage is :hunt
}

test "the pipette stands still for the whole of a rise, however deep it is" (depth: Depth) {
  var attempt = attempt_at(:hunt, Plan { ..plan, start_depth: depth, depth_limit: 20_000 })
  for _ in 0..25 {
    expect attempt.stage is :hunt
    attempt.observe(clean(5500))
    expect attempt.depth == depth
  }

  expect attempt.stage is :seal
}

test "low readings at the start depth don't drag the baseline down into a false contact" {
  var attempt = attempt_at(:descent)

  // The mean, the first, the middle, the last and both extremes all differ from the median.
  attempt.see(6, clean(4000))
  attempt.see(1, clean(5050))
  attempt.see(6, clean(4100))
  attempt.see(12, clean(5700))
  expect attempt.stage is :hunt and attempt.landmarks.baseline == 5050

  attempt.see(25, clean(5500))
  expect attempt.stage is :hunt and attempt.depth == 15
}

test "a rise that began before the baseline was taken doesn't count towards contact" {
  var attempt = attempt_at(:descent)
  attempt.see(13, clean(5000))
  attempt.see(12, clean(5500))
  attempt.see(24, clean(5500))
  expect attempt.stage is :hunt
  attempt.observe(clean(5500))
  expect attempt.stage is :seal
}

test "a rise that flickers at the threshold doesn't stall the hunt" {
  var attempt = attempt_at(:hunt)
  for _ in 0..3 {
    attempt.observe(clean(5501))
    attempt.observe(clean(5499))
  }

  expect attempt.depth == 11
}

test "the hunt tries the depth limit itself, and goes no further" {
  var attempt = attempt_at(:hunt)
  attempt.see(54, clean(5000))
  expect attempt.depth == 20 and attempt.outcome is none
  attempt.observe(clean(5000))
  expect attempt.depth == 20 and attempt.outcome == :abandoned(:no_cell)
}

test "a second of clipping ends any stage, with the pipette still" {
  var attempt = attempt_at(each(Stage.all))
  depth = attempt.depth
  attempt.see(25, :clipped)
  expect attempt.outcome == :abandoned(:clipping) and attempt.depth == depth
}

test "readings that never agree end any stage" {
  stage = each(Stage.all)
  var attempt = attempt_at(stage)
  for _ in 0..stage.patience_seconds * pulses_per_second / 2 {
    attempt.observe(textbook(stage))
    attempt.observe(:clipped)
  }

  expect attempt.outcome == :abandoned(stage.on_timeout)
}

test "a stalled seal gets suction, which stops for a clipped pulse or a gigaseal" {
  var attempt = attempt_at(:seal)
  attempt.see(49, clean(5600))
  expect attempt.pressure() == 0
  attempt.observe(clean(5600))
  expect attempt.pressure() == -10
  attempt.observe(each(:clipped, clean(1_000_000)))
  expect attempt.pressure() == 0
}

test "a contact that comes back has to last for 2 s before it gets suction again" {
  var attempt = attempt_at(:seal)
  attempt.see(149, clean(5600))
  expect attempt.pressure() == -20
  attempt.observe(clean(each(3999, 5249)))
  for _ in 0..50 {
    expect attempt.pressure() == 0
    attempt.observe(clean(5600))
  }

  expect attempt.pressure() == -10
}

test "a seal's first growth is measured from the contact" {
  var attempt = attempt_at(:seal)
  (resistance, pressure) = each((7149, -10), (7150, 0))
  attempt.see(50, clean(resistance))
  expect attempt.pressure() == pressure
}

test "a membrane that holds gets seven bursts of 0.4 s, 2 s apart" {
  var attempt = attempt_at(:opening), pressures = List<Millibars>()
  while attempt.outcome is none {
    pressures.push(attempt.pressure())
    attempt.observe(clean(2_000_000))
  }

  // The first pulse looks whether the cell is open already.
  var expected: List<Millibars> = [0]
  for pressure in [-100, -140, -180, -220, -260, -300, -340] {
    expected += List.filled(10, pressure) + List.filled(40, 0)
  }

  expect pressures == expected[..350] and attempt.outcome == :abandoned(:membrane_held)
}

test "a burst stops at the first sign that the cell has opened" {
  var attempt = attempt_at(:opening)
  attempt.see(52, clean(2_000_000))
  expect attempt.pressure() == -140
  attempt.observe(each(:clipped, clean(50_000), Reading.clean(healthy_cell)))
  expect attempt.pressure() == 0
}

// Lets the cell open, if it hasn't, and measures it.
fn Attempt.reported_seal(edit self) -> Kilohms {
  while @outcome is none { @observe(:clean(healthy_cell)) }
  some(:patched(report)) = @outcome else panic("the attempt was abandoned")
  report.seal
}

test "a report's seal is the median of the latest 25 pulses, during a burst or not" {
  var attempt = attempt_at(:opening)
  attempt.see(30, clean(4_900_000))

  // One earlier pulse more would change the median, and so would leaving out the burst's.
  attempt.see(12, clean(2_500_000))
  attempt.see(1, clean(3_000_000))
  attempt.see(11, clean(4_000_000))
  expect attempt.pressure() == -140
  attempt.see(1, clean(4_000_000))
  expect attempt.reported_seal() == 3_000_000 and attempt.landmarks.seal == 2_000_000
}

test "a report's seal passes over pulses that aren't clean, or that show an open cell" {
  passed_over = each(:clipped, :unreadable, Reading.clean(healthy_cell))
  var attempt = attempt_at(:opening)
  for step in 1..=25 {
    attempt.observe(clean(3_000_000 + step))
    attempt.see(2, passed_over)
  }

  expect attempt.reported_seal() == 3_000_013
}

test "a cell that opens by itself has its seal made up from the seal stage's pulses" {
  var attempt = attempt_at(:seal)
  for step in 1..=25 { attempt.observe(clean(1_000_000 + step)) }
  expect attempt.stage is :cancel
  since_sealed = each(0, 3)
  attempt.see(since_sealed, clean(2_000_000))
  expect attempt.reported_seal() == 1_000_013 + since_sealed
}

test "a seal that has slackened is reported as it is" {
  var attempt = attempt_at(:opening)
  slack = each(600_000, 400_000)
  attempt.see(13, clean(slack))
  expect attempt.reported_seal() == slack
}

test "a cell that closes for a moment in the assessment doesn't change its seal" {
  var attempt = attempt_at(:assessment)
  attempt.see(24, clean(900_000))
  expect attempt.reported_seal() == 2_000_000
}

test "a capacitance that's too small for a cell still counts towards the seal" {
  var attempt = attempt_at(:opening)
  membrane = reading.Membrane { ..samples.healthy_membrane, capacitance: 4999 }
  attempt.see(13, :clean(Estimate { resistance: 3_000_000, membrane }))
  expect attempt.reported_seal() == 3_000_000
}

type RunLength = Int where 1 <= it <= 60

test "no readings at all can crash an attempt" (start: Stage, runs: List<(Reading, RunLength)>) {
  var attempt = attempt_at(start)
  for (reading, length) in runs {
    for _ in 0..length {
      if attempt.outcome is not none { break }
      attempt.observe(reading)
      expect attempt.pressure() >= 0 or attempt.stage is :seal | :opening
    }
  }
}
