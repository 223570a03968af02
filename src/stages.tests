import ./samples { clean, healthy_cell, healthy_membrane }

fn verdict(stage: Stage, reading: Reading) -> Verdict {
  judge(stage, Landmarks { bath: 5000, baseline: 6000 }, reading)
}

test verdict {
  :bath, clean(2999)                => :against(:tip_broken)
  :bath, clean(3000)                => :supports
  :bath, clean(9000)                => :supports
  :bath, clean(9001)                => :against(:tip_blocked)
  :descent, clean(3999)             => :against(:tip_broken)
  :descent, clean(4000)             => :supports
  :descent, clean(5750)             => :supports
  :descent, clean(5751)             => :against(:tip_clogged)
  :hunt, clean(4799)                => :against(:tip_broken)
  :hunt, clean(6599)                => :undecided
  :hunt, clean(6600)                => :supports
  :hunt, clean(12_000)              => :supports
  :hunt, clean(12_001)              => :against(:tip_clogged)
  :seal, clean(4799)                => :against(:tip_broken)
  :seal, clean(4800)                => :against(:contact_lost)
  :seal, clean(6299)                => :against(:contact_lost)
  :seal, clean(6300)                => :undecided
  :seal, clean(999_999)             => :undecided
  :seal, clean(1_000_000)           => :supports
  :seal, :clean(healthy_cell)       => :against(:opened_early)
  :cancel, clean(499_999)           => :against(:seal_lost)
  :cancel, clean(500_000)           => :supports
  :cancel, :clean(healthy_cell)     => :supports
  :opening, clean(2_000_000)        => :undecided
  :opening, clean(215_000)          => :against(:seal_lost)
  :opening, :clean(healthy_cell)    => :supports
  :assessment, :clean(healthy_cell) => :supports
  :assessment, clean(2_000_000)     => :against(:cell_lost)
}

test "a stage waits for the pipette to be cancelled" {
  sign = each(1, -1)
  expect verdict(:bath, :clean(Estimate { resistance: 5000, holding_current: 11 * sign }))
    is :undecided
  expect verdict(:bath, :clean(Estimate { resistance: 5000, uncancelled: 301 * sign }))
    is :undecided
  expect verdict(:cancel, :clean(Estimate { resistance: gigohm, uncancelled: 101 * sign }))
    is :undecided
}

test "a tiny capacitance isn't an open cell" {
  membrane = reading.Membrane { ..healthy_membrane, capacitance: 4999 }
  expect verdict(:opening, :clean(Estimate { resistance: gigohm, membrane })) is :undecided
}

test "a pulse that isn't clean supports no stage" {
  stage = each(Stage.all)
  expect verdict(stage, :clipped) == :against(:clipping)
  expect verdict(stage, :unreadable) == :against(:unreadable)
}
