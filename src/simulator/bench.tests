test "chance picks every trouble but the three of an open cell" {
  picked = Set.of(List.filled_by(1000, at => Bench.new(1, at + 1, none).preparation.trouble))
  expect Trouble.all.filter(trouble => not picked.has(trouble))
    == [:resealing_cell, :drifting_cell, :dying_cell]
}
