import ./terms/basics { is_median }

// Of two middle values, it returns the greater.
pub fn median(values: [Int]) -> Int {
  require values.size > 0

  claim is_median(values, result)

  values.sorted()[values.size / 2]
}
