test "a flip within a flip cancels" {
  expect Direction.produced.compose(:produced) == :produced
  expect Direction.produced.compose(:consumed) == :consumed
  expect Direction.consumed.compose(:produced) == :consumed
  expect Direction.consumed.compose(:consumed) == :produced
}

test "a declaration may be stricter than the uses, but not looser" {
  expect Variance.unused.beyond(each(Variance.all)) is none
  expect Variance.produced.beyond(:both) is none
  expect Variance.produced.beyond(:unused) == :produced
  expect Variance.both.beyond(:produced) == :consumed
  expect Variance.both.beyond(:consumed) == :produced
  expect Variance.both.beyond(:unused) == :produced
}
