test "a share is rounded to the nearest cent" {
  expect shares(100_000, [80_000_000, 12_000_000]) == some([86_957, 13_043])
  expect shares(1, [12_000_000, 80_000_000]) == some([0, 1])
  expect shares(5, [5, 3, 2, 0]) == some([3, 1, 1, 0])
}

test "if the nearest cents don't add up, those nearest to half a cent are rounded the other way" {
  expect shares(10, [33, 34, 33]) == some([3, 4, 3])
  expect shares(10, [37, 26, 37]) == some([4, 2, 4])
}

test "in a tie, the earlier source gives more" {
  expect shares(10_000, [7, 7, 7]) == some([3334, 3333, 3333])
  expect shares(20_000, [7, 7, 7]) == some([6667, 6667, 6666])
  expect shares(1, [0, 7, 7]) == some([0, 1, 0])
}

test "figures that are all zero have no proportions" { expect shares(100, [0, 0]) is none }

test "the largest amounts that can be read are shared exactly" {
  most: Cents = 9_223_372_036_854_775_807
  fifth = most / 5
  expect shares(most, [most, most, 1, most, most, most])
    == some([fifth + 1, fifth + 1, 0, fifth, fifth, fifth])
}

// Small figures make for ties, and for exact halves.
type Figure = Int where 0 <= it <= 12

test "no more shares differ from the nearest cent than it takes to make them add up" (
  amount: u16,
  figures: List<Figure>,
) {
  total = figures.sum()
  given = shares(amount, figures.map(figure => Cents(figure))) else {
    expect total == 0
    return
  }

  nearest = figures.map(figure => (2 * Int(amount) * figure + total) / (2 * total))
  var differing = 0
  for at, share in given { differing += Int(share != nearest[at]) }
  expect differing == (nearest.sum() - amount).abs()
}
