test "amounts are read as people write them" {
  expect parse(each("1200", "1,200", "1200.00", "$1,200.0", "£1,200", "€1200")) == 120_000
  expect parse("0.05") == 5
  expect parse("0.5") == 50
  expect parse("1,234,567.89") == 123_456_789
}

test "an amount that could be misread is refused" {
  expect parse(each("12,50", "0,500", "1.200", "1.200,50", "1,2000", "1234,567", ",100")) is none
  expect parse(each("", "$", ".5", "5.", "-5", "+5", "5k", "1e3", "1 200", "5.-1", "1.,5")) is none
}

test "the largest amount is read exactly, and a larger one is refused" {
  expect parse("92,233,720,368,547,758.07") == 9_223_372_036_854_775_807
  expect parse("92,233,720,368,547,758.08") is none
}

test "amounts are written with two decimals" {
  expect text(123_456_705) == "1,234,567.05"
  expect plain(123_456_705) == "1234567.05"
  expect plain(-5) == "-0.05"
}

test "what's written reads back" (cents: Size) {
  expect parse(text(cents)) == Cents(cents)
  expect parse(plain(cents)) == Cents(cents)
}
