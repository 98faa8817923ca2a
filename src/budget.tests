fn sample() -> Budget {
  rows: List<(Text, Side, Cents)> = [
    ("tax", :revenue, 100),
    ("parks", :spending, 60),
    ("roads", :spending, 40),
  ]
  lines =
    Map.of(rows, ((name, side, amount)) => (name, Line { name, side, adopted: amount, amount }))
  Budget.adopt(lines, Reserves { balance: 20 }) catch _ { panic("the sample is balanced") }
}

// Each change is a line, the figure that's quoted for it, and how much it's to rise.
fn proposal(changes: [(Str, Cents, Cents)], from: Cents = 0, to: Cents = 0) -> Amendment {
  var amendment = Amendment.new()
  for (name, quoted, by) in changes { expect amendment.add(Change { key: name, name, quoted, by }) }
  amendment.transfer = Transfer { from_reserves: from, to_reserves: to }
  amendment
}

fn Budget.amounts(self) -> List<Cents> { @lines.map((_, line) => line.amount) }

fn Budget.rejection(self, amendment: Amendment) -> Rejection? {
  var tried = copy self
  _ = tried.amend(9, amendment) catch rejection {
    expect tried == self
    return rejection
  }

  none
}

test "a move takes from one line what it gives to another" {
  var amended = sample()
  expect amended.amend(1, proposal([("parks", 60, -60), ("roads", 40, 60)])) == Transfer {}
  expect amended.amounts() == [100, 0, 100]
  expect amended.reserves == sample().reserves
}

test "a cut to spending is saved, and a later amendment can draw on it" {
  var amended = sample()
  expect amended.rejection(proposal([("roads", 40, 21)], from: 21)) == :reserves_too_low(20, 21)
  expect amended.amend(1, proposal([("parks", 60, -1)])) == Transfer { to_reserves: 1 }
  _ = amended.amend(2, proposal([("roads", 40, 21)], from: 21))
  expect amended.amounts() == [100, 59, 61]
  expect amended.reserves == Reserves { balance: 0, drawn: 21, saved: 1 }
  expect amended.revenue() == 121 and amended.spending() == 121
}

test "anything else has to balance as it's written" {
  adopted = sample()
  expect adopted.rejection(proposal([("parks", 60, 1)]))
    == :unbalanced(Unbalanced { revenue: 100, spending: 101 })
  expect adopted.rejection(proposal([("tax", 100, each(-1, 1))])) is some(:unbalanced(_))
  expect adopted.rejection(proposal([("parks", 60, -5), ("roads", 40, 4)])) is some(:unbalanced(_))
  expect adopted.rejection(proposal([("tax", 100, -5), ("roads", 40, 5)])) is some(:unbalanced(_))
  expect adopted.rejection(proposal([("parks", 60, -5)], to: 4)) is some(:unbalanced(_))
  expect adopted.rejection(proposal([("tax", 100, -5), ("roads", 40, -5)])) is none
}

test "a stale quote names the latest amendment to change the line, whatever else is wrong" {
  var amended = sample()
  _ = amended.amend(1, proposal([("parks", 60, -1)]))
  _ = amended.amend(2, proposal([("parks", 59, -1)]))
  _ = amended.amend(3, proposal([("parks", 58, -1), ("parks", 58, 1)]))
  expect amended.rejection(proposal([("zoo", 1, 1), ("roads", 40, -99), ("parks", 60, -1)]))
    is some(:superseded([StaleQuote { line: Line { amount: 58, changed_by: some(2), .. }, .. }]))
  expect amended.rejection(proposal([("roads", 41, -1)]))
    is some(:superseded([StaleQuote { line: Line { amount: 40, changed_by: none, .. }, .. }]))
}

test "a line can't go below zero, even by two cuts that each fit" {
  expect sample().rejection(proposal([("roads", 40, -41)])) is some(:below_zero(..))
  expect sample().rejection(proposal([("roads", 40, -21), ("roads", 40, -20)]))
    is some(:below_zero(..))
}

test "an amendment can't make a new line" {
  expect sample().rejection(proposal([("parks", 60, -1), ("zoo", 0, 1)])) == :unknown_line("zoo")
}

test "a name still matches once a mail program has tidied its punctuation" {
  expect key("Children’s services") == key("Children's services")
  expect key("Roads – North") == key("Roads - North")
}

// Each piece of a name as it's typed, and two ways in which it may arrive.
table Piece      | typed: Str | tidied: Str | other: Str {
  word           | "café"     | "Café"      | "CAFE\u{301}"
  number         | "7"        | "7"         | "7"
  apostrophe     | "'"        | "’"         | "‘"
  quotation_mark | "\""       | "“"         | "”"
  dash           | "-"        | "–"         | "—"
  hyphen         | "-"        | "\u{2010}"  | "\u{2011}"
  gap            | "a b"      | "a  b"      | "a\u{a0}b"
}

test "names match just when they were typed alike" (name: List<(Piece, Bool)>, other: List<Piece>) {
  typed = name.map(((piece, _)) => Text(piece.typed)).join("")
  arrived = name
    .map(((piece, is_tidied)) => Text(if is_tidied { piece.tidied } else { piece.other }))
    .join("")
  expect key(arrived) == key(typed)

  another = other.map(piece => Text(piece.typed)).join("")
  expect (key(arrived) == key(another)) == (typed == another)
}
