// The budget, which is always balanced and never has a figure below zero.
part amending

import unicode
import ./money { Cents }
import ./spaces

pub type Side = revenue | spending

pub data Line {
  name: Text,
  side: Side,
  adopted: Cents,
  amount: Cents,
  changed_by: Int? = none,  // the number of the latest amendment that changed the amount
}

// `balance` is what's left for amendments to draw on. What the budget has `drawn` from reserves
// counts as revenue, and what it has `saved` to them counts as spending.
pub data Reserves { balance: Cents = 0, drawn: Cents = 0, saved: Cents = 0 }

pub type Budget {
  pub readonly lines: Map<Text, Line>,  // by `key`
  pub readonly reserves: Reserves,
  pub readonly adopted_reserves: Reserves,
}
  // Total revenue equals total spending.
  claim total(@lines, :revenue) + @reserves.drawn == total(@lines, :spending) + @reserves.saved

  // Nothing is below zero.
  claim every _, line in @lines { line.amount >= 0 }
  claim @reserves.balance >= 0 and @reserves.drawn >= 0 and @reserves.saved >= 0

  // A line holds its adopted figure unless it names an amendment that changed it.
  claim every _, line in @lines { line.changed_by is not none or line.amount == line.adopted }

pub spec fn total(lines: Map<Text, Line>, side: Side) -> Int {
  lines.values().sum(line => if line.side == side { line.amount } else { 0 })
}

pub data Unbalanced { revenue: Cents, spending: Cents }

// Names that differ only in case, spacing or the style of their punctuation mean the same line.
pub fn key(name: Str) -> Text {
  var typed = ""
  for c in spaces.squeeze(name).chars { typed.push_char(as_typed(c)) }
  unicode.name_key(typed)
}

// Mail programs curl quotation marks and lengthen dashes as one types, and spreadsheets don't.
fn as_typed(c: Char) -> Char {
  match c {
    '‘' | '’' => '\''
    '“' | '”' => '"'
    '\u{2010}'..='\u{2015}' => '-'
    else => c
  }
}

// Returns the bytes in the longest key, which is as far as a search for a line's name has to reach.
pub fn longest_key_size(lines: Map<Text, Line>) -> Size {
  var longest: Size = 0
  for key, _ in lines { longest = max(longest, key.size) }
  longest
}

pub fn Budget.adopt(take lines: Map<Text, Line>, reserves: Reserves) -> Budget {
  require every _, line in lines { line.amount >= 0 and line.amount == line.adopted }
  require reserves.balance >= 0, reserves.drawn >= 0, reserves.saved >= 0

  revenue = add_up(lines, :revenue) + reserves.drawn
  spending = add_up(lines, :spending) + reserves.saved
  if revenue != spending { fail Unbalanced { revenue, spending } }
  Budget { lines, reserves, adopted_reserves: reserves }
}

pub fn Budget.revenue(self) -> Cents { add_up(@lines, :revenue) + @reserves.drawn }

pub fn Budget.spending(self) -> Cents { add_up(@lines, :spending) + @reserves.saved }

fn add_up(lines: Map<Text, Line>, side: Side) -> Cents {
  claim result == total(lines, side)

  var sum: Cents = 0
  for _, line in lines {
    if line.side == side { sum += line.amount }
  }

  sum
}
