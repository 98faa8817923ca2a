// Amounts of money, as people write them.

// An amount that's read fits in 64 bits, so no number of them can overflow a sum of this type.
pub type Cents = i128

// Reads an amount such as 1200, 1,200.50 or $1,200.50. It has no sign, so it's never negative.
pub fn parse(written: Str) -> Cents? {
  claim if result is some(cents) { cents >= 0 }

  (whole, fraction) = without_currency(written).cut('.')
  decimals = fraction else "00"
  if not is_whole_number(whole) or not 1 <= decimals.size <= 2 { return none }
  digits = "{whole.replace(",", "")}{decimals.pad_end(2, '0')}"
  Cents(try digits.parse_digits(10))
}

fn without_currency(written: Str) -> Str {
  written.strip_prefix("$")
    else written.strip_prefix("£")
    else written.strip_prefix("€")
    else written
}

// Commas have to be between thousands, since 12,50 or 0,500 may be meant as a decimal.
fn is_whole_number(written: Str) -> Bool {
  (first, rest) = written.cut(',')
  thousands = rest else return not first.is_empty()
  1 <= first.size <= 3
    and not first.starts_with("0")
    and thousands.split(',').all(group => group.size == 3)
}

// Writes an amount for a spreadsheet, as in -1200.50.
pub fn plain(cents: Cents) -> Text {
  sign = if cents < 0 { "-" } else { "" }
  "{sign}{cents.abs() / 100}.{Int(cents.abs() % 100).zero_pad(2)}"
}

// Writes an amount for a reader, as in 1,200.50.
pub fn text(cents: Cents) -> Text { plain(cents).with_commas() }
