// The clerk's rulings on the week's letters, as a CSV file.
import csv
import unicode
import ./email { Letter }
import ./sheet { Invalid }
import ./spaces

pub table Kind   | label: Str       | needs_text: Bool {
  withdrawn      | "withdrawn"      | false
  out_of_order   | "out of order"   | true
  reworded       | "reworded"       | true
  correspondence | "correspondence" | false
}

// `text` is the reason that a letter is out of order, its new wording, or else a note.
pub data Ruling { kind: Kind, text: Text }

pub type Rulings = Map<Int, Ruling>  // by the amendment's number

data Row { amendment: Text, councillor: Text, ruling: Text, text: Text }

Row is csv.Csv

// `letters` are in order of receipt, so amendment n is `letters[n - 1]`.
pub fn parse(text: Str, letters: [Letter]) -> Rulings {
  var rulings: Rulings = Map()
  for (row_number, row) in sheet.rows<Row>(text) {
    number = amendment_number(row, row_number, letters)
    if rulings.has(number) {
      fail invalid(row_number, "amendment", "an earlier row has a ruling on amendment {number}")
    }

    // Mail that's found late can shift the numbers, and the ruling would fall on another letter.
    sender = letters[number - 1].councillor
    if name_key(row.councillor) != name_key(sender) {
      problem = "amendment {number} is from {sender}, not \"{row.councillor}\""
      fail invalid(row_number, "councillor", problem)
    }

    rulings[number] = read_ruling(row, row_number)
  }

  rulings
}

fn amendment_number(row: Row, row_number: Int, letters: [Letter]) -> Int {
  if row.amendment.parse_digits(10) is some(number) and 1 <= number <= letters.size {
    return number
  }

  fail invalid(row_number, "amendment", "no amendment has the number \"{row.amendment}\"")
}

fn read_ruling(row: Row, row_number: Int) -> Ruling {
  kind = Kind.all.first_where(kind => row.ruling.equals_no_case_ascii(kind.label)) else {
    kinds = Kind.all.map(kind => kind.label).join(", ")
    fail invalid(row_number, "ruling", "\"{row.ruling}\" isn't one of {kinds}")
  }

  if kind.needs_text and row.text.is_blank() {
    fail invalid(row_number, "text", "it can't be blank when the ruling is \"{kind.label}\"")
  }

  Ruling { kind, text: unicode.trim(row.text) }
}

fn name_key(name: Str) -> Text { unicode.name_key(spaces.squeeze(name)) }

fn invalid(row_number: Int, column: Str, problem: Str) -> Invalid {
  Invalid { reason: "row {row_number}, column {column}: {problem}" }
}
