// The clerk's rulings on the week's letters, as a CSV file.
import csv
import unicode
import ./email { Letter }
import ./sheet { Mistake }
import ./spaces

pub table Kind   | label: Str       | needs_text: Bool {
  withdrawn      | "withdrawn"      | false
  out_of_order   | "out of order"   | true
  reworded       | "reworded"       | true
  correspondence | "correspondence" | false
}

// `text` is the reason that a letter is out of order, its new wording, or else a note.
pub data Ruling { kind: Kind, text: Text }

pub type Rulings = Map<Int, Ruling>  // by the amendment's number

data Row { amendment: Text, councillor: Text, ruling: Text, text: Text }

Row is csv.Csv

// `letters` are in order of receipt, so amendment n is `letters[n - 1]`.
pub fn parse(text: Str, letters: [Letter]) -> Rulings {
  var rulings: Rulings = Map()
  sheet.each_row<Row>(text, row => {
    number = amendment_number(row, letters)
    if rulings.has(number) {
      fail Mistake {
        column: "amendment",
        problem: "an earlier row has a ruling on amendment {number}",
      }
    }

    // Mail that's found late can shift the numbers, and the ruling would fall on another letter.
    sender = letters[number - 1].councillor
    if name_key(row.councillor) != name_key(sender) {
      problem = "amendment {number} is from {sender}, not \"{row.councillor}\""
      fail Mistake { column: "councillor", problem }
    }

    rulings[number] = read_ruling(row)
  })

  rulings
}

fn amendment_number(row: Row, letters: [Letter]) -> Int {
  if row.amendment.parse_digits(10) is some(number) and 1 <= number <= letters.size {
    return number
  }

  fail Mistake { column: "amendment", problem: "no amendment has the number \"{row.amendment}\"" }
}

fn read_ruling(row: Row) -> Ruling {
  kind = sheet.choose(row.ruling, Kind.all, kind => kind.label) catch e {
    fail Mistake { column: "ruling", problem: e.problem }
  }

  if kind.needs_text and row.text.is_blank() {
    fail Mistake {
      column: "text",
      problem: "it can't be blank when the ruling is \"{kind.label}\"",
    }
  }

  Ruling { kind, text: unicode.trim(row.text) }
}

fn name_key(name: Str) -> Text { unicode.name_key(spaces.squeeze(name)) }
