// Reads the CSV files that the clerk keeps in a spreadsheet.
import csv

// What's wrong with a file that the clerk gave.
pub data Invalid { reason: Text }

// What's wrong with one row. `each_row` adds the row's number.
pub data Mistake { problem: Text, column: Text? = none }

pub fn each_row<T: csv.Csv + Owned>(text: Str, read_row: fn(T) fails Mistake | Invalid) {
  for (number, row) in rows<T>(text) {
    read_row(row) catch Mistake(mistake) {
      column = mistake.column.map(name => ", column {name}") else ""
      fail Invalid { reason: "row {number}{column}: {mistake.problem}" }
    }
  }
}

// Returns the choice that a cell names, in any case.
pub fn choose<T: Copy>(cell: Str, choices: [T], label_of: fn(T) -> Str) -> T {
  choices.first_where(choice => cell.equals_no_case_ascii(label_of(choice))) else fail Mistake {
    problem: "\"{cell}\" isn't one of {choices.map(choice => label_of(choice)).join(", ")}",
  }
}

// Returns each row that isn't blank, with its number. Columns are found by their headings.
pub fn rows<T: csv.Csv + Owned>(text: Str) -> List<(Int, T)> {
  var found = List<(Int, T)>()
  {
    var reader = csv.named_reader(text, ',')
    reader.rename_columns(name => heading(name))
    columns = csv.column_names<T>()
    if not columns.all(name => reader.names.has(name)) {
      fail Invalid { reason: "its first row has to name the columns {columns.join(", ")}" }
    }

    while reader.next() {
      if reader.row.all(cell => cell.is_blank()) { continue }
      row = reader.decode<T>(csv.RecordOptions { trim_cells: true, unescape_formulas: true })
      found.push((reader.row_number, row))
    }
  } catch e {
    match e {
      csv.ParseError(problem) => fail Invalid { reason: "{problem}" }
      csv.RecordError(problem) => fail Invalid { reason: "{problem}" }
      Invalid(problem) => fail problem
    }
  }

  found
}

pub fn has_column(text: Str, column: Str) -> Bool {
  reader = csv.named_reader(text, ',') catch e { fail Invalid { reason: "{e}" } }
  reader.names.any(name => heading(name) == column)
}

fn heading(written: Str) -> Text { written.trim().lower_ascii() }
