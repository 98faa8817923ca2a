// Reads the CSV files that the clerk keeps in a spreadsheet.
import csv

// What's wrong with a file that the clerk gave.
pub data Invalid { reason: Text }

// Returns each row that isn't blank, with its number. Columns are found by their headings.
pub fn rows<T: csv.Csv + Owned>(text: Str) -> List<(Int, T)> {
  var found = List<(Int, T)>()
  {
    var reader = csv.named_reader(text, ',')
    reader.rename_columns(name => heading(name))
    columns = csv.column_names<T>()
    if not columns.all(name => reader.names.has(name)) {
      fail Invalid { reason: "its first row has to name the columns {columns.join(", ")}" }
    }

    while reader.next() {
      if reader.row.all(cell => cell.is_blank()) { continue }
      row = reader.decode<T>(csv.RecordOptions { trim_cells: true, unescape_formulas: true })
      found.push((reader.row_number, row))
    }
  } catch e {
    match e {
      csv.ParseError(problem) => fail Invalid { reason: "{problem}" }
      csv.RecordError(problem) => fail Invalid { reason: "{problem}" }
      Invalid(problem) => fail problem
    }
  }

  found
}

pub fn has_column(text: Str, column: Str) -> Bool {
  reader = csv.named_reader(text, ',') catch e { fail Invalid { reason: "{e}" } }
  reader.names.any(name => heading(name) == column)
}

fn heading(written: Str) -> Text { written.trim().lower_ascii() }
