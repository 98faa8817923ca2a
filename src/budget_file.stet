// The budget as a CSV file.
import csv
import unicode
import ./budget { Budget, Line, Reserves, Side }
import ./money { Cents }

// What's wrong with a file that the clerk gave.
pub data Invalid { reason: Text }

data Row { line: Text, kind: Text, adopted: Text }

Row is csv.Csv

table Kind      | label: Str {
  revenue       | "revenue"
  spending      | "spending"
  from_reserves | "from reserves"
  to_reserves   | "to reserves"
  reserves      | "reserves"
}

data Entry { name: Text, kind: Kind, amount: Cents }

pub fn parse(text: Str) -> Budget {
  var lines = Map<Text, Line>(), reserves = Reserves {}, seen = Set<Kind>()
  for entry in entries(text) {
    if not seen.add(entry.kind) and entry.kind is not :revenue | :spending {
      fail Invalid { reason: "only one row can be of the kind \"{entry.kind.label}\"" }
    }

    match entry.kind {
      :revenue => add_line(edit lines, entry, :revenue)
      :spending => add_line(edit lines, entry, :spending)
      :from_reserves => reserves.drawn = entry.amount
      :to_reserves => reserves.saved = entry.amount
      :reserves => reserves.balance = entry.amount
    }
  }

  if lines.is_empty() {
    fail Invalid { reason: "it has no revenue or spending lines" }
  }

  Budget.adopt(lines, reserves) catch e {
    totals = "revenue is {money.text(e.revenue)} and spending is {money.text(e.spending)}"
    fail Invalid { reason: "it isn't balanced: {totals}" }
  }
}

fn add_line(edit lines: Map<Text, Line>, entry: Entry, side: Side) {
  key = budget.key(entry.name)
  if lines.has(key) {
    fail Invalid { reason: "two lines are called \"{entry.name}\"" }
  }

  lines[key] = Line { name: entry.name, side, adopted: entry.amount, amount: entry.amount }
}

fn entries(text: Str) -> List<Entry> {
  var found = List<Entry>()
  {
    var reader = csv.named_reader(text, ',')
    reader.rename_columns(name => name.trim().lower_ascii())
    if not csv.column_names<Row>().all(name => reader.names.has(name)) {
      fail Invalid { reason: "its first row has to name the columns line, kind and adopted" }
    }

    while reader.next() {
      if reader.row.all(cell => cell.is_blank()) { continue }
      row = reader.decode<Row>(csv.RecordOptions { trim_cells: true, unescape_formulas: true })
      found.push(entry(row, reader.row_number))
    }
  } catch e {
    match e {
      csv.ParseError(problem) => fail Invalid { reason: "{problem}" }
      csv.RecordError(problem) => fail Invalid { reason: "{problem}" }
      Invalid(problem) => fail problem
    }
  }

  found
}

fn entry(row: Row, number: Int) -> Entry {
  name = unicode.words(row.line).join(" ")
  if name.is_empty() {
    fail Invalid { reason: "row {number}: the line has no name" }
  }

  kind = Kind.all.first_where(kind => row.kind.equals_no_case_ascii(kind.label)) else {
    kinds = Kind.all.map(kind => kind.label).join(", ")
    fail Invalid { reason: "row {number}: the kind \"{row.kind}\" isn't one of {kinds}" }
  }

  amount = money.parse(row.adopted)
    else fail Invalid { reason: "row {number}: \"{row.adopted}\" isn't an amount such as 1,200.50" }

  Entry { name, kind, amount }
}
