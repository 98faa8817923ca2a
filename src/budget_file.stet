// The budget as a CSV file.
import csv
import ./budget { Budget, Line, Reserves, Side }
import ./money { Cents }
import ./sheet { Invalid, Mistake }
import ./spaces

data Row { line: Text, kind: Text, adopted: Text }

Row is csv.Csv

table Kind      | label: Str {
  revenue       | "revenue"
  spending      | "spending"
  from_reserves | "from reserves"
  to_reserves   | "to reserves"
  reserves      | "reserves"
}

data Entry { name: Text, kind: Kind, amount: Cents }

pub fn parse(text: Str) -> Budget {
  var lines = Map<Text, Line>(), reserves = Reserves {}, seen = Set<Kind>()
  sheet.each_row<Row>(text, row => {
    entry = read_entry(row)
    if not seen.add(entry.kind) and entry.kind is not :revenue | :spending {
      fail Invalid { reason: "only one row can be of the kind \"{entry.kind.label}\"" }
    }

    match entry.kind {
      :revenue => add_line(edit lines, entry, :revenue)
      :spending => add_line(edit lines, entry, :spending)
      :from_reserves => reserves.drawn = entry.amount
      :to_reserves => reserves.saved = entry.amount
      :reserves => reserves.balance = entry.amount
    }
  })

  if lines.is_empty() {
    fail Invalid { reason: "it has no revenue or spending lines" }
  }

  Budget.adopt(lines, reserves) catch e {
    totals = "revenue is {money.text(e.revenue)} and spending is {money.text(e.spending)}"
    fail Invalid { reason: "it isn't balanced: {totals}" }
  }
}

fn add_line(edit lines: Map<Text, Line>, entry: Entry, side: Side) {
  key = budget.key(entry.name)
  if lines.has(key) {
    fail Invalid { reason: "two lines are called \"{entry.name}\"" }
  }

  lines[key] = Line { name: entry.name, side, adopted: entry.amount, amount: entry.amount }
}

fn read_entry(row: Row) -> Entry {
  name = spaces.squeeze(row.line)
  if name.is_empty() { fail Mistake { problem: "the line has no name" } }
  kind = sheet.choose(row.kind, Kind.all, kind => kind.label) catch e {
    fail Mistake { problem: "the kind {e.problem}" }
  }

  amount = money.parse(row.adopted)
    else fail Mistake { problem: "\"{row.adopted}\" isn't an amount such as 1,200.50" }

  Entry { name, kind, amount }
}

data AmendedRow { line: Text, amended: Text }

AmendedRow is csv.Csv

// A run starts from the adopted column, even of a file that an earlier run wrote. That's what makes
// a mailbox safe to apply twice, but with any other mailbox it would silently undo the earlier one.
pub fn check_loses_nothing(given: Str, amended: Budget) {
  if not sheet.has_column(given, "amended") { return }
  if amended_figures(given) != amended_figures(format(amended)) {
    fail Invalid {
      reason: "it has amended figures that this mailbox doesn't give. Use the adopted budget, or"
        + " to build on these figures, delete the adopted column and rename amended to adopted",
    }
  }
}

fn amended_figures(text: Str) -> List<(Text, Cents?)> {
  sheet.rows<AmendedRow>(text).map(((_, row)) => (row.line, money.parse(row.amended)))
}

pub fn format(amended: Budget) -> Text {
  var out = csv.Writer.for_people(',', [:words], line_ending: :lf)
  out.write_row(["line", "kind", "adopted", "amended", "change", "last amendment"])
  for _, line in amended.lines {
    kind = if line.side is :revenue { Kind.revenue } else { Kind.spending }
    out.write_row(cells(line.name, kind, line.adopted, line.amount, line.changed_by))
  }

  (was, now) = (amended.adopted_reserves, amended.reserves)
  out.write_row(cells("Transfer from reserves", :from_reserves, was.drawn, now.drawn))
  out.write_row(cells("Transfer to reserves", :to_reserves, was.saved, now.saved))
  out.write_row(cells("Reserves", :reserves, was.balance, now.balance))

  // Without the byte-order mark, Excel garbles accents.
  "\u{feff}{out.take_text()}"
}

fn cells(name: Str, kind: Kind, was: Cents, now: Cents, changed_by: Int? = none) -> List<Text> {
  amendment = changed_by.map(number => "{number}") else ""
  [name, kind.label, money.plain(was), money.plain(now), money.plain(now - was), amendment]
}
