fn problem(rows: Str) -> Text {
  _ = parse("line,kind,adopted\n{rows}") catch e { return e.reason }
  "none"
}

test "a budget is read as a spreadsheet saves it" {
  adopted = parse(
    "\u{feff}Kind, Line ,Adopted,Note\r\nRevenue,Property  tax,\"$1,000.50\",\r\n,,,\r\n"
      + "spending,Parks,1100.5,mowing\r\nfrom reserves,Draw,100,\r\nreserves,Reserves,40,\r\n"
  )
  expect adopted.lines.keys() == ["property tax", "parks"]
  expect adopted.lines["property tax"]
    == Line { name: "Property tax", side: :revenue, adopted: 100_050, amount: 100_050 }
  expect adopted.reserves == Reserves { balance: 4000, drawn: 10_000 }
  expect adopted.revenue() == 110_050 and adopted.spending() == 110_050
}

test "a budget that's out by a cent is refused" {
  expect problem("Tax,revenue,10\nParks,spending,10.01")
    == "it isn't balanced: revenue is 10.00 and spending is 10.01"
}

test "each mistake in the file is explained" {
  expect problem("") == "it has no revenue or spending lines"
  expect problem("Parks,revenue,1\nPARKS,spending,1") == `two lines are called "PARKS"`
  expect problem("A,reserves,1\nB,reserves,1") == `only one row can be of the kind "reserves"`
  expect problem(" ,revenue,1") == "row 2: the line has no name"
  expect problem("Tax,revenue,-1") == `row 2: "-1" isn't an amount such as 1,200.50`
  expect problem("Tax,income,1").starts_with(`row 2: the kind "income" isn't one of revenue,`)
  expect problem("Tax,revenue,1,000")
    == "a row has a different number of cells than the header, on line 2"
  expect parse(each("", "line,kind\nTax,revenue")) fails Invalid {
    reason: "its first row has to name the columns line, kind, adopted",
  }
}

test "a name that's written can't run as a formula, and reads back the same" {
  adopted = parse("line,kind,adopted\n=1+1,revenue,5\n\"Café, 007\",spending,5\nR,reserves,2")
  expect format(adopted).lines()[1] == `"'=1+1","revenue","5.00","5.00","0.00",""`
  expect parse(format(adopted)) == adopted
}

// A second run starts from the file that the first one wrote, so no name may change on the way.
test "any name reads back the same" (picks: List<u8>, cents: Size) {
  pieces = ["A", "é", " ", ",", "\"", "'", "=", "-", "@", "007", "\n"]
  name = picks.map(pick => Text(pieces[Int(pick) % pieces.size])).join("") + "x"
  cell = name.replace("\"", "\"\"")
  amount = money.plain(cents)
  adopted = parse("line,kind,adopted\n\"{cell}\",revenue,{amount}\nParks,spending,{amount}")
  expect parse(format(adopted)) == adopted
  expect check_loses_nothing(format(adopted), adopted) succeeds
}
