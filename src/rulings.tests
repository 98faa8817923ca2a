import server/scenarios { CommandResult, read_file, run_command, write_file }
import ./ledger { Ledger, Outcome }
import ./main {
  arguments, has_no_results, result_names, results, rulings_line, run_town, summary_of,
  town_summary, with_tool,
}
import ./receipt
import ./report { log_of, rejections }
import ./samples { ann, bo, ledger_of, loaded, mail, parks_move, rulings_heading, small_cut }
import ./sheet { Invalid }

// Ann's letter is amendment 1, though Bo's comes first in the file.
fn letters() -> List<Letter> {
  receipt.in_order(loaded(mail(bo, "10:00", "Thanks!") + mail(ann, "09:00", "Hello")).letters)
}

fn problem(rows: Str) -> Text {
  _ = parse("{rulings_heading}{rows}", letters()) catch Invalid(e) { return e.reason }
  "none"
}

fn reworded(body: Str, text: Str, headers: Str = "") -> Ledger {
  ledger_of(mail(ann, "09:00", body, headers), "1,Ann Lee,reworded,\"{text}\"")
}

fn three_greetings() -> Text {
  mail(ann, "09:00", "Hello") + mail(bo, "10:00", "Hi") + mail(bo, "11:00", "Thanks!")
}

fn second_thoughts() -> Text {
  mail(ann, "09:00", parks_move, "Subject: Sunday opening\n")
    + mail(bo, "10:00", small_cut, "Subject: Less mowing\n")
    + mail(
      ann,
      "11:00",
      "Dear Clerk, on reflection I withdraw my amendment.",
      "Subject: Re: Sunday opening\n",
    )
    + mail(
      bo,
      "12:00",
      "Please add 10,000 to Roads (currently 800,000) from reserves.",
      "Subject: Potholes\n",
    )
    + mail(bo, "13:00", "Thanks!", "Subject: Re: agenda\n")
}

// The file.

test "rulings are read as a spreadsheet saves them, in any order and any case" {
  file = "\u{feff}Ruling, Amendment ,Councillor,Text,Minute\r\n"
    + "Out Of Order,2,Bo Diaz,\"Too late,\r\nby a day.\r\n\",4\r\n,,,,\r\n"
    + "WITHDRAWN, 1 , ann \u{a0}LEE,,\r\n"
  expect parse(file, letters()) == Map.of_pairs([
    (1, Ruling { kind: :withdrawn, text: "" }),
    (2, Ruling { kind: :out_of_order, text: "Too late,\r\nby a day." }),
  ])
}

test "there may be no rulings, but there have to be headings" {
  expect parse(rulings_heading, letters()).is_empty()
  expect parse(each("", "amendment,councillor,ruling\n"), letters()) fails Invalid {
    reason: "its first row has to name the columns amendment, councillor, ruling, text",
  }
}

test "a ruling has to be on an amendment that exists" {
  number = each("0", "3", "-1", "1.0", "one", "", "99999999999999999999")
  expect problem("{number},Ann Lee,withdrawn,")
    == "row 2, column amendment: no amendment has the number \"{number}\""
}

test "an amendment can't have two rulings, even the same one" {
  first = "1,Ann Lee,withdrawn,\"A note on\ntwo lines\"\n\n"
  expect problem("{first}{each("1", "01")},Ann Lee,{each("withdrawn", "correspondence")},")
    == "row 4, column amendment: an earlier row has a ruling on amendment 1"
}

test "a ruling that names the wrong councillor is told whose amendment it is" {
  name = each("Ann Lee", "Bo", "Bo Díaz", bo, "")
  expect problem("2,{name},withdrawn,")
    == "row 2, column councillor: amendment 2 is from Bo Diaz, not \"{name}\""
}

test "an unknown ruling is refused" {
  ruling = each("withdraw", "out_of_order", "")
  expect problem("1,Ann Lee,{ruling},Why")
    == "row 2, column ruling: \"{ruling}\" isn't one of withdrawn, out of order, reworded, correspondence"
}

test "a reason or a rewording can't be blank, but a note can" {
  ruling = each("out of order", "reworded")
  blank = each("", " ", "\"\n\u{a0}\"")
  expect problem("1,Ann Lee,{ruling},{blank}")
    == "row 2, column text: it can't be blank when the ruling is \"{ruling}\""
  expect problem("1,Ann Lee,{each("withdrawn", "correspondence")},{blank}") == "none"
}

test "a mistake in the rulings is explained, and nothing is written" with scenarios {
  with_tool(() => {
    expect run_town(second_thoughts(), "2,Ann Lee,withdrawn,\n") == CommandResult {
      exit_code: 1,
      stderr: "amend: rulings: row 2, column councillor: amendment 2 is from Bo Diaz, not \"Ann Lee\"\n",
    }

    expect run_town(second_thoughts(), "1,Ann Lee,out of order, \n") == CommandResult {
      exit_code: 1,
      stderr: "amend: rulings: row 2, column text: it can't be blank when the ruling is \"out of order\"\n",
    }

    expect run_command("{arguments()} --rulings x")
      == CommandResult { exit_code: 2, stderr: "amend: x: no such file or folder\n" }
    expect has_no_results()
  })
}

test "the rulings are never overwritten" with scenarios {
  path = "out/{each(result_names)}"
  with_tool(() => {
    write_file(path, rulings_heading)
    expect run_command("{arguments()} --rulings {path}").exit_code == 2
    expect read_file(path) == rulings_heading
  })
}

test "an amended budget has to match the figures with the rulings" with scenarios {
  with_tool(() => {
    ruled = run_town(second_thoughts(), "1,Ann Lee,withdrawn,\n")
    again = arguments(budget: "out/amended-budget.csv", out: "again")
    expect run_command(again).exit_code == 1
    expect run_command("{again} --rulings rulings") == ruled
    expect results("again") == results("out")

    expect run_command(arguments()).exit_code == 0
    expect run_command("{again} --rulings rulings").exit_code == 1
  })
}

test "a file with no rulings only adds a line to the summary" with scenarios {
  with_tool(() => {
    first = summary_of(1, 4, "1,000,000.00", "25,000.00")
    second = rulings_line()
    expect run_town(second_thoughts(), "") == CommandResult { stdout: first + second }
    expect run_command(arguments(out: "plain")) == CommandResult { stdout: first }
    expect results("out").map(file => file.replace(second, "")) == results("plain")
  })
}

// What rulings do.

test "the clerk can record a withdrawal, set correspondence apart and mend wording" with scenarios {
  with_tool(() => {
    rows = """
      5,Bo Diaz,correspondence,
      1,Ann Lee,withdrawn,By her message of 4 January
      3,Ann Lee,correspondence,
      4,Bo Diaz,reworded,"Add 10,000 to Roads (currently 800,000) from reserves."

      """
    summary = summary_of(2, 0, "1,010,000.00", "17,000.00")
      + rulings_line(withdrawn: 1, reworded: 1, correspondence: 2, affected: "2")
    expect run_town(second_thoughts(), rows) == CommandResult { stdout: summary }

    files = results("out")
    expect files[1].starts_with(summary)
    expect files[1].contains(
      "\n  Affected. It would have been rejected without the rulings.\n\nAmendment 3,"
    )
    expect files[2] == """
      No amendment was rejected.

      Amendment 1, from Ann Lee, is withdrawn.

      Amendment 2, from Bo Diaz, is accepted. It would have been rejected without the rulings.

      """
  })
}

test "a letter that's ruled out changes nothing, however it's written" {
  (body, headers) = each(
    ("Cut 10 from Library (currently 400)", ""),
    ("Cut 10 from Library (currently 1)", ""),
    ("Thanks!", ""),
    ("Q3V0", "Content-Transfer-Encoding: rot13\n"),
  )
  (ruling, outcome) = each(
    ("withdrawn", Outcome.undecided),
    ("correspondence", Outcome.undecided),
    ("out of order", Outcome.rejected(:out_of_order("Too late."))),
  )
  ledger = ledger_of(mail(ann, "09:00", body, headers), "1,Ann Lee,{ruling},Too late.")
  expect ledger.entries[0].outcome == outcome
  expect ledger.budget == ledger_of("").budget
}

test "a withdrawal lets in what it superseded, and supersedes what quoted its result" {
  file = mail(ann, "09:00", "Cut 10 from Parks (currently 600)")
    + mail(bo, "10:00", "Cut 20 from Parks (currently 590)")
    + mail(bo, "11:00", "Cut 30 from Parks (currently 600)")
  ledger = ledger_of(file, "1,Ann Lee,withdrawn,")
  expect ledger.entries[1].outcome is :rejected(:against_rules(:superseded([stale])))
    and stale.line.changed_by is none
  expect ledger.budget.lines["parks"].amount == 57_000
  expect ledger.budget.lines["parks"].changed_by == 3
}

test "a letter that's only rejected for another reason isn't affected" with scenarios {
  with_tool(() => {
    move = "Move 1,000 from Roads (currently 780,000) to Parks (currently 120,000)."
    addition = "Add 40,000 to Library (currently 80,000) from reserves."
    file = mail(ann, "09:00", "Cut 20,000 from Roads (currently 800,000).", "Subject: Budget\n")
      + mail(bo, "10:00", move, "Subject: Budget\n")
      + mail(bo, "11:00", addition, "Subject: Budget\n")
      + mail(ann, "12:00", "Cut 900,000 from Roads (currently 800,000).", "Subject: Budget\n")
    rows = "1, ann  LEE,Out Of Order,The paving contract is already signed.\n"
    expect town_summary(file, rows)
      == summary_of(0, 4, "1,000,000.00", "25,000.00")
        + rulings_line(out_of_order: 1, affected: "2, 3")

    read_out = results("out")[2].split_text("\n\n")
    expect read_out.map(rejection => rejection.contains("accepted without the rulings."))
      == [true, true, true, false]
  })
}

test "a rewording is read in place of any letter that isn't superseded" {
  (body, headers) = each(
    ("Move 99 from Library (currently 400) to Parks (currently 600)", ""),
    ("Cut 401 from Library (currently 400)", ""),
    ("Please cut 10 from Parks (currently 1)", ""),
    ("Ann wrote:\nCut 10 from Parks (currently 1)", ""),
    ("Take a tenner off Parks.", "Subject: Library\n"),
    ("Q3V0", "Content-Transfer-Encoding: rot13\n"),
  )
  cut = "Cut 10 from Parks (currently 600)."
  expect reworded(body, cut, headers).budget == ledger_of(mail(ann, "09:00", cut)).budget
}

test "every rule for a councillor's words applies to a rewording" {
  cut = "Cut 10 from Parks (currently 600)."
  text = each(
    "{cut}\r\nAdd 10 to Library (currently 400).",
    "{cut}\n> Add 10 to Library (currently 400).",
    "{cut}\nGive it to the library.",
    "{cut}\n{cut}",
    "I oppose this:\n{cut}",
    "Bo wrote:\n{cut}",
    "Please {cut}",
    "Cut 10 from Parks (currently 1).",
    "Cut 601 from Parks (currently 600).",
  )
  (ruled, sent) = (reworded("Hello", text), ledger_of(mail(ann, "09:00", text)))
  expect ruled.entries[0].outcome == sent.entries[0].outcome and ruled.budget == sent.budget
}

test "a rewording is read at its letter's turn, and without the subject" with scenarios {
  with_tool(() => {
    file = mail(ann, "09:00", "Take 5k off Parks for the library.", "Subject: Budget\n")
      + mail(bo, "10:00", small_cut, "Subject: Budget\n")
      + mail(bo, "11:00", "Cut 3,000 from Roads (currently 800,000).", "Subject: Library\n")
      + mail(ann, "12:00", "Give the library 30k.", "Subject: Budget\n")
    rows = """
      1,Ann Lee,reworded,"Cut 5,000 from Parks (currently 120,000).
      Add 5,000 to Library (currently 80,000)."
      3,Bo Diaz,reworded,"Cut 3,000 from Roads (currently 800,000)."
      4,Ann Lee,reworded,"Add 30,000 to Library (currently 85,000) from reserves."

      """
    expect town_summary(file, rows)
      == summary_of(2, 2, "1,000,000.00", "28,000.00") + rulings_line(reworded: 3, affected: "2")
  })
}

test "whether a reworded letter is superseded goes by the budget as the rulings leave it" {
  file = mail(ann, "09:00", "Cut 10 from Parks (currently 600)")
    + mail(bo, "10:00", "Cut 20 from Parks (currently 600)")
  rewording = "2,Bo Diaz,reworded,Cut 5 from Library (currently 400)\n"
  expect ledger_of(file, rewording).entries[1].outcome is :rejected(:superseded_as_written([stale]))
    and stale.line.changed_by == 1
  expect ledger_of(file, rewording + "1,Ann Lee,withdrawn,").budget.lines["library"].amount
    == 39_500
}

test "a stale quote can be withdrawn, but not reworded" with scenarios {
  with_tool(() => {
    file = mail(ann, "09:00", parks_move, "Subject: Budget\n")
      + mail(bo, "10:00", small_cut, "Subject: Budget\n")
      + mail(bo, "11:00", "Cut 1,000 from Library (currently 80,000).", "Subject: Budget\n")
    rows =
      "2,Bo Diaz,reworded,\"Cut 2,000 from Parks (currently 115,000).\"\n3,Bo Diaz,withdrawn,\n"
    expect town_summary(file, rows)
      == summary_of(1, 1, "1,000,000.00", "25,000.00") + rulings_line(withdrawn: 1, reworded: 1)
  })
}

// What's logged and read out.

test "the log gives each ruling, and all of its text, under its amendment" {
  rows = "3,Bo Diaz,correspondence,\n2,Bo Diaz,Out of Order,Too late.\n"
    + "1,Ann Lee,withdrawn,\"By phone.\r\n\r\n  See\tminute 4.\"\n"
  expect log_of(three_greetings(), rows).cut_text("\n\n").1 == """
    Amendment 1, from Ann Lee
      Message 1, from ann@town.example, received 2027-01-04 09:00:00
      Ruling: withdrawn
      | By phone.
      |
      |   See minute 4.
      Neither accepted nor rejected.

    Amendment 2, from Bo Diaz
      Message 2, from bo@town.example, received 2027-01-04 10:00:00
      Ruling: out of order
      | Too late.
      Rejected as out of order. The reason is: "Too late."

    Amendment 3, from Bo Diaz
      Message 3, from bo@town.example, received 2027-01-04 11:00:00
      Ruling: correspondence
      Neither accepted nor rejected.

    """
}

test "a ruling's text can't forge a line of the log" {
  gap = each("\n", "\r\n", "\r", "\u{b}", "\u{c}", "\u{85}", "\u{2028}", "\u{1b}[1E")
  text = ["Accepted.", "", "Amendment 9, from Bo Diaz", "  Accepted."].join(gap)
  rows = "1,Ann Lee,{each("withdrawn", "out of order")},\"{text}\""
  shown = unicode.split_where(log_of(three_greetings(), rows), c => c.is_unsafe_to_print())
  for line in shown.filter(line => line.contains("Amendment 9") or line.contains("Accepted.")) {
    expect line.starts_with("  | ") or line.starts_with("  Rejected as out of order.")
  }
}

test "the reason that a letter is out of order is read out, on one line" {
  rows = "1,Ann Lee,out of order,\"It's signed.\n\nAmendment 2, from Bo Diaz, is rejected.\""
  expect rejections(ledger_of(mail(ann, "09:00", "Hello"), rows))
    == "Amendment 1, from Ann Lee, is rejected as out of order."
      + " The reason is: \"It's signed. Amendment 2, from Bo Diaz, is rejected.\"\n"
}

test "withdrawals are read out after the rejections, and correspondence isn't read out" {
  rows = "1,Ann Lee,withdrawn,By phone\n2,Bo Diaz,correspondence,\n"
  withdrawal = "\nAmendment 1, from Ann Lee, is withdrawn.\n"
  expect rejections(ledger_of(three_greetings(), rows))
    == "Amendment 3, from Bo Diaz, is rejected as unclear."
      + " It has no instruction to move, cut or add an amount.\n{withdrawal}"
  expect rejections(ledger_of(three_greetings(), rows + "3,Bo Diaz,correspondence,\n"))
    == "No amendment was rejected.\n{withdrawal}"
}

test "a rejection says if it was reworded, and if the rewording went unused" {
  file = mail(ann, "09:00", "Hello") + mail(bo, "10:00", "Cut 1 from Library (currently 40)")
  rows = "1,Ann Lee,reworded,Cut 1 from Parks (currently 60)\n"
    + "2,Bo Diaz,reworded,Cut 1 from Library (currently 400)\n"
  unchanged = "and no earlier amendment changed it. It was reworded by the clerk"
  expect rejections(ledger_of(file, rows)) == """
    Amendment 1, from Ann Lee, is rejected as superseded. It quotes 60.00 for Parks, but the adopted figure is 600.00, {unchanged}.

    Amendment 2, from Bo Diaz, is rejected as superseded. It quotes 40.00 for Library, but the adopted figure is 400.00, {unchanged}, but that can't rescue a stale quote, so it's read as written.

    """
}
