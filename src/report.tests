import ./samples { ann, bo, ledger_of, loaded, mail }

pub fn log_of(file: Str, ruling_rows: Str? = none) -> Text {
  log(ledger_of(file, ruling_rows), loaded(file))
}

// Returns what follows "rejected" for Bo's letter, which comes after an accepted one of Ann's.
fn second_reason(body: Str, headers: Str = "") -> Text {
  file = mail(ann, "09:00", "Cut 10 from Parks (currently 600)") + mail(bo, "10:00", body, headers)
  rejections(ledger_of(file)).trim_prefix("Amendment 2, from Bo Diaz, is rejected").trim()
}

test "the log shows each amendment with its effect, and nothing that a stranger wrote" {
  file = mail(ann, "09:00", "Cut 10 from parks (currently 600)", "Subject: Less mowing\n")
    + mail(
      "Eve <eve@else.example>",
      "09:30",
      "Cut 1 from Library (currently 400)",
      "Subject: Psst\n",
    )
    + mail(bo, "10:00", "Add 60 to Library (currently 400) from reserves")
    + mail(bo, "11:00", "Thanks!")
  expect log_of(file) == """
    2 accepted, 1 rejected, 1 set aside unread. Revenue and spending are each 1,060.00, and reserves hold 0.00.

    Amendment 1, from Ann Lee
      Message 1, from ann@town.example, received 2027-01-04 09:00:00
      Subject: Less mowing
      Accepted.
      Parks: 600.00 to 590.00
      To reserves: 10.00
      Revenue and spending are each 1,000.00.

    Amendment 2, from Bo Diaz
      Message 3, from bo@town.example, received 2027-01-04 10:00:00
      Accepted.
      Library: 400.00 to 460.00
      From reserves: 60.00
      Revenue and spending are each 1,060.00.

    Amendment 3, from Bo Diaz
      Message 4, from bo@town.example, received 2027-01-04 11:00:00
      Rejected as unclear. It has no instruction to move, cut or add an amount.

    Set aside unread
      Message 2, from eve@else.example, received 2027-01-04 09:30:00

    """
}

test "each rejection gives its reason" {
  expect second_reason("Cut 1 from Parks (currently 600)")
    == "as superseded. It quotes 600.00 for Parks, but amendment 1, from Ann Lee, changed that line to 590.00."
  expect second_reason("Cut 1 from Library (currently 40)")
    == "as superseded. It quotes 40.00 for Library, but the adopted figure is 400.00, and no earlier amendment changed it."
  expect second_reason("Add 0.01 to Library (currently 400)")
    == "as unbalanced. It would leave revenue at 1,000.00 and spending at 1,000.01."
  expect second_reason("Cut 400.01 from Library (currently 400)")
    == ". It takes 400.01 from Library, which holds only 400.00."
  expect second_reason("Add 60.01 to Library (currently 400) from reserves")
    == ". It draws 60.01 from reserves, which hold only 60.00."
  expect second_reason("Cut 1 from Zoo (currently 5)")
    == `. The budget has no revenue or spending line called "Zoo".`
  expect second_reason("Cut 1 from Library")
    == `as unclear. It doesn't quote a figure for "Library", as in "(currently 1,200.50)".`
  expect second_reason("Q3V0", "Content-Transfer-Encoding: rot13\n")
    == "as unreadable. The message is damaged: a part's Content-Transfer-Encoding isn't known."
  expect second_reason("Cut 1 from Parks (currently 590)") == "No amendment was rejected."
}

test "each mistake in the wording is explained" {
  cut = "Cut 1 from Library (currently 400)"
  expect second_reason("Cut 1,0 from Library (currently 400)")
    == `as unclear. "1,0" isn't an amount such as 1,200.50.`
  expect second_reason("Do not {cut}")
    == "as unclear. It quotes 400 outside any instruction to move, cut or add an amount."
  expect second_reason("{cut}.\nThen add 1 to Parks.")
    == `as unclear. It says "add 1 to", but not as an instruction that starts a line and quotes a figure.`
  expect second_reason("Move 1 from Library (currently 400)")
    == `as unclear. An instruction lacks the word "to" before a line's name.`
  expect second_reason("Move 1 to Parks (currently 590) from Library (currently 400)")
    == `as unclear. After "Move 1", an instruction should go straight on with "from" and a line's name.`
  expect second_reason("{cut}\nEmail: {bo}\nPhone: 555\nWard: 3\nAdd 1 to Parks (currently 590)")
    == `as unclear. The figures at or below "Email: bo@town.example" may be part of it, or may be from an earlier message.`
  expect second_reason("{cut} unless")
    == `as unclear. An instruction should have ended before "unless".`
}

test "a subject can't forge a line of the log" {
  forged = log_of(mail(ann, "09:00", "Hello", "Subject: =?utf-8?Q?x=0A__Accepted.?=\n"))
  expect not forged.lines().has("  Accepted.")
}

test "a rejection names the amendment that changed a line, though another quote is wrong too" {
  expect second_reason("Move 1 from Library (currently 40) to Parks (currently 600)")
    == "as superseded. It quotes 40.00 for Library, but the adopted figure is 400.00, and no earlier amendment changed it."
      + " It quotes 600.00 for Parks, but amendment 1, from Ann Lee, changed that line to 590.00."
}
