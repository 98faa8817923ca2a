import ./receipt
import ./samples { ann, bo, loaded, mail, rulings_heading }
import ./sheet { Invalid }

// Ann's letter is amendment 1, though Bo's comes first in the file.
fn letters() -> List<Letter> {
  receipt.in_order(loaded(mail(bo, "10:00", "Thanks!") + mail(ann, "09:00", "Hello")).letters)
}

fn problem(rows: Str) -> Text {
  _ = parse("{rulings_heading}{rows}", letters()) catch Invalid(e) { return e.reason }
  "none"
}

test "rulings are read as a spreadsheet saves them, in any order and any case" {
  file = "\u{feff}Ruling, Amendment ,Councillor,Text,Minute\r\n"
    + "Out Of Order,2,Bo Diaz,\"Too late,\r\nby a day.\r\n\",4\r\n,,,,\r\n"
    + "WITHDRAWN, 1 , ann \u{a0}LEE,,\r\n"
  expect parse(file, letters()) == Map.of_pairs([
    (1, Ruling { kind: :withdrawn, text: "" }),
    (2, Ruling { kind: :out_of_order, text: "Too late,\r\nby a day." }),
  ])
}

test "there may be no rulings, but there have to be headings" {
  expect parse(rulings_heading, letters()).is_empty()
  expect parse(each("", "amendment,councillor,ruling\n"), letters()) fails Invalid {
    reason: "its first row has to name the columns amendment, councillor, ruling, text",
  }
}

test "a ruling has to be on an amendment that exists" {
  number = each("0", "3", "-1", "1.0", "one", "", "99999999999999999999")
  expect problem("{number},Ann Lee,withdrawn,")
    == "row 2, column amendment: no amendment has the number \"{number}\""
}

test "an amendment can't have two rulings, even the same one" {
  first = "1,Ann Lee,withdrawn,\"A note on\ntwo lines\"\n\n"
  expect problem("{first}{each("1", "01")},Ann Lee,{each("withdrawn", "correspondence")},")
    == "row 4, column amendment: an earlier row has a ruling on amendment 1"
}

test "a ruling that names the wrong councillor is told whose amendment it is" {
  name = each("Ann Lee", "Bo", "Bo Díaz", bo, "")
  expect problem("2,{name},withdrawn,")
    == "row 2, column councillor: amendment 2 is from Bo Diaz, not \"{name}\""
}

test "an unknown ruling is refused" {
  ruling = each("withdraw", "out_of_order", "")
  expect problem("1,Ann Lee,{ruling},Why")
    == "row 2, column ruling: \"{ruling}\" isn't one of withdrawn, out of order, reworded, correspondence"
}

test "a reason or a rewording can't be blank, but a note can" {
  ruling = each("out of order", "reworded")
  blank = each("", " ", "\"\n\u{a0}\"")
  expect problem("1,Ann Lee,{ruling},{blank}")
    == "row 2, column text: it can't be blank when the ruling is \"{ruling}\""
  expect problem("1,Ann Lee,{each("withdrawn", "correspondence")},{blank}") == "none"
}
