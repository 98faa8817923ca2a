// Copies of a letter count once, and other letters aren't taken for copies.
import server/scenarios
import ./drawn { Order, Width }
import ./main { rulings_line, summary_of, town_summary, with_tool }
import ./receipt { order }
import ./report { log_of }
import ./samples {
  ann, bo, first_id, half_cut, ledger_of, loaded, mail, parks_cut, parks_move, roads_cut, small_cut,
  wrapped,
}

type Padding = List<Blank> where it.size <= 3

table Blank    | text: Str {
  line         | "\n"
  windows_line | "\r\n"
  space        | " "
}

// What may stand beside an instruction. Wrapping changes which of these words are taken for the
// sender's own, or whether that's clear.
table Setting | above: Str                        | below: Str {
  alone       | ""                                | ""
  signed      | "Dear Clerk,\n\n"                 | "\nThanks,\nAnn Lee"
  reply       | "On Monday, Bo wrote:\n> It's too much.\n\n" | ""
  attribution | "As Bo wrote: we have to save.\n" | ""
  memo        | "From: Ann Lee\nTo: Clerk\nDate: 4 January\n" | ""
  forward     | ""                                | "----- Original Message -----\nHello"
  header      | ""                                | "From: Bo Diaz\nSent: Monday\nTo: Ann"
}

table Spacing | text: Str {
  single      | " "
  double      | "  "
  tab         | "\t"
  no_break    | "\u{a0}"
}

table Id  | field: Str {
  plain   | "<1@t>"
  comment | "<1@t> (added by postmaster)"
  folded  | "\n <1@t>\n\t(added by <postmaster@t>)"
}

// `marks_quotes` says whether each piece of a quoted line gets a > when it's wrapped.
data Delivery { width: Width, spacing: Spacing, marks_quotes: Bool, id: Id, is_early: Bool }

type Deliveries = List<Delivery> where 1 <= it.size <= 4

fn Delivery.body(self, text: Str) -> Text {
  lines = text.lines().map(line => if @marks_quotes and line.strip_prefix("> ") is some(quoted) {
    wrapped(quoted, @width).lines().map(piece => "> {piece}\n").join("")
  } else {
    wrapped("{line}\n", @width)
  })

  lines.join("").replace(" ", @spacing.text)
}

fn Delivery.message(self, text: Str) -> Text {
  headers = "Message-ID: {@id.field}\nContent-Type: text/plain; charset=utf-8\n"
  mail(ann, if @is_early { "09:00" } else { "10:00" }, @body(text), headers)
}

const rewrapped_move = "Move 5,000 from Parks (currently 120,000)\nto  Library (currently 80,000)."

test "copies are one letter just when their words are the same" (
  before: Padding,
  after: Padding,
  words_differ: Bool,
) {
  id = "Message-ID: <1@town.example>\n"
  (top, bottom) =
    (before.map(blank => Text(blank.text)).join(""), after.map(blank => Text(blank.text)).join(""))
  again = "{top}Cut 5\r\nAdd {if words_differ { 6 } else { 5 }}{bottom}"
  mailbox = loaded(mail(ann, "09:00", "Cut 5\nAdd 5", id) + mail(ann, "10:00", again, id))
  expect mailbox.letters.size == if words_differ { 2 } else { 1 }
}

test "a Message-ID with no brackets may have a comment too, and another ID is another letter" {
  (id, other, count) =
    each(("1@t", "1@t (again)", 1), ("1@t", "2@t", 2), ("<1@t>", "<2@t> (1@t)", 2))
  file =
    mail(ann, "09:00", "a", "Message-ID: {id}\n") + mail(ann, "10:00", "a", "Message-ID: {other}\n")
  expect loaded(file).letters.size == count
}

test "a letter with other words, or with its words in another order, isn't a copy" (
  setting: Setting,
  first: Delivery,
  second: Delivery,
) {
  text = "{setting.above}Cut 15 from Parks (currently 600).\n{setting.below}"
  (part, other) = each(("15", "16"), ("15", "1 5"), ("from Parks", "Parks from"))
  expect loaded(first.message(text) + second.message(text.replace(part, other))).letters.size == 2
}

test "a letter is a copy if only what it quotes is different" {
  quotation = each("> It's too much.", "-----Original Message-----\nIt's too much.")
  id = "Message-ID: <1@t>\n"
  file = mail(ann, "09:00", "{half_cut}{quotation}", id)
    + mail(ann, "10:00", "{half_cut}{quotation} Sent by the list.", id)
  expect loaded(file).letters.size == 1
}

test "one letter's own words may be all of another's, and a copy of a copy is a copy" {
  (reply, same_words, other_reply) = ("a\n> b", "a b", "a b\n> c")
  sent = each([reply, same_words, other_reply], [other_reply, same_words, reply])
  expect loaded(sent.map(body => mail(ann, "09:00", body)).join("")).letters.size == 1

  apart = mail(ann, "09:00", "a\n> b") + mail(ann, "09:00", "c\n> b")
  expect loaded(apart).letters.size == 2
}

test "damaged letters are copies just when they're damaged in the same way" {
  unknown = "Content-Transfer-Encoding: rot13\n"
  (headers, count) = each((unknown, 1), ("Content-Transfer-Encoding: base64\n", 2), ("", 2))
  file = mail(ann, "09:00", "a", unknown) + mail(ann, "09:00", "Q3V0!IDU", headers)
  expect loaded(file).letters.size == count
}

test "in a tie, a letter stands where its earliest copy does" {
  id = "Message-ID: <1@town.example>\n"
  late_copy = mail(ann, "11:00", "a", id)
  expect order(late_copy + mail(ann, "10:00", "b") + mail(ann, "10:00", "a", id)) == [2, 3]
}

test "a second copy isn't applied, even once its figures are back" {
  id = "Message-ID: <1@town.example>\n"
  there = "Move 10 from Parks (currently 600) to Library (currently 400)"
  back = "Move 10 from Library (currently 410) to Parks (currently 590)"
  history = mail(ann, "09:00", there, id) + mail(bo, "10:00", back)
  again = mail(ann, "11:00", there, id)
  expect ledger_of(each(history + again, again + history)).budget == ledger_of(history).budget

  // The same words in a new message are a new amendment.
  resent = mail(ann, "11:00", there, each("", "Message-ID: <2@town.example>\n"))
  expect ledger_of(history + resent).accepted_count() == 3
}

test "a copy that has gained a blank line isn't a second amendment" {
  id = "Message-ID: <1@town.example>\n"
  too_much = "Add 55 to Library (currently 400) from reserves."
  history = mail(ann, "09:00", too_much, id) + mail(bo, "10:00", "Cut 5 from Parks (currently 600)")
  expect ledger_of(history + mail(ann, "11:00", "{too_much}\n", id)) == ledger_of(history)
}

test "a rewrapped copy isn't applied again when its lines change back, but other words are"
    with scenarios {
  with_tool(() => {
    file = mail(ann, "09:00", parks_move, first_id)
      + mail(
        bo,
        "10:00",
        "Move 5,000 from Library (currently 85,000) to Parks (currently 115,000).",
      )
      + mail(ann, "11:00", rewrapped_move, first_id)
      + mail(ann, "12:00", "{roads_cut}.", first_id)
    expect town_summary(file) == summary_of(3, 0, "1,000,000.00", "28,000.00")
  })
}

test "a copy that quotes more isn't applied once reserves have grown, but other words are"
    with scenarios {
  with_tool(() => {
    roof = "Add 30,000 to Library (currently 80,000) from reserves.\n\n> The roof leaks."
    file = mail(ann, "09:00", roof, first_id)
      + mail(bo, "10:00", "Cut 10,000 from Roads (currently 800,000).")
      + mail(ann, "11:00", "{roof}\n> Sent by the members' list.", first_id)
      + mail(ann, "12:00", "Add 1,000 to Library (currently 80,000) from reserves.", first_id)
      + mail(bo, "13:00", "I can't support this.\n\nOn Monday, Ann wrote:\n> {parks_cut}")
    expect town_summary(file) == summary_of(2, 2, "1,001,000.00", "34,000.00")
  })
}

test "a ruling goes by the number in the log, and covers the letter's copies" with scenarios {
  with_tool(() => {
    eve = "eve@town.example"
    file = [(eve, "08:00"), (bo, "11:00"), (ann, "09:00"), (ann, "10:00")].map(((from, time)) => {
      body = if from == ann { parks_move } else { small_cut }
      mail(from, time, body, "Message-ID: <{from}>\nSubject: Budget\n")
    })

    expect town_summary(file.join(""), "1,Ann Lee,withdrawn,\n")
      == summary_of(1, 0, "1,000,000.00", "27,000.00", set_aside: 1)
        + rulings_line(withdrawn: 1, affected: "2")
  })
}

test "a withdrawal covers a copy that's wrapped differently, or has a comment on its Message-ID"
    with scenarios {
  with_tool(() => {
    file = mail(ann, "09:00", parks_move, first_id)
      + mail(ann, "10:00", rewrapped_move, first_id)
      + mail(ann, "11:00", parks_move, "Message-ID: <1@town.example> (added by postmaster)\n")
      + mail(bo, "12:00", "Cut 2,000 from Parks (currently 120,000) to reserves.")
    expect town_summary(file, "1,Ann Lee,withdrawn,\n")
      == summary_of(1, 0, "1,000,000.00", "27,000.00") + rulings_line(withdrawn: 1, affected: "2")
  })
}

test "a withdrawn amendment changes no figure, however its copies are wrapped" (
  setting: Setting,
  order: Order,
  deliveries: Deliveries,
) {
  text = "{setting.above}{order.words}.\n{setting.below}"
  file = deliveries.map(delivery => delivery.message(text)).join("")
  week = ledger_of(file, "1,Ann Lee,withdrawn,\n")
  expect week.budget == ledger_of("").budget
  expect week.entries.size == 1

  // The earliest copy is the one that's read.
  earliest = deliveries.first_where(delivery => delivery.is_early) else deliveries[0]
  expect week.entries[0].letter.body == loaded(earliest.message(text)).letters[0].body
}

test "the log lists copies" {
  expect log_of(mail(ann, "09:00", "Hello").repeat(2)).ends_with(
    "copies of amendments above\n  Message 2, from {ann}, received 2027-01-04 09:00:00\n"
  )
}

test "copies are listed in the file's order" {
  (one, two) = ("Message-ID: <1@town.example>\n", "Message-ID: <2@town.example>\n")
  file = mail(ann, "10:00", "b", two)
    + mail(ann, "09:00", "a", one)
    + mail(ann, "10:00", "a", one)
    + mail(ann, "09:00", "b", two)
  expect log_of(file).lines().last_items(2).map(line => line.cut(',').0)
    == ["  Message 1", "  Message 3"]
}
