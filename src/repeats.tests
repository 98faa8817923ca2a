// Two instructions in one letter can't be the same.
import server/scenarios
import ./drawn { Dollars, Form, Instruction, Item, Width }
import ./main { reasons, summary_of, town_summary, with_tool }
import ./samples { ann, bo, mail, parks_cut, parks_move, repeats_move, small_trim, wrapped }
import ./wording { parse }

// The second instruction is the first with at most one thing changed, so that it's a near miss.
type Variation = unchanged | form(Form) | item(Item) | dollars(Dollars) | reversed

table Typing | prefix: Str | suffix: Str | in_capitals: Bool {
  plain      | ""          | ""          | false
  with_cents | "$"         | ".00"       | false
  shouted    | "£0"        | ".0"        | true
}

test "two instructions fail a letter just when they're the same, however they're typed" (
  first: Instruction,
  variation: Variation,
  typing: Typing,
  width: Width,
) {
  (form, item, dollars) = match variation {
    :form(other) => (other, first.item, first.dollars)
    :item(other) => (first.form, other, first.dollars)
    :dollars(other) => (first.form, first.item, other)
    :reversed if first.form is :move(to) => (Form.move(first.item), to, first.dollars)
    :reversed | :unchanged => (first.form, first.item, first.dollars)
  }

  if form == :move(item) or form == :pro_rata(item) { return }
  second = Instruction { ..first, form, item, dollars }
  var again = second.sentence().replace(" {dollars} ", " {typing.prefix}{dollars}{typing.suffix} ")
  if typing.in_capitals { again = again.upper_ascii() }
  letter = wrapped("{first.sentence()}\nTo repeat:\n{second.placed(again)}", width)
  if second.repeats(first) {
    expect parse(letter) fails :repeated(..)
  } else {
    expect parse(letter) succeeds
  }
}

test "pro rata moves are the same if only the order of their sources differs" {
  reversed = "Move 4.00 pro rata from b (currently 10), a (currently 30) to c (currently 1)"
  expect parse("{small_trim}\n{reversed}") fails :repeated("move", 400)

  (part, other) = each(
    ("4", "5"),
    ("B", "D"),
    ("C (currently 1)", "reserves"),
    (" and", ", D (currently 0) and"),
    ("pro rata from A (currently 30) and", "from"),
  )
  expect parse("{small_trim}\n{small_trim.replace(part, other)}") succeeds
}

test "a letter that sums itself up doesn't move the money twice" with scenarios {
  with_tool(() => {
    again = "Move $5000.00 from PARKS (currently 120000) to library (currently 80,000)."
    two_cuts = "{parks_cut}\nCut 2,000 from Parks (currently 120,000)."
    file = mail(ann, "09:00", "{parks_move}\n\nTo repeat:\n{again}", "Subject: Budget\n")
      + mail(bo, "10:00", two_cuts, "Subject: Budget\n")
    expect town_summary(file) == summary_of(1, 1, "1,000,000.00", "32,000.00")
    expect reasons() == [repeats_move("5,000.00")]
  })
}
