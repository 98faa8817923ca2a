import server/scenarios
import ./drawn { Width }
import ./main { reasons, summary_of, town_summary, with_tool }
import ./samples { ann, announcement, bo, mail, parks_cut, wrapped }

table Item | title: Str        | as_mailed: Str {
  roads    | "Roads"           | "roads"
  north    | "Roads - North"   | "Roads – north"
  cafe     | "Children's café" | "Children’s\u{a0} cafe\u{301}"
  aid      | "Aid (East)"      | "aid (east)"
  tax      | "Property tax"    | "Property Tax"
}

// Returns what's read out after one letter, when each spending line holds 100.
fn read_out(body: Str, subject: Str = "") -> Text {
  rows = Item.all.filter(item => item is not :tax).map(item => "{item.title},spending,100\n")
  adopted = "line,kind,adopted\nProperty tax,revenue,400\n{rows.join("")}"
  announcement(body, "Subject: {subject}\nContent-Type: text/plain; charset=utf-8\n", adopted)
}

const accepted = "No amendment was rejected.\n"

fn names_uncut(line: Str) -> Text {
  "as unclear. It names {line}, but doesn't cut that line."
    + " The councillor should write a move, or end the cut with \"to reserves\"."
}

table Neighbor | text: Str   | touches: Bool {
  space        | " "         | false
  quotation    | "”"         | false
  hyphen       | "-"         | false
  emoji        | "❤\u{fe0f}" | false
  letter       | "s"         | true
  accented     | "q\u{301}"  | true
  digit        | "2"         | true
}

type Spelling = listed | capitals | mailed
type Place = subject | above | below | quotation

data Mention { item: Item, spelling: Spelling, before: Neighbor, after: Neighbor, place: Place }

fn Mention.sentence(self) -> Text {
  name = match @spelling {
    :listed => Text(@item.title)
    :capitals => unicode.upper(@item.title)
    :mailed => Text(@item.as_mailed)
  }

  "Think of {@before.text}{name}{@after.text}."
}

fn Mention.named(self) -> Item? {
  if @place is :quotation or @before.touches { return none }
  if not @after.touches { return @item }
  if @item is :north { :roads } else { none }
}

type Mentions = List<Mention> where it.size <= 3
type Cuts = List<Item> where 1 <= it.size <= 2, not it.has(:tax)

test "a plain cut is accepted just when its letter names no line that it doesn't cut" (
  cuts: Cuts,
  mentions: Mentions,
  says_to_reserves: Bool,
  width: Width,
) {
  var subject = "", body = ""
  ending = if says_to_reserves { " to reserves" } else { "" }
  for at, item in cuts {
    body.add(wrapped("Cut {at + 1} from {item.title} (currently 100){ending}.", width))
  }

  for mention in mentions {
    match mention.place {
      :subject => subject.add(mention.sentence())
      :above => body = wrapped(mention.sentence(), width) + body
      :below => body.add(wrapped(mention.sentence(), width))
      :quotation => body.add("> {mention.sentence()}\n")
    }
  }

  uncut = mentions.filter_map(mention => mention.named()).filter(item => not cuts.has(item))
  heard = read_out(body, subject)
  if says_to_reserves or uncut.is_empty() {
    expect heard == accepted
  } else {
    expect uncut.any(item => heard.contains("as unclear. It names {item.title}, but"))
  }
}

test "a name inside a longer one isn't a mention of its own line" {
  expect read_out("Cut 1 from Roads - North (currently 100).") == accepted
  expect read_out("Cut 1 from Aid (East) (currently 100).\nIt's for Roads - North")
    .contains("It names Roads - North, but")
  expect read_out("Cut 1 from Roads - North (currently 100).\nRoads needs it.")
    .contains("It names Roads, but")
}

test "a subject is decoded, and a name doesn't run on from it into the body" {
  cut = "Cut 1 from Roads (currently 100)."
  expect read_out(cut, "=?utf-8?Q?Children=27s_caf=C3=A9?=").contains("It names Children's")
  expect read_out("Tax is high.\n{cut}", "Property") == accepted
}

test "a stale quote is still superseded, and what isn't a plain cut is decided as ever" {
  aside = "\nIt's for the children's café."
  expect read_out("Cut 1 from Roads (currently 99).{aside}").contains("as superseded.")
  expect read_out("Cut 1 from Zoo (currently 9).{aside}").contains("line called \"Zoo\"")

  tax_cut = "Cut 1 from Property tax (currently 400)."
  expect read_out(tax_cut + aside).contains("as unbalanced.")
  expect read_out("{tax_cut}\nCut 1 from Roads (currently 100).{aside}") == accepted
}

test "a cut isn't sent to reserves if its letter gives the money to another line" with scenarios {
  with_tool(() => {
    harmless = "Cut 2,000 from Parks (currently 120,000).\nParks can spare it, and the town is at a crossroads."
    expect town_summary(
      mail(ann, "09:00", "{parks_cut}\nGive it to the library.", "Subject: Budget\n")
        + mail(bo, "10:00", harmless, "Subject: Budget\n")
    ) == summary_of(1, 1, "1,000,000.00", "27,000.00")
    expect reasons() == [names_uncut("Library")]
  })
}

test "a line that's named in the subject, or across a line break, stops only a plain cut"
    with scenarios {
  with_tool(() => {
    to_reserves =
      "Cut 3,000 from Parks (currently 120,000) to reserves.\nThe library may need it next year."
    expect town_summary(
      mail(ann, "09:00", parks_cut, "Subject: Add 5,000 to Library\n")
        + mail(ann, "10:00", "{parks_cut}\nUse it to lower the property\ntax.", "Subject: Budget\n")
        + mail(bo, "11:00", to_reserves, "Subject: Library\n")
    ) == summary_of(1, 2, "1,000,000.00", "28,000.00")
    expect reasons() == [names_uncut("Library"), names_uncut("Property tax")]
  })
}
