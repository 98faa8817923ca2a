// A sentence that opens with an order and a figure, but isn't an instruction, fails its letter.
import server/scenarios
import ./drawn {
  Break, Figure, Instruction, Item, Width, beside_a_cut, effect_with, outcome, spare,
}
import ./main { reasons, summary_of, town_summary, with_tool }
import ./samples {
  effect_of, effect_of_html, from_ann, half_cut, loose, parks_move, roads_cut, wrapped,
}
import ./wording { changes, parse }

table Verb | word: Str  | with_capital: Str {
  move     | "move"     | "Move"
  cut      | "cut"      | "Cut"
  add      | "add"      | "Add"
  bold     | "*add*"    | "*Add*"
  transfer | "transfer" | "Transfer"
  give     | "give"     | "Give"
  put      | "put"      | "Put"
  allocate | "allocate" | "Allocate"
  spend    | "spend"    | "Spend"
}

// What follows a figure is any word at all, or one that an order is likely to have.
type Follower = spelled(Letters) | likely(Likely) | line(Link)

type Letters = List<Alphabet> where 1 <= it.size <= 8
type Alphabet = u8 where it < 26
type Likely = from | to | off | out | of | pro | rata | across | hours | dollars
type Followers = List<Follower> where it.size <= 4

// The words before a line's name.
table Link | words: Str {
  to       | " to"
  missing  | ""
  other    | " for"
  long     | " of that money to"
  pro_rata | " pro rata to"
}

// An order and a figure that quote nothing, and so aren't an instruction.
data LooseOrder { verb: Verb, figure: Figure, rest: Followers }

fn LooseOrder.text(self, has_capital: Bool = false) -> Text {
  rest = @rest.map(follower => match follower {
    :spelled(spelling) => " {spelling.map(letter => "{Char(letter + 'a')}").join("")}"
    :likely(word) => " {word.name}"
    :line(link) => "{link.words} Aid to Schools"
  })

  "{if has_capital { @verb.with_capital } else { @verb.word }} {@figure.text(20)}{rest.join("")}."
}

// What comes before the first word of a sentence, and whether that word has a capital.
table Threshold | words: Str               | has_capital: Bool {
  nothing       | ""                       | true
  small         | ""                       | false
  stop          | "That's fair. "          | true
  quoted        | "Bo said \"No.\" "       | true
  heading       | "Roads¶"                 | true
  colon         | "I propose:¶"            | false
  then          | "And then¶"              | false
  dash          | "I propose that we¶- "   | false
  star          | "I propose that we¶* "   | false
  lettered      | "I propose that we¶(b) " | false
  greeting      | "Dear Clerk,¶"           | false
  polite        | "Hello,¶please "         | false
}

// What comes before an order on its own line, and stays before it however that's wrapped.
table Lead    | words: Str {
  nothing     | ""
  then        | "Then "
  and_also    | "And also "
  please      | "Please, "
  lettered    | "b) "
  after_prose | "That's only fair. "
  ordinal     | "Secondly, "
  word_bullet | "· "
  roman       | "(ii) "
}

// The start of a sentence that has an order in its middle.
table Clause | words: Str {
  plain      | "Nobody wants us to"
  comma      | "If the grant comes,"
  joined     | "It would end waste, and then"
  numbered   | "It would save 500 and"
  example    | "We could do more, e.g."
  quoted     | "Bo would say \"No!\" and"
  greeted    | "Dear Clerk, nobody wants us to"
}

test "a cut isn't made without its other half" {
  cut = "Cut 5 from A (currently 9)"
  expect parse("{cut}.\nThen add 5 to B.") fails :loose_instruction("add 5 to")
  expect parse("{cut}. That's fair. Add 5 dollars to B.") fails :loose_instruction(
    "Add 5 dollars to"
  )
  expect parse("Ann Lee\nb) add 5 to B.\n{cut}") fails :loose_instruction("add 5 to")
  expect parse("{cut}.\nThen move 5 pro rata from B and C to D.") fails :loose_instruction(
    "move 5 pro rata from"
  )
  expect parse("{cut}.\nMove 5 pro rata from B and C to D.") fails :no_quote("B and C to D.")
  expect parse("Move the 5 000 from C to B.\n{cut}") fails :loose_instruction("Move the 5 000 from")
  expect parse("{cut}\nAdd 5 to B (currently 1)\n(its roof) from reserves.") fails :extra_word(
    "(its"
  )
  expect parse("{cut}\nAdd 5 to B (currently 1)\n1)\nfrom reserves.") fails :extra_word("1)")
}

test "an order fails the letter even if its figure counts things, and not money" {
  order = each(
    "This would:\n- Cut 3 vacant posts\n- add 20 hours a week",
    "Cut 3 pro rata posts from the team, and it's paid for.",
    "_____\n\n▪ Cut 3 posts",
  )
  expect parse("Cut 5 from A (currently 9).\n{order}") fails :loose_instruction("Cut 3")
}

test "a cut isn't made without another half that's malformed" {
  half = each(
    "Add it to Library (currently: 400).",
    "Add five to Library (currently $ 400).",
    "Library gets it (currently 400 dollars).",
    "Add 5 for Library.",
    "Add $5 more each year for Library.",
    "Second, add 5 to Library.",
    "*Add* 5 to Library.",
    "Transfer 5 to Library.",
  )
  expect effect_of("{half_cut}{half}") == :rejected
}

test "an indented order isn't lost below an instruction that has no full stop" {
  indented = "<blockquote>{each("", "<br>")}add 5 to Library.</blockquote>"
  expect effect_of_html("Cut 5 from Parks (currently 600){each("", ",")}{indented}") == :rejected
}

test "an amendment isn't applied without an order that's worded another way" with scenarios {
  with_tool(() => {
    file = from_ann([
      "{parks_move}\nCut 3,000 off Roads.",
      "{roads_cut}.\nThen move 1,000 out of Parks and into Library.",
      "Cut 2,000 from Parks (currently 120,000) to reserves.\n"
        + "Cut 3,000 pro rata across Roads and Library.",
      "Add 900 to Library (currently 80,000) from reserves.\nAdd 20 hours a week.",
      "Cut 1,000 from Library (currently 80,000) to reserves.\n"
        + "It had 3,000 fewer visitors, and nobody wants us to\nadd 20 hours a week.",
    ])
    expect town_summary(file) == summary_of(1, 4, "1,000,000.00", "26,000.00")
    expect reasons()
      == ["Cut 3,000", "move 1,000", "Cut 3,000", "Add 20"].map(words => loose(words))
  })
}

test "a sentence that opens with an order and a figure fails the letter, whatever follows" (
  threshold: Threshold,
  order: LooseOrder,
  gap: Break,
  comes_first: Bool,
) {
  other = threshold.words + order.text(threshold.has_capital)

  // A greeting is only one at the top of a letter.
  is_first = comes_first or threshold is :greeting | :polite
  letter = if is_first { "{other}¶{half_cut}" } else { "{half_cut}¶{other}" }
  expect effect_with(gap, letter) == :rejected
}

test "an order with an amount fails the letter, however it's wrapped" (
  order: LooseOrder,
  width: Width,
) {
  expect outcome(wrapped("{half_cut}{order.text(has_capital: true)}", width)) is none
}

test "an instruction that quotes nothing fails the letter, however it's put" (
  one: Instruction,
  comes_first: Bool,
  lead: Lead,
  figure: Figure,
  width: Width,
) {
  var sentence = one.sentence().replace(" {one.dollars} ", " {figure.text(one.dollars)} ")
  for item in Item.all { sentence = sentence.replace(item.quoted(), item.title) }
  sentence = sentence.replace(spare, "Spare")
  if lead is not :nothing | :after_prose { sentence = sentence[..1].lower_ascii() + sentence[1..] }
  expect outcome(wrapped(beside_a_cut(one, "{lead.words}{sentence}", comes_first), width)) is none
}

test "an explanation isn't taken for a missing half" {
  explanation = each(
    ". This would add 5 to reserves.",
    ". It would end waste,\nand add 20 hours to the week.",
    ".\nPlease add item 5 to the agenda.",
    "\nThe saving goes to reserves.",
    "\n--\nAnn Lee",
    "\n-Émile",
    "\n________________________________",
    ".\nThis would cut 3 vacant posts, and\n\nadd 20 hours a week",
    ". It's little used (currently 20 hours a week).",
    ".\nPro rata cuts would be worse.",
    ". We could instead\nmove 5 pro rata from the others.",
  )
  expect changes("Cut 5 from A (currently 9){explanation}") == "a 900 -500"
}

test "an order in the middle of a sentence is passed over, wherever the line is broken" (
  clause: Clause,
  order: LooseOrder,
  gap: Break,
  place: u8,
  is_indented: Bool,
) {
  words = "{clause.words} {order.text()}".words().list()
  at = 1 + Int(place) % (words.size - 1)

  // By README.md's rules, a line may begin an instruction with a capital, or after a full stop.
  if words[at] is "Clerk," | "\"No!\"" or words[at - 1] == "e.g." { return }

  // Nor does a figure carry a sentence past a blank line.
  if words[at] == "500" and gap.is_blank { return }
  broken = "{words[..at].join(" ")}¶{words[at..].join(" ")}"
  sentence = if is_indented and gap is :tag | :two_tags {
    "<blockquote>{broken}</blockquote>"
  } else {
    broken
  }

  expect effect_with(gap, "{sentence}¶{half_cut}") == :applied(595, 400)
}
