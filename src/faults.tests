// A malformed instruction is given a reason that's true, and that says what to mend.
import server/scenarios
import ./budget { Line }
import ./drawn { Item, Width, outcome, spare }
import ./main { reasons, summary_of, town_summary, with_tool }
import ./samples {
  announcement, from_ann, lacks_quote, needs_pro_rata, roads_and_parks, to_library, wrapped,
}
import ./wording { parse }

// The parts of an instruction, which a councillor may leave out, add or put in another order.
table Phrase | words: Str {
  from       | "from"
  to         | "to"
  bold_to    | "*to*"
  into       | "into"
  joint      | "and"
  pro_rata   | "pro rata"
  reserves   | "reserves"
  parks      | "Parks (currently 600)"
  library    | "Library (currently 400)"
  unquoted   | "Parks"
  unknown    | "Aid to Schools (currently 5)"
  blank_line | "\n\n"
}

type Edit = remove(u8) | insert(u8, Phrase) | change(u8, Phrase) | swap_halves
type Edits = List<Edit> where 1 <= it.size <= 3
type Shape = move | cut | add | pro_rata

// Returns the lines of a budget that has each Item, and Spare.
fn known_lines() -> Map<Text, Line> {
  (outcome("Cut 1 from Parks (currently 600).") else panic("it's a plain cut")).lines
}

test "a move whose last source has no quote is told which source that is" (
  source: Item,
  to: Item?,
  is_pro_rata: Bool,
  width: Width,
) {
  start = if is_pro_rata { "Move 5 pro rata from {spare} and" } else { "Move 5 from" }
  target = to.map(item => item.quoted()) else "reserves"
  ending = each(".", " to buy books.", ",\ncut 1 from {spare}.")
  letter = wrapped("{start} {source.title} to {target}{ending}", width)
  expect parse(letter, known_lines()) fails :no_quote(source.title)
}

test "a source that isn't a line is named too, if a destination follows it" {
  target = each("reserves", "Parks (currently 600)")
  expect parse("Move 5 from Zoo{each("", ",")} to {target}.", known_lines()) fails :no_quote("Zoo")
  expect parse("Move 5 from Aid to Schools.", known_lines()) fails :no_quote("Aid to Schools.")
}

test "a move from several sources is told to be pro rata, and no other is" {
  start = "Move 5 from Parks (currently 600)"
  second = each(spare, "Spare", "Aid to Schools", "{spare}, Aid to Schools (currently 300)")
  target = each("reserves", "Reserves study (currently 100)")
  expect parse(
    "{start}{each(",", " and", ", and", " , and")} {second} to {target}.",
    known_lines(),
  ) fails :not_pro_rata
  expect parse("{start}, {spare}.", known_lines()) fails :missing_word("to")
  expect parse("{start} and give it to {target}.", known_lines()) fails :misplaced_word(..)
}

test "a word in the next instruction or paragraph isn't this instruction's" {
  rest = each("\nAdd 5 to B (currently 1)", ".\n\nThanks to all.")
  expect parse("Move 5 from A (currently 9){rest}") fails :missing_word("to")
}

test "a move that has the word to is told what it really lacks" with scenarios {
  with_tool(() => {
    file = from_ann([
      "Move 5,000 from Parks {to_library}",
      "Move 1,000 pro rata from Roads (currently 800,000) and Parks {to_library}",
      "Move 1,000 from {roads_and_parks} {to_library}",
      "Cut 2,000 from Parks (currently 120,000) to reserves.",
    ])
    expect town_summary(file) == summary_of(1, 3, "1,000,000.00", "27,000.00")
    expect reasons() == [lacks_quote("Parks"), lacks_quote("Parks"), needs_pro_rata]
  })
}

test "no reason says that an instruction lacks a word that it has" (shape: Shape, edits: Edits) {
  var phrases: List<Phrase> = match shape {
    :move => [:from, :parks, :to, :library]
    :cut => [:from, :parks, :to, :reserves]
    :add => [:to, :library, :from, :reserves]
    :pro_rata => [:pro_rata, :from, :parks, :joint, :library, :to, :reserves]
  }

  for step in edits {
    match step {
      :remove(at) => _ = phrases.remove(Int(at) % phrases.size)
      :insert(at, phrase) => phrases.insert(Int(at) % (phrases.size + 1), phrase)
      :change(at, phrase) => phrases[Int(at) % phrases.size] = phrase
      :swap_halves => phrases = phrases.last_items(2) + phrases[..max(phrases.size - 2, 0)]
    }
  }

  verb = if shape is :pro_rata { "move" } else { shape.name }
  letter = "{verb} 5 {phrases.map(phrase => Text(phrase.words)).join(" ")}."
  if announcement(letter).cut_text("lacks the word \"").1 is some(rest) {
    expect not letter.words().any(word => word.trim_chars(ascii_set("*.")) == rest.cut('"').0)
  }
}
