import ./budget { Transfer }
import ./drawn { Figure, Instruction, Item, Prose, Width, beside_a_cut, outcome }
import ./samples { parks_to_library, wrapped }

pub fn changes(text: Str) -> Text {
  parse(text).changes.map(change => "{change.key} {change.quoted} {change.by}").join(", ")
}

type Instructions = List<Instruction> where 1 <= it.size <= 4

type Slip =
  | drop_word
  | double_word
  | swap_words
  | join_words
  | split_word(u8)
  | drop_letter(u8)
  | extra_word
  | blank_line

fn with_slip(sentence: Str, slip: Slip, place: u8) -> Text {
  var words = sentence.words().map(word => Text(word))
  at = Int(place) % words.size
  (word, next) = (words[at], min(at + 1, words.size - 1))
  match slip {
    :drop_word => _ = words.remove(at)
    :double_word => words.insert(at, word)
    :swap_words => words.swap(at, next)
    :join_words => if next > at { words[at] = word + words.remove(next) }
    :split_word(n) => words[at].insert(Int(n) % word.size, " ")
    :drop_letter(n) => words[at] = "{word[..Int(n) % word.size]}{word[Int(n) % word.size + 1..]}"
    :extra_word => words.insert(at, "please")
    :blank_line => words.insert(at, "\n\n")
  }

  words.join(" ")
}

table QuoteStart | text: Str {
  plain          | "(currently "
  colon          | "(Currently: "
  spaced         | "( currently "
  joined         | "(currently"
  square         | "[currently "
  rough          | "(currently about "
  now            | "(now "
}

table QuoteEnd | text: Str {
  plain        | ")."
  spaced       | " )."
  missing      | "."
}

test "move, cut and add" {
  expect changes(parks_to_library) == "parks 12000 -500, library 8000 500"
  expect changes("CUT $1,000.50 FROM Aid to  Schools (East) (Currently $2,000).")
    == "aid to schools (east) 200000 -100050"
  expect changes("add 5 to Café (currently 0)") == "café 0 500"
  expect parse(each(parks_to_library, "Add 5 to Parks (currently 1)")).transfer == Transfer {}
}

test "reserves can be named in several ways" {
  drawing = each(
    "Add 5 to Parks (currently 1) from reserves",
    "Add 5 to Parks (currently 1), funded from reserves.",
    "Move 5 from reserves to Parks (currently 1)",
  )
  expect changes(drawing) == "parks 100 500"
  expect parse(drawing).transfer == Transfer { from_reserves: 500 }

  saving = "{each("Cut", "Move")} 5 from Parks (currently 9) to Reserves"
  expect changes(saving) == "parks 900 -500"
  expect parse(saving).transfer == Transfer { to_reserves: 500 }
}

test "an instruction may be wrapped at any space" {
  words = parks_to_library.split(' ').list()
  at = each(1..11)
  expect changes("{words[..at].join(" ")}\r\n{words[at..].join(" ")}") == changes(parks_to_library)
}

test "prose is passed over" {
  before = "Dear Clerk,\nThe library (currently shut) could\nadd 20 hours a week.\n"
  after = each("\nThanks,\nAnn", ". It's overdue.", ".\n\nthanks")
  expect changes("{before}{parks_to_library}{after}") == changes(parks_to_library)
  expect parse("{before}{parks_to_library}\n\nthanks") fails :extra_word("thanks")
}

test "a line's name may begin with the word reserves" {
  moved = "Move 5 from Reserves study (currently 9) to Reserves (currently 1)"
  expect changes(moved) == "reserves study 900 -500, reserves 100 500"
  expect parse(moved).transfer == Transfer {}
  expect changes(moved.replace("Reserves ", "Reserves\n")) == changes(moved)
}

test "a byte-order mark doesn't hide the first word" {
  expect changes("\u{feff}{parks_to_library}") == changes(parks_to_library)
}

test "several instructions make one amendment" {
  text = each(
    "1. Cut 2 from A (currently 9)\n2. Cut 3 from a (currently 9)\n3) Add 5 to B (currently 1)",
    "· Cut 5 from A (currently 9),\n· Add 5 to B (currently 1)",
    "- Cut 5 from A (currently 9);\n• Add 5 to B (currently 1)",
    "Cut 5 from A (currently 9). Add 5 to B (currently 1).",
    "*Cut 5 from A (currently 9)*\nadd 5 to B (currently 1)",
  )
  expect changes(text) == "a 900 -500, b 100 500"
}

test "a mistake anywhere fails the whole message" {
  cut = "Cut 5 from A (currently 9)"
  expect parse("{cut}\nAd 5 to B (currently 1)") fails :stray_quote("1")
  expect parse("{cut}\nAdd 5 to B\nAdd 5 to C (currently 1)") fails :no_quote("B")
  expect parse("{cut}\nAdd 5,00 to B (currently 1)") fails :bad_amount("5,00")
  expect parse("{cut}\nAdd 5 to B (currently 1.000)") fails :bad_amount("1.000")
  expect parse("{cut}\nCut 1 from A (currently 4)") fails :two_quotes("A")
  expect parse("{cut}{each(" ", "\n")}unless the grant arrives") fails :extra_word("unless")
  expect parse("{cut} funded") fails :extra_word("funded")
  expect parse("{cut}?") fails :extra_word("9)?")
  expect parse("Do not {cut}") fails :stray_quote("9")
  expect parse("Move 5 from A (currently 9)") fails :missing_word("to")
}

test "a message has to change something" {
  expect parse(each("", "See you on Tuesday.")) fails :no_instruction
  expect parse("Cut 0 from A (currently 9)") fails :moves_nothing
  expect parse("Move 5 from A (currently 9) to a (currently 9)") fails :moves_nothing
  expect parse("Move 5 from reserves to reserves") fails :moves_nothing
}

test "no order of words makes it panic" (picks: List<u8>) {
  pieces = "move|cut|add 5 to|move 5 pro rata from|and|,|5|from|to|reserves|funded|A|(currently 9)|(currently|oppose:|.|\n|\n\n|é".split(
    '|'
  ).list()
  text = picks.map(pick => pieces[Int(pick) % pieces.size]).join(" ")
  _ = parse(text) catch _ { return }
}

fn Instruction.rise(self, item: Item) -> Int {
  if @form == :move(item) or @form == :pro_rata(item) { return @dollars }
  if item != @item { return 0 }
  if @form is :add | :add_from_reserves | :move_from_reserves { @dollars } else { -@dollars }
}

test "a well-formed letter is read in full, however it's wrapped, unless it repeats itself" (
  instructions: Instructions,
  after: Prose,
  width: Width,
) {
  letter = instructions.map(one => one.placed(one.sentence())).join("") + after.words
  for at, one in instructions {
    if instructions[..at].any(earlier => one.repeats(earlier)) {
      expect parse(wrapped(letter, width)) fails :repeated(..)
      return
    }
  }

  amendment = parse(wrapped(letter, width))

  named = Item.all.filter(item => instructions.any(one => one.rise(item) != 0))
  var expected = named.map(
    item => (Text(item.title), item.figure * 100, instructions.sum(one => one.rise(item)) * 100)
  )
  if instructions.any(one => one.form is :pro_rata(_)) { expected.push(("Spare", 0, 0)) }
  expect amendment.changes.map(change => (change.name, Int(change.quoted), Int(change.by))).sorted()
    == expected.sorted()

  drawn = instructions.filter(one => one.form is :move_from_reserves | :add_from_reserves)
  saved =
    instructions.filter(one => one.form is :move_to_reserves | :cut_to_reserves | :pro_rata(none))
  expect amendment.transfer == Transfer {
    from_reserves: drawn.sum(one => one.dollars * 100),
    to_reserves: saved.sum(one => one.dollars * 100),
  }
}

test "a letter with a slip in it is carried out in full, or not at all" (
  one: Instruction,
  comes_first: Bool,
  slip: Slip,
  place: u8,
  width: Width,
) {
  meant = outcome(beside_a_cut(one, one.sentence(), comes_first))
  slipped = with_slip(one.sentence(), slip, place)
  got = outcome(wrapped(beside_a_cut(one, slipped, comes_first), width))
  expect got is none or got == meant
}

test "a quote fails the letter that passes over it, however it's punctuated" (
  opening: QuoteStart,
  figure: Figure,
  closing: QuoteEnd,
  width: Width,
) {
  quote = "{opening.text}{figure.text(300)}{closing.text}"
  letter = "Cut 5 from Parks (currently 600).\nIt goes to Aid to Schools {quote} Thank you."
  expect outcome(wrapped(letter, width)) is none
}
