// An instruction has to be a whole sentence, and can't be the start or the end of a longer one.
import server/scenarios
import ./drawn { Break, Instruction, Order, Width, effect_with }
import ./main { reasons, summary_of, town_summary, with_tool }
import ./samples {
  ann, as_html, bo, effect_of, effect_of_html, from_ann, half_addition, half_cut, hedged, loose,
  mail, parks_to_library, quotes_in_prose, roads_cut, runs_on, wrapped,
}
import ./wording { changes, parse }

table Pause | mark: Str {
  nothing   | ""
  comma     | ","
  semicolon | ";"
  dots      | "..."
}

table Condition | words: Str                            | is_small: Bool {
  plain         | "provided that the grant arrives."    | true
  exception     | "unless the grant arrives."           | true
  accented      | "à condition that the grant arrives." | true
  bracketed     | "(only if the grant arrives)."        | true
  dashed        | "- if the grant arrives."             | true
  numbered      | "1. if the grant arrives."            | true
  bold          | "*unless* it's late."                 | true
  figure        | "50% of it in April."                 | false
  capitals      | "PROVIDED that the grant arrives."    | false
}

// The rest of a sentence, after an instruction. A capital only carries one on after a comma.
data RunOn { pause: Pause, condition: Condition }
  where condition is not :capitals or pause is :comma

fn RunOn.text(self, gap: Str) -> Text { "{@pause.mark}{gap}{@condition.words}" }

table Objection | words: Str {
  word          | "I cannot agree that we should"
  comma         | "I cannot agree that we should, as Cllr Diaz proposed,"
  bracket       | "No. It would be wrong to (as Bo puts it)"
  figure        | "We were wrong, in 2026,"
  bold          | "*I cannot agree that we should,*"
  greeting      | "Dear Clerk,"
}

// What may stand above an instruction that begins with a small letter.
table Preamble | words: Str {
  nothing      | ""
  stop         | "Here it is.¶"
  exclamation  | "At last!¶"
  question     | "Why wait?¶"
  semicolon    | "It's simple;¶"
  colon        | "I propose that we:¶"
  dash         | "Dear Clerk,¶- "
  star         | "Dear Clerk,¶* "
  number       | "I propose that we¶1) "
}

// What may stand below an instruction that has no full stop.
table Sequel | words: Str {
  nothing    | ""
  name       | "¶Émile"
  signature  | "¶--¶Ann"
  figure     | "¶¶2 councillors agree."
  after_stop | ".¶thanks"
}

test "an instruction that runs on fails the letter, wherever it's wrapped" (
  one: Instruction,
  run_on: RunOn,
  width: Width,
) {
  expect parse(wrapped(one.sentence().trim_suffix(".") + run_on.text(" "), width)) fails _
}

test "an instruction isn't carried out without the rest of its sentence, however that's laid out" (
  order: Order,
  run_on: RunOn,
  gap: Break,
) {
  // Only a small letter carries a sentence past a blank line.
  if gap.is_blank and not run_on.condition.is_small { return }
  expect effect_with(gap, order.words + run_on.text("¶")) == :rejected
}

test "a condition isn't lost where the mail program wrapped the line" {
  rest = each(
    "\n(only if the grant arrives).",
    "\n- if the grant arrives.",
    "\n- Half of it to reserves.",
    "... unless it's late.",
  )
  expect effect_of("Cut 5 from Parks (currently 600){rest}") == :rejected
}

test "a condition isn't lost below a blank line, or in the next block of HTML" with scenarios {
  with_tool(() => {
    page = "<div>Cut 2,000 from Parks (currently 120,000) to reserves</div>\n"
      + "<div>unless the grant arrives.</div>"
    signed = "Dear Clerk,\nCut 1,000 from Library (currently 80,000) to reserves\n\nAnn"
    file = mail(ann, "09:00", "{roads_cut},\n\nprovided that the grant arrives.")
      + mail(bo, "10:00", page, as_html)
      + mail(ann, "11:00", signed)
    expect town_summary(file) == summary_of(1, 2, "1,000,000.00", "26,000.00")
    expect reasons() == [runs_on("provided"), runs_on("unless")]
  })
}

test "the end of a wrapped sentence isn't an instruction" {
  expect parse("I would never{each(" ", "\n")}cut 5 from A (currently 9).") fails :stray_quote("9")
  expect changes("{parks_to_library}. Closing would\nadd 20 to the queue.")
    == changes(parks_to_library)
  expect changes("{each("Dear Clerk,\nCut", "I propose:\ncut")} 5 from A (currently 9)")
    == "a 900 -500"
  expect parse("Dear Clerk,\ncut 5 from A (currently 9)") fails :stray_quote("9")
}

test "an instruction isn't carried out without the start of its sentence, either" (
  objection: Objection,
  order: Order,
  gap: Break,
) {
  expect effect_with(gap, "{objection.words}¶{order.words.lower_ascii()}.") == :rejected
}

test "an instruction isn't taken from the end of a sentence that began above it" with scenarios {
  with_tool(() => {
    file = from_ann([
      "I cannot agree that we should, as Cllr Diaz proposed,\n{roads_cut.replace("Cut", "cut")}.",
      "I cannot agree that we should\n\ncut 2,000 from Parks (currently 120,000) to reserves.",
      "Dear Clerk,\n\ncut 1,000 from Library (currently 80,000) to reserves.",
      "I propose that we:\n\ncut 500 from Library (currently 80,000) to reserves,\n\n"
        + "cut 200 from Roads (currently 800,000) to reserves.",
    ])
    expect town_summary(file) == summary_of(1, 3, "1,000,000.00", "25,700.00")
    expect reasons() == ["800,000", "120,000", "80,000"].map(figure => quotes_in_prose(figure))
  })
}

test "an instruction that's a whole sentence is carried out, however it's laid out" (
  preamble: Preamble,
  is_small: Bool,
  sequel: Sequel,
  gap: Break,
) {
  // Two blocks in a row have no blank line between them, and a figure needs one.
  apart = if gap is :block { "<br><br>" } else { "¶¶" }
  order = "{if is_small { "cut" } else { "Cut" }} 5 from Parks (currently 600)"
  letter = "{preamble.words}{order}{sequel.words.replace("¶¶", apart)}"
  expect effect_with(gap, letter) == :applied(595, 400)
}

test "an item of an HTML list follows a bullet" {
  (open, close) = each(("<li>", "</li>"), ("\n<li>\n<p>", "</p>"), ("<li><ul><li><b>", "</b></ul>"))
  items = "{open}{half_cut.lower_ascii()}{close}{open}{half_addition.lower_ascii()}{close}"
  expect effect_of_html("<p>Dear Clerk,</p><ul>{items}</ul>") == :applied(595, 405)
  expect effect_of_html("{half_cut}<blockquote>{open}add 5 to Library.{close}</blockquote>")
    == :rejected
}

test "bullets and ruled lines between instructions aren't words of a sentence" {
  between = each("\n\n", ",\n\n- ", "\n\n* ", ".\n_____\n\n", "\n\n2.\n\n")
  expect changes("cut 5 from A (currently 9){between}add 5 to B (currently 1)")
    == "a 900 -500, b 100 500"
  expect changes(
    "a)\nCut 5 from A (currently 9)\n\nb)\n{each("Add", "\nadd")} 5 to B (currently 1)"
  ) == "a 900 -500, b 100 500"
}

test "each rule for prose has its own idea of where a sentence ends" with scenarios {
  with_tool(() => {
    file = from_ann([
      "Dear Clerk,\nadd 20 hours a week.\nCut 2,000 from Roads (currently 800,000) to reserves.",
      "Cut 1,000 from Parks (currently 120,000) to reserves.\nIt would save\n500 and add 20 hours a week.",
      "I oppose Cllr. Diaz's motion no. 3:\nCut 4,000 from Library (currently 80,000) to reserves.",
      "I propose that we\n- cut 8,000 from Roads (currently 800,000) to reserves\n--\nBo",
      "Cut 16,000 from Library (currently 80,000)\n- Half of it to reserves.",
    ])
    expect town_summary(file) == summary_of(2, 3, "1,000,000.00", "34,000.00")
    expect reasons() == [loose("add 20"), hedged("oppose"), runs_on("-")]
  })
}
