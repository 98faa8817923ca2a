// An instruction isn't carried out if its lead-in has a word such as "oppose".
import server/scenarios
import ./drawn { Break, Width, effect_with }
import ./main { reasons, summary_of, town_summary, with_tool }
import ./samples {
  ann, announcement, bo, effect_of, half_cut, hedged, mail, parks_cut, parks_move, wrapped,
}
import ./wording { changes, parse }

table Keyword | word: Str   | casts_doubt: Bool {
  oppose      | "oppose"    | true
  object      | "object"    | true
  withdraw    | "withdraw"  | true
  option      | "option"    | true
  either      | "either"    | true
  objective   | "objective" | false
  adoption    | "adoption"  | false
  neither     | "neither"   | false
  numbered    | "option2"   | false
  accented    | "objecté"   | false
}

// The words on each side of the keyword, in its sentence.
table Frame | before: Str | after: Str {
  alone     | ""          | ""
  long      | "I "        | " the 1,000.50 that Bo Diaz asked for, which reads"
  marked    | "We (*"     | "*/or not)"
  clauses   | "Note: I "  | "; it is this"
  titled    | "I "        | " Cllr. Diaz's motion no. 3"
}

table Ending | text: Str | is_colon: Bool {
  colon      | ":"       | true
  spaced     | " :"      | true
  stop       | "."       | false
  then_stop  | ": yes."  | false
}

table Earlier | text: Str {
  nothing     | ""
  stop        | "I oppose waste. "
  question    | "Is that an option? "
  in_quotes   | "Bo said \"I object!\" "
  paragraph   | "Why I object\n\n"
}

table Gap  | text: Str {
  line     | "\n"
  blank    | "\n\n"
  numbered | "\n\n1. "
  dash     | "\n- "
  dot      | "\n• "
  ruled    | "\n_____\n"
}

data LeadIn {
  earlier: Earlier,
  frame: Frame,
  keyword: Keyword,
  in_capitals: Bool,
  ending: Ending,
  gap: Gap,
}

type LeadIns = List<LeadIn?> where 1 <= it.size <= 3

fn LeadIn.text(self) -> Text {
  word = if @in_capitals { @keyword.word.upper_ascii() } else { Text(@keyword.word) }
  "{@earlier.text}{@frame.before}{word}{@frame.after}{@ending.text}{@gap.text}"
}

test "a hedge is given as the reason, even on the instruction's own line" {
  lead_in = each("Option A: ", "*Option A:* ", "Option A:\n(a) ", "Option A:\n1. Parks:\n")
  expect parse("{lead_in}Cut 5 from A (currently 9).") fails :hedged("option")
}

test "a new paragraph begins a new sentence, even with a bullet" {
  expect changes("I oppose this:\n\n{each("", "- ")}Instead:\nCut 5 from A (currently 9)")
    == "a 900 -500"
}

test "an instruction ends the sentence before it, and a line's name isn't a hedge" {
  letter = "I object\nCut 5 from Option fund (currently 9)\nAnd this:\nCut 2 from A (currently 9)"
  expect changes("{letter}\nI oppose this:") == "option fund 900 -500, a 900 -200"
}

test "a lead-in casts doubt across any break in its sentence" (gap: Break) {
  expect effect_with(gap, "I oppose¶the following:¶{half_cut}") == :rejected
}

test "a letter is carried out just when no instruction's lead-in casts doubt on it" (
  lead_ins: LeadIns,
  width: Width,
) {
  var letter = "", total = 0, doubts = List<Keyword>()
  for at, lead_in in lead_ins {
    if lead_in is some(prose) {
      letter.add(prose.text())

      // A small letter carries "Why I object" on past its blank line.
      is_carried_on =
        prose.earlier is :paragraph and prose.frame is :alone and not prose.in_capitals
      first = if is_carried_on { Keyword.object } else { prose.keyword }
      if first.casts_doubt and prose.ending.is_colon { doubts.push(first) }
    }

    letter.add("Cut {at + 1} from Parks (currently 600).\n")
    total += at + 1
  }

  sent = wrapped(letter, width)
  if doubts.first() is some(keyword) {
    expect effect_of(sent) == :rejected
    expect announcement(sent).contains("leads into an instruction says \"{keyword.word}\"")
  } else {
    expect effect_of(sent) == :applied(600 - total, 400)
  }
}

test "what a councillor opposes, withdraws or offers as an option isn't carried out"
    with scenarios {
  with_tool(() => {
    opposed = "I OPPOSE the amendment that a resident sent me, which\nreads:\n\n1. {parks_cut}"
    options = "Option A:\n{parks_cut}\nOption B:\nCut 2,000 from Parks (currently 120,000)."
    file = mail(ann, "09:00", opposed, "Subject: Budget\n")
      + mail(bo, "10:00", options, "Subject: Budget\n")
      + mail(ann, "11:00", "I withdraw:\n{parks_move}", "Subject: Budget\n")
    expect town_summary(file) == summary_of(0, 3, "1,000,000.00", "25,000.00")
    expect reasons() == [hedged("oppose"), hedged("option"), hedged("withdraw")]
  })
}

test "opposing something else in an earlier sentence doesn't stop an amendment" with scenarios {
  with_tool(() => {
    letter = "I oppose any rise in taxes. My objective is this:\n{parks_cut}"
    expect town_summary(mail(ann, "09:00", letter, "Subject: Budget\n"))
      == summary_of(1, 0, "1,000,000.00", "30,000.00")
  })
}
