// Finds the instructions in what a councillor wrote, and makes one amendment of them all:
//
//     Move 5,000 from Parks (currently 120,000) to Library (currently 80,000)
//     Move 5,000 pro rata from Roads (currently 800,000) and Parks (currently 120,000) to reserves
//     Cut 5,000 from Parks (currently 120,000) [to reserves]
//     Add 5,000 to Library (currently 80,000) [from reserves]
//
// The rest is prose, and is passed over. But whatever looks like a mistyped instruction fails the
// whole message, so that an amendment isn't applied in part. So does a sign that the councillor
// isn't proposing an instruction, or is only repeating one.
part wording/instructions, wording/sentences, wording/prose, wording/faults

import unicode
import ./budget { Amendment, Change, Line }
import ./layout { Start, Word, has_digit, has_letter, split }
import ./money { Cents }
import ./pro_rata

pub type Problem =
  | no_instruction
  | bad_amount(Text)
  | no_quote(name: Text)
  | two_quotes(name: Text)
  | stray_quote(figure: Text)
  | loose_instruction(opening: Text)
  | missing_word(Text)
  | misplaced_word(word: Text, after: Text)
  | extra_word(Text)
  | moves_nothing
  | hedged(word: Text)
  | repeated(verb: Text, amount: Cents)
  | not_pro_rata
  | one_source(name: Text)
  | reserves_as_source
  | source_twice(name: Text)
  | source_is_destination(name: Text)
  | sources_all_zero

// `lines` only tell where a source's name ends, if it begins "Reserves" or has the word "to".
pub fn parse(text: Str, lines: Map<Text, Line> = Map()) -> Amendment {
  // No quote is passed over: each figure that the letter quotes is one that the amendment quotes.
  claim if succeeds { keeps_quotes(split(text), split(text).size, result.changes) }

  var words = Words { all: split(text) }, amendment = Amendment.new(), may_start = true
  var loose: Text? = none, hedges = Hedges {}, seen = Set<Gist>()
  while words.all.get(words.at) is some(word) {
    invariant words.all == split(text) and keeps_quotes(words.all, words.at, amendment.changes)

    if words.instruction_may_begin() { may_start = true }
    if hedges.in_lead_in is some(hedge) and words.is_at_instruction() {
      fail Problem.hedged(hedge)
    } else if may_start and words.is_at_instruction() {
      gist = words.instruction(lines, edit amendment)
      if not seen.add(gist) { fail Problem.repeated(gist.verb, gist.amount) }
      hedges = Hedges {}
    } else if words.quoted_figure() is some(figure) {
      fail Problem.stray_quote(figure)
    } else if words.rough_quote() is some(figure) {
      fail Problem.stray_quote(figure)
    } else {
      if loose is none { loose = words.loose_instruction() }
      may_start = may_start and word.marker().is_plain_bullet
      hedges.read(word, words.peek(1))
      words.at += 1
    }
  }

  if amendment.changes.is_empty() { fail Problem.no_instruction }
  if loose is some(opening) { fail Problem.loose_instruction(opening) }
  amendment
}

// Whether each quote that begins before `end` has its figure in one of the changes.
spec fn keeps_quotes(all: [Word], end: Int, changes: [Change]) -> Bool {
  every at in 0..all.size - 1 {
    if at < end and is_quote(all[at].text, all[at + 1].text) {
      any change in changes { money.parse(all[at + 1].text.cut(')').0) == change.quoted }
    }
  }
}

spec fn opens_quote(word: Str) -> Bool { word.equals_no_case_ascii("(currently") }

spec fn is_quote(first: Str, second: Str) -> Bool {
  opens_quote(first) and has_digit(second.cut(')').0) and second.cut(')').1 is not none
}

// `first` is where the latest instruction began.
type Words { all: List<Word>, at: Size = 0, first: Size = 0 }

// Returns a coming word, or "" past the end.
fn Words.peek(self, ahead: Size = 0) -> Str {
  if @all.get(@at + ahead) is some(word) { word.text } else { "" }
}

// Returns the coming words from `ahead` up to `end`, as they were written.
fn Words.phrase(self, ahead: Size, end: Size) -> Text {
  @all[@at + ahead..@at + end].map(word => word.text).join(" ")
}

fn Words.sees(self, keyword: Str, ahead: Size = 0) -> Bool {
  @peek(ahead).trim_chars(punctuation).equals_no_case_ascii(keyword)
}

// Returns the figure if the next two words are a quote, such as "(currently 1,200)".
fn Words.quoted_figure(self, ahead: Size = 0) -> Text? {
  (figure, rest) = @peek(ahead + 1).cut(')')
  if rest is none or not has_digit(figure) { return none }
  if not @peek(ahead).lower_ascii().ends_with("(currently") { return none }
  figure
}

const punctuation = ascii_set(".,;:")

fn ends_in_punctuation(word: Str) -> Bool { punctuation.has(word[word.size - 1]) }

// A word in lower case, without its punctuation or the stars that make it bold.
fn bare(word: Str) -> Text { word.trim_chars(ascii_set(".,;:*")).lower_ascii() }

// Splits a word such as "*And/or*" at its marks, in lower case.
fn parts_of(word: Str) -> List<Text> {
  unicode
    .split_where(word, c => not unicode.is_letter(c) and not unicode.is_digit(c))
    .map(part => part.lower_ascii())
}
