// Finds the instructions in what a councillor wrote, and makes one amendment of them all:
//
//     Move 5,000 from Parks (currently 120,000) to Library (currently 80,000)
//     Move 5,000 pro rata from Roads (currently 800,000) and Parks (currently 120,000) to reserves
//     Cut 5,000 from Parks (currently 120,000) [to reserves]
//     Add 5,000 to Library (currently 80,000) [from reserves]
//
// The rest is prose, and is passed over. But whatever looks like a mistyped instruction fails the
// whole message, so that an amendment isn't applied in part. So does a sign that the councillor
// isn't proposing an instruction, or is only repeating one.
part wording/sentences, wording/prose, wording/faults

import unicode
import ./budget { Amendment, Change, Line }
import ./layout { Start, Word, has_digit, has_letter, split }
import ./money { Cents }
import ./pro_rata

pub type Problem =
  | no_instruction
  | bad_amount(Text)
  | no_quote(name: Text)
  | two_quotes(name: Text)
  | stray_quote(figure: Text)
  | loose_instruction(opening: Text)
  | missing_word(Text)
  | misplaced_word(word: Text, after: Text)
  | extra_word(Text)
  | moves_nothing
  | hedged(word: Text)
  | repeated(verb: Text, amount: Cents)
  | not_pro_rata
  | one_source(name: Text)
  | reserves_as_source
  | source_twice(name: Text)
  | source_is_destination(name: Text)
  | sources_all_zero

// `lines` only tell where a source's name ends, if it begins "Reserves" or has the word "to".
pub fn parse(text: Str, lines: Map<Text, Line> = Map()) -> Amendment {
  // No quote is passed over: each figure that the letter quotes is one that the amendment quotes.
  claim if succeeds { keeps_quotes(split(text), split(text).size, result.changes) }

  var words = Words { all: split(text) }, amendment = Amendment.new(), may_start = true
  var loose: Text? = none, hedges = Hedges {}, seen = Set<Gist>()
  while words.all.get(words.at) is some(word) {
    invariant words.all == split(text) and keeps_quotes(words.all, words.at, amendment.changes)

    if words.instruction_may_begin() { may_start = true }
    if hedges.in_lead_in is some(hedge) and words.is_at_instruction() {
      fail Problem.hedged(hedge)
    } else if may_start and words.is_at_instruction() {
      gist = words.instruction(lines, edit amendment)
      if not seen.add(gist) { fail Problem.repeated(gist.verb, gist.amount) }
      hedges = Hedges {}
    } else if words.quoted_figure() is some(figure) {
      fail Problem.stray_quote(figure)
    } else if words.rough_quote() is some(figure) {
      fail Problem.stray_quote(figure)
    } else {
      if loose is none { loose = words.loose_instruction() }
      may_start = may_start and word.marker().is_plain_bullet
      hedges.read(word, words.peek(1))
      words.at += 1
    }
  }

  if amendment.changes.is_empty() { fail Problem.no_instruction }
  if loose is some(opening) { fail Problem.loose_instruction(opening) }
  amendment
}

// Whether each quote that begins before `end` has its figure in one of the changes.
spec fn keeps_quotes(all: [Word], end: Int, changes: [Change]) -> Bool {
  every at in 0..all.size - 1 {
    if at < end and is_quote(all[at].text, all[at + 1].text) {
      any change in changes { money.parse(all[at + 1].text.cut(')').0) == change.quoted }
    }
  }
}

spec fn opens_quote(word: Str) -> Bool { word.equals_no_case_ascii("(currently") }

spec fn is_quote(first: Str, second: Str) -> Bool {
  opens_quote(first) and has_digit(second.cut(')').0) and second.cut(')').1 is not none
}

// `first` is where the latest instruction began.
type Words { all: List<Word>, at: Size = 0, first: Size = 0 }

const punctuation = ascii_set(".,;:")

// A word in lower case, without its punctuation or the stars that make it bold.
fn bare(word: Str) -> Text { word.trim_chars(ascii_set(".,;:*")).lower_ascii() }

fn ends_in_punctuation(word: Str) -> Bool { punctuation.has(word[word.size - 1]) }

// Splits a word such as "*And/or*" at its marks, in lower case.
fn parts_of(word: Str) -> List<Text> {
  unicode
    .split_where(word, c => not unicode.is_letter(c) and not unicode.is_digit(c))
    .map(part => part.lower_ascii())
}

// Returns a coming word, or "" past the end.
fn Words.peek(self, ahead: Size = 0) -> Str {
  if @all.get(@at + ahead) is some(word) { word.text } else { "" }
}

// Returns the coming words from `ahead` up to `end`, as they were written.
fn Words.phrase(self, ahead: Size, end: Size) -> Text {
  @all[@at + ahead..@at + end].map(word => word.text).join(" ")
}

fn Words.sees(self, keyword: Str, ahead: Size = 0) -> Bool {
  @peek(ahead).trim_chars(punctuation).equals_no_case_ascii(keyword)
}

// It takes three words to tell, since a wrapped line of prose may well begin "add 20 hours".
fn Words.is_at_instruction(self, ahead: Size = 0) -> Bool {
  if not @sees_verb(ahead) or not has_digit(@peek(ahead + 1)) { return false }
  @sees_preposition(ahead + 2)
    or (@sees("move", ahead) and @sees_pro_rata(ahead + 2) and @sees_preposition(ahead + 4))
}

fn Words.sees_pro_rata(self, ahead: Size = 0) -> Bool {
  @sees("pro", ahead) and @sees("rata", ahead + 1)
}

fn Words.sees_verb(self, ahead: Size = 0) -> Bool {
  @sees("move", ahead) or @sees("cut", ahead) or @sees("add", ahead)
}

fn Words.sees_preposition(self, ahead: Size) -> Bool { @sees("from", ahead) or @sees("to", ahead) }

// Returns the figure if the next two words are a quote, such as "(currently 1,200)".
fn Words.quoted_figure(self, ahead: Size = 0) -> Text? {
  if not @peek(ahead).lower_ascii().ends_with("(currently") { return none }
  (figure, rest) = @peek(ahead + 1).cut(')')
  if rest is none or not has_digit(figure) { return none }
  figure
}

// What makes two instructions the same. `source` and `target` are the keys of the lines that give
// and get the money, so a "to reserves" or "from reserves" leaves no trace.
data Gist {
  verb: Text,
  amount: Cents,
  source: Text? = none,
  pro_rata_sources: List<Text> = [],  // sorted, since their order doesn't count
  target: Text? = none,
}

fn Words.instruction(edit self, lines: Map<Text, Line>, edit amendment: Amendment) -> Gist {
  proved require @is_at_instruction()
  claim @all == old @all
  claim if succeeds and keeps_quotes(@all, old @at, old amendment.changes) {
    keeps_quotes(@all, @at, amendment.changes)
  }

  verb = @peek().trim_chars(punctuation).lower_ascii()
  amount = money.parse(@peek(1)) else fail Problem.bad_amount(@peek(1))
  if amount == 0 { fail Problem.moves_nothing }
  @first = @at
  @at += 2
  var gist = Gist { verb, amount }
  if @sees_pro_rata() {
    @at += 2
    sources = @sources(lines, edit amendment)
    gist.pro_rata_sources = sources.map(source => source.key).sorted()
    take_shares(amount, sources, edit amendment)
    gist.target = @place("to", amount, lines, edit amendment)
    if sources.first_where(source => source.key == gist.target) is some(both) {
      fail Problem.source_is_destination(both.name)
    }
  } else if verb == "move" {
    gist.source = @place("from", -amount, lines, edit amendment)
    if @has_second_source(lines) { fail Problem.not_pro_rata }
    gist.target = @place("to", amount, lines, edit amendment)
    if gist.target == gist.source { fail Problem.moves_nothing }
  } else {
    if verb == "cut" {
      gist.source = @line("from", -amount, edit amendment)
    } else {
      gist.target = @line("to", amount, edit amendment)
    }

    if not @is_after_full_stop() {
      if @sees("funded") and @sees("from", 1) and @sees("reserves", 2) { @at += 1 }
      _ = @reserves(amount, edit amendment)
    }
  }

  if @instruction_runs_on() { fail Problem.extra_word(@peek()) }
  gist
}

// Reads the sources of a pro rata move, from its "from" up to its "to". No share is known until
// they've all been read, so each is added with just its quote.
fn Words.sources(edit self, lines: Map<Text, Line>, edit amendment: Amendment) -> List<Change> {
  claim @all == old @all
  claim if succeeds and keeps_quotes(@all, old @at, old amendment.changes) {
    keeps_quotes(@all, @at, amendment.changes)
  }

  claim if succeeds { result.size >= 2 and are_distinct(result) }

  if not @sees("from") { fail @lack_of("from") }
  @at += 1
  var sources = List<Change>(), keys = Set<Text>()
  loop {
    invariant are_distinct(sources) and every listed in sources { keys.has(listed.key) }

    if @lists_reserves(lines) { fail Problem.reserves_as_source }
    if @unquoted_source(0, lines) is some(name) { fail Problem.no_quote(name) }
    source = @quoted_line(0, edit amendment)
    if not keys.add(source.key) { fail Problem.source_twice(source.name) }
    sources.push(source)

    if @peek() == "," { @at += 1 }
    if @sees("to") { break }
    if @sees("and") {
      @at += 1
    } else if not @all[@at - 1].text.ends_with(",") {
      fail @lack_of("to")
    }
  }

  if sources is [only] { fail Problem.one_source(only.name) }
  sources
}

spec fn are_distinct(sources: [Change]) -> Bool {
  every i in 0..sources.size {
    every j in 0..i { sources[i].key != sources[j].key }
  }
}

fn take_shares(amount: Cents, sources: [Change], edit amendment: Amendment) {
  proved require are_distinct(sources)

  // Each source's line falls by its own share, and no other line's rise changes.
  spec before = old amendment.changes
  claim if succeeds {
    pro_rata.shares(amount, sources.map(source => source.quoted)) is some(due)
      and every at, source in sources {
        budget.rise_of(amendment.changes, source.key)
          == budget.rise_of(before, source.key) - due[at]
      }
  }

  claim every key: Text {
    sources.any(source => source.key == key)
      or budget.rise_of(amendment.changes, key) == budget.rise_of(before, key)
  }

  shares =
    pro_rata.shares(amount, sources.map(source => source.quoted)) else fail Problem.sources_all_zero
  for at, source in sources {
    if not amendment.add(Change { ..source, by: -shares[at], is_only_quoted: shares[at] == 0 }) {
      panic("the amendment already has this quote")
    }
  }
}

// Reads one end of a move. Returns its line's key, or none for reserves.
fn Words.place(
  edit self,
  preposition: Str,
  by: Cents,
  lines: Map<Text, Line>,
  edit amendment: Amendment,
) -> Text? {
  proved require preposition is "from" | "to"
  claim @all == old @all
  claim if succeeds and keeps_quotes(@all, old @at, old amendment.changes) {
    keeps_quotes(@all, @at, amendment.changes)
  }

  if preposition == "from" and @sees("from") and @unquoted_source(1, lines) is some(name) {
    fail Problem.no_quote(name)
  }

  if @sees(preposition) and not @has_longer_name() and @reserves(by.abs(), edit amendment) {
    return none
  }

  @line(preposition, by, edit amendment)
}

// Whether a name goes on after its first word, as in "from Reserves study (currently 1,200)".
fn Words.has_longer_name(self) -> Bool {
  next = @all.get(@at + 2) else return false
  if ends_in_punctuation(@peek(1)) or @sees("to", 2) { return false }

  // A new line may be the rest of a wrapped name, and then it leads up to a quote.
  next.starts is :nothing or @quoted_figure(@end_of_name(2)) is not none
}

// Reads "from reserves" or "to reserves", and returns false if neither is next.
fn Words.reserves(edit self, amount: Cents, edit amendment: Amendment) -> Bool {
  claim @all == old @all
  claim if keeps_quotes(@all, old @at, old amendment.changes) {
    keeps_quotes(@all, @at, amendment.changes)
  }

  if not @sees("reserves", 1) { return false }
  if @sees("from") {
    amendment.transfer.from_reserves += amount
  } else if @sees("to") {
    amendment.transfer.to_reserves += amount
  } else {
    return false
  }

  @at += 2
  true
}

// Reads words such as "from Parks (currently 1,200)", and returns the line's key.
fn Words.line(edit self, preposition: Str, by: Cents, edit amendment: Amendment) -> Text {
  proved require preposition is "from" | "to"
  claim @all == old @all
  claim if succeeds and keeps_quotes(@all, old @at, old amendment.changes) {
    keeps_quotes(@all, @at, amendment.changes)
  }

  if not @sees(preposition) { fail @lack_of(preposition) }
  @at += 1
  @quoted_line(by, edit amendment).key
}

// Reads words such as "Parks (currently 1,200)", and returns the change that it added.
fn Words.quoted_line(edit self, by: Cents, edit amendment: Amendment) -> Change {
  claim @all == old @all
  claim if succeeds and keeps_quotes(@all, old @at, old amendment.changes) {
    keeps_quotes(@all, @at, amendment.changes)
  }

  name = @name()
  if not @sees("(currently") { fail Problem.no_quote(name) }
  figure = @quoted_figure() else fail Problem.no_quote(name)
  quoted = money.parse(figure) else fail Problem.bad_amount(figure)
  if not @peek(1).trim_chars(punctuation).ends_with(")") { fail Problem.extra_word(@peek(1)) }
  @at += 2

  change = Change { key: budget.key(name), name, quoted, by, is_only_quoted: by == 0 }
  if not amendment.add(change) { fail Problem.two_quotes(name) }
  change
}

fn Words.name(edit self) -> Text {
  end = @end_of_name()
  name = @phrase(0, end)
  @at += end
  name
}

// Returns how far ahead a name stops, if it has got as far as `ahead`.
fn Words.end_of_name(self, ahead: Size = 0) -> Size {
  claim every at in @at + ahead..@at + result { at < @all.size and not opens_quote(@all[at].text) }

  var end = ahead
  while @all.get(@at + end) is some(word) and word.starts is not :paragraph {
    if @sees("(currently", end) or @is_at_instruction(end) { break }
    end += 1
  }

  end
}
