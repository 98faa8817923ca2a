// Judges the prose around the instructions, for signs that the letter doesn't mean just what they
// say: a lead-in that casts doubt on one, an order that isn't one, or a quote outside any.
part of wording

// A hedge is a word such as "oppose", which shows that the councillor may not be proposing what
// follows. These are from the prose since the last instruction.
data Hedges {
  in_sentence: Text? = none,  // the first in the sentence that's being read
  in_lead_in: Text? = none,   // the same, if it has come to a colon and only bullets have followed
}

fn Hedges.read(edit self, word: Word, next: Str) {
  if break_before(word) is :paragraph { @in_sentence = none }
  if @in_lead_in is not none and word.is_marker() { return }

  if @in_sentence is none { @in_sentence = hedge_in(word.text) }
  @in_lead_in = if word.text.trim_chars("*").ends_with(":") { @in_sentence } else { none }
  if @in_sentence is not none and has_stop(word, next) { @in_sentence = none }
}

fn hedge_in(word: Str) -> Text? {
  parts_of(word).first_where(part => part is "oppose" | "object" | "withdraw" | "option" | "either")
}

// Returns the opening words of an order such as "Then add the 5,000 to Library". It has no quote to
// give it away, and a cut beside it would balance without it. Any words may follow its figure, so
// they only decide how much of it is read out.
fn Words.loose_instruction(self) -> Text? {
  if not is_order(@peek()) { return none }
  figure = if @sees("the", 1) or @peek(1) is "$" | "£" | "€" { 2 } else { 1 }
  if not has_digit(@peek(figure)) or not @order_opens_sentence() { return none }
  last = if @sees_preposition(figure + 1) {
    figure + 1
  } else if @sees_preposition(figure + 2) {
    figure + 2
  } else if @sees_pro_rata(figure + 1) and @sees_preposition(figure + 3) {
    figure + 3
  } else {
    figure
  }

  @phrase(0, last + 1)
}

fn is_order(word: Str) -> Bool {
  bare(word) is "move" | "cut" | "add" | "transfer" | "give" | "put" | "allocate" | "spend"
}

// Returns the figure in a quote that's badly written, such as "(currently: $ 1,200)". Brackets that
// say more, as in "(currently 20 hours a week)", are prose.
fn Words.rough_quote(self) -> Text? {
  bracket = try @peek().find_in(ascii_set("(["))
  ahead = @phrase(0, min(max_quote_words, @all.size - @at)).lower_ascii()
  inside = ahead[bracket + 1..].trim()
  rest = try (inside.strip_prefix("currently") else inside.strip_prefix("now"))
  end = rest.find_in(ascii_set(")]")) else rest.size
  words = unicode.words(rest[..end].cut_text(". ").0)
  if words.any(word => has_letter(word) and not is_unit(word) and word is not "about" | "the") {
    return none
  }

  figure = try words.first_where(word => has_digit(word))
  figure.trim_chars(punctuation)
}

const max_quote_words = 8  // as in "( currently about $ 1 200 dollars )"

fn is_unit(word: Str) -> Bool {
  bare(word) is "dollars" | "pounds" | "euros" | "thousand" | "million"
}
