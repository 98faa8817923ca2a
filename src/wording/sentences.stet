// Decides where a sentence ends and where it goes on. No other file does.
//
// A sentence ends at a stop, or at a break in the layout. But a word with a small letter carries it
// on past any break, since nobody chooses where their mail is wrapped. `has_stop` and
// `break_before` say that, and the sentence that leads into an instruction goes by them alone.
//
// The four questions after them can't share one answer. The same words are often in doubt, and each
// question has its own safe side, which is the one that doesn't carry out what wasn't meant.
part of wording

// Whether a word has a stop, even inside quotation marks. "Cllr. Diaz's motion no. 3" has none.
fn has_stop(word: Word, next: Str) -> Bool {
  text =
    unicode.trim_where(word.text, c => c is '"' | '\'' | '”' | '’' | '(' | ')' | '*').lower_ascii()
  if text is "cllr." | "mr." | "mrs." | "ms." | "dr." | "e.g." | "i.e." { return false }
  if text == "no." and has_digit(next) { return false }
  text.bytes.last() is some('.' | '!' | '?')
}

// Returns the break before a word, unless the word carries its sentence past that.
fn break_before(word: Word) -> Start {
  if word.starts is :nothing or word.is_small() { :nothing } else { word.starts }
}

// May an instruction begin here, other than straight after another or a plain bullet? A wrong yes
// carries out the end of "I would never cut …", so it has to begin a line, even after a stop. But
// any clause may end above it, as "I propose:" does.
fn Words.instruction_may_begin(self) -> Bool {
  word = @all[@at]
  if word.starts is :nothing { return false }
  if break_before(word) is not :nothing { return true }
  above = @all[..@at].last_where(
    other => other.ending().ends_clause or not other.marker().is_only_marks
  ) else return true

  // These markers aren't plain bullets, so it takes a comma or a blank line as well.
  is_item = word.follows is :star
    or (above.starts is not :nothing and above.marker() is :bracketed_number | :letter)
  above.ending().ends_clause
    or (is_item and (word.starts is :paragraph or above.ending() is :comma))
}

// Does the sentence go on after the instruction that has just been read? A wrong no loses a
// condition such as "unless the grant arrives". So dots don't end it, and a new line has to begin
// something new.
fn Words.instruction_runs_on(self) -> Bool {
  next = @all.get(@at) else return false
  if @is_after_full_stop() or @is_at_instruction() { return false }
  if @next_word_carries_on() { return true }
  match next.starts {
    :nothing => true
    :line => not @line_begins_something_new() or @line_may_add_a_transfer()
    :paragraph => false
  }
}

// An instruction ends in a quote or in "reserves", so its full stop can't be an abbreviation's.
fn Words.is_after_full_stop(self) -> Bool { @all[@at - 1].ending() is :full_stop }

// Whether the next word after any markers is a small one, and begins no instruction that will be
// read, as an indented one won't be. A bare number is a word here, as in "2 councillors agree".
fn Words.next_word_carries_on(self) -> Bool {
  ahead =
    @all[@at..].find_where(word => word.ends_in_digit() or not word.is_marker()) else return false
  is_indented = @all[@at + ahead - 1].marker() is :indent
  @all[@at + ahead].is_small() and (is_indented or not @is_at_instruction(ahead))
}

// Whether a paragraph, an instruction or a capital follows any markers. A letter such as "(a)" is a
// word here, since it may number a condition, and after a comma even a capital may begin one.
fn Words.line_begins_something_new(self) -> Bool {
  ahead = @all[@at..].find_where(
    word => word.starts is :paragraph or word.marker() is :nothing | :letter
  ) else return true
  word = @all[@at + ahead]
  word.starts is :paragraph
    or @is_at_instruction(ahead)
    or (word.is_capitalized() and @all[@at - 1].ending() is not :comma)
}

// Passing over "- Funded from reserves" would lose a transfer.
fn Words.line_may_add_a_transfer(self) -> Bool {
  if @peek()[0] is 'A'..='Z' { return false }
  for ahead in 0..@end_of_name() {
    if @sees("reserves", ahead) { return true }
    if @all[@at + ahead].ending() is :full_stop | :dots { return false }
  }

  false
}

// Does this order open its sentence, but for markers and words such as "and then"? A wrong no
// applies the letter without it. So unlike an instruction it may be anywhere on a line, and more
// counts as a break before it.
fn Words.order_opens_sentence(self) -> Bool {
  for at in reverse 1..@at + 1 {
    if @is_break_for_order(at) { return true }
    if not (@all[at - 1].is_marker() or is_connective(@all[at - 1].text)) { return false }
  }

  true
}

fn is_connective(word: Str) -> Bool {
  bare(word) is "and" | "then" | "also" | "please" | "next" | "finally" | "instead" | "first"
    | "firstly" | "second" | "secondly" | "third" | "thirdly" | "lastly"
}

// Whether the word at `at` is parted from the one before it.
fn Words.is_break_for_order(self, at: Size) -> Bool {
  (before, word) = (@all[at - 1], @all[at])
  if before.ending() is :pause { return true }
  begins_line = word.starts is not :nothing or word.follows is :indent
  is_after_stop = has_stop(before, word.text)

  // Wrapping can also put an indent, or the number in "It would save 500 and add 20 hours", at the
  // start of a line. So they carry a sentence on as a small letter does.
  is_figure = word.ends_in_digit() and word.starts is not :paragraph and @all[at + 1].is_small()
  if not (word.is_small() or word.marker() is :indent or is_figure) {
    return begins_line or is_after_stop
  }

  // Those can still follow a stop, though not a quoted one, as in `say "No!" and`. They can also
  // begin an item of a list, or a letter's first sentence.
  (is_after_stop and before.ending().ends_clause)
    or (begins_line and (word.follows is :star or word.marker() is :letter or @is_greeting(at)))
}

// Whether the words before `end` are a first line such as "Dear Clerk,".
fn Words.is_greeting(self, end: Size) -> Bool {
  bare(@all[0].text) is "dear" | "hello" | "hi"
    and @all[..end].find_last_where(word => word.starts is not :nothing) == 0
    and not @all[..end - 1].any(word => word.ending() is :comma)
}

// Where does an instruction end, if it couldn't be read? Too early an end would say that it lacks a
// word that it has. So it goes on to the next one, or until there's both a full stop and a blank
// line.
fn Words.end_of_faulty_instruction(self) -> Size {
  var end = @at
  while @all.get(end) is some(word) and not @is_at_instruction(end - @at) {
    if break_before(word) is :paragraph and @all[end - 1].ending() is :full_stop | :dots { break }
    end += 1
  }

  end
}
