// Works out which reason to give for an instruction that's malformed, so that the councillor is
// told what to mend.
part of wording

// Returns what's wrong when a keyword isn't next. It's only said to be missing if it's nowhere in
// what may be the instruction.
fn Words.lack_of(self, keyword: Str) -> Problem {
  written = @all[@first..@end_of_faulty_instruction()]
  if not written.any(word => parts_of(word.text).has(keyword)) { return :missing_word(keyword) }
  :misplaced_word(keyword, "{@all[@at - 2].text} {@all[@at - 1].text.trim_chars(punctuation)}")
}

// Reserves take no quote, so only the budget can say whether "Reserves and grants (currently 500)"
// is one source or two.
fn Words.lists_reserves(self, lines: Map<Text, Line>) -> Bool {
  if not @sees("reserves") { return false }
  end = @end_of_name()
  may_stand_alone = end == 1 or ends_in_punctuation(@peek()) or bare(@peek(1)) is "" | "and" | "to"
  may_stand_alone and not lines.has(budget.key(@phrase(0, end)))
}

// Returns a source whose name has no quote to end it, and so has run on into the destination's, as
// Parks has in "Parks to Library (currently 500)".
fn Words.unquoted_source(self, ahead: Size, lines: Map<Text, Line>) -> Text? {
  is_reserves = @sees("reserves", ahead)
  if is_reserves and @sees("to", ahead + 1) { return none }

  end = @end_of_name(ahead)
  first_to = try @find_each_to(ahead + 1, end).first()
  if lines.has(budget.key(@phrase(ahead, end))) or @has_place_after_quote(end) { return none }
  if @line_before_to(ahead, lines) is some(name) { return name }
  if is_reserves or not @has_place(first_to) { return none }
  @phrase(ahead, first_to).trim_chars(punctuation)
}

// Whether a move's source is followed by another, with its quote or without.
fn Words.has_second_source(self, lines: Map<Text, Line>) -> Bool {
  if @sees("to") or not @sees_separator() { return false }
  comma = Int(@peek() == ",")
  start = comma + Int(@sees("and", comma))
  @has_place_after_quote(@end_of_name(start)) or @line_before_to(start, lines) is not none
}

// Returns the longest name of a line that begins here and has "to" after it.
fn Words.line_before_to(self, ahead: Size, lines: Map<Text, Line>) -> Text? {
  // No name has more words than bytes, and a paragraph of prose may have "to" thousands of times.
  @find_each_to(ahead + 1, min(@end_of_name(ahead), ahead + budget.longest_key_size(lines) + 1))
    .map(at => @phrase(ahead, at))
    .last_where(name => lines.has(budget.key(name)))
}

// Whether there's a quote here, and then another source or a destination.
fn Words.has_place_after_quote(self, ahead: Size) -> Bool {
  @quoted_figure(ahead) is not none
    and (@sees("to", ahead + 2) or @sees_separator(ahead + 2))
    and @has_place(ahead + 2)
}

// Whether the words from here lead up to a quote, or to "to reserves".
fn Words.has_place(self, ahead: Size) -> Bool {
  end = @end_of_name(ahead)
  @quoted_figure(end) is not none or @find_each_to(ahead, end).any(at => @sees("reserves", at + 1))
}

fn Words.sees_separator(self, ahead: Size = 0) -> Bool {
  @peek(ahead) == "," or @sees("and", ahead) or @all[@at + ahead - 1].text.ends_with(",")
}

// Returns how far ahead each "to" is, from `ahead` up to `end`.
fn Words.find_each_to(self, ahead: Size, end: Size) -> List<Size> {
  var found = List<Size>()
  for at in ahead..end {
    if @sees("to", at) { found.push(at) }
  }

  found
}
