// Finds the lines that a letter names, in its subject or anywhere in the sender's own words.
import unicode
import ./budget { Change, Line }

// Returns the name of the first line that's named in a letter, and has none of the changes.
pub fn other_line(subject: Str, body: Str, lines: Map<Text, Line>, changes: [Change]) -> Text? {
  changed = Set.of(changes.map(change => change.key))
  for text in [subject, body] {
    for key in named_keys(budget.key(text), lines) {
      if not changed.has(key) { return lines[key].name }
    }
  }

  none
}

// A name that's only part of a longer one, as "Roads" is of "Roads - North", isn't a mention of its
// own line. Otherwise the longer line could never have a plain cut.
fn named_keys(text: Str, lines: Map<Text, Line>) -> List<Text> {
  var keys = List<Text>(), named_until = 0
  longest = budget.longest_key_size(lines)
  (starts, ends) = word_edges(text)
  for start in starts {
    further = ends[ends.partition_point(end => end <= max(start, named_until))..]
    in_reach = further[..further.partition_point(end => end - start <= longest)]
    if in_reach.last_where(end => lines.has(text[start..end])) is some(end) {
      keys.push(text[start..end])
      named_until = end
    }
  }

  keys
}

// Returns the offsets at which a name may start, and those at which it may end, with no letter or
// digit touching it. An accent goes with the letter that bears it.
fn word_edges(text: Str) -> (List<Int>, List<Int>) {
  var starts = List<Int>(), ends = List<Int>(), at = 0, is_in_word = false
  for grapheme in unicode.graphemes(text) {
    if not is_in_word { starts.push(at) }
    is_in_word = grapheme.chars.first() is some(c) and (unicode.is_letter(c) or unicode.is_digit(c))
    if not is_in_word { ends.push(at) }
    at += grapheme.size
  }

  ends.push(at)
  (starts, ends)
}
