// Splits a letter into words, and notes how each is laid out. Mail programs wrap long lines, so a
// letter is read by words, and an instruction may run over line breaks.
import unicode

// `follows` is the marker that begins its line, if the word comes straight after that.
pub data Word { text: Text, starts: Start, follows: Marker }
pub type Start = nothing | line | paragraph

// Bullets, and all else that lays a letter out and isn't a word of any sentence. An instruction may
// follow a plain bullet whatever its case. The others may just as well be wrapped prose or
// emphasis.
pub table Marker   | is_plain_bullet: Bool | is_only_marks: Bool {
  nothing          | false                 | false  // a word of a sentence
  dash             | true                  | true   // - or •
  number           | true                  | false  // 2. or any bare number
  bracketed_number | true                  | false  // 2) or (2)
  letter           | false                 | false  // b) or (ii)
  star             | false                 | true   // only ever followed, since `split` drops it
  indent           | false                 | true   // on each line of a block, even in mid-sentence
  rule             | false                 | true   // a ruled line, or any other marks
}

// HTML's lists and indents are written out with these, so that they're read as plain text's are.
pub const star_mark = "*"
pub const indent_mark = "|"

pub fn split(text: Str) -> List<Word> {
  var words = List<Word>(), starts = Start.paragraph
  for line in text.lines() {
    // Stars around a line are how plain text shows that it was bold. One on its own is a bullet.
    trimmed = unicode.trim(line)
    has_star = trimmed.strip_prefix(star_mark)?.chars.first() is some(c) and c.is_space()
    for at, word in unicode.words(trimmed.trim_chars("*")) {
      follows: Marker = match at {
        0 if has_star => :star
        1 => words[words.size - 1].marker()
        else => :nothing
      }

      words.push(Word { text: word, starts, follows })
      starts = :nothing
    }

    starts = if starts is :nothing { :line } else { :paragraph }
  }

  words
}

const digits = ascii_set("0123456789")
const list_marks = ascii_set("0123456789.()-")
const roman_digits = ascii_set("ivx")

pub fn Word.marker(self) -> Marker {
  is_bracketed = @text.ends_with(")")
  if @text[0].is_letter() and not is_bracketed { return :nothing }  // as most words are
  rest = @text.trim_chars(list_marks)
  if rest.is_empty() or @text is "•" | "·" | "–" | "—" {
    if not has_digit(@text) { :dash } else if is_bracketed { :bracketed_number } else { :number }
  } else if not (has_letter(@text) or has_digit(@text)) {
    if @text == indent_mark { :indent } else { :rule }
  } else if is_bracketed and (rest.size == 1 or rest.trim_chars(roman_digits).is_empty()) {
    :letter
  } else {
    :nothing
  }
}

pub fn Word.is_marker(self) -> Bool { @marker() is not :nothing }

// What a word's last character is. A pause is a colon or a semicolon, and a tone is a ! or a ?.
pub table Ending | ends_clause: Bool {
  nothing        | false
  comma          | false
  pause          | true
  full_stop      | true
  dots           | true
  tone           | true
}

pub fn Word.ending(self) -> Ending {
  match @text[@text.size - 1] {
    ',' => :comma
    ':' | ';' => :pause
    '.' => if @text.ends_with("..") { :dots } else { :full_stop }
    '!' | '?' => :tone
    else => :nothing
  }
}

// Whether it begins with a small letter, after any bracket or other mark.
pub fn Word.is_small(self) -> Bool {
  @text.chars.first_where(c => unicode.is_letter(c) or c.is_digit()) is some(first)
    and unicode.is_lower(first)
}

// A dash may come first, as it does before a name that signs a letter.
pub fn Word.is_capitalized(self) -> Bool {
  @text.trim_chars("-").chars.first() is some(c)
    and unicode.is_letter(c)
    and not unicode.is_lower(c)
}

pub fn Word.ends_in_digit(self) -> Bool { @text[@text.size - 1].is_digit() }

pub fn has_letter(word: Str) -> Bool { word.chars.any(c => unicode.is_letter(c)) }

pub fn has_digit(word: Str) -> Bool { word.find_in(digits) is not none }
