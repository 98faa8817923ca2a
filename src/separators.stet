// Looks for a "From " line that may begin a message, but that extra/mbox takes for part of the one
// before. The sender of that one would be credited with both. This reads the file as it's stored,
// since a message has lost the > that escapes such a line.
import extra/mbox

// `line` counts the lines of the file from 1.
pub data MayBeginMessage { line: Int }

pub type Search {
  unfinished: List<u8> = [],  // the start of a line that ends in a later piece
  count: Int = 0,             // of the lines that have ended
  above: Line = :other,
}

// A line is only `doubtful` below a blank one.
type Line = blank | doubtful | other

pub fn Search.new() -> Search { Search {} }

// Takes the next piece of the file.
pub fn Search.add(edit self, piece: [u8]) {
  var rest = piece
  while rest.cut('\n') is (end, some(after)) {
    if @unfinished.is_empty() {
      @add_line(end)
    } else {
      @add_line(concat([replace(edit @unfinished, []), end]))
    }

    rest = after
  }

  @unfinished.extend(rest)
}

pub fn Search.is_mid_line(self) -> Bool { not @unfinished.is_empty() }

fn Search.add_line(edit self, line: [u8]) {
  if @above is :doubtful and is_header_field(line) { fail MayBeginMessage { line: @count } }
  @count += 1
  @above = if line.trim().is_empty() {
    :blank
  } else if @above is :blank and line.starts_with("From ") and not is_separator(line) {
    :doubtful
  } else {
    :other
  }
}

// The library is asked, so that the two can't disagree.
fn is_separator(line: [u8]) -> Bool {
  messages = mbox.parse(concat(["From -\n\n", line, "\n"])) catch _ { return false }
  messages.size == 2
}

// A field's name is printable ASCII with no spaces, though old mail may have some before the colon.
fn is_header_field(line: [u8]) -> Bool {
  (start, some(_)) = line.cut(':') else return false
  name = start.trim_end()
  not name.is_empty() and name.all(byte => byte is '!'..='~')
}
