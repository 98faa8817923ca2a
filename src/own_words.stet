// Separates what a sender wrote from what they quoted. A councillor who replies to an amendment,
// or forwards one, isn't proposing it.
import unicode
import ./layout { indent_mark }

// What begins at `line` may be an earlier message, or may be the rest of the sender's amendment.
pub data UnclearAuthor { line: Text }

// A wrong guess would apply half of an amendment, or someone else's. So text is only left out where
// it's surely quoted, and this fails if an amendment stands where it might be.
pub fn without_quotations(text: Str) -> Text {
  lines = text.lines().map(line => unicode.trim(line))
  var own = "", doubt: UnclearAuthor? = none
  for at, line in lines {
    if line.starts_with(">") {
      own.add("\n")
      continue
    }

    if starts_earlier_message(lines[at..]) {
      // A memo begins just as a forward does.
      if not has_quote(own) and lines[at..].any(has_quote) { fail UnclearAuthor { line } }
      break
    }

    if line.starts_with(indent_mark) and has_quote(line) { fail UnclearAuthor { line } }
    if doubt is none and may_start_earlier_message(lines, at) { doubt = UnclearAuthor { line } }
    if doubt is some(unclear) and has_quote(line) { fail unclear }
    own.add("{line}\n")
  }

  own
}

fn has_quote(text: Str) -> Bool { text.lower_ascii().contains("(currently") }

// Outlook's replies, and most programs' forwards, put the earlier message last, without > marks.
fn starts_earlier_message(lines: [Str]) -> Bool {
  line = lines[0].lower_ascii()
  if line == "begin forwarded message:" or (line.starts_with("--") and is_banner(line)) {
    return true
  }

  labels = header_labels(lines)
  labels.size >= 3
    and means_from(labels[0])
    and (line.has('@') or labels.has("sent") or (labels.has("date") and labels.has("subject")))
}

// These are signs of an earlier message, but also of a sender's own headings or signature.
fn may_start_earlier_message(lines: [Str], at: Size) -> Bool {
  labels = header_labels(lines[at..])
  (labels.size >= 3 and (lines[at].has('@') or labels.any(label => means_from(label))))
    or ((is_banner(lines[at]) or is_attribution(lines, at)) and not has_marks(lines[at + 1..]))
}

fn is_banner(line: Str) -> Bool {
  words = line.trim_chars(ascii_set("- ")).lower_ascii()
  ["original message", "forwarded message", "forwarded by"].any(
    opening => words.starts_with(opening)
  )
}

// Whether a line ends words such as "On Monday, Ann <ann@town.example> wrote:", which may have been
// wrapped. The address gives them away in any language.
fn is_attribution(lines: [Str], at: Size) -> Bool {
  line = lines[at]
  line.ends_with("wrote:")
    or line.contains("wrote --")
    or (line.ends_with(":") and lines[max(at - 1, 0)..at + 1].any(has_bracketed_address))
}

fn has_bracketed_address(line: Str) -> Bool {
  not line.starts_with(">") and line.cut('@').1 is some(domain) and domain.has('>')
}

// Whether the next text has > or | marks, which show where a quotation ends.
fn has_marks(lines: [Str]) -> Bool {
  lines.first_where(line => line != "") is some(next)
    and (next.starts_with(">") or next.starts_with(indent_mark))
}

fn means_from(label: Str) -> Bool {
  label is "from" | "de" | "von" | "van" | "da" | "fra" | "från" | "od"
}

// A header shows what it is within this many lines, even with a whole council on its To line.
const max_header_lines = 40

// Returns the labels of a header that begins here. Its fields may be wrapped, or double-spaced.
fn header_labels(lines: [Str]) -> List<Text> {
  var labels = List<Text>(), may_be_wrapped = false
  for line in lines.first_items(max_header_lines) {
    if has_quote(line) or line.starts_with(">") { break }
    if label_of(line) is some(label) {
      labels.push(label)
    } else if labels.is_empty() or (line != "" and not may_be_wrapped) {
      break
    }

    may_be_wrapped = line != ""
  }

  labels
}

fn label_of(line: Str) -> Text? {
  (label, some(_)) = line.cut(':') else return none
  [word] = unicode.words(label) else return none
  unicode.lower(word.trim_chars("*"))
}
