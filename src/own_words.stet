// Separates what a sender wrote from what they quoted. A councillor who replies to an amendment,
// or forwards one, isn't proposing it.
import html
import unicode

// What follows `line` may be an earlier message, or may be the rest of the sender's amendment.
pub data UnclearAuthor { line: Text }

pub fn without_quotations(text: Str) -> Text {
  lines = text.lines().map(line => unicode.trim(line))
  var own = "", doubtful = ""
  var doubt: UnclearAuthor? = none
  for at, line in lines {
    if starts_earlier_message(lines[at..]) { break }
    if doubt is none and is_addressed_block(lines[at..]) { doubt = UnclearAuthor { line } }
    edit part = if doubt is none { own } else { doubtful }
    part.add(if line.starts_with(">") { "\n" } else { "{line}\n" })
  }

  // A wrong guess would apply half of an amendment, or someone else's along with it.
  if doubt is some(unclear) and has_quote(own) and has_quote(doubtful) { fail unclear }
  own
}

fn has_quote(text: Str) -> Bool { text.lower_ascii().contains("(currently") }

// Outlook's replies, and most programs' forwards, put the earlier message last, without > marks.
fn starts_earlier_message(lines: [Str]) -> Bool { is_banner(lines[0]) or is_copied_header(lines) }

fn is_banner(line: Str) -> Bool {
  line.trim_chars(ascii_set("- :")).lower_ascii() is "original message" | "forwarded message"
    | "begin forwarded message"
}

fn is_copied_header(lines: [Str]) -> Bool {
  label = lines[0].trim_chars("*").cut(':').0
  (label == "From" and is_labeled_block(lines))
    or (unicode.trim(label) is "De" | "Von" | "Van" | "Da" | "Fra" | "Från" | "Od"
      and is_addressed_block(lines))
}

// This is the shape of a header in any language, but also of a signature that begins "Email:".
fn is_addressed_block(lines: [Str]) -> Bool { is_labeled_block(lines) and lines[0].has('@') }

fn is_labeled_block(lines: [Str]) -> Bool {
  lines.size >= 3 and lines[..3].all(line => is_labeled(line))
}

fn is_labeled(line: Str) -> Bool {
  (label, value) = line.cut(':')
  value is not none and unicode.words(label).size == 1
}

// Keeps the line breaks that a reader sees, and leaves out text that's quoted or struck out.
pub fn from_html(page: Str) -> Text {
  var text = "", open_skipped = 0, open_pre = 0
  for token in html.tokenizer(page) {
    match token {
      :start(tag) => {
        if is_skipped(tag.name) { open_skipped += 1 }
        if tag.name == "pre" { open_pre += 1 }
        if tag.name == "br" { text.add("\n") } else { separate(edit text, tag.name) }
      }
      :end(name) => {
        if is_skipped(name) and open_skipped > 0 { open_skipped -= 1 }
        if name == "pre" and open_pre > 0 { open_pre -= 1 }
        separate(edit text, name)
      }
      :text(_) if open_skipped > 0 => {}
      :text(words) if open_pre > 0 => text.add(words)
      :text(words) => text.add(words.replace("\r", " ").replace("\n", " "))
      :comment(_) => {}
    }
  }

  text
}

fn is_skipped(tag: Str) -> Bool {
  tag is "blockquote" | "s" | "strike" | "del" | "style" | "script" | "title"
}

fn separate(edit text: Text, tag: Str) {
  if tag is "td" | "th" { text.add(" ") }
  is_block = tag is "p" | "div" | "li" | "tr" | "pre" | "hr" | "blockquote" | "h1" | "h2" | "h3"
  if is_block and not text.ends_with("\n") { text.add("\n") }
}
