// Turns HTML mail into the text that its reader sees. A line with a > stands for each quotation. A
// blockquote that isn't marked as one may be the sender's own indent, so it's kept, behind | marks.
import html
import unicode
import html/appearance
import ./layout { indent_mark, star_mark }

// `has_deletions` says whether any words were left out as struck out or hidden. `is_at_item`
// says whether an item of a list has begun, and has no words yet.
pub data Page { text: Text = "", has_deletions: Bool = false, is_at_item: Bool = false }

// An open element, with all that it inherits from those around it.
data Element {
  name: Text = "",
  is_skipped: Bool = false,
  is_deleted: Bool = false,
  is_indented: Bool = false,
  is_off_the_line: Bool = false,
  keeps_line_breaks: Bool = false,
}

pub fn render(source: Str) -> Page {
  var page = Page {}, sheet = appearance.StyleSheet.new(), open = List<Element>()
  for token in html.tokenizer(source) {
    current = open.last() else Element {}
    match token {
      :start(tag) => {
        if tag.name == "br" { page.text.add("\n") } else { page.separate(tag.name) }
        if tag.name == "li" { page.is_at_item = true }
        if is_quotation(tag) { page.text.add(">\n") }
        if has_optional_end(tag.name) and current.name == tag.name { _ = open.pop() }
        if not html.is_void(tag.name) {
          open.push(child_of(open.last() else Element {}, tag, sheet))
        }
      }
      :end(name) => {
        if open.find_last_where(element => element.name == name) is some(at) { open.truncate(at) }
        if name is "li" | "ul" | "ol" { page.is_at_item = false }
        page.separate(name)
      }
      :text(css) if current.name == "style" => sheet.add(css)
      :text(words) => page.add(words, current)
      :comment(_) => {}
    }
  }

  page
}

fn child_of(parent: Element, tag: html.Tag, sheet: appearance.StyleSheet) -> Element {
  from_sheet = sheet.style_for(tag.name, tag.get("class") else "")
  style = appearance.read_style(tag.get("style") else "", tag.get("hidden"), from_sheet)
  is_struck = style.is_struck or tag.name is "s" | "strike" | "del"
  is_hidden = style.is_invisible or style.is_displayed == false
  Element {
    name: tag.name,
    is_skipped: parent.is_skipped or is_quotation(tag) or tag.name is "script" | "title",
    is_deleted: parent.is_deleted or is_struck or is_hidden,
    is_indented: parent.is_indented or tag.name == "blockquote",
    is_off_the_line: parent.is_off_the_line
      or style.position is not none
      or tag.name is "sup" | "sub",
    keeps_line_breaks: style.keeps_line_breaks else (parent.keeps_line_breaks or tag.name == "pre"),
  }
}

fn is_quotation(tag: html.Tag) -> Bool {
  tag.name == "blockquote"
    and (tag.get("type") == "cite"
      or (tag.get("class") else "").contains("quote")
      or (tag.get("style") else "").contains("border-left"))
}

fn has_optional_end(name: Str) -> Bool { name is "p" | "li" | "dd" | "dt" | "td" | "th" }

fn Page.separate(edit self, name: Str) {
  if name is "td" | "th" {
    @text.add(" ")
  } else if appearance.separates_words(name) and not @text.ends_with("\n") {
    @text.add("\n")
  }
}

fn Page.add(edit self, words: Str, element: Element) {
  if element.is_skipped { return }
  if element.is_deleted {
    if not words.is_blank() { @has_deletions = true }
    return
  }

  // A footnote's number mustn't become a digit of the amount before it.
  if element.is_off_the_line and is_digit(@text.bytes.last()) and is_digit(words.bytes.first()) {
    @text.add("^")
  }

  mark = if element.is_indented { "{indent_mark} " } else { "" }
  if @text.ends_with("\n") or @text.is_empty() { @text.add(mark) }

  // An item that begins with a small letter needs its bullet, or it would carry on a sentence.
  if @is_at_item and unicode.trim(words).chars.first() is some(first) {
    if unicode.is_lower(first) { @text.add("{star_mark} ") }
    @is_at_item = false
  }

  line_break = if element.keeps_line_breaks { "\n{mark}" } else { " " }
  @text.add(words.replace("\n", line_break))
}

fn is_digit(byte: u8?) -> Bool { byte is some('0'..='9') }
