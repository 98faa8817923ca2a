// Decodes one email: who sent it, and what it says.
import extra/mbox
import extra/mime
import ./html_text
import ./own_words

// `position` counts the messages in the file from 1, so that the clerk can find one.
pub data Envelope { position: Int, address: Text?, received_at: Moment? }

pub data Letter {
  envelope: Envelope,
  councillor: Text,
  message_id: Text?,
  subject: Text,
  body: Body,
  whole_text: Frozen<Text>,  // all that it says, whoever wrote it, or nothing if it's damaged
}

pub type Body = text(Text) | damaged(reason: Text) | unclear_author(line: Text)

// Returns none unless there's exactly one, since mail programs disagree on which of two to show.
pub fn sender(message: mbox.Message) -> Text? {
  [field] = mime.Headers.parse(message.bytes).get_all("from") else return none
  senders = mime.parse_mailboxes_strict(field) catch _ { return none }
  [only] = senders else return none
  only.address
}

pub fn open_letter(envelope: Envelope, councillor: Str, bytes: [u8]) -> Letter {
  (message, problems) = mime.parse(bytes, mime.Limits {})
  (body, whole_text) = if problems.first() is some(problem) {
    (Body.damaged("{problem}"), Text(""))
  } else {
    read_body(message)
  }

  Letter {
    envelope,
    councillor,
    message_id: message.headers.get_text("message-id").map(field => without_comments(field)),
    subject: message.headers.get_text("subject") else "",
    body,
    whole_text: Frozen.of(whole_text),
  }
}

// Some programs leave out the < and > around a Message-ID.
fn without_comments(field: Str) -> Text {
  ids = mime.parse_message_ids(field)
  if ids.is_empty() { field.cut('(').0.trim() } else { ids.map(id => "<{id}>").join("") }
}

// Returns a letter's `body` and its `whole_text`.
fn read_body(message: mime.Part) -> (Body, Text) {
  var text = ""
  for part in message.body_parts(version_to_read(message)) {
    // Damage to the transfer encoding could drop a digit unnoticed. A flaw in the charset leaves
    // a U+FFFD, which can't pass for part of an amount, so that's no reason to refuse a letter.
    _ = part.decoded_body_strict() catch e { return (:damaged(e.message), "") }
    decoded = part.text_lossy()
    text.add(if is_html(part) { html_text.render(decoded).text } else { decoded })
    text.add("\n")
  }

  // A quoted message may run on past a picture, so the parts are put together first.
  (own_body(text), text)
}

pub fn own_body(text: Str) -> Body {
  own = own_words.without_quotations(text) catch e { return :unclear_author(e.line) }
  :text(own.trim())
}

// Plain text needs less guessing, but a mail program puts struck-out words in it like any others.
fn version_to_read(message: mime.Part) -> Str {
  is_blank = message.body_parts("text/plain").all(part => part.text_lossy().is_blank())
  has_deletions = message.body_parts("text/html")
    .any(part => is_html(part) and html_text.render(part.text_lossy()).has_deletions)
  if is_blank or has_deletions { "text/html" } else { "text/plain" }
}

fn is_html(part: mime.Part) -> Bool { part.headers.content_type() == "text/html" }
