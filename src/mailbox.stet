// Sorts the week's mail into councillors' letters and messages that are set aside.
part proofs/twice

import system
import unicode
import extra/mbox
import extra/mime
import ./councillors { Councillors }
import ./html_text
import ./own_words
import ./separators

// `position` counts the messages in the file from 1, so that the clerk can find one.
pub data Envelope { position: Int, address: Text?, received_at: Moment? }

pub data Letter {
  envelope: Envelope,
  councillor: Text,
  message_id: Text?,
  subject: Text,
  body: Body,
  words: Text,  // all that it has, whoever wrote them, as `in_one_line` gives them
}

pub type Body = text(Text) | damaged(reason: Text) | unclear_author(line: Text)

pub type Mailbox {
  pub readonly letters: List<Letter> = [],
  pub readonly set_aside: List<Envelope> = [],
  pub readonly copies: List<Envelope> = [],
  seen: Map<Identity, Size> = Map(),  // where each letter is in `letters`, by any copy's identity
}
  // `seen` has every letter, so no two letters are copies of each other.
  claim every at, letter in @letters { @seen.get(letter.identity()) == at }
  claim every letter in @letters { @seen.has(letter.own_identity()) }

  // No message is taken for a copy of one with another councillor or Message-ID.
  claim every identity, at in @seen {
    at < @letters.size and @letters[at].identity().origin == identity.origin
  }

// What copies of one letter have in common. The time stands in for a missing Message-ID.
data Identity { origin: Origin, content: Content }
data Origin { councillor: Text, message_id: Text?, received_at: Moment? }
type Content = words(Text) | damage(reason: Text)

// The file doesn't end in a line break, so messages, or a part of the last one, may be missing.
pub data CutShort {}

// `source` returns the next piece of an mbox file, or none at its end.
pub fn load<E>(councillors: Councillors, source: fn() -> List<u8>? fails E) -> Mailbox {
  // Every letter is from an address on the list, and bears the name that's listed for it.
  claim if succeeds {
    every letter in result.letters { is_from_councillor(councillors, letter) }
  }

  var reader = mbox.Reader.new(), mailbox = Mailbox {}, search = separators.Search.new()
  reader.max_message_bytes = system.no_limit

  // With a false Content-Length, a sender could hide the next message inside their own.
  reader.trusts_content_length = false
  while reader.next(() => checked(source(), edit search)) is some(message) {
    if mailbox.message_count() == 0 and message.is_folder_data() { continue }
    mailbox.file(councillors, message)
  }

  mailbox
}

// Passes on the next piece of the file. It fails if the file ends in the middle of a line, or if a
// message may be hidden in the one before it.
fn checked(take piece: List<u8>?, edit search: separators.Search) -> List<u8>? {
  if piece is none and search.is_mid_line() { fail CutShort {} }
  if piece is some(bytes) { search.add(bytes) }
  piece
}

spec fn is_from_councillor(councillors: Councillors, letter: Letter) -> Bool {
  letter.envelope.address is some(address) and councillors.name_of(address) == letter.councillor
}

fn Mailbox.message_count(self) -> Int { @letters.size + @set_aside.size + @copies.size }

fn Mailbox.file(edit self, councillors: Councillors, message: mbox.Message) {
  // A body is only opened once its sender has been found on the list.
  claim before mime.parse(_, _) { last Councillors.name_of returned some(_) }

  // A message is set aside just when its sender isn't listed, and then no letter changes.
  spec is_listed = sender(message) is some(address) and councillors.name_of(address) is not none
  claim @set_aside.size == old @set_aside.size + if is_listed { 0 } else { 1 }
  claim is_listed or @letters == old @letters

  // No message is lost, and a letter has the position, sender and time of the one that it came in.
  claim @message_count() == (old self).message_count() + 1
  claim every letter in @letters {
    (old @letters).has(letter)
      or (letter.envelope.position == @message_count()
        and letter.envelope.address == sender(message)
        and letter.envelope.received_at == message.received_at
        and is_from_councillor(councillors, letter))
  }

  // Each letter keeps the place in which it first appeared.
  claim every at, held in old @letters { @seen.get(held.identity()) == at }

  // A councillor's message is kept from now on, and filing it again changes no letter.
  claim has_message(self, councillors, message)
  claim every letter: Letter {
    if has_letter(old self, letter) { has_letter(self, letter) }
  }

  claim if has_message(old self, councillors, message) { @letters == old @letters }

  position = @message_count() + 1
  envelope = Envelope { position, address: sender(message), received_at: message.received_at }
  if envelope.address is some(address) and councillors.name_of(address) is some(councillor) {
    @add_letter(open_letter(envelope, councillor, message.bytes))
  } else {
    @set_aside.push(envelope)
  }
}

// Whether the letter in a message has been filed, if it's from a councillor.
spec fn has_message(mailbox: Mailbox, councillors: Councillors, message: mbox.Message) -> Bool {
  address = sender(message) else return true
  councillor = councillors.name_of(address) else return true
  envelope = Envelope { position: 0, address, received_at: message.received_at }
  has_letter(mailbox, open_letter(envelope, councillor, message.bytes))
}

spec fn has_letter(mailbox: Mailbox, letter: Letter) -> Bool {
  mailbox.seen.get(letter.identity()) is some(at) and not came_before(letter, mailbox.letters[at])
}

// Only the first copy to arrive counts. Quotes alone wouldn't stop a second one, since its lines
// may have gone back to their old figures, or reserves may have grown enough to pay for it.
fn Mailbox.add_letter(edit self, take letter: Letter) {
  spec before = old @letters
  spec added = old letter
  spec original = (old @seen).get(added.identity()) else (old @seen).get(added.own_identity())

  // A new letter goes last. A copy takes its original's place if it came earlier, and else does
  // nothing.
  claim @letters == match original {
    none => before + [added]
    some(at) => if came_before(added, before[at]) { before.with_item_at(at, added) } else { before }
  }

  // It's a copy of any letter that has all of its words, and isn't new if one has its own words.
  claim every at, held in before {
    if is_copy(held, added) { original == at }
  }

  claim every held in before {
    if held.own_identity() == added.own_identity() { original is not none }
  }

  // `seen` keeps all that it had, and gains this letter's identities and no other.
  claim @seen.get(added.identity()) == (original else before.size)
  claim every identity, at in old @seen { @seen.get(identity) == at }
  claim every identity, _ in @seen {
    (old @seen).has(identity) or identity == added.identity() or identity == added.own_identity()
  }

  (identity, own_identity) = (letter.identity(), letter.own_identity())
  at = @seen.get(identity) else @seen.get(own_identity) else @letters.size
  @seen[identity] = at
  if not @seen.has(own_identity) { @seen[own_identity] = at }
  if at == @letters.size {
    @letters.push(letter)
    return
  }

  is_earlier = letter.envelope.received_at is some(this)
    and @letters[at].envelope.received_at is some(other)
    and this < other
  later = if is_earlier { replace(edit @letters[at], letter) } else { letter }
  @copies.push(later.envelope)
}

// This goes by all of the words, since wrapping can change which are taken for the sender's own.
fn Letter.identity(self) -> Identity {
  Identity {
    origin: Origin {
      councillor: @councillor,
      message_id: @message_id,
      received_at: if @message_id is none { @envelope.received_at } else { none },
    },
    content: if @body is :damaged(reason) { :damage(reason) } else { :words(@words) },
  }
}

// Copies may also differ in what isn't read, as when a list adds its footer below a forward.
fn Letter.own_identity(self) -> Identity {
  :text(own) = @body else return @identity()
  Identity { ..@identity(), content: :words(in_one_line(own)) }
}

// Returns the words with one space between them. The marks that begin a quoted or indented line are
// left out, since wrapping adds more of them.
fn in_one_line(text: Str) -> Text {
  var line = ""
  for marked in unicode.words(text) {
    word = marked.trim_chars(ascii_set(">|"))
    if word.is_empty() { continue }
    if not line.is_empty() { line.push(' ') }
    line.add(word)
  }

  line
}

spec fn is_copy(a: Letter, b: Letter) -> Bool {
  is_damaged = a.body is :damaged(_) or b.body is :damaged(_)
  a.councillor == b.councillor
    and (if is_damaged { a.body == b.body } else { a.words == b.words })
    and a.message_id == b.message_id
    and (a.message_id is not none or a.envelope.received_at == b.envelope.received_at)
}

spec fn came_before(a: Letter, b: Letter) -> Bool {
  a.envelope.received_at is some(first)
    and b.envelope.received_at is some(second)
    and first < second
}

// Returns none unless there's exactly one, since mail programs disagree on which of two to show.
fn sender(message: mbox.Message) -> Text? {
  [field] = mime.Headers.parse(message.bytes).get_all("from") else return none
  senders = mime.parse_mailboxes_strict(field) catch _ { return none }
  [only] = senders else return none
  only.address
}

fn open_letter(envelope: Envelope, councillor: Str, bytes: [u8]) -> Letter {
  (message, problems) = mime.parse(bytes, mime.Limits {})
  (body, words) = if problems.first() is some(problem) {
    (Body.damaged("{problem}"), Text(""))
  } else {
    read_body(message)
  }

  Letter {
    envelope,
    councillor,
    message_id: message.headers.get_text("message-id").map(field => without_comments(field)),
    subject: message.headers.get_text("subject") else "",
    body,
    words,
  }
}

// Some programs leave out the < and > around a Message-ID.
fn without_comments(field: Str) -> Text {
  ids = mime.parse_message_ids(field)
  if ids.is_empty() { field.cut('(').0.trim() } else { ids.map(id => "<{id}>").join("") }
}

// Returns a letter's `body` and its `words`.
fn read_body(message: mime.Part) -> (Body, Text) {
  var text = ""
  for part in message.body_parts(version_to_read(message)) {
    // Damage to the transfer encoding could drop a digit unnoticed. A flaw in the charset leaves
    // a U+FFFD, which can't pass for part of an amount, so that's no reason to refuse a letter.
    _ = part.decoded_body_strict() catch e { return (:damaged(e.message), "") }
    decoded = part.text_lossy()
    text.add(if is_html(part) { html_text.render(decoded).text } else { decoded })
    text.add("\n")
  }

  // A quoted message may run on past a picture, so the parts are put together first.
  (own_body(text), in_one_line(text))
}

pub fn own_body(text: Str) -> Body {
  own = own_words.without_quotations(text) catch e { return :unclear_author(e.line) }
  :text(own.trim())
}

// Plain text needs less guessing, but a mail program puts struck-out words in it like any others.
fn version_to_read(message: mime.Part) -> Str {
  is_blank = message.body_parts("text/plain").all(part => part.text_lossy().is_blank())
  has_deletions = message.body_parts("text/html")
    .any(part => is_html(part) and html_text.render(part.text_lossy()).has_deletions)
  if is_blank or has_deletions { "text/html" } else { "text/plain" }
}

fn is_html(part: mime.Part) -> Bool { part.headers.content_type() == "text/html" }

// Whether the mailbox says when each letter arrived.
pub fn Mailbox.is_timed(self) -> Bool {
  claim result != any letter in @letters { letter.envelope.received_at is none }

  @letters.all(letter => letter.envelope.received_at is not none)
}

// The Date header is ignored, since its sender chooses it. Letters that arrived together stay in
// the file's order, as they all do if any time is missing.
pub fn Mailbox.in_order_of_receipt(self) -> List<Letter> {
  claim is_permutation(result, @letters)
  claim if not @is_timed() { result == @letters }
  claim if @is_timed() {
    every later in 0..result.size {
      every earlier in 0..later {
        may_precede(result[earlier].envelope, result[later].envelope)
      }
    }
  }

  if not @is_timed() { return @letters }

  // A stable sort isn't enough, since a letter's earliest copy may come late in the file.
  @letters.sorted_by(
    letter => (
      letter.envelope.received_at else panic("every letter has a time"),
      letter.envelope.position,
    )
  )
}

spec fn may_precede(earlier: Envelope, later: Envelope) -> Bool {
  earlier.received_at is some(first)
    and later.received_at is some(second)
    and (first < second or (first == second and earlier.position <= later.position))
}
