// Sorts the week's mail into councillors' letters and messages that are set aside.
part proofs/twice

import system
import extra/mbox
import extra/mime
import ./councillors { Councillors }
import ./email { Envelope, Letter }
import ./receipt { came_before }
import ./separators

pub type Mailbox {
  pub readonly letters: List<Letter> = [],
  pub readonly set_aside: List<Envelope> = [],
  pub readonly copies: List<Envelope> = [],
  seen: Map<Identity, Size> = Map(),  // where each letter is in `letters`, by any copy's identity
}
  // `seen` has every letter, so no two letters are copies of each other.
  claim every at, letter in @letters { @seen.get(identity_of(letter)) == at }
  claim every letter in @letters { @seen.has(own_identity_of(letter)) }

  // No message is taken for a copy of one with another councillor or Message-ID.
  claim every identity, at in @seen {
    at < @letters.size and identity_of(@letters[at]).origin == identity.origin
  }

// What copies of one letter have in common. The time stands in for a missing Message-ID.
data Identity { origin: Origin, content: Content }
data Origin { councillor: Text, message_id: Text?, received_at: Moment? }
type Content = words(Text) | damage(reason: Text)

// The file doesn't end in a line break, so messages, or a part of the last one, may be missing.
pub data CutShort {}

// `source` returns the next piece of an mbox file, or none at its end.
pub fn load<E>(councillors: Councillors, source: fn() -> List<u8>? fails E) -> Mailbox {
  // Every letter is from an address on the list, and bears the name that's listed for it.
  claim if succeeds {
    every letter in result.letters { is_from_councillor(councillors, letter) }
  }

  var reader = mbox.Reader.new(), mailbox = Mailbox {}, search = separators.Search.new()
  reader.max_message_bytes = system.no_limit

  // With a false Content-Length, a sender could hide the next message inside their own.
  reader.trusts_content_length = false
  while reader.next(() => unless_cut_or_joined(source(), edit search)) is some(message) {
    if mailbox.message_count() == 0 and message.is_folder_data() { continue }
    mailbox.file(councillors, message)
  }

  mailbox
}

// Passes on the next piece of the file. It fails if the file ends in the middle of a line, or if a
// message may be hidden in the one before it.
fn unless_cut_or_joined(take piece: List<u8>?, edit search: separators.Search) -> List<u8>? {
  if piece is none and search.is_mid_line() { fail CutShort {} }
  if piece is some(bytes) { search.add(bytes) }
  piece
}

spec fn is_from_councillor(councillors: Councillors, letter: Letter) -> Bool {
  letter.envelope.address is some(address) and councillors.name_of(address) == letter.councillor
}

fn Mailbox.message_count(self) -> Int { @letters.size + @set_aside.size + @copies.size }

fn Mailbox.file(edit self, councillors: Councillors, message: mbox.Message) {
  // A body is only opened once its sender has been found on the list.
  claim before mime.parse(_, _) { last Councillors.name_of returned some(_) }

  // A message is set aside just when its sender isn't listed, and then no letter changes.
  spec is_listed =
    email.sender(message) is some(address) and councillors.name_of(address) is not none
  claim @set_aside.size == old @set_aside.size + if is_listed { 0 } else { 1 }
  claim is_listed or @letters == old @letters

  // No message is lost, and a letter has the position, sender and time of the one that it came in.
  claim @message_count() == (old self).message_count() + 1
  claim every letter in @letters {
    (old @letters).has(letter)
      or (letter.envelope.position == @message_count()
        and letter.envelope.address == email.sender(message)
        and letter.envelope.received_at == message.received_at
        and is_from_councillor(councillors, letter))
  }

  // Each letter keeps the place in which it first appeared.
  claim every at, held in old @letters { @seen.get(identity_of(held)) == at }

  // A councillor's message is kept from now on, and filing it again changes no letter.
  claim has_message(self, councillors, message)
  claim every letter: Letter {
    if has_letter(old self, letter) { has_letter(self, letter) }
  }

  claim if has_message(old self, councillors, message) { @letters == old @letters }

  position = @message_count() + 1
  envelope = Envelope { position, address: email.sender(message), received_at: message.received_at }
  if envelope.address is some(address) and councillors.name_of(address) is some(councillor) {
    @add_letter(email.open_letter(envelope, councillor, message.bytes))
  } else {
    @set_aside.push(envelope)
  }
}

// Whether the letter in a message has been filed, if it's from a councillor.
spec fn has_message(mailbox: Mailbox, councillors: Councillors, message: mbox.Message) -> Bool {
  address = email.sender(message) else return true
  councillor = councillors.name_of(address) else return true
  envelope = Envelope { position: 0, address, received_at: message.received_at }
  has_letter(mailbox, email.open_letter(envelope, councillor, message.bytes))
}

spec fn has_letter(mailbox: Mailbox, letter: Letter) -> Bool {
  mailbox.seen.get(identity_of(letter)) is some(at) and not came_before(letter, mailbox.letters[at])
}

// Only the first copy to arrive counts. Quotes alone wouldn't stop a second one, since its lines
// may have gone back to their old figures, or reserves may have grown enough to pay for it.
fn Mailbox.add_letter(edit self, take letter: Letter) {
  spec before = old @letters
  spec added = old letter
  spec original = (old @seen).get(identity_of(added)) else (old @seen).get(own_identity_of(added))

  // A new letter goes last. A copy takes its original's place if it came earlier, and else does
  // nothing.
  claim @letters == match original {
    none => before + [added]
    some(at) => if came_before(added, before[at]) { before.with_item_at(at, added) } else { before }
  }

  // It's a copy of any letter that has all of its words, and isn't new if one has its own words.
  claim every at, held in before {
    if is_copy(held, added) { original == at }
  }

  claim every held in before {
    if own_identity_of(held) == own_identity_of(added) { original is not none }
  }

  // `seen` keeps all that it had, and gains this letter's identities and no other.
  claim @seen.get(identity_of(added)) == (original else before.size)
  claim every identity, at in old @seen { @seen.get(identity) == at }
  claim every identity, _ in @seen {
    (old @seen).has(identity)
      or identity == identity_of(added)
      or identity == own_identity_of(added)
  }

  (identity, own_identity) = (identity_of(letter), own_identity_of(letter))
  at = @seen.get(identity) else @seen.get(own_identity) else @letters.size
  @seen[identity] = at
  if not @seen.has(own_identity) { @seen[own_identity] = at }
  if at == @letters.size {
    @letters.push(letter)
    return
  }

  is_earlier = letter.envelope.received_at is some(this)
    and @letters[at].envelope.received_at is some(other)
    and this < other
  later = if is_earlier { replace(edit @letters[at], letter) } else { letter }
  @copies.push(later.envelope)
}

// This goes by all of the words, since wrapping can change which are taken for the sender's own.
fn identity_of(letter: Letter) -> Identity {
  Identity {
    origin: Origin {
      councillor: letter.councillor,
      message_id: letter.message_id,
      received_at: if letter.message_id is none { letter.envelope.received_at } else { none },
    },
    content: if letter.body is :damaged(reason) { :damage(reason) } else { :words(letter.words) },
  }
}

// Copies may also differ in what isn't read, as when a list adds its footer below a forward.
fn own_identity_of(letter: Letter) -> Identity {
  :text(own) = letter.body else return identity_of(letter)
  Identity { ..identity_of(letter), content: :words(email.in_one_line(own)) }
}

spec fn is_copy(a: Letter, b: Letter) -> Bool {
  is_damaged = a.body is :damaged(_) or b.body is :damaged(_)
  a.councillor == b.councillor
    and (if is_damaged { a.body == b.body } else { a.words == b.words })
    and a.message_id == b.message_id
    and (a.message_id is not none or a.envelope.received_at == b.envelope.received_at)
}
