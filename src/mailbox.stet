// Sorts the week's mail into councillors' letters and messages that are set aside.
part proofs/twice

import system
import extra/mbox
import extra/mime
import ./copies { Placed, Places, has_same_origin, is_copy, is_full_copy }
import ./councillors { Councillors }
import ./email { Envelope, Letter }
import ./receipt { came_before }
import ./separators

pub type Mailbox {
  pub readonly letters: List<Letter> = [],
  pub readonly set_aside: List<Envelope> = [],
  pub readonly copies: List<Envelope> = [],
  places: Places = Places.new(),  // where in `letters` each letter and its copies go
}
  // Each place holds one of the letters that were given it.
  claim @letters.size == @places.count
  claim every place, letter in @letters { @places.history.has(Placed { letter, place }) }

  // None of the others came before it, or had another councillor or Message-ID.
  claim every filed in @places.history {
    filed.place < @letters.size
      and not came_before(filed.letter, @letters[filed.place])
      and has_same_origin(filed.letter, @letters[filed.place])
  }

  // No two letters have all the same words.
  claim every i in 0..@letters.size {
    every j in 0..i { not is_full_copy(@letters[j], @letters[i]) }
  }

// The file doesn't end in a line break, so messages, or a part of the last one, may be missing.
pub data CutShort {}

// `source` returns the next piece of an mbox file, or none at its end.
pub fn load<E>(councillors: Councillors, source: fn() -> List<u8>? fails E) -> Mailbox {
  // Every letter is from an address on the list, and bears the name that's listed for it.
  claim if succeeds {
    every letter in result.letters { is_from_councillor(councillors, letter) }
  }

  var reader = mbox.Reader.new(), mailbox = Mailbox {}, search = separators.Search.new()
  reader.max_message_bytes = system.no_limit

  // With a false Content-Length, a sender could hide the next message inside their own.
  reader.trusts_content_length = false
  while reader.next(() => unless_cut_or_joined(source(), edit search)) is some(message) {
    if mailbox.message_count() == 0 and message.is_folder_data() { continue }
    mailbox.file(councillors, message)
  }

  mailbox
}

// Passes on the next piece of the file. It fails if the file ends in the middle of a line, or if a
// message may be hidden in the one before it.
fn unless_cut_or_joined(take piece: List<u8>?, edit search: separators.Search) -> List<u8>? {
  if piece is none and search.is_mid_line() { fail CutShort {} }
  if piece is some(bytes) { search.add(bytes) }
  piece
}

spec fn is_from_councillor(councillors: Councillors, letter: Letter) -> Bool {
  letter.envelope.address is some(address) and councillors.name_of(address) == letter.councillor
}

fn Mailbox.message_count(self) -> Int { @letters.size + @set_aside.size + @copies.size }

fn Mailbox.file(edit self, councillors: Councillors, message: mbox.Message) {
  // A body is only opened once its sender has been found on the list.
  claim before mime.parse(_, _) { last Councillors.name_of returned some(_) }

  // A message is set aside just when its sender isn't listed, and then no letter changes.
  spec is_listed =
    email.sender(message) is some(address) and councillors.name_of(address) is not none
  claim @set_aside.size == old @set_aside.size + if is_listed { 0 } else { 1 }
  claim is_listed or @letters == old @letters

  // No message is lost, and a letter has the position, sender and time of the one that it came in.
  claim @message_count() == (old self).message_count() + 1
  claim every letter in @letters {
    (old @letters).has(letter)
      or (letter.envelope.position == @message_count()
        and letter.envelope.address == email.sender(message)
        and letter.envelope.received_at == message.received_at
        and is_from_councillor(councillors, letter))
  }

  // Each letter keeps the place in which it first appeared.
  claim every filed in old @places.history { @places.history.has(filed) }

  // A councillor's letter is added last just when it's a copy of none that was filed before.
  claim if letter_in(message, councillors, (old self).message_count() + 1) is some(letter) {
    if has_copy(old self, letter) {
      @letters.size == old @letters.size
    } else {
      @letters == old @letters + [letter]
    }
  }

  // A councillor's message is kept from now on, and filing it again changes no letter.
  claim has_message(self, councillors, message)
  claim every letter: Letter {
    if has_letter(old self, letter) { has_letter(self, letter) }
  }

  claim if has_message(old self, councillors, message) { @letters == old @letters }

  position = @message_count() + 1
  envelope = Envelope { position, address: email.sender(message), received_at: message.received_at }
  if envelope.address is some(address) and councillors.name_of(address) is some(councillor) {
    letter = email.open_letter(envelope, councillor, message.bytes)
    prove letter_in(message, councillors, position) == letter
    prove if has_message(self, councillors, message) { has_letter(self, letter) }
    prove if has_letter(self, letter) { has_copy(self, letter) }
    @add_letter(letter)
  } else {
    @set_aside.push(envelope)
  }
}

// The letter in a message, if it's from a councillor.
spec fn letter_in(message: mbox.Message, councillors: Councillors, position: Int) -> Letter? {
  address = try email.sender(message)
  councillor = try councillors.name_of(address)
  envelope = Envelope { position, address, received_at: message.received_at }
  email.open_letter(envelope, councillor, message.bytes)
}

// Whether the letter in a message has been filed, if it's from a councillor.
spec fn has_message(mailbox: Mailbox, councillors: Councillors, message: mbox.Message) -> Bool {
  letter = letter_in(message, councillors, 0) else return true
  has_letter(mailbox, letter)
}

spec fn has_letter(mailbox: Mailbox, letter: Letter) -> Bool {
  opaque
  any filed in mailbox.places.history {
    is_full_copy(filed.letter, letter) and not came_before(letter, mailbox.letters[filed.place])
  }
}

spec fn has_copy(mailbox: Mailbox, letter: Letter) -> Bool {
  opaque
  any filed in mailbox.places.history { is_copy(filed.letter, letter) }
}

// Only the first copy to arrive counts. Quotes alone wouldn't stop a second one, since its lines
// may have gone back to their old figures, or reserves may have grown enough to pay for it.
fn Mailbox.add_letter(edit self, take letter: Letter) {
  spec before = old self
  spec added = old letter

  // A letter that isn't a copy is kept, and goes last.
  claim if not has_copy(before, added) { is_filed_at(before, self, added, before.letters.size) }

  // A copy goes with a letter that it's a copy of, and if one has all of its words, with that one.
  claim if has_copy(before, added) {
    any filed in before.places.history {
      is_copy(filed.letter, added) and is_filed_at(before, self, added, filed.place)
    }
  }

  claim every filed in before.places.history {
    if is_full_copy(filed.letter, added) { is_filed_at(before, self, added, filed.place) }
  }

  place = @places.assign(letter)
  if place == @letters.size {
    @letters.push(letter)
    return
  }

  is_earlier = letter.envelope.received_at is some(this)
    and @letters[place].envelope.received_at is some(other)
    and this < other
  later = if is_earlier { replace(edit @letters[place], letter) } else { letter }
  @copies.push(later.envelope)
}

// A copy takes its original's place if it came earlier, and else changes no letter.
spec fn is_filed_at(before: Mailbox, after: Mailbox, letter: Letter, place: Size) -> Bool {
  letters = match before.letters.get(place) {
    none => before.letters + [letter]
    some(held) if came_before(letter, held) => before.letters.with_item_at(place, letter)
    some(_) => before.letters
  }

  after.letters == letters
    and after.places.history == before.places.history + [Placed { letter, place }]
}
