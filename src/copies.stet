// Says when one letter is a copy of another, and then finds copies without comparing every pair.
import unicode
import ./email { Letter }

// The rule. Either all of a letter's words may match, since wrapping can change which are taken for
// the sender's own, or just the sender's own, since a list may add its footer below a quotation.
pub spec fn is_copy(a: Letter, b: Letter) -> Bool {
  is_full_copy(a, b)
    or (has_same_origin(a, b)
      and a.body is not :damaged(_)
      and b.body is not :damaged(_)
      and (own_words(a) == own_words(b)
        or own_words(a) == all_words(b)
        or all_words(a) == own_words(b)))
}

// A damaged letter has no words to compare, so it has to be damaged in the same way.
pub spec fn is_full_copy(a: Letter, b: Letter) -> Bool {
  is_damaged = a.body is :damaged(_) or b.body is :damaged(_)
  has_same_origin(a, b) and if is_damaged { a.body == b.body } else { all_words(a) == all_words(b) }
}

// The time stands in for a missing Message-ID.
pub spec fn has_same_origin(a: Letter, b: Letter) -> Bool {
  a.councillor == b.councillor
    and a.message_id == b.message_id
    and (a.message_id is not none or a.envelope.received_at == b.envelope.received_at)
}

spec fn all_words(letter: Letter) -> Text? { words_in(letter.whole_text) }

spec fn own_words(letter: Letter) -> Text? {
  if letter.body is :text(own) { words_in(own) } else { all_words(letter) }
}

// Only claims call this. It's optional since, to a proof, code that builds a text may not return.
fn words_in(text: Str) -> Text? { in_one_line(text) }

// Gives each letter a place, counting from 0, that it shares with its copies. `history` has every
// letter that was given one, so that claims can say what a copy is a copy of.
pub type Places {
  pub readonly count: Size = 0,
  pub readonly history: ProofOnly<List<Placed>> = proof_only([]),
  by_key: Map<Key, Size> = Map(),
}
  // `by_key` has the keys of the letters in the history, and no others.
  claim every earlier in @history {
    keys_of(earlier.letter) returns _
      and @by_key.get(keys_of(earlier.letter).all) == earlier.place
      and @by_key.has(keys_of(earlier.letter).own)
      and earlier.place < @count
  }

  claim every key, place in @by_key {
    any earlier in @history { earlier.place == place and keys_of(earlier.letter).has(key) }
  }

pub data Placed { letter: Letter, place: Size }

pub fn Places.new() -> Places { Places {} }

pub fn Places.assign(edit self, letter: Letter) -> Size {
  spec before = old @history
  claim @history == before + [Placed { letter, place: result }]

  // A letter gets a new place just when it's a copy of no earlier one.
  spec is_new = every earlier in before { not is_copy(earlier.letter, letter) }
  claim if is_new { result == old @count }
  claim @count == old @count + if is_new { 1 } else { 0 }

  // Otherwise it gets the place of one that it's a copy of, and a full copy comes first.
  claim is_new
    or any earlier in before { is_copy(earlier.letter, letter) and earlier.place == result }
  claim every earlier in before {
    if is_full_copy(earlier.letter, letter) { earlier.place == result }
  }

  keys = keys_of(letter)

  // This ties the rule to the keys, so that the rest is only about `by_key`.
  prove every earlier in before {
    is_full_copy(earlier.letter, letter) == (keys_of(earlier.letter).all == keys.all)
      and is_copy(earlier.letter, letter)
        == (keys_of(earlier.letter).has(keys.all) or keys_of(earlier.letter).has(keys.own))
  } by {
    keys_find_copies(earlier.letter, letter)
  }

  place = @by_key.get(keys.all) else @by_key.get(keys.own) else @count
  if place == @count { @count += 1 }
  @by_key[keys.all] = place
  if not @by_key.has(keys.own) { @by_key[keys.own] = place }
  @history = proof_only(@history + [Placed { letter, place }])
  place
}

// A letter has a key for all of its words, and one for the sender's own.
data Keys { all: Key, own: Key }
data Key { councillor: Text, message_id: Text?, received_at: Moment?, content: Content }
type Content = words(Text) | damage(reason: Text)

// Two letters are copies just when they have a key in common.
proof fn keys_find_copies(a: Letter, b: Letter) {
  claim if keys_of(a) returns first and keys_of(b) returns second {
    is_full_copy(a, b) == (first.all == second.all)
      and is_copy(a, b) == (first.has(second.all) or first.has(second.own))
  }
}

spec fn Keys.has(self, key: Key) -> Bool { key == @all or key == @own }

fn keys_of(letter: Letter) -> Keys {
  all = Key {
    councillor: letter.councillor,
    message_id: letter.message_id,
    received_at: if letter.message_id is none { letter.envelope.received_at } else { none },
    content: if letter.body is :damaged(reason) {
      :damage(reason)
    } else {
      :words(in_one_line(letter.whole_text))
    },
  }

  own = if letter.body is :text(text) {
    Key { ..all, content: :words(in_one_line(text)) }
  } else {
    all
  }

  Keys { all, own }
}

// Returns the words with one space between them. The marks that begin a quoted or indented line are
// left out, since wrapping adds more of them.
fn in_one_line(text: Str) -> Text {
  claim result
    == unicode.words(text)
      .map(word => word.trim_chars(ascii_set(">|")))
      .filter(word => word != "")
      .join(" ")

  var line = ""
  for marked in unicode.words(text) {
    word = marked.trim_chars(ascii_set(">|"))
    if word.is_empty() { continue }
    if not line.is_empty() { line.push(' ') }
    line.add(word)
  }

  line
}
