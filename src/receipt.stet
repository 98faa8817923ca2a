// Puts letters in order of receipt.
import ./email { Envelope, Letter }

// Whether the mailbox says when each letter arrived.
pub fn is_timed(letters: [Letter]) -> Bool {
  claim result != any letter in letters { letter.envelope.received_at is none }

  letters.all(letter => letter.envelope.received_at is not none)
}

// The Date header is ignored, since its sender chooses it. Letters that arrived together stay in
// the file's order, as they all do if any time is missing.
pub fn in_order(letters: [Letter]) -> List<Letter> {
  claim is_permutation(result, letters)
  claim if not is_timed(letters) { result == letters }
  claim if is_timed(letters) {
    every later in 0..result.size {
      every earlier in 0..later {
        may_precede(result[earlier].envelope, result[later].envelope)
      }
    }
  }

  if not is_timed(letters) { return letters }

  // A stable sort isn't enough, since a letter's earliest copy may come late in the file.
  letters.sorted_by(
    letter => (
      letter.envelope.received_at else panic("every letter has a time"),
      letter.envelope.position,
    )
  )
}

spec fn may_precede(earlier: Envelope, later: Envelope) -> Bool {
  earlier.received_at is some(first)
    and later.received_at is some(second)
    and (first < second or (first == second and earlier.position <= later.position))
}

pub spec fn came_before(a: Letter, b: Letter) -> Bool {
  a.envelope.received_at is some(first)
    and b.envelope.received_at is some(second)
    and first < second
}
