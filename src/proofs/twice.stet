// Applying the same mailbox twice gives the same budget. Only the prover runs this.
part of mailbox

import /src/budget { Budget }
import /src/ledger
import /src/rulings { Rulings }

// Files the week's messages, and then any of them again, in any order and any number of times.
// Both the budget and the entries come out as they did the first time.
pub fn repeats_change_nothing(
  adopted: Budget,
  councillors: Councillors,
  messages: [mbox.Message],
  repeats: [mbox.Message],
  given: Rulings?,
) -> ProofOnly<Bool> {
  require repeats.all(message => messages.has(message))
  claim result

  var mailbox = Mailbox {}
  for done, message in messages {
    invariant every filed in messages[..done] { has_message(mailbox, councillors, filed) }

    mailbox.file(councillors, message)
  }

  spec letters = mailbox.letters
  once = ledger.apply(adopted, mailbox, given)
  for message in repeats {
    invariant mailbox.letters == letters
    invariant every filed in messages { has_message(mailbox, councillors, filed) }

    mailbox.file(councillors, message)
  }

  twice = ledger.apply(adopted, mailbox, given)
  proof_only(identical(twice, once))
}
