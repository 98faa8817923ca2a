// Takes the week's letters in turn, and records what became of each.
import ./budget { Budget, Change, Rejection, Transfer }
import ./mailbox { Letter, Mailbox }
import ./money { Cents }
import ./wording

// Amendments are numbered from 1, so amendment n is `entries[n - 1]`.
pub data Ledger { budget: Budget, entries: List<Entry> = [] }
pub data Entry { letter: Letter, outcome: Outcome }

// `total` is the budget's revenue afterwards, and so its spending too.
pub type Outcome =
  | accepted(changes: List<Change>, transfer: Transfer, total: Cents)
  | rejected(Reason)

pub type Reason = damaged(Text) | unclear(wording.Problem) | against_rules(Rejection)

pub fn apply(take adopted: Budget, mail: Mailbox) -> Ledger {
  // Every letter is decided once, in order of receipt.
  claim result.entries.map(entry => entry.letter) == mail.in_order_of_receipt()

  var ledger = Ledger { budget: adopted }
  for letter in mail.in_order_of_receipt() {
    outcome = decide(edit ledger.budget, ledger.entries.size + 1, letter)
    ledger.entries.push(Entry { letter, outcome })
  }

  ledger
}

fn decide(edit current: Budget, number: Int, letter: Letter) -> Outcome {
  // A letter that's rejected, for any reason, changes nothing.
  claim if result is :rejected(_) { identical(current, old current) }

  amendment = match letter.body {
    :damaged(why) => return :rejected(:damaged(why))
    :text(text) => wording.parse(text) catch problem { return :rejected(:unclear(problem)) }
  }

  transfer = current.amend(number, amendment) catch e { return :rejected(:against_rules(e)) }
  :accepted(amendment.changes, transfer, current.revenue())
}

pub fn Ledger.accepted_count(self) -> Int {
  @entries.count(entry => entry.outcome is :accepted(..))
}
