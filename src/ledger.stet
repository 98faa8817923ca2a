// Takes the week's letters in turn, and records what became of each.
part verdicts, proofs/ledger, proofs/earlier

import ./budget { Amendment, Budget, Change, Rejection, StaleQuote, Transfer }
import ./email { Letter }
import ./mailbox { Mailbox }
import ./mentions
import ./money { Cents }
import ./receipt
import ./rulings { Ruling, Rulings }
import ./wording

// Amendments are numbered from 1, so amendment n is `entries[n - 1]`.
pub data Ledger { budget: Budget, entries: List<Entry> = [], rulings_file: RulingsFile = :absent }

// A file is given even if it has no rows. It says for each entry if it's accepted without that
// file.
pub type RulingsFile = absent | given(accepted_without: List<Bool>)

pub data Entry { letter: Letter, ruling: Ruling?, outcome: Outcome }

// `total` is the budget's revenue afterwards, and so its spending too.
pub type Outcome =
  | accepted(changes: List<Change>, transfer: Transfer, total: Cents)
  | rejected(Reason)
  | undecided  // it's withdrawn, or isn't an amendment

pub type Reason =
  | damaged(Text)
  | unclear_author(line: Text)
  | unclear(wording.Problem)
  | uncut_line(name: Text)
  | against_rules(Rejection)
  | out_of_order(reason: Text)
  | superseded_as_written(List<StaleQuote>)  // so its rewording wasn't used

pub fn apply(adopted: Budget, mail: Mailbox, given: Rulings? = none) -> Ledger {
  // The letters, in order of receipt, are all of the mailbox that counts.
  claim identical(result, decide_week(adopted, receipt.in_order(mail.letters), given))

  decide_week(adopted, receipt.in_order(mail.letters), given)
}

fn decide_week(adopted: Budget, letters: [Letter], given: Rulings?) -> Ledger {
  spec ruled = decide_in_turn(adopted, letters, given else Map())
  claim identical(result.budget, ruled.budget) and identical(result.entries, ruled.entries)

  // A letter is marked as reversed just when the rulings change whether it's accepted.
  spec plain = decide_in_turn(adopted, letters, Map())
  claim every at, entry in result.entries {
    result.is_reversed(at + 1)
      == ((entry.outcome is :accepted(..)) != (plain.entries[at].outcome is :accepted(..)))
  }

  unruled = decide_in_turn(adopted, letters, Map())
  by_number = given else return unruled
  Ledger {
    ..decide_in_turn(adopted, letters, by_number),
    rulings_file: :given(unruled.entries.map(entry => entry.is_accepted())),
  }
}

fn decide_in_turn(adopted: Budget, letters: [Letter], given: Rulings) -> Ledger {
  // A number that a line brought from another week would be taken for one of this week's.
  require every _, line in adopted.lines { line.changed_by is none }

  // Every letter is decided once, in its turn, and with the ruling that has its number.
  claim result.entries.map(entry => entry.letter) == letters
  claim every at, entry in result.entries { entry.ruling == given.get(at + 1) }

  // The week's budget is the adopted one, with the changes of the accepted entries and no others.
  claim follows_from(result.budget, adopted, result.entries)

  // Each letter gets the verdict that's right for the budget as the entries before it left it.
  claim every at in 0..result.entries.size {
    is_right_in_turn(adopted, result.entries[..at], result.entries[at])
  }

  // No councillor is blamed for a change that they didn't make.
  claim every at, entry in result.entries { blames_truly(entry.outcome, result.entries[..at]) }

  // A letter that's ruled out changes no figure, and no line or rejection names it.
  claim every at, entry in result.entries {
    if given.get(at + 1)?.kind is some(:withdrawn | :out_of_order | :correspondence) {
      entry.outcome is not :accepted(..) and is_never_named(result, at + 1)
    }
  }

  // No outcome depends on a later ruling.
  claim every at, entry in result.entries {
    is_outcome_at(adopted, letters, given, at, entry.outcome)
  }

  var ledger = Ledger { budget: adopted }
  for done, letter in letters {
    // The claims above hold of the week so far, after every letter.
    invariant ledger.entries.map(entry => entry.letter) == letters[..done]

    // This is what ties the budget to the entries, so that each verdict can be judged by them.
    invariant follows_from(ledger.budget, adopted, ledger.entries)
    invariant every at in 0..ledger.entries.size {
      is_right_in_turn(adopted, ledger.entries[..at], ledger.entries[at])
    }

    // The budget so far owes nothing to a later ruling.
    invariant identical(ledger.budget, budget_at(adopted, letters, given, done))

    spec before = ledger
    number = ledger.entries.size + 1
    ruling = given.get(number)
    outcome = decide_as_ruled(edit ledger.budget, number, letter, ruling)
    entry = Entry { letter, ruling, outcome }
    proof one_more_entry(adopted, before.entries, entry, before.budget, ledger.budget)
    proof right_verdict_blames_truly(adopted, before.entries, entry, before.budget)
    ledger.entries.push(entry)
  }

  ledger
}

fn decide_as_ruled(edit current: Budget, number: Int, letter: Letter, ruling: Ruling?) -> Outcome {
  // The verdict is right for this budget and this ruling, and is all that happens to the budget.
  claim is_right_as_ruled(old current, letter, ruling, result)
  claim is_carried_out(old current, current, number, result)

  ruled = ruling else return decide(edit current, number, letter)
  match ruled.kind {
    :withdrawn | :correspondence => :undecided
    :out_of_order => :rejected(:out_of_order(ruled.text))
    :reworded => {
      stale = stale_as_written(current, letter)
      if not stale.is_empty() { return :rejected(:superseded_as_written(stale)) }
      reworded = Letter { ..letter, subject: "", body: email.own_body(ruled.text) }
      decide(edit current, number, reworded)
    }
  }
}

// A letter that's damaged or unclear isn't superseded, whatever it quotes.
fn stale_as_written(current: Budget, letter: Letter) -> List<StaleQuote> {
  :text(text) = letter.body else return []
  amendment = wording.parse(text, current.lines) catch _ { return [] }
  current.stale_quotes(amendment.changes)
}

fn decide(edit current: Budget, number: Int, letter: Letter) -> Outcome {
  // A letter that's rejected, for any reason, changes nothing.
  claim if result is :rejected(_) { identical(current, old current) }

  // The verdict is right for this budget, and is all that happens to it.
  claim is_right(old current, letter, result)
  claim is_carried_out(old current, current, number, result)

  // The total that's logged is the budget's own.
  claim if result is :accepted(_, _, total) {
    total == budget.total(current.lines, :spending) + current.reserves.saved
  }

  text = match letter.body {
    :damaged(why) => return :rejected(:damaged(why))
    :unclear_author(line) => return :rejected(:unclear_author(line))
    :text(own_words) => own_words
  }

  amendment = wording.parse(text, current.lines) catch problem {
    return :rejected(:unclear(problem))
  }

  // A plain cut's saving goes to reserves, but may have been meant for a line that's named.
  if current.is_plain_cut(amendment)
      and current.stale_quotes(amendment.changes).is_empty()
      and mentions.other_line(letter.subject, text, current.lines, amendment.changes)
        is some(name) {
    return :rejected(:uncut_line(name))
  }

  transfer = current.amend(number, amendment) catch e { return :rejected(:against_rules(e)) }
  :accepted(amendment.changes, transfer, current.revenue())
}

pub fn Entry.is_accepted(self) -> Bool { @outcome is :accepted(..) }

pub fn Ledger.accepted_count(self) -> Int { @entries.count(entry => entry.is_accepted()) }

pub fn Ledger.rejected_count(self) -> Int { @entries.count(entry => entry.outcome is :rejected(_)) }

// Whether the rulings changed whether this amendment is accepted.
pub fn Ledger.is_reversed(self, number: Int) -> Bool {
  :given(accepted_without) = @rulings_file else return false
  accepted_without[number - 1] != @entries[number - 1].is_accepted()
}

pub fn Ledger.is_affected(self, number: Int) -> Bool {
  @entries[number - 1].ruling is none and @is_reversed(number)
}

pub fn Ledger.affected(self) -> List<Int> {
  // Every reversed amendment has a ruling of its own or is listed, and no other is listed.
  claim every number: Int {
    result.has(number)
      == (1 <= number <= @entries.size
        and @entries[number - 1].ruling is none
        and @is_reversed(number))
  }

  claim every at in 1..result.size { result[at - 1] < result[at] }

  var numbers = List<Int>()
  for number in 1..@entries.size + 1 {
    if @is_affected(number) { numbers.push(number) }
  }

  numbers
}
