// What it means for a ledger to be right. Only claims use these.
part of ledger

// Whether `current` is the adopted budget with just these entries' effects.
spec fn follows_from(current: Budget, adopted: Budget, entries: [Entry]) -> Bool {
  drawn = entries.sum(entry => if entry.outcome is :accepted(_, transfer, _) {
    transfer.from_reserves
  } else {
    0
  })

  saved = entries.sum(entry => if entry.outcome is :accepted(_, transfer, _) {
    transfer.to_reserves
  } else {
    0
  })

  every key: Text { line_follows_from(current, adopted, entries, key) }
    and current.reserves.balance == adopted.reserves.balance - drawn + saved
    and current.reserves.drawn == adopted.reserves.drawn + drawn
    and current.reserves.saved == adopted.reserves.saved + saved
    and current.adopted_reserves == adopted.adopted_reserves
}

spec fn line_follows_from(current: Budget, adopted: Budget, entries: [Entry], key: Text) -> Bool {
  was = adopted.lines.get(key) else return not current.lines.has(key)
  current.lines.get(key) is some(now)
    and now.amount == was.amount + entries.sum(entry => effect(entry.outcome, key))
    and is_last_to_change(now.changed_by, key, entries)
    and now.name == was.name
    and now.side == was.side
    and now.adopted == was.adopted
}

// How much an entry added to one line.
spec fn effect(outcome: Outcome, key: Text) -> Int {
  if outcome is :accepted(changes, _, _) { budget.rise_of(changes, key) } else { 0 }
}

// Whether this is the number of the latest entry that changed the line, or none if none did.
spec fn is_last_to_change(number: Int?, key: Text, entries: [Entry]) -> Bool {
  last = number else return every entry in entries { effect(entry.outcome, key) == 0 }
  1 <= last <= entries.size
    and effect(entries[last - 1].outcome, key) != 0
    and every later in last..entries.size { effect(entries[later].outcome, key) == 0 }
}

// Whether each stale quote in a rejection names the latest of these entries to change its line.
spec fn blames_truly(outcome: Outcome, earlier: [Entry]) -> Bool {
  every quote in stale_quotes_in(outcome) {
    is_last_to_change(quote.line.changed_by, quote.change.key, earlier)
  }
}

spec fn stale_quotes_in(outcome: Outcome) -> [StaleQuote] {
  match outcome {
    :rejected(:against_rules(:superseded(stale)) | :superseded_as_written(stale)) => stale
    else => []
  }
}

// Whether no line of the budget, and no rejection, says that this amendment changed a line.
spec fn is_never_named(week: Ledger, number: Int) -> Bool {
  is_on_a_line = any _, line in week.budget.lines { line.changed_by == number }
  not is_on_a_line and every entry in week.entries {
    every quote in stale_quotes_in(entry.outcome) { quote.line.changed_by != number }
  }
}

// Only one set of figures follows from the earlier entries, so the `any` leaves no choice.
spec fn is_right_in_turn(adopted: Budget, earlier: [Entry], entry: Entry) -> Bool {
  any current: Budget {
    follows_from(current, adopted, earlier)
      and is_right_as_ruled(current, entry.letter, entry.ruling, entry.outcome)
  }
}

spec fn is_right_as_ruled(
  current: Budget,
  letter: Letter,
  ruling: Ruling?,
  outcome: Outcome,
) -> Bool {
  ruled = ruling else return is_right(current, letter, outcome)
  match ruled.kind {
    :withdrawn | :correspondence => outcome is :undecided
    :out_of_order => outcome is :rejected(:out_of_order(reason)) and reason == ruled.text
    :reworded => is_right_as_reworded(current, letter, ruled.text, outcome)
  }
}

spec fn is_right_as_reworded(current: Budget, letter: Letter, text: Str, outcome: Outcome) -> Bool {
  if letter.body is :text(written)
      and wording.parse(written, current.lines) returns amendment
      and any change in amendment.changes { budget.is_stale(current.lines, change) } {
    outcome is :rejected(:superseded_as_written(stale))
      and budget.lists_stale_quotes(stale, current.lines, amendment.changes)
  } else {
    is_right(current, Letter { ..letter, subject: "", body: email.own_body(text) }, outcome)
  }
}

spec fn is_right(current: Budget, letter: Letter, outcome: Outcome) -> Bool {
  match letter.body {
    :damaged(why) => outcome is :rejected(:damaged(given)) and given == why
    :unclear_author(line) => outcome is :rejected(:unclear_author(given)) and given == line
    :text(text) => if wording.parse(text, current.lines) returns amendment {
      if uncut_line(current, letter.subject, text, amendment) is some(name) {
        outcome is :rejected(:uncut_line(given)) and given == name
      } else {
        is_right_for_amendment(current, amendment, outcome)
      }
    } else {
      outcome is :rejected(:unclear(_))
    }
  }
}

// The other line that a plain cut's letter names, unless the cut is superseded.
spec fn uncut_line(current: Budget, subject: Str, text: Str, amendment: Amendment) -> Text? {
  is_superseded = any change in amendment.changes { budget.is_stale(current.lines, change) }
  if is_superseded or not budget.is_cut_alone(current.lines, amendment) { return none }
  mentions.other_line(subject, text, current.lines, amendment.changes)
}

spec fn is_right_for_amendment(current: Budget, amendment: Amendment, outcome: Outcome) -> Bool {
  match outcome {
    :accepted(changes, transfer, _) => budget.allows(current, amendment)
      and changes == amendment.changes
      and budget.is_net_transfer(current.lines, amendment, transfer)
      and transfer.from_reserves <= current.reserves.balance
      and (transfer.from_reserves == 0 or transfer.to_reserves == 0)
    :rejected(:against_rules(rejection)) => not budget.allows(current, amendment)
      and budget.is_true_reason(current, amendment, rejection)
      and (rejection is :superseded(..))
        == any change in amendment.changes { budget.is_stale(current.lines, change) }
    :rejected(_) | :undecided => false
  }
}

spec fn is_carried_out(before: Budget, after: Budget, number: Int, outcome: Outcome) -> Bool {
  :accepted(changes, transfer, _) = outcome else return identical(after, before)
  budget.is_applied(before.lines, after.lines, number, changes)
    and every i in 0..changes.size {
      every j in 0..i { changes[i].key != changes[j].key }
    }
    and after.reserves.balance
      == before.reserves.balance - transfer.from_reserves + transfer.to_reserves
    and after.reserves.drawn == before.reserves.drawn + transfer.from_reserves
    and after.reserves.saved == before.reserves.saved + transfer.to_reserves
    and after.adopted_reserves == before.adopted_reserves
}
