// Why the budget still follows from the entries when one more is added.
part of ledger

proof fn one_more_entry(
  adopted: Budget,
  entries: [Entry],
  entry: Entry,
  before: Budget,
  after: Budget,
) {
  require follows_from(before, adopted, entries)
  require is_carried_out(before, after, entries.size + 1, entry.outcome)
  claim follows_from(after, adopted, entries + [entry])

  prove every key: Text { line_follows_from(after, adopted, entries + [entry], key) } by {
    one_more_entry_for_line(adopted, entries, entry, before, after, key)
  }
}

proof fn one_more_entry_for_line(
  adopted: Budget,
  entries: [Entry],
  entry: Entry,
  before: Budget,
  after: Budget,
  key: Text,
) {
  require line_follows_from(before, adopted, entries, key)
  require is_carried_out(before, after, entries.size + 1, entry.outcome)
  claim line_follows_from(after, adopted, entries + [entry], key)

  if entry.outcome is :accepted(changes, _, _) { rise_of_one_change(changes, key) }
}

proof fn rise_of_one_change(changes: [Change], key: Text) {
  require every i in 0..changes.size {
    every j in 0..i { changes[i].key != changes[j].key }
  }

  claim every change in changes {
    change.key != key or budget.rise_of(changes, key) == change.by
  }

  claim changes.any(change => change.key == key) or budget.rise_of(changes, key) == 0
}

proof fn right_verdict_blames_truly(
  adopted: Budget,
  earlier: [Entry],
  entry: Entry,
  current: Budget,
) {
  require follows_from(current, adopted, earlier)
  require is_right_as_ruled(current, entry.letter, entry.ruling, entry.outcome)
  claim blames_truly(entry.outcome, earlier)
}
