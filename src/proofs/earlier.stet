// A ruling never changes what becomes of an earlier amendment. Only the prover runs this.
part of ledger

// Two sets of rulings that agree on the first `count` amendments give those the same outcomes.
pub proof fn later_rulings_change_nothing(
  adopted: Budget,
  letters: [Letter],
  one: Rulings,
  other: Rulings,
  count: Size,
) {
  require every _, line in adopted.lines { line.changed_by is none }
  require count <= letters.size
  require every number in 1..count + 1 { one.get(number) == other.get(number) }
  claim if decide_in_turn(adopted, letters, one) returns first
      and decide_in_turn(adopted, letters, other) returns second {
    every at in 0..count {
      identical(first.entries[at].outcome, second.entries[at].outcome)
    }
  }
}

spec fn is_outcome_at(
  adopted: Budget,
  letters: [Letter],
  given: Rulings,
  at: Int,
  outcome: Outcome,
) -> Bool {
  letter = letters.get(at) else return false
  (before, ruling) = (budget_at(adopted, letters, given, at), given.get(at + 1))
  turn(before, at + 1, letter, ruling) returns _
    and identical(turn(before, at + 1, letter, ruling).1, outcome)
}

// The budget once the first `count` letters have had their turns.
spec fn budget_at(adopted: Budget, letters: [Letter], given: Rulings, count: Int) -> Budget {
  if count <= 0 or count > letters.size { return adopted }
  turn(budget_at(adopted, letters, given, count - 1), count, letters[count - 1], given.get(count)).0
}

// A claim can't make a call that edits its argument.
fn turn(current: Budget, number: Int, letter: Letter, ruling: Ruling?) -> (Budget, Outcome) {
  var next = current
  outcome = decide_as_ruled(edit next, number, letter, ruling)
  (next, outcome)
}
