// What an amendment does to the budget, and when it's rejected.
part of budget

// A line is to rise `by` this much from the figure that's `quoted`, or fall if that's negative.
// `name` is the line's name as the councillor wrote it.
pub data Change { key: Text, name: Text, quoted: Cents, by: Cents }

pub data Transfer { from_reserves: Cents = 0, to_reserves: Cents = 0 }
  where from_reserves >= 0, to_reserves >= 0

pub type Amendment { pub readonly changes: List<Change> = [], pub transfer: Transfer = Transfer {} }
  // Each line has at most one change.
  claim every i in 0..@changes.size {
    every j in 0..i { @changes[i].key != @changes[j].key }
  }

pub fn Amendment.new() -> Amendment { Amendment {} }

// Adds to any earlier change of the same line. Returns false if that quoted another figure.
pub fn Amendment.add(edit self, take change: Change) -> Bool {
  at = @changes.find_where(earlier => earlier.key == change.key) else {
    @changes.push(change)
    return true
  }

  if @changes[at].quoted != change.quoted { return false }
  @changes[at].by += change.by
  true
}

pub type Rejection =
  | superseded(change: Change, line: Line)
  | unknown_line(name: Text)
  | below_zero(change: Change, line: Line)
  | unbalanced(Unbalanced)
  | reserves_too_low(balance: Cents, needed: Cents)

// Makes all of an amendment's changes or none, and returns what moved to and from reserves.
pub fn Budget.amend(edit self, number: Int, amendment: Amendment) -> Transfer {
  if @quote_refusal(amendment.changes) is some(rejection) { fail rejection }
  if @change_refusal(amendment.changes) is some(rejection) { fail rejection }

  transfer = @transfer_for(amendment)
  revenue_rise = @rise(amendment.changes, :revenue) + transfer.from_reserves
  spending_rise = @rise(amendment.changes, :spending) + transfer.to_reserves
  if revenue_rise != spending_rise {
    fail Rejection.unbalanced(Unbalanced {
      revenue: @revenue() + revenue_rise,
      spending: @spending() + spending_rise,
    })
  }

  needed = transfer.from_reserves - transfer.to_reserves
  if needed > @reserves.balance { fail Rejection.reserves_too_low(@reserves.balance, needed) }

  change_lines(edit @lines, number, amendment.changes)
  @reserves = Reserves {
    balance: @reserves.balance - needed,
    drawn: @reserves.drawn + transfer.from_reserves,
    saved: @reserves.saved + transfer.to_reserves,
  }

  transfer
}

// This is asked first, so a stale quote is always reported, whatever else is wrong.
fn Budget.quote_refusal(self, changes: [Change]) -> Rejection? {
  for change in changes {
    if @lines.get(change.key) is some(line) and line.amount != change.quoted {
      return :superseded(change, line)
    }
  }

  none
}

fn Budget.change_refusal(self, changes: [Change]) -> Rejection? {
  for change in changes {
    line = @lines.get(change.key) else return :unknown_line(change.name)
    if line.amount + change.by < 0 { return :below_zero(change, line) }
  }

  none
}

// An amendment that only cuts spending, and doesn't mention reserves, saves all that it cuts.
fn Budget.transfer_for(self, amendment: Amendment) -> Transfer {
  only_cuts_spending =
    amendment.changes.all(change => change.by < 0 and @lines.get(change.key)?.side == :spending)
  if only_cuts_spending and amendment.transfer == Transfer {} {
    return Transfer { to_reserves: -@rise(amendment.changes, :spending) }
  }

  amendment.transfer
}

fn Budget.rise(self, changes: [Change], side: Side) -> Cents {
  changes.sum(change => if @lines.get(change.key)?.side == side { change.by } else { 0 })
}

fn change_lines(edit lines: Map<Text, Line>, number: Int, changes: [Change]) {
  for change in changes {
    edit line = lines[change.key]
    line.amount += change.by
    if change.by != 0 { line.changed_by = number }
  }
}
