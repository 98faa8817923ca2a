// What an amendment does to the budget, and when it's rejected.
part of budget

// A line is to rise `by` this much from the figure that's `quoted`, or fall if that's negative.
// `name` is the line's name as the councillor wrote it.
pub data Change {
  key: Text,
  name: Text,
  quoted: Cents,
  by: Cents,
  is_only_quoted: Bool = false,  // it's a pro rata source with no share, and nothing else moves it
}

pub data Transfer { from_reserves: Cents = 0, to_reserves: Cents = 0 }
  where from_reserves >= 0, to_reserves >= 0

pub type Amendment { pub readonly changes: List<Change> = [], pub transfer: Transfer = Transfer {} }
  // Each line has at most one change.
  claim every i in 0..@changes.size {
    every j in 0..i { @changes[i].key != @changes[j].key }
  }

pub fn Amendment.new() -> Amendment { Amendment {} }

// Adds to any earlier change of the same line. Returns false if that quoted another figure.
pub fn Amendment.add(edit self, take change: Change) -> Bool {
  spec before = old @changes

  // It's refused just when the line was quoted at another figure, and then nothing changes.
  claim result
    == every earlier in before { earlier.key != change.key or earlier.quoted == change.quoted }
  claim result or @changes == before

  // The line's rise grows by this change, and every other line's stays as it was.
  claim if result {
    every key: Text {
      rise_of(@changes, key) == rise_of(before, key) + if key == change.key { change.by } else { 0 }
    }
  }

  // Its quote is kept with all the earlier ones, and no other line comes to be named.
  claim if result { has_quote(@changes, change.key, change.quoted) }
  claim every earlier in before { has_quote(@changes, earlier.key, earlier.quoted) }
  claim every now in @changes { now.key == change.key or before.has(now) }
  claim @transfer == old @transfer

  at = @changes.find_where(earlier => earlier.key == change.key) else {
    @changes.push(change)
    return true
  }

  if @changes[at].quoted != change.quoted { return false }
  @changes[at].by += change.by
  if not change.is_only_quoted { @changes[at].is_only_quoted = false }
  true
}

// How much these changes add to one line, in all.
pub spec fn rise_of(changes: [Change], key: Text) -> Int {
  changes.sum(change => if change.key == key { change.by } else { 0 })
}

pub spec fn has_quote(changes: [Change], key: Text, quoted: Int) -> Bool {
  any change in changes { change.key == key and change.quoted == quoted }
}

// A change that quotes a figure which its line doesn't hold.
pub data StaleQuote { change: Change, line: Line }

pub type Rejection =
  | superseded(List<StaleQuote>)
  | unknown_line(name: Text)
  | below_zero(change: Change, line: Line)
  | unbalanced(Unbalanced)
  | reserves_too_low(balance: Cents, needed: Cents)

// Makes all of an amendment's changes or none, and returns what moved to and from reserves.
pub fn Budget.amend(edit self, number: Int, amendment: Amendment) -> Transfer {
  spec before = old self
  spec changes = amendment.changes

  // A rejected amendment changes nothing.
  claim if fails { identical(self, before) }

  // It's accepted if, and only if, it breaks no rule.
  claim succeeds == allows(before, amendment)

  // It's superseded just when a quote is stale, and whatever reason is given is true.
  claim (fails Rejection.superseded(..)) == any change in changes { is_stale(before.lines, change) }
  claim if fails rejection { is_true_reason(before, amendment, rejection) }

  // Each line that it names changes as it asks, and no other line changes.
  claim if succeeds { is_applied(before.lines, @lines, number, changes) }

  // Only the difference between what it draws and saves is entered, and reserves change by that.
  claim if succeeds {
    is_net_transfer(before.lines, amendment, result)
      and @reserves.balance == before.reserves.balance - result.from_reserves + result.to_reserves
      and @reserves.drawn == before.reserves.drawn + result.from_reserves
      and @reserves.saved == before.reserves.saved + result.to_reserves
  }

  // It never draws more than reserves hold, and never both draws on them and pays into them.
  claim if succeeds { result.from_reserves <= before.reserves.balance }
  claim if succeeds { result.from_reserves == 0 or result.to_reserves == 0 }

  claim @adopted_reserves == before.adopted_reserves

  // This is asked first, so a stale quote is always reported, whatever else is wrong.
  stale = @stale_quotes(amendment.changes)
  if not stale.is_empty() { fail Rejection.superseded(stale) }
  if @change_refusal(amendment.changes) is some(rejection) { fail rejection }

  transfer = @transfer_for(amendment)
  revenue_rise = @rise(amendment.changes, :revenue) + transfer.from_reserves
  spending_rise = @rise(amendment.changes, :spending) + transfer.to_reserves
  if revenue_rise != spending_rise {
    fail Rejection.unbalanced(Unbalanced {
      revenue: @revenue() + revenue_rise,
      spending: @spending() + spending_rise,
    })
  }

  if transfer.from_reserves > @reserves.balance {
    fail Rejection.reserves_too_low(@reserves.balance, transfer.from_reserves)
  }

  change_lines(edit @lines, number, amendment.changes)
  @reserves = Reserves {
    balance: @reserves.balance - transfer.from_reserves + transfer.to_reserves,
    drawn: @reserves.drawn + transfer.from_reserves,
    saved: @reserves.saved + transfer.to_reserves,
  }

  transfer
}

pub spec fn allows(budget: Budget, amendment: Amendment) -> Bool {
  drawn = amendment.transfer.from_reserves
  saved = saving(budget.lines, amendment)
  every change in amendment.changes { fits(budget.lines, change) }
    and net(budget.lines, amendment.changes, :revenue) + drawn
      == net(budget.lines, amendment.changes, :spending) + saved
    and drawn <= budget.reserves.balance + saved
}

// Whether the rule is really broken, and by the figures that the rejection shows.
pub spec fn is_true_reason(budget: Budget, amendment: Amendment, rejection: Rejection) -> Bool {
  (lines, changes) = (budget.lines, amendment.changes)
  drawn = max(net_draw(lines, amendment), 0)
  saved = max(-net_draw(lines, amendment), 0)
  match rejection {
    :superseded(stale) => lists_stale_quotes(stale, lines, changes)
    :unknown_line(name) => any change in changes {
      change.name == name and not lines.has(change.key)
    }
    :below_zero(change, line) =>
      changes.has(change) and lines.get(change.key) == line and line.amount + change.by < 0
    :unbalanced(totals) => totals.revenue != totals.spending
      and totals.revenue
        == total(lines, :revenue) + budget.reserves.drawn + net(lines, changes, :revenue) + drawn
      and totals.spending
        == total(lines, :spending) + budget.reserves.saved + net(lines, changes, :spending) + saved
    :reserves_too_low(balance, needed) =>
      balance == budget.reserves.balance and needed == drawn and needed > balance
  }
}

pub spec fn is_net_transfer(
  lines: Map<Text, Line>,
  amendment: Amendment,
  transfer: Transfer,
) -> Bool {
  transfer.from_reserves == max(net_draw(lines, amendment), 0)
    and transfer.to_reserves == max(-net_draw(lines, amendment), 0)
}

// This is below zero if the amendment saves more than it draws.
spec fn net_draw(lines: Map<Text, Line>, amendment: Amendment) -> Int {
  amendment.transfer.from_reserves - saving(lines, amendment)
}

// What it asks to pay to reserves: all that's cut, if it's a cut alone.
spec fn saving(lines: Map<Text, Line>, amendment: Amendment) -> Int {
  if is_cut_alone(lines, amendment) {
    -net(lines, amendment.changes, :spending)
  } else {
    amendment.transfer.to_reserves
  }
}

// Whether it only cuts spending, and doesn't mention reserves.
pub spec fn is_cut_alone(lines: Map<Text, Line>, amendment: Amendment) -> Bool {
  amendment.transfer.from_reserves == 0
    and amendment.transfer.to_reserves == 0
    and every change in amendment.changes {
      change.by < 0 and lines.get(change.key) is some(line) and line.side == :spending
    }
}

pub spec fn is_stale(lines: Map<Text, Line>, change: Change) -> Bool {
  lines.get(change.key) is some(line) and line.amount != change.quoted
}

// Whether these are all of the stale quotes and no others, each with its line as it stands.
pub spec fn lists_stale_quotes(
  stale: [StaleQuote],
  lines: Map<Text, Line>,
  changes: [Change],
) -> Bool {
  every quote in stale {
    changes.has(quote.change)
      and lines.get(quote.change.key) == quote.line
      and quote.line.amount != quote.change.quoted
  }
    and every change in changes {
      if is_stale(lines, change) {
        any quote in stale { quote.change == change }
      }
    }
}

spec fn fits(lines: Map<Text, Line>, change: Change) -> Bool {
  lines.get(change.key) is some(line)
    and line.amount == change.quoted
    and line.amount + change.by >= 0
}

spec fn net(lines: Map<Text, Line>, changes: [Change], side: Side) -> Int {
  changes.sum(change => if lines.get(change.key) is some(line) and line.side == side {
    change.by
  } else {
    0
  })
}

pub spec fn is_applied(
  before: Map<Text, Line>,
  after: Map<Text, Line>,
  number: Int,
  changes: [Change],
) -> Bool {
  every change in changes {
    before.get(change.key) is some(was)
      and after.get(change.key) is some(now)
      and now.amount == was.amount + change.by
      and now.changed_by == (if change.by == 0 { was.changed_by } else { some(number) })
      and now.name == was.name
      and now.side == was.side
      and now.adopted == was.adopted
  }
    and every other: Text {
      changes.any(change => change.key == other) or after.get(other) == before.get(other)
    }
}

pub fn Budget.stale_quotes(self, changes: [Change]) -> List<StaleQuote> {
  claim lists_stale_quotes(result, @lines, changes)

  var stale = List<StaleQuote>()
  for change in changes {
    if @lines.get(change.key) is some(line) and line.amount != change.quoted {
      stale.push(StaleQuote { change, line })
    }
  }

  stale
}

fn Budget.change_refusal(self, changes: [Change]) -> Rejection? {
  for change in changes {
    line = @lines.get(change.key) else return :unknown_line(change.name)
    if line.amount + change.by < 0 { return :below_zero(change, line) }
  }

  none
}

// Whether it only cuts spending, and doesn't mention reserves.
pub fn Budget.is_plain_cut(self, amendment: Amendment) -> Bool {
  claim result == is_cut_alone(@lines, amendment)

  amendment.transfer == Transfer {}
    and amendment.changes.all(change => change.by < 0 and @lines.get(change.key)?.side == :spending)
}

// A plain cut saves all that it cuts. Any other amendment's draws and payments are set against each
// other, since money that goes out of reserves and back in would only swell both totals.
fn Budget.transfer_for(self, amendment: Amendment) -> Transfer {
  claim is_net_transfer(@lines, amendment, result)

  if @is_plain_cut(amendment) {
    return Transfer { to_reserves: -@rise(amendment.changes, :spending) }
  }

  draw = amendment.transfer.from_reserves - amendment.transfer.to_reserves
  if draw > 0 { Transfer { from_reserves: draw } } else { Transfer { to_reserves: -draw } }
}

fn Budget.rise(self, changes: [Change], side: Side) -> Cents {
  claim result == net(@lines, changes, side)

  changes.sum(change => if @lines.get(change.key)?.side == side { change.by } else { 0 })
}

fn change_lines(edit lines: Map<Text, Line>, number: Int, changes: [Change]) {
  proved require every change in changes { lines.has(change.key) }
  proved require every i in 0..changes.size {
    every j in 0..i { changes[i].key != changes[j].key }
  }

  claim is_applied(old lines, lines, number, changes)
  claim total(lines, :revenue) == total(old lines, :revenue) + net(old lines, changes, :revenue)
  claim total(lines, :spending) == total(old lines, :spending) + net(old lines, changes, :spending)

  for at, change in changes {
    invariant is_applied(old lines, lines, number, changes[..at])
    invariant total(lines, :revenue)
      == total(old lines, :revenue) + net(old lines, changes[..at], :revenue)
    invariant total(lines, :spending)
      == total(old lines, :spending) + net(old lines, changes[..at], :spending)

    edit line = lines[change.key]
    line.amount += change.by
    if change.by != 0 { line.changed_by = number }
  }
}
