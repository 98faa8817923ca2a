import ./samples { ann, bo, ledger_of, mail }

test "of two amendments to one line, the first to arrive stands" {
  ledger = ledger_of(
    mail(bo, "10:00", "Cut 20 from Parks (currently 600)")
      + mail(ann, "09:00", "Cut 10 from Parks (currently 600)")
  )
  expect ledger.budget.lines["parks"].amount == 59_000
  expect ledger.entries[1].letter.councillor == "Bo Diaz"
  expect ledger.entries[1].outcome is :rejected(:against_rules(:superseded([stale])))
    and stale.line.changed_by == 1
}

// This model is written from the spec, in whole dollars, and calls nothing of the program's. It's
// narrower than the one in model.tests, and adds three things:
// - Its messages have no Message-ID, so their copies have to be found by their time.
// - It expects a mailbox that's given twice to leave the whole ledger as it was, with each letter's
//   place and time, which only the log would show.
// - Its weeks may have far more than 60 messages.

type Item = tax | parks | library
type Small = Int where 0 <= it <= 3
type Action = move(to: Item) | cut | add | add_from_reserves
data Step { item: Item, action: Action, size: Small, quotes_adopted: Bool, is_stranger: Bool }

const adopted_figures = [1000, 600, 400]
const step_sizes = [1, 50, 400, 601]

data Model {
  figures: [Int; 3] = adopted_figures,
  changed_by: [Int; 3] = [0; 3],
  reserves: Int = 50,
  verdicts: List<Text> = [],
}

fn Model.quote(self, step: Step, item: Item) -> Int {
  if step.quotes_adopted { adopted_figures[Int(item)] } else { @figures[Int(item)] }
}

fn Model.letter(self, step: Step) -> Text {
  size = step_sizes[step.size]
  line = "{step.item.name} (currently {@quote(step, step.item)})"
  match step.action {
    :move(to) => "Move {size} from {line} to {to.name} (currently {@quote(step, to)})"
    :cut => "Cut {size} from {line}"
    :add => "Add {size} to {line}"
    :add_from_reserves => "Add {size} to {line} from reserves"
  }
}

fn Model.verdict(edit self, step: Step) -> Text {
  size = step_sizes[step.size]
  var named: List<Item> = [step.item], figures = @figures, reserves = @reserves
  figures[Int(step.item)] += if step.action is :add | :add_from_reserves { size } else { -size }
  if step.action is :move(to) {
    if to == step.item { return "unclear" }
    named.push(to)
    figures[Int(to)] += size
  }

  if step.action is :cut and step.item is not :tax { reserves += size }
  if step.action is :add_from_reserves { reserves -= size }

  stale = named.filter(item => @quote(step, item) != @figures[Int(item)])
  if not stale.is_empty() {
    return "superseded by {stale.map(item => @changed_by[Int(item)])}"
  }

  if figures.any(figure => figure < 0) { return "below zero" }
  if figures[0] + 50 != figures[1] + figures[2] + reserves { return "unbalanced" }
  if reserves < 0 { return "reserves too low" }
  @figures = figures
  @reserves = reserves
  for item in named { @changed_by[Int(item)] = @verdicts.size + 1 }
  "accepted"
}

fn verdict_of(outcome: Outcome) -> Text {
  match outcome {
    :accepted(..) => "accepted"
    :rejected(:against_rules(:superseded(stale))) =>
      "superseded by {stale.map(quote => quote.line.changed_by else 0)}"
    :rejected(:against_rules(:below_zero(..))) => "below zero"
    :rejected(:against_rules(:unbalanced(_))) => "unbalanced"
    :rejected(:against_rules(:reserves_too_low(..))) => "reserves too low"
    :rejected(:unclear(_)) => "unclear"
    else => "unexpected"
  }
}

test "a week's mail agrees with a plain model" (steps: List<Step>) {
  var model = Model {}, file = ""
  for minute, step in steps {
    time = "{(minute / 60).zero_pad(2)}:{(minute % 60).zero_pad(2)}"

    // The newest message goes first, so the file's order is no help.
    file =
      mail(if step.is_stranger { "eve@else.example" } else { ann }, time, model.letter(step)) + file
    if step.is_stranger { continue }
    verdict = model.verdict(step)
    model.verdicts.push(verdict)
  }

  ledger = ledger_of(file)
  expect ledger.entries.map(entry => verdict_of(entry.outcome)) == model.verdicts
  expect ledger.budget.lines.map((_, line) => line.amount)
    == model.figures.map(dollars => Cents(dollars) * 100)
  expect ledger.budget.reserves.balance == model.reserves * 100
  expect ledger.budget.revenue() == ledger.budget.spending()
  expect ledger_of(file + file) == ledger
}
