import ./samples { ann, bo, ledger_of, mail }

test "of two amendments to one line, the first to arrive stands" {
  ledger = ledger_of(
    mail(bo, "10:00", "Cut 20 from Parks (currently 600)")
      + mail(ann, "09:00", "Cut 10 from Parks (currently 600)")
  )
  expect ledger.budget.lines["parks"].amount == 59_000
  expect ledger.entries[1].letter.councillor == "Bo Diaz"
  expect ledger.entries[1].outcome is :rejected(:against_rules(:superseded([stale])))
    and stale.line.changed_by == 1
}

test "a letter that's ruled out changes nothing, however it's written" {
  (body, headers) = each(
    ("Cut 10 from Library (currently 400)", ""),
    ("Cut 10 from Library (currently 1)", ""),
    ("Thanks!", ""),
    ("Q3V0", "Content-Transfer-Encoding: rot13\n"),
  )
  (ruling, outcome) = each(
    ("withdrawn", Outcome.undecided),
    ("correspondence", Outcome.undecided),
    ("out of order", Outcome.rejected(:out_of_order("Too late."))),
  )
  ledger = ledger_of(mail(ann, "09:00", body, headers), "1,Ann Lee,{ruling},Too late.")
  expect ledger.entries[0].outcome == outcome
  expect ledger.budget == ledger_of("").budget
}

test "a withdrawal lets in what it superseded, and supersedes what quoted its result" {
  file = mail(ann, "09:00", "Cut 10 from Parks (currently 600)")
    + mail(bo, "10:00", "Cut 20 from Parks (currently 590)")
    + mail(bo, "11:00", "Cut 30 from Parks (currently 600)")
  ledger = ledger_of(file, "1,Ann Lee,withdrawn,")
  expect ledger.entries[1].outcome is :rejected(:against_rules(:superseded([stale])))
    and stale.line.changed_by is none
  expect ledger.budget.lines["parks"].amount == 57_000
  expect ledger.budget.lines["parks"].changed_by == 3
}

fn reworded(body: Str, text: Str, headers: Str = "") -> Ledger {
  ledger_of(mail(ann, "09:00", body, headers), "1,Ann Lee,reworded,\"{text}\"")
}

test "a rewording is read in place of any letter that isn't superseded" {
  (body, headers) = each(
    ("Move 99 from Library (currently 400) to Parks (currently 600)", ""),
    ("Cut 401 from Library (currently 400)", ""),
    ("Please cut 10 from Parks (currently 1)", ""),
    ("Ann wrote:\nCut 10 from Parks (currently 1)", ""),
    ("Take a tenner off Parks.", "Subject: Library\n"),
    ("Q3V0", "Content-Transfer-Encoding: rot13\n"),
  )
  cut = "Cut 10 from Parks (currently 600)."
  expect reworded(body, cut, headers).budget == ledger_of(mail(ann, "09:00", cut)).budget
}

test "every rule for a councillor's words applies to a rewording" {
  cut = "Cut 10 from Parks (currently 600)."
  text = each(
    "{cut}\r\nAdd 10 to Library (currently 400).",
    "{cut}\n> Add 10 to Library (currently 400).",
    "{cut}\nGive it to the library.",
    "{cut}\n{cut}",
    "I oppose this:\n{cut}",
    "Bo wrote:\n{cut}",
    "Please {cut}",
    "Cut 10 from Parks (currently 1).",
    "Cut 601 from Parks (currently 600).",
  )
  (ruled, sent) = (reworded("Hello", text), ledger_of(mail(ann, "09:00", text)))
  expect ruled.entries[0].outcome == sent.entries[0].outcome and ruled.budget == sent.budget
}

test "whether a reworded letter is superseded goes by the budget as the rulings leave it" {
  file = mail(ann, "09:00", "Cut 10 from Parks (currently 600)")
    + mail(bo, "10:00", "Cut 20 from Parks (currently 600)")
  rewording = "2,Bo Diaz,reworded,Cut 5 from Library (currently 400)\n"
  expect ledger_of(file, rewording).entries[1].outcome is :rejected(:superseded_as_written([stale]))
    and stale.line.changed_by == 1
  expect ledger_of(file, rewording + "1,Ann Lee,withdrawn,").budget.lines["library"].amount
    == 39_500
}

// The model is written from the spec, in whole dollars, and calls nothing of the program's.
type Item = tax | parks | library
type Small = Int where 0 <= it <= 3
type Action = move(to: Item) | cut | add | add_from_reserves
data Step { item: Item, action: Action, size: Small, quotes_adopted: Bool, is_stranger: Bool }

const adopted_figures = [1000, 600, 400]
const step_sizes = [1, 50, 400, 601]

data Model {
  figures: [Int; 3] = adopted_figures,
  changed_by: [Int; 3] = [0; 3],
  reserves: Int = 50,
  verdicts: List<Text> = [],
}

fn Model.quote(self, step: Step, item: Item) -> Int {
  if step.quotes_adopted { adopted_figures[Int(item)] } else { @figures[Int(item)] }
}

fn Model.letter(self, step: Step) -> Text {
  size = step_sizes[step.size]
  line = "{step.item.name} (currently {@quote(step, step.item)})"
  match step.action {
    :move(to) => "Move {size} from {line} to {to.name} (currently {@quote(step, to)})"
    :cut => "Cut {size} from {line}"
    :add => "Add {size} to {line}"
    :add_from_reserves => "Add {size} to {line} from reserves"
  }
}

fn Model.verdict(edit self, step: Step) -> Text {
  size = step_sizes[step.size]
  var named: List<Item> = [step.item], figures = @figures, reserves = @reserves
  figures[Int(step.item)] += if step.action is :add | :add_from_reserves { size } else { -size }
  if step.action is :move(to) {
    if to == step.item { return "unclear" }
    named.push(to)
    figures[Int(to)] += size
  }

  if step.action is :cut and step.item is not :tax { reserves += size }
  if step.action is :add_from_reserves { reserves -= size }

  stale = named.filter(item => @quote(step, item) != @figures[Int(item)])
  if not stale.is_empty() {
    return "superseded by {stale.map(item => @changed_by[Int(item)])}"
  }

  if figures.any(figure => figure < 0) { return "below zero" }
  if figures[0] + 50 != figures[1] + figures[2] + reserves { return "unbalanced" }
  if reserves < 0 { return "reserves too low" }
  @figures = figures
  @reserves = reserves
  for item in named { @changed_by[Int(item)] = @verdicts.size + 1 }
  "accepted"
}

fn verdict_of(outcome: Outcome) -> Text {
  match outcome {
    :accepted(..) => "accepted"
    :rejected(:against_rules(:superseded(stale))) =>
      "superseded by {stale.map(quote => quote.line.changed_by else 0)}"
    :rejected(:against_rules(:below_zero(..))) => "below zero"
    :rejected(:against_rules(:unbalanced(_))) => "unbalanced"
    :rejected(:against_rules(:reserves_too_low(..))) => "reserves too low"
    :rejected(:unclear(_)) => "unclear"
    else => "unexpected"
  }
}

test "a week's mail agrees with a plain model" (steps: List<Step>) {
  var model = Model {}, file = ""
  for minute, step in steps {
    time = "{(minute / 60).zero_pad(2)}:{(minute % 60).zero_pad(2)}"

    // The newest message goes first, so the file's order is no help.
    file =
      mail(if step.is_stranger { "eve@else.example" } else { ann }, time, model.letter(step)) + file
    if step.is_stranger { continue }
    verdict = model.verdict(step)
    model.verdicts.push(verdict)
  }

  ledger = ledger_of(file)
  expect ledger.entries.map(entry => verdict_of(entry.outcome)) == model.verdicts
  expect ledger.budget.lines.map((_, line) => line.amount)
    == model.figures.map(dollars => Cents(dollars) * 100)
  expect ledger.budget.reserves.balance == model.reserves * 100
  expect ledger.budget.revenue() == ledger.budget.spending()
  expect ledger_of(file + file) == ledger
}
