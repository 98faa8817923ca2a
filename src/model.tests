// A plain model of a week. It writes the mailbox, and the three files that the clerk should get
// for it. It's written from SPEC.md, README.md and NOTES.md, and calls nothing of the program's.
import ./samples { mail, wrapped }

// Letters that double a line soon take it past the largest amount that can be read.
type Cents = i128
const largest_amount = 9_223_372_036_854_775_807

table Item | title: Str     | is_revenue: Bool | adopted: Cents {
  tax      | "Property tax" | true             | 900_050
  fees     | "Fees"         | true             | 1234
  parks    | "Parks"        | false            | 600_001
  library  | "Library"      | false            | 301_283
}

const adopted_reserves = 150_099

pub const model_budget = """
  line,kind,adopted
  Property tax,revenue,9000.50
  Fees,revenue,12.34
  Parks,spending,6000.01
  Library,spending,3012.83
  Reserves,reserves,1500.99

  """

table Sender | address: Str       | title: Str {
  ann        | "ann@town.example" | "Ann Lee"
  bo         | "bo@town.example"  | "Bo Diaz"
  stranger   | "eve@else.example" | ""
}

type Action =
  | move(to: Item)
  | pro_rata(others: Others, to: Item?)  // to reserves if `to` is none
  | cut
  | cut_to_reserves
  | add
  | add_from_reserves

// The sources after the first. `the_rest` is every line that the move doesn't otherwise name.
type Others = nobody | one(Item) | the_rest

// Most of these depend on the budget as it stands, so that they land on each side of a limit.
type Amount = cent | small | large | as_before | whole_line(over: Bool) | all_reserves(over: Bool)
data Instruction { action: Action, item: Item, amount: Amount }
type Instructions = List<Instruction> where 1 <= it.size <= 3

// The last two are in the last of the instructions that were drawn.
type Flaw = opposed | adopted_quotes | quote_a_cent_off | unknown_line

// Where a message is in the file has nothing to do with when it arrived.
type Shelf = front | middle | back

type Ruling = withdrawn | out_of_order | reworded(Rewording) | correspondence
data Rewording { instructions: Instructions, settled_on: Item?, aside: Item?, is_flawed: Bool }

data Message {
  sender: Sender,
  instructions: Instructions,
  settled_on: Item?,  // the line on which one more instruction makes the letter balance
  aside: Item?,       // a line that's named in the prose
  flaw: Flaw,
  shelf: Shelf?,  // none if it arrived together with the one before, and follows it in the file
  late_copy: Shelf?,
  ruling: Ruling,
  knows_rulings: Bool,  // whether it quotes the figures that the earlier rulings leave
}

// The messages are in order of receipt. Only every so many have their flaw or their ruling, or few
// would pass.
pub data Week { messages: Messages, flaw_every: Interval, ruling_every: Interval }
type Interval = Int where 1 <= it <= 6
type Messages = List<Message> where it.size <= 60

// A week of Ann's letters, each with one instruction and then whatever balances it on the tax. They
// arrive together, and every sixth quotes the adopted figures, so that some are superseded.
fn week_of(instructions: [Instruction]) -> Week {
  messages = instructions.map(instruction => Message {
    sender: :ann,
    instructions: [instruction],
    settled_on: :tax,
    aside: none,
    flaw: :adopted_quotes,
    shelf: none,
    late_copy: none,
    ruling: :withdrawn,
    knows_rulings: true,
  })

  Week { messages, flaw_every: 6, ruling_every: 6 }
}

// Each letter moves all of the tax to Parks, and adds twice as much back.
pub fn doubling_week() -> Week {
  week_of(List.filled(60, Instruction {
    action: :move(:parks),
    item: :tax,
    amount: :whole_line(false),
  }))
}

// A drawn week seldom has a pro rata move that's accepted, so these are drawn apart.
pub data Trim { first: Item, to: Item?, amount: Amount }
pub type Trims = List<Trim> where it.size <= 20

// Each letter takes from all the lines but its destination.
pub fn trimming_week(trims: Trims) -> Week {
  week_of(trims.map(trim => Instruction {
    action: :pro_rata(:the_rest, trim.to),
    item: trim.first,
    amount: trim.amount,
  }))
}

// What a letter asks, of one line or of all. `item` is none for a line that the budget lacks.
data Change { item: Item?, quoted: Cents, by: Cents, is_moved: Bool }

// What makes one instruction the same as another.
data Gist {
  verb: Text,
  cents: Cents,
  item: Item?,
  target: Item? = none,
  sources: Set<Text> = Set(),
}

data Draft {
  text: Text = "",
  changes: List<Change> = [],
  drawn: Cents = 0,
  saved: Cents = 0,
  aside: Item? = none,
  said: List<Gist> = [],
  unclear: Text? = none,
}

data Books {
  figures: List<Cents>,
  changed_by: List<Int> = [0, 0, 0, 0],
  drawn: Cents = 0,
  saved: Cents = 0,
  movers: List<Sender> = [],  // of every amendment so far
}

fn plain(cents: Cents) -> Text {
  "{if cents < 0 { "-" } else { "" }}{cents.abs() / 100}.{Int(cents.abs() % 100).zero_pad(2)}"
}

fn shown(cents: Cents) -> Text {
  "{if cents < 0 { "-" } else { "" }}{"{cents.abs() / 100}".with_commas()}.{Int(cents.abs() % 100).zero_pad(2)}"
}

fn Books.reserves(self) -> Cents { adopted_reserves - @drawn + @saved }

fn Books.revenue(self) -> Cents { @figures[0] + @figures[1] + @drawn }

fn Books.spending(self) -> Cents { @figures[2] + @figures[3] + @saved }

fn Books.quote(self, item: Item, flaw: Flaw?) -> Cents {
  figure = if flaw == :adopted_quotes { item.adopted } else { @figures[Int(item)] }
  if flaw == :quote_a_cent_off { figure + 1 } else { figure }
}

// Notes a change to a line, and returns the words that name and quote it.
fn Draft.mention(edit self, books: Books, item: Item, by: Cents, flaw: Flaw?) -> Text {
  quoted = books.quote(item, flaw)
  known: Item? = if flaw == :unknown_line { none } else { item }
  title = known?.title else "Zoo"
  @check_amount(quoted, shown(quoted))
  if @changes.find_where(change => change.item == known) is some(at) {
    if @changes[at].quoted != quoted { @note("It quotes two different figures for \"{title}\".") }
    @changes[at].by += by
    if by != 0 { @changes[at].is_moved = true }
  } else {
    @changes.push(Change { item: known, quoted, by, is_moved: by != 0 })
  }

  "{title} (currently {shown(quoted)})"
}

fn Draft.note(edit self, problem: Str) {
  if @unclear is none { @unclear = Text(problem) }
}

fn Draft.check_amount(edit self, cents: Cents, written: Str) {
  if cents > largest_amount { @note("\"{written}\" isn't an amount such as 1,200.50.") }
}

fn Draft.say(edit self, gist: Gist) {
  if @said.has(gist) {
    @note(
      "It repeats an instruction to {gist.verb} {shown(gist.cents)}. The councillor should write it once, with the total."
    )
  }

  @said.push(gist)
}

// Rounds each share to the nearest cent. Until they add up, it then rounds one the other way: the
// one that was nearest to half a cent, and in a tie so that the earlier source gives more.
fn shares(cents: Cents, quotes: [Cents]) -> List<Cents> {
  total = quotes.sum()
  var given = quotes.map(quote => cents * quote / total + Int(cents * quote % total * 2 >= total))
  while given.sum() != cents {
    var excesses = List<(Cents, Int)>()
    for at, quote in quotes { excesses.push((given[at] * total - cents * quote, at)) }
    excesses.sort()
    if given.sum() < cents {
      given[excesses[0].1] += 1
    } else {
      given[excesses[quotes.size - 1].1] -= 1
    }
  }

  given
}

// Writes a pro rata move. Each source comes with the flaw in how it's quoted.
fn Draft.pro_rata(
  edit self,
  books: Books,
  cents: Cents,
  sources: [(Item, Flaw?)],
  to: Item?,
  general: Flaw?,
) {
  var listed = List<Text>(), titles = Set<Text>()
  for (item, flaw) in sources {
    listed.push(@mention(books, item, 0, flaw))
    title = listed[listed.size - 1].cut_text(" (").0
    if not titles.add(title) {
      @note("A pro rata move lists \"{title}\" twice as a source.")
    }
  }

  if sources.size == 1 {
    @note(
      "A pro rata move needs two or more sources, each with its quote, but has only \"{titles.keys()[0]}\"."
    )
  }

  quotes = sources.map(((item, flaw)) => books.quote(item, flaw))
  if quotes.sum() == 0 { @note("A pro rata move quotes zero for all of its sources.") }
  if @unclear is none {
    for at, share in shares(cents, quotes) {
      _ = @mention(books, sources[at].0, -share, sources[at].1)
    }
  }

  var target = Text("reserves")
  if to is some(item) {
    target = @mention(books, item, cents, general)
    if titles.has(item.title) {
      @note("A pro rata move has \"{item.title}\" as both a source and its destination.")
    }
  } else {
    @saved += cents
  }

  @say(Gist { verb: "move", cents, item: none, target: to, sources: titles })
  @text.add("Move {shown(cents)} pro rata from {listed.join(", and ")} to {target}.\n")
}

// Writes an instruction that isn't pro rata. `flaw` is in how it quotes its first line, and
// `general` is in any other.
fn Draft.simple(
  edit self,
  books: Books,
  instruction: Instruction,
  cents: Cents,
  flaw: Flaw?,
  general: Flaw?,
) {
  (action, item) = (instruction.action, instruction.item)
  line =
    @mention(books, item, if action is :add | :add_from_reserves { cents } else { -cents }, flaw)
  written = action.written(cents)
  sentence = match action {
    :move(to) => {
      target = @mention(books, to, cents, general)
      if to == item and flaw != :unknown_line { @note("An instruction moves no money.") }
      "Move {written} from {line} to {target}"
    }
    :pro_rata(..) => panic("`pro_rata` writes those")
    :cut => "Cut {written} from {line}"
    :cut_to_reserves => "Cut {written} from {line} to reserves"
    :add => "Add {written} to {line}"
    :add_from_reserves => "Add {written} to {line} from reserves"
  }

  @say(Gist {
    verb: sentence.cut(' ').0.lower_ascii(),
    cents,
    item: if flaw == :unknown_line { none } else { item },
    target: if action is :move(to) { to } else { none },
  })

  if action is :cut_to_reserves { @saved += cents }
  if action is :add_from_reserves { @drawn += cents }
  @text.add("{sentence}.\n")
}

// Each action has its own way of writing an amount, so that all of them are read.
fn Action.written(self, cents: Cents) -> Text {
  match self {
    :move(_) | :pro_rata(..) | :cut => shown(cents)
    :cut_to_reserves | :add => plain(cents)
    :add_from_reserves => "${shown(cents)}"
  }
}

fn Draft.instruction(
  edit self,
  books: Books,
  instruction: Instruction,
  cents: Cents,
  flaw: Flaw?,
  general: Flaw?,
) {
  @check_amount(cents, instruction.action.written(cents))
  if cents == 0 { @note("An instruction moves no money.") }
  :pro_rata(others, to) =
    instruction.action else return @simple(books, instruction, cents, flaw, general)
  rest: List<Item> = match others {
    :nobody => []
    :one(other) => [other]
    :the_rest => Item.all.filter(other => other != instruction.item and other != to)
  }

  sources = [(instruction.item, flaw)] + rest.map(other => (other, general))
  @pro_rata(books, cents, sources, to, general)
}

// Writes the instruction on `item` that makes the letter balance, if it needs one.
fn Draft.settle(edit self, books: Books, item: Item, flaw: Flaw?) {
  spent =
    @changes.sum(change => if change.item?.is_revenue == true { -change.by } else { change.by })
  surplus = @drawn - @saved - spent
  if surplus == 0 { return }

  by = if item.is_revenue { -surplus } else { surplus }
  @check_amount(by.abs(), shown(by.abs()))
  line = @mention(books, item, by, flaw)
  @say(Gist { verb: if by > 0 { "add" } else { "cut" }, cents: by.abs(), item })
  @text.add(if by > 0 { "Add {shown(by)} to {line}.\n" } else { "Cut {shown(-by)} from {line}.\n" })
}

fn Draft.oppose(edit self) {
  @text.add("I oppose this:\n")
  @note(
    "The sentence that leads into an instruction says \"oppose\", so the councillor may not be proposing it."
  )
}

// `before` is the amount of the instruction before this one.
fn Books.cents_for(self, instruction: Instruction, before: Cents) -> Cents {
  match instruction.amount {
    :cent => 1
    :small => 1205
    :large => 123_450
    :as_before => before
    :whole_line(over) => @figures[Int(instruction.item)] + Int(over)
    :all_reserves(over) => @reserves() + Int(over)
  }
}

// Writes a message's letter, from the figures in these books.
fn Books.draft(self, message: Message, is_flawed: Bool) -> Draft {
  var draft = Draft { aside: message.aside }, cents: Cents = 500
  own: Flaw? = if is_flawed { message.flaw } else { none }
  general = if own == :adopted_quotes { own } else { none }  // the flaw that's in every quote
  if own == :opposed { draft.oppose() }
  for at, instruction in message.instructions {
    cents = @cents_for(instruction, cents)
    flaw = if at == message.instructions.size - 1 { own } else { general }
    draft.instruction(self, instruction, cents, flaw, general)
  }

  if message.settled_on is some(item) { draft.settle(self, item, general) }
  if message.aside is some(item) { draft.text.add("Think of {item.title}.\n") }
  draft
}

// The words that follow "rejected".
data Refusal { words: Text }

// Returns the sentence that the rejection needs for a quote, or none if the quote is right.
fn Books.staleness(self, item: Item, quoted: Cents) -> Text? {
  (figure, number) = (@figures[Int(item)], @changed_by[Int(item)])
  if quoted == figure { return none }
  cause = if number == 0 {
    "the adopted figure is {shown(figure)}, and no earlier amendment changed it"
  } else {
    "amendment {number}, from {@movers[number - 1].title}, changed that line to {shown(figure)}"
  }

  "It quotes {shown(quoted)} for {item.title}, but {cause}."
}

// Carries out the latest amendment, and returns the lines of the log that show its effect.
fn Books.amend(edit self, draft: Draft) -> List<Text> {
  if draft.unclear is some(problem) { fail Refusal { words: " as unclear. {problem}" } }
  stale = draft.changes.filter_map(change => @staleness(try change.item, change.quoted))
  if not stale.is_empty() { fail Refusal { words: " as superseded. {stale.join(" ")}" } }

  is_cut_alone = draft.drawn == 0
    and draft.saved == 0
    and draft.changes.all(change => change.by < 0 and change.item?.is_revenue == false)
  if is_cut_alone
      and draft.aside is some(item)
      and draft.changes.all(change => change.item != item) {
    fail Refusal {
      words: " as unclear. It names {item.title}, but doesn't cut that line."
        + " The councillor should write a move, or end the cut with \"to reserves\".",
    }
  }

  var next = copy self, effect: List<Text> = ["Accepted."]
  for change in draft.changes {
    item = change.item
      else fail Refusal { words: ". The budget has no revenue or spending line called \"Zoo\"." }
    was = @figures[Int(item)]
    if was + change.by < 0 {
      fail Refusal {
        words: ". It takes {shown(-change.by)} from {item.title}, which holds only {shown(was)}.",
      }
    }

    next.figures[Int(item)] += change.by
    if change.by != 0 { next.changed_by[Int(item)] = @movers.size }
    if change.is_moved {
      effect.push("{item.title}: {shown(was)} to {shown(was + change.by)}")
    }
  }

  saved = if is_cut_alone { @spending() - next.spending() } else { draft.saved }
  draw = draft.drawn - saved  // below zero if it pays in more than it draws
  if draw > 0 { next.drawn += draw } else { next.saved -= draw }
  if next.revenue() != next.spending() {
    totals = "revenue at {shown(next.revenue())} and spending at {shown(next.spending())}"
    fail Refusal { words: " as unbalanced. It would leave {totals}." }
  }

  if next.reserves() < 0 {
    fail Refusal {
      words: ". It draws {shown(draw)} from reserves, which hold only {shown(@reserves())}.",
    }
  }

  if draw > 0 { effect.push("From reserves: {shown(draw)}") }
  if draw < 0 { effect.push("To reserves: {shown(-draw)}") }
  self = next
  effect + ["Revenue and spending are each {shown(@revenue())}."]
}

fn Books.accepts(edit self, draft: Draft) -> Bool {
  _ = @amend(draft) catch _ { return false }
  true
}

fn Ruling.title(self) -> Text {
  match self {
    :withdrawn => "withdrawn"
    :out_of_order => "out of order"
    :reworded(_) => "reworded"
    :correspondence => "correspondence"
  }
}

// What the clerk writes in the text column. Only a rewording has more than text.
fn Books.clerks_draft(self, message: Message) -> Draft {
  match message.ruling {
    :withdrawn => Draft { text: "By phone.\nAccepted.\n" }
    :out_of_order => Draft { text: "Too late,\nby a day.\n" }
    :reworded(Rewording { instructions, settled_on, aside, is_flawed }) =>
      @draft(Message { ..message, instructions, settled_on, aside }, is_flawed)
    :correspondence => Draft {}
  }
}

const unused_rewording =
  " It was reworded by the clerk, but that can't rescue a stale quote, so it's read as written."

// Like `amend`, for a letter that may have a ruling.
fn Books.take_turn(edit self, written: Draft, ruling: Ruling?, clerks: Draft) -> List<Text> {
  match ruling else return @amend(written) {
    :withdrawn | :correspondence => ["Neither accepted nor rejected."]
    :out_of_order => fail Refusal {
      words: " as out of order. The reason is: \"Too late, by a day.\"",
    }
    :reworded(_) => {
      var trial = copy self
      _ = trial.amend(written) catch refusal {
        if refusal.words.starts_with(" as superseded") {
          fail Refusal { words: refusal.words + unused_rewording }
        }
      }

      @amend(clerks)
    }
  }
}

// What became of one councillor's letter, which is `messages[index]`.
data Turn {
  index: Int,
  number: Int,
  sender: Sender,
  ruling: Ruling?,
  clerks_text: Text,
  would_pass: Bool,         // with no rulings at all
  effect: List<Text> = [],  // the lines of the log that give the verdict
  refusal: Text? = none,    // the words that follow "rejected"
}

// `letters` has the text of every message, even a stranger's.
data Sitting { books: Books, letters: List<Text>, turns: List<Turn> }

// Writes each letter and decides it, with one set of books for the rulings and one without.
fn Week.sit(self, has_rulings: Bool) -> Sitting {
  var books = Books { figures: Item.all.map(item => item.adopted) }
  var unruled = copy books, letters = List<Text>(), turns = List<Turn>()
  for index, message in @messages {
    known = if message.knows_rulings { books } else { unruled }
    draft = known.draft(message, (index + 1) % @flaw_every == 0)
    letters.push("Dear Clerk,\n\n{draft.text}\nThanks")
    if message.sender is :stranger { continue }

    books.movers.push(message.sender)
    unruled.movers.push(message.sender)
    clerks = books.clerks_draft(message)
    var turn = Turn {
      index,
      number: books.movers.size,
      sender: message.sender,
      ruling: if has_rulings and index % @ruling_every == 0 { message.ruling } else { none },
      clerks_text: clerks.text,
      would_pass: unruled.accepts(draft),
    }

    turn.effect = books.take_turn(draft, turn.ruling, clerks) catch refusal {
      turn.refusal = refusal.words
      ["Rejected{refusal.words}"]
    }

    turns.push(turn)
  }

  Sitting { books, letters, turns }
}

fn Turn.passes(self) -> Bool { @effect[0] == "Accepted." }

fn Turn.is_affected(self) -> Bool { @ruling is none and @passes() != @would_pass }

fn Turn.heading(self) -> Text { "Amendment {@number}, from {@sender.title}" }

fn Turn.otherwise(self) -> Text {
  "It would have been {if @would_pass { "accepted" } else { "rejected" }} without the rulings."
}

fn Turn.ruling_row(self) -> Text? {
  "{@number},{@sender.title},{(try @ruling).title()},\"{@clerks_text}\"\n"
}

fn Turn.log_lines(self) -> List<Text> {
  var lines = List<Text>()
  if @ruling is some(given) {
    lines.push("Ruling: {given.title()}")
    for line in @clerks_text.lines() { lines.push("| {line}") }
  }

  lines.extend(@effect)
  if @passes() != @would_pass {
    lines.push(if @is_affected() { "Affected. {@otherwise()}" } else { @otherwise() })
  }

  lines
}

fn Turn.rejection(self) -> Text? {
  var words = try @refusal
  if @ruling is some(:reworded(_)) and not words.ends_with(unused_rewording) {
    words.add(" It was reworded by the clerk.")
  }

  if @would_pass { words.add(" {@otherwise()}") }
  "{@heading()}, is rejected{words}\n"
}

fn Sitting.read_out(self) -> Text {
  var rejections = @turns.filter_map(turn => turn.rejection())
  if rejections.is_empty() { rejections.push("No amendment was rejected.\n") }
  withdrawals = @turns
    .filter(turn => turn.ruling is some(:withdrawn))
    .map(turn => "{turn.heading()}, is withdrawn.\n")
  admissions = @turns
    .filter(turn => turn.is_affected() and turn.passes())
    .map(turn => "{turn.heading()}, is accepted. {turn.otherwise()}\n")
  (rejections + withdrawals + admissions).join("\n")
}

fn Sitting.first_line(self, set_aside: Int) -> Text {
  accepted = @turns.count(turn => turn.passes())
  rejected = @turns.count(turn => turn.refusal is not none)
  "{accepted} accepted, {rejected} rejected, {set_aside} set aside unread."
    + " Revenue and spending are each {shown(@books.spending())},"
    + " and reserves hold {shown(@books.reserves())}.\n"
}

fn Sitting.second_line(self) -> Text {
  counts = ["withdrawn", "out of order", "reworded", "correspondence"].map(
    kind => "{@turns.count(turn => turn.ruling is some(given) and given.title() == kind)} {kind}"
  )
  numbers = @turns.filter(turn => turn.is_affected()).map(turn => "{turn.number}")
  affected = if numbers.is_empty() { Text("none") } else { numbers.join(", ") }
  "Rulings: {counts.join(", ")}. Also affected: {affected}.\n"
}

fn Books.sheet(self) -> Text {
  var sheet = "\u{feff}line,kind,adopted,amended,change,last amendment\n"
  for item in Item.all {
    kind = if item.is_revenue { "revenue" } else { "spending" }
    sheet.add(row("{item.title},{kind}", item.adopted, @figures[Int(item)], @changed_by[Int(item)]))
  }

  sheet
    + row("Transfer from reserves,from reserves", 0, @drawn)
    + row("Transfer to reserves,to reserves", 0, @saved)
    + row("Reserves,reserves", adopted_reserves, @reserves())
}

fn row(start: Str, was: Cents, now: Cents, number: Int = 0) -> Text {
  "{start},{plain(was)},{plain(now)},{plain(now - was)},{if number == 0 { "" } else { "{number}" }}\n"
}

// One message of the file, which holds `messages[index]`.
data Delivery { index: Int, sender: Sender, minute: Int, shelf: Shelf, is_copy: Bool = false }

fn Week.deliveries(self) -> List<Delivery> {
  var deliveries = List<Delivery>(), minute = 0, shelf = Shelf.middle
  for index, message in @messages {
    if message.shelf is some(own) {
      minute += 1
      shelf = own
    }

    delivery = Delivery { index, sender: message.sender, minute, shelf }
    deliveries.push(delivery)
    if message.late_copy is some(other) {
      deliveries.push(Delivery { ..delivery, minute: minute + 2, shelf: other, is_copy: true })
    }
  }

  deliveries.sorted_by(delivery => Int(delivery.shelf))
}

fn Delivery.time(self) -> Text { "{(@minute / 60).zero_pad(2)}:{(@minute % 60).zero_pad(2)}" }

// A copy has been wrapped on its way, and has gained a comment.
fn Delivery.message(self, letter: Str) -> Text {
  (text, comment) = if @is_copy { (wrapped(letter, 30), " (again)") } else { (Text(letter), "") }
  mail(@sender.address, @time(), text, "Message-ID: <{@index}@town.example>{comment}\n")
}

// Returns the log's line for each message that's wanted, in the file's order.
fn message_lines(deliveries: [Delivery], is_wanted: fn(Delivery) -> Bool) -> Text {
  var lines = ""
  for at, delivery in deliveries {
    if not is_wanted(delivery) { continue }
    from = delivery.sender.address
    lines.add("  Message {at + 1}, from {from}, received 2027-01-04 {delivery.time()}:00\n")
  }

  lines
}

// All of the log that's below its summary.
fn Sitting.log(self, deliveries: [Delivery]) -> Text {
  var log = ""
  for turn in @turns {
    log.add("\n{turn.heading()}\n")
    log.add(message_lines(deliveries, one => one.index == turn.index and not one.is_copy))
    for line in turn.log_lines() { log.add("  {line}\n") }
  }

  set_aside = message_lines(deliveries, one => one.sender is :stranger)
  if not set_aside.is_empty() { log.add("\nSet aside unread\n{set_aside}") }
  copies = message_lines(deliveries, one => one.sender is not :stranger and one.is_copy)
  if not copies.is_empty() {
    log.add("\nPassed over as copies of amendments above\n{copies}")
  }

  log
}

// `sheet` has no quotation marks, since which cells get them is up to the CSV writer.
pub data Expected {
  mailbox: Text,
  ruling_rows: Text,
  summary: Text,
  sheet: Text,
  log: Text,
  rejections: Text,
}

pub fn Week.expected(self, has_rulings: Bool) -> Expected {
  (sitting, deliveries) = (@sit(has_rulings), @deliveries())
  var summary = sitting.first_line(deliveries.count(delivery => delivery.sender is :stranger))
  if has_rulings { summary.add(sitting.second_line()) }
  Expected {
    mailbox: deliveries.map(delivery => delivery.message(sitting.letters[delivery.index])).join(""),
    ruling_rows: sitting.turns.filter_map(turn => turn.ruling_row()).reversed().join(""),
    summary,
    sheet: sitting.books.sheet(),
    log: summary + sitting.log(deliveries),
    rejections: sitting.read_out(),
  }
}
