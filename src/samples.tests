// The inputs, runs and expected reasons that the tests of several rules share.
import ./budget_file
import ./councillors
import ./ledger
import ./mailbox
import ./receipt
import ./report
import ./rulings

pub const ann = "ann@town.example"
pub const bo = "bo@town.example"
pub const councillor_list = "name,address\nAnn Lee,ann@town.example\nBo Diaz,bo@town.example\n"
pub const as_html = "Content-Type: text/html; charset=utf-8\n"
pub const first_id = "Message-ID: <1@town.example>\n"
pub const rulings_heading = "amendment,councillor,ruling,text\n"

// One message of an mbox file, which arrived at `time` on 4 January 2027.
pub fn mail(from: Str, time: Str, body: Str, headers: Str = "") -> Text {
  "From mailer Mon Jan  4 {time}:00 2027\nFrom: {from}\n{headers}\n{body}\n\n"
}

// Ann's letters, an hour apart.
pub fn from_ann(bodies: [Str]) -> Text {
  var file = ""
  for at, body in bodies { file.add(mail(ann, "{10 + at}:00", body)) }
  file
}

pub const adopted_budget = """
  line,kind,adopted
  Tax,revenue,1000
  Parks,spending,600
  Library,spending,400
  Reserves,reserves,50

  """

// The two halves of a move, which fit `adopted_budget`.
pub const half_cut = "Cut 5 from Parks (currently 600).\n"
pub const half_addition = "Add 5 to Library (currently 400).\n"

// These two are only read, so their figures fit no budget.
pub const parks_to_library = "Move 5 from Parks (currently 120) to Library (currently 80)"

pub const small_trim =
  "Move 4 pro rata from A (currently 30) and B (currently 10) to C (currently 1)"

// A budget of a more likely size, and then some instructions that fit it.
pub const town_budget = """
  line,kind,adopted
  Property tax,revenue,900000.00
  Fees and charges,revenue,100000.00
  Roads,spending,800000.00
  Parks,spending,120000.00
  Library,spending,80000.00
  Reserves,reserves,25000.00

  """

pub const parks_cut = "Cut 5,000 from Parks (currently 120,000)."
pub const small_cut = "Cut 2,000 from Parks (currently 120,000)."
pub const roads_cut = "Cut 3,000 from Roads (currently 800,000) to reserves"
pub const parks_move = "Move 5,000 from Parks (currently 120,000) to Library (currently 80,000)."
pub const roads_and_parks = "Roads (currently 800,000) and Parks (currently 120,000)"
pub const to_library = "to Library (currently 80,000)."

// Runs a mailbox against a budget, with the rows of a rulings file if there is one.
pub fn ledger_of(
  file: Str,
  ruling_rows: Str? = none,
  budget: Str = adopted_budget,
) -> ledger.Ledger {
  week = loaded(file)
  letters = receipt.in_order(week.letters)
  given = ruling_rows.map(rows => rulings.parse(rulings_heading + rows, letters))
  ledger.apply(budget_file.parse(budget), week, given)
}

// Returns all that's read out after one letter of Ann's.
pub fn announcement(body: Str, headers: Str = "", budget: Str = adopted_budget) -> Text {
  report.rejections(ledger_of(mail(ann, "09:00", body, headers), budget: budget))
}

// What one letter does to `adopted_budget`.
pub type Effect = rejected | applied(parks: Int, library: Int)

pub fn effect_of(body: Str, headers: Str = "") -> Effect {
  week = ledger_of(mail(ann, "09:00", body, headers))
  lines = week.budget.lines
  (parks, library) = (Int(lines["parks"].amount / 100), Int(lines["library"].amount / 100))
  :rejected(reason) = week.entries[0].outcome else return :applied(parks, library)
  expect (parks, library) == (600, 400)

  // These letters name Library, and a rejection just for that would hide a half that was missed.
  expect reason is not :uncut_line(_)
  :rejected
}

pub fn effect_of_html(page: Str) -> Effect { effect_of(page, "Content-Type: text/html\n") }

pub fn loaded(file: Str) -> mailbox.Mailbox {
  var rest: List<u8>? = copy file.bytes
  mailbox.load(councillors.parse(councillor_list), () => rest.take())
}

pub fn hedged(word: Str) -> Text {
  "as unclear. The sentence that leads into an instruction says \"{word}\","
    + " so the councillor may not be proposing it."
}

pub fn repeats_move(amount: Str) -> Text {
  "as unclear. It repeats an instruction to move {amount}."
    + " The councillor should write it once, with the total."
}

pub fn runs_on(word: Str) -> Text {
  "as unclear. An instruction should have ended before \"{word}\"."
}

pub fn quotes_in_prose(figure: Str) -> Text {
  "as unclear. It quotes {figure} outside any instruction to move, cut or add an amount."
}

pub fn loose(opening: Str) -> Text {
  "as unclear. It says \"{opening}\", but not as an instruction that starts a line and quotes a figure."
}

pub fn lacks_quote(name: Str) -> Text {
  "as unclear. It doesn't quote a figure for \"{name}\", as in \"(currently 1,200.50)\"."
}

pub const needs_pro_rata = "as unclear. A move has several sources,"
  + " so the councillor should add \"pro rata\" straight after its amount."

// Breaks long lines between words, as a mail program does.
pub fn wrapped(text: Str, width: Int) -> Text {
  var out = ""
  for line in text.lines() {
    var used = 0
    for word in line.words() {
      if used > 0 {
        fits = used + word.size < width
        out.add(if fits { " " } else { "\n" })
        used = if fits { used + 1 } else { 0 }
      }

      out.add(word)
      used += word.size
    }

    out.add("\n")
  }

  out
}
