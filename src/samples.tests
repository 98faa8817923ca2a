// Inputs that several modules' tests share.
import ./budget_file
import ./councillors
import ./ledger
import ./mailbox
import ./rulings

pub const ann = "ann@town.example"
pub const bo = "bo@town.example"
pub const councillor_list = "name,address\nAnn Lee,ann@town.example\nBo Diaz,bo@town.example\n"
pub const rulings_heading = "amendment,councillor,ruling,text\n"

// One message of an mbox file, which arrived at `time` on 4 January 2027.
pub fn mail(from: Str, time: Str, body: Str, headers: Str = "") -> Text {
  "From mailer Mon Jan  4 {time}:00 2027\nFrom: {from}\n{headers}\n{body}\n\n"
}

pub const adopted_budget = """
  line,kind,adopted
  Tax,revenue,1000
  Parks,spending,600
  Library,spending,400
  Reserves,reserves,50

  """

// Runs a mailbox against `adopted_budget`, with the rows of a rulings file if there is one.
pub fn ledger_of(file: Str, ruling_rows: Str? = none) -> ledger.Ledger {
  week = loaded(file)
  given = ruling_rows.map(rows => rulings.parse(rulings_heading + rows, week.in_order_of_receipt()))
  ledger.apply(budget_file.parse(adopted_budget), week, given)
}

pub fn loaded(file: Str) -> mailbox.Mailbox {
  var rest: List<u8>? = copy file.bytes
  mailbox.load(councillors.parse(councillor_list), () => rest.take())
}

// Breaks long lines between words, as a mail program does.
pub fn wrapped(text: Str, width: Int) -> Text {
  var out = ""
  for line in text.lines() {
    var used = 0
    for word in line.words() {
      if used > 0 {
        fits = used + word.size < width
        out.add(if fits { " " } else { "\n" })
        used = if fits { used + 1 } else { 0 }
      }

      out.add(word)
      used += word.size
    }

    out.add("\n")
  }

  out
}
