import ./html_text { seen }
import ./samples { ann, announcement, effect_of, half_addition, half_cut, ledger_of, mail, wrapped }

const signature = "Email: ann@town.example\nPhone: 555\nWard: 3\n"

table Language | from: Str | date: Str  | to: Str | subject: Str {
  outlook      | "From"    | "Sent"     | "To"    | "Subject"
  english      | "From"    | "Date"     | "To"    | "Subject"
  capitals     | "FROM"    | "SENT"     | "TO"    | "SUBJECT"
  german       | "Von"     | "Gesendet" | "An"    | "Betreff"
  french       | "De "     | "Envoyé "  | "À "    | "Objet "
}

data Header {
  language: Language,
  has_address: Bool,
  is_bold: Bool,
  is_double_spaced: Bool,
  has_subject_first: Bool,
}

// How a mail program introduces an earlier message that it doesn't mark with >.
type Opening = header(Header) | line(Introduction)

table Introduction | text: Str {
  wrote            | "On Monday, 4 January 2027 at 09:12, Eve Smith <eve@else.example> wrote:"
  wrote_by_name    | "On 4 Jan 2027 09:12, Eve Smith wrote:"
  wrote_in_dashes  | "---- Eve Smith wrote ----"
  german           | "Am Montag, 4. Januar 2027 hat Eve <eve@else.example> Folgendes geschrieben:"
  original         | "-------- Original message --------From: Eve Date: 04/01/2027 To: Ann"
  forwarded_from   | "----- Forwarded message from Eve Smith <eve@else.example> -----"
  forwarded_by     | "----- Forwarded by Ann Lee/Town on 04/01/2027 -----"
}

fn Header.text(self) -> Text {
  var fields: List<(Text, Text)> = [
    (
      @language.from,
      "Eve Smith for the Friends{if @has_address { " <eve@else.example>" } else { "" }}",
    ),
    (@language.date, "Monday, 4 January 2027 09:12"),
    (@language.to, "Ann Lee; Bo Diaz; Cy Young; Di Prince; Ed Wood; The Clerk to the Council"),
  ]
  fields.insert(if @has_subject_first { 0 } else { 3 }, (@language.subject, "Parks"))
  star = if @is_bold { "*" } else { "" }
  fields
    .map(((label, value)) => "{star}{label}:{star} {value}")
    .join(if @is_double_spaced { "\n\n" } else { "\n" })
}

// The widths that mail programs really use.
type MailWidth = Int where 40 <= it <= 100

table Heading | text: Str {
  blank       | ""
  from        | "From: Parks"
  to          | "To: Library"
  date        | "Date: 1 April"
  seconder    | "Seconder: bo@town.example"
  reminder    | "original message:"
  source      | "As the treasurer wrote:"
}

type Headings = List<Heading> where it.size <= 8

table Between | text: Str {
  blank       | ""
  prose       | "That's the saving. Here is the use:"
  rule        | "-- "
  heading     | "Reason: Thrift"
  address     | "Email: ann@town.example"
  name        | "Ann Lee"
  quotation   | "> Cut 1 from Tax (currently 1,000)."
}

type Format = plain | html | split_by_picture

test "quoted lines are left out, and a reply below them is kept" {
  expect without_quotations("Ann wrote:\n> Cut 5\n >> Add 5\nCut 6") == "Ann wrote:\n\n\nCut 6\n"
}

test "an earlier message without > marks is left out" {
  opening = each(
    "-----Original Message-----",
    "---------- Forwarded message ---------",
    "Begin forwarded message:",
    "From: Ann Lee\nSent: Monday\nTo: Clerk",
    "*From:* Ann Lee\n*Sent:* Monday\n*To:* Clerk",
    "De : Ann <ann@town.example>\nEnvoyé : lundi\nÀ : Clerk",
  )
  expect without_quotations("I object.\n{opening}\n\nCut 5") == "I object.\n"
}

test "a sender's own headings are kept" {
  text = "From: Ann Lee\nCut 5\nWard: 3\nTopic: Parks\nReason: Thrift\nAdd 5\n"
  expect without_quotations(text) == text
}

test "an amendment isn't cut short at what only looks like a header" {
  block = each(signature, "Seconder: bo@town.example\nWard: 3\nReason: Thrift\n")
  expect without_quotations("{half_cut}{block}{half_addition}") fails UnclearAuthor { .. }
}

test "a signature, or an amendment that's answered, doesn't stop the sender's own" {
  header =
    each("From: Bo\nSent: Monday\nTo: Ann\n", "Von: bo@town.example\nDatum: Montag\nAn: Ann\n")
  own = half_cut + each("", signature)
  expect without_quotations("{own}{header}{half_addition}") == own
  expect without_quotations(own) == own
}

test "an amendment below a header in a language that isn't known is unclear" {
  header = "Lähettäjä: bo@town.example\nLähetetty: maanantai\nAihe: Parks\n"
  expect without_quotations(
    "{each("I object.\n", half_cut)}{header}{half_addition}"
  ) fails UnclearAuthor { line: "Lähettäjä: bo@town.example" }
}

test "an amendment below a marked quotation is the sender's own" {
  attribution = "On Monday, Bo <bo@town.example> wrote:"
  expect without_quotations("{attribution}\n\n> {half_addition}{half_cut}")
    == "{attribution}\n\n\n{half_cut}"
  expect seen("<p>Bo wrote:</p><blockquote type=cite>{half_addition}</blockquote>{half_cut}")
    == ["Bo wrote:", half_cut.trim()]
}

test "a councillor who answers a resident's proposal doesn't move it" {
  opening = each(
    "On Monday, January 4, 2027 at 09:12 AM GMT, Eve <eve@else.example>\nwrote:\n",
    "-------- Original message --------From: Eve Date: 04/01/2027 To: Ann Subject: Parks",
    "From: Eve <eve@else.example> on behalf of Friends\n<f@else.example>\nSent: Monday\nTo: Ann",
    "Von: Eve Smith\nGesendet: Montag\nAn: Ann Lee\nBetreff: Parks",
  )
  expect effect_of("I can't support this.\n\n{opening}\n\n{half_cut}") == :rejected
}

test "an earlier message is never applied, however it's introduced" (
  opening: Opening,
  width: MailWidth,
  has_own_cut: Bool,
) {
  introduction = match opening {
    :header(header) => header.text()
    :line(line) => Text(line.text)
  }

  own = if has_own_cut { half_cut } else { "I object.\n" }
  earlier = "Cut 7 from Library (currently 400)."
  got = effect_of(wrapped("{own}\n{introduction}\n\n{earlier}", width))
  expect got == :rejected or (has_own_cut and got == :applied(595, 400))
}

test "a sender's own headings don't hide the rest of the amendment" {
  expect effect_of("{half_cut}From: Parks\nTo: Library\nAmount: 5\n{half_addition}") == :rejected
  expect effect_of("{half_cut}Email: {ann}\nPhone: 555\nWard: 3\n\nAdd 5 to Library.") == :rejected
  expect not announcement("From: Ann Lee\nTo: The Clerk\nDate: 4 January\n\n{half_cut}")
    .contains("It has no instruction")
}

test "no heading of the sender's own lets half of a letter through" (
  headings: Headings,
  is_quoted: Bool,
) {
  between = headings.map(heading => "{heading.text}\n").join("")
  got = effect_of(
    "{half_cut}{between}{if is_quoted { half_addition } else { "Add 5 to Library." }}"
  )
  expect got == :rejected or (is_quoted and got == :applied(595, 405))
}

test "whatever comes between a letter's halves, both are applied or neither is" (
  between: List<Between>,
  format: Format,
) {
  first = "Cut 10 from Parks (currently 600).\n"
  second = between.map(line => "{line.text}\n").join("") + "Add 10 to Library (currently 400).\n"
  (body, kind) = match format {
    :plain => (first + second, Text("text/plain"))
    :html =>
      ((first + second).lines().map(line => "<div>{line}</div>\n").join(""), Text("text/html"))
    :split_by_picture => (
      "--b\n\n{first}--b\nContent-Type: image/png\n\nx\n--b\n\n{second}--b--",
      Text("multipart/mixed; boundary=b"),
    )
  }

  ledger = ledger_of(mail(ann, "09:00", body, "Content-Type: {kind}\n"))
  amounts = ledger.budget.lines.map((_, line) => line.amount)
  if ledger.entries[0].outcome is :rejected(reason) {
    expect reason is :unclear_author(_) and between.has(:address)
    expect amounts == [100_000, 60_000, 40_000]
  } else {
    expect amounts == [100_000, 59_000, 41_000]
  }
}
