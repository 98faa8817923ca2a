// Whole letters as mail programs send them, and what they do to the budget.
import ./samples {
  Effect, ann, announcement, effect_of, effect_of_html, half_addition, half_cut, wrapped,
}

test "a councillor who answers a resident's proposal doesn't move it" {
  opening = each(
    "On Monday, January 4, 2027 at 09:12 AM GMT, Eve <eve@else.example>\nwrote:\n",
    "-------- Original message --------From: Eve Date: 04/01/2027 To: Ann Subject: Parks",
    "From: Eve <eve@else.example> on behalf of Friends\n<f@else.example>\nSent: Monday\nTo: Ann",
    "Von: Eve Smith\nGesendet: Montag\nAn: Ann Lee\nBetreff: Parks",
  )
  expect effect_of("I can't support this.\n\n{opening}\n\n{half_cut}") == :rejected
}

test "a sender's own headings don't hide the rest of the amendment" {
  expect effect_of("{half_cut}From: Parks\nTo: Library\nAmount: 5\n{half_addition}") == :rejected
  expect effect_of("{half_cut}Email: {ann}\nPhone: 555\nWard: 3\n\nAdd 5 to Library.") == :rejected
  expect not announcement("From: Ann Lee\nTo: The Clerk\nDate: 4 January\n\n{half_cut}")
    .contains("It has no instruction")
}

table Language | from: Str | date: Str  | to: Str | subject: Str {
  outlook      | "From"    | "Sent"     | "To"    | "Subject"
  english      | "From"    | "Date"     | "To"    | "Subject"
  capitals     | "FROM"    | "SENT"     | "TO"    | "SUBJECT"
  german       | "Von"     | "Gesendet" | "An"    | "Betreff"
  french       | "De "     | "Envoyé "  | "À "    | "Objet "
}

data Header {
  language: Language,
  has_address: Bool,
  is_bold: Bool,
  is_double_spaced: Bool,
  has_subject_first: Bool,
}

// How a mail program introduces an earlier message that it doesn't mark with >.
type Opening = header(Header) | line(Introduction)

table Introduction | text: Str {
  wrote            | "On Monday, 4 January 2027 at 09:12, Eve Smith <eve@else.example> wrote:"
  wrote_by_name    | "On 4 Jan 2027 09:12, Eve Smith wrote:"
  wrote_in_dashes  | "---- Eve Smith wrote ----"
  german           | "Am Montag, 4. Januar 2027 hat Eve <eve@else.example> Folgendes geschrieben:"
  original         | "-------- Original message --------From: Eve Date: 04/01/2027 To: Ann"
  forwarded_from   | "----- Forwarded message from Eve Smith <eve@else.example> -----"
  forwarded_by     | "----- Forwarded by Ann Lee/Town on 04/01/2027 -----"
}

fn Header.text(self) -> Text {
  var fields: List<(Text, Text)> = [
    (
      @language.from,
      "Eve Smith for the Friends{if @has_address { " <eve@else.example>" } else { "" }}",
    ),
    (@language.date, "Monday, 4 January 2027 09:12"),
    (@language.to, "Ann Lee; Bo Diaz; Cy Young; Di Prince; Ed Wood; The Clerk to the Council"),
  ]
  fields.insert(if @has_subject_first { 0 } else { 3 }, (@language.subject, "Parks"))
  star = if @is_bold { "*" } else { "" }
  fields
    .map(((label, value)) => "{star}{label}:{star} {value}")
    .join(if @is_double_spaced { "\n\n" } else { "\n" })
}

// The widths that mail programs really use.
type MailWidth = Int where 40 <= it <= 100

test "an earlier message is never applied, however it's introduced" (
  opening: Opening,
  width: MailWidth,
  has_own_cut: Bool,
) {
  introduction = match opening {
    :header(header) => header.text()
    :line(line) => Text(line.text)
  }

  own = if has_own_cut { half_cut } else { "I object.\n" }
  earlier = "Cut 7 from Library (currently 400)."
  got = effect_of(wrapped("{own}\n{introduction}\n\n{earlier}", width))
  expect got == :rejected or (has_own_cut and got == :applied(595, 400))
}

table Heading | text: Str {
  blank       | ""
  from        | "From: Parks"
  to          | "To: Library"
  date        | "Date: 1 April"
  seconder    | "Seconder: bo@town.example"
  reminder    | "original message:"
  source      | "As the treasurer wrote:"
}

type Headings = List<Heading> where it.size <= 8

test "no heading of the sender's own lets half of a letter through" (
  headings: Headings,
  is_quoted: Bool,
) {
  between = headings.map(heading => "{heading.text}\n").join("")
  got = effect_of(
    "{half_cut}{between}{if is_quoted { half_addition } else { "Add 5 to Library." }}"
  )
  expect got == :rejected or (is_quoted and got == :applied(595, 405))
}

// Most mail has both versions, and the plain one has the same words with no formatting.
fn effect_of_both(plain: Str, page: Str) -> Effect {
  effect_of(
    "--b\n\n{plain}\n--b\nContent-Type: text/html\n\n{page}\n--b--",
    "Content-Type: multipart/alternative; boundary=b\n",
  )
}

test "what a councillor struck out isn't applied" {
  expect effect_of_both(
    "Cut 56 from Parks (currently 600).",
    "Cut <s>5</s>6 from Parks (currently 600).",
  ) == :applied(594, 400)
  expect effect_of_html(
    "{half_cut}<br><span style='text-decoration: line-through'>{half_addition}</span>"
  ) == :applied(595, 400)
}

test "an indented instruction, or a raised digit beside an amount, is rejected and not guessed at" {
  indented = "<blockquote style='margin:0 0 0 40px'>{half_addition}</blockquote>"
  expect effect_of_html(half_cut + indented) == :rejected
  expect effect_of_html("Cut 5<sup>1</sup> from Parks (currently 600).") == :rejected
}

test "instructions in headings are read, and so is HTML whose plain version is blank" {
  expect effect_of_html("<h4>{half_cut.trim()}</h4><h4>{half_addition}</h4>") == :applied(595, 405)
  expect effect_of_both("", half_cut) == :applied(595, 400)
}

table Markup      | open: Str                               | close: Str                          | is_seen: Bool {
  paragraph       | "<p>"                                   | "</p>"                              | true
  heading         | "<h5>"                                  | "</h5>"                             | true
  definition      | "<dl><dd>"                              | "</dl>"                             | true
  section         | "<section><span style='color:red'>"     | "</span></section>"                 | true
  indented        | "<blockquote style='margin:0 0 0 40px;border:none'>" | "</blockquote>"        | true
  cited           | "<blockquote type='cite'>"              | "</blockquote>"                     | false
  gmail_quote     | "<blockquote class='gmail_quote'>"      | "</blockquote>"                     | false
  struck          | "<div><strike>"                         | "</strike></div>"                   | false
  struck_by_style | "<p><span style='text-decoration:line-through'><span>" | "</span></span></p>" | false
  struck_by_class | "<p class='old'>"                       | "</p>"                              | false
  hidden          | "<div style='display:none'><div></div>" | "</div>"                            | false
}

type Markups = List<Markup> where 1 <= it.size <= 5

// Each cut is twice the one before, so the total tells which of them were applied.
test "the instructions that are applied are those that the clerk sees as the sender's" (
  markups: Markups,
  has_plain_version: Bool,
) {
  var page = "<style>.old \{ text-decoration: line-through }</style>", plain = "", seen = 0
  for at, markup in markups {
    sentence = "Cut {1 << at} from Parks (currently 600)."
    page.add("{markup.open}{sentence}{markup.close}")
    plain.add("{if markup is :cited | :gmail_quote { "> " } else { "" }}{sentence}\n")
    if markup.is_seen { seen += 1 << at }
  }

  got = if has_plain_version { effect_of_both(plain, page) } else { effect_of_html(page) }
  expected: Effect = if seen == 0 { :rejected } else { :applied(600 - seen, 400) }
  expect got == expected or (markups.has(:indented) and got == :rejected)
}
