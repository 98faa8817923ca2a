import ./own_words { UnclearAuthor, without_quotations }
import ./samples { Effect, effect_of, effect_of_html, half_addition, half_cut }

// Returns the lines of a page that are taken for the sender's own.
pub fn seen(page: Str) -> List<Text> {
  without_quotations(render(page).text).lines().filter(line => line != "").map(line => Text(line))
}

// Most mail has both versions, and the plain one has the same words with no formatting.
fn effect_of_both(plain: Str, page: Str) -> Effect {
  effect_of(
    "--b\n\n{plain}\n--b\nContent-Type: text/html\n\n{page}\n--b--",
    "Content-Type: multipart/alternative; boundary=b\n",
  )
}

table Markup      | open: Str                               | close: Str                          | is_seen: Bool {
  paragraph       | "<p>"                                   | "</p>"                              | true
  heading         | "<h5>"                                  | "</h5>"                             | true
  definition      | "<dl><dd>"                              | "</dl>"                             | true
  section         | "<section><span style='color:red'>"     | "</span></section>"                 | true
  indented        | "<blockquote style='margin:0 0 0 40px;border:none'>" | "</blockquote>"        | true
  cited           | "<blockquote type='cite'>"              | "</blockquote>"                     | false
  gmail_quote     | "<blockquote class='gmail_quote'>"      | "</blockquote>"                     | false
  struck          | "<div><strike>"                         | "</strike></div>"                   | false
  struck_by_style | "<p><span style='text-decoration:line-through'><span>" | "</span></span></p>" | false
  struck_by_class | "<p class='old'>"                       | "</p>"                              | false
  hidden          | "<div style='display:none'><div></div>" | "</div>"                            | false
}

type Markups = List<Markup> where 1 <= it.size <= 5

test "HTML gives the lines that a reader sees" {
  expect seen("<style>p \{}</style><div>Cut &pound;1,<b>000</b>\r\nfrom A<br>Add</div><p>R&amp;D")
    == ["Cut £1,000 from A", "Add", "R&D"]
  expect seen("<table><tr><td>Cut<td>5<tr><td>Add</table><pre>a\nb</pre>")
    == ["Cut 5", "Add", "a", "b"]
}

test "HTML that's quoted or struck out is left out" {
  expect seen("Cut <s>5</s>6<blockquote type=cite>a<blockquote>b</blockquote>c</blockquote>d")
    == ["Cut 6", "d"]
  expect seen("No<hr><div><b>From:</b> Ann<br>\n<b>Sent:</b> Monday<br>To: Clerk</div>Cut 5")
    == ["No"]
}

test "a blockquote that may only be an indent is kept, but no amendment is read from it" {
  expect seen("Bo wrote:<blockquote>Too much.</blockquote>{half_cut}")
    == ["Bo wrote:", "| Too much.", half_cut.trim()]
  expect seen("<blockquote>{half_addition}</blockquote>") fails UnclearAuthor { .. }
}

test "a raised or lowered part of a name stays in it" {
  expect seen("1<sup>st</sup> Avenue CO<sub>2</sub>") == ["1st Avenue CO2"]
}

test "what a councillor struck out isn't applied" {
  expect effect_of_both(
    "Cut 56 from Parks (currently 600).",
    "Cut <s>5</s>6 from Parks (currently 600).",
  ) == :applied(594, 400)
  expect effect_of_html(
    "{half_cut}<br><span style='text-decoration: line-through'>{half_addition}</span>"
  ) == :applied(595, 400)
}

test "an indented instruction, or a raised digit beside an amount, is rejected and not guessed at" {
  indented = "<blockquote style='margin:0 0 0 40px'>{half_addition}</blockquote>"
  expect effect_of_html(half_cut + indented) == :rejected
  expect effect_of_html("Cut 5<sup>1</sup> from Parks (currently 600).") == :rejected
}

test "instructions in headings are read, and so is HTML whose plain version is blank" {
  expect effect_of_html("<h4>{half_cut.trim()}</h4><h4>{half_addition}</h4>") == :applied(595, 405)
  expect effect_of_both("", half_cut) == :applied(595, 400)
}

// Each cut is twice the one before, so the total tells which of them were applied.
test "the instructions that are applied are those that the clerk sees as the sender's" (
  markups: Markups,
  has_plain_version: Bool,
) {
  var page = "<style>.old \{ text-decoration: line-through }</style>", plain = "", total = 0
  for at, markup in markups {
    sentence = "Cut {1 << at} from Parks (currently 600)."
    page.add("{markup.open}{sentence}{markup.close}")
    plain.add("{if markup is :cited | :gmail_quote { "> " } else { "" }}{sentence}\n")
    if markup.is_seen { total += 1 << at }
  }

  got = if has_plain_version { effect_of_both(plain, page) } else { effect_of_html(page) }
  expected: Effect = if total == 0 { :rejected } else { :applied(600 - total, 400) }
  expect got == expected or (markups.has(:indented) and got == :rejected)
}
