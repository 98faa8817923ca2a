import ./html_text

fn seen(page: Str) -> List<Text> {
  without_quotations(html_text.render(page).text)
    .lines()
    .filter(line => line != "")
    .map(line => Text(line))
}

test "quoted lines are left out, and a reply below them is kept" {
  expect without_quotations("Ann wrote:\n> Cut 5\n >> Add 5\nCut 6") == "Ann wrote:\n\n\nCut 6\n"
}

test "an earlier message without > marks is left out" {
  opening = each(
    "-----Original Message-----",
    "---------- Forwarded message ---------",
    "Begin forwarded message:",
    "From: Ann Lee\nSent: Monday\nTo: Clerk",
    "*From:* Ann Lee\n*Sent:* Monday\n*To:* Clerk",
    "De : Ann <ann@town.example>\nEnvoyé : lundi\nÀ : Clerk",
  )
  expect without_quotations("I object.\n{opening}\n\nCut 5") == "I object.\n"
}

test "a sender's own headings are kept" {
  text = "From: Ann Lee\nCut 5\nWard: 3\nTopic: Parks\nReason: Thrift\nAdd 5\n"
  expect without_quotations(text) == text
}

const cut = "Cut 5 from A (currently 9)\n"
const addition = "Add 5 to B (currently 1)\n"
const signature = "Email: ann@town.example\nPhone: 555\nWard: 3\n"

test "an amendment isn't cut short at what only looks like a header" {
  block = each(signature, "Seconder: bo@town.example\nWard: 3\nReason: Thrift\n")
  expect without_quotations("{cut}{block}{addition}") fails UnclearAuthor { .. }
}

test "a signature, or an amendment that's answered, doesn't stop the sender's own" {
  header =
    each("From: Bo\nSent: Monday\nTo: Ann\n", "Von: bo@town.example\nDatum: Montag\nAn: Ann\n")
  own = cut + each("", signature)
  expect without_quotations("{own}{header}{addition}") == own
  expect without_quotations(own) == own
}

test "an amendment below a header in a language that isn't known is unclear" {
  header = "Lähettäjä: bo@town.example\nLähetetty: maanantai\nAihe: Parks\n"
  expect without_quotations("{each("I object.\n", cut)}{header}{addition}") fails UnclearAuthor {
    line: "Lähettäjä: bo@town.example",
  }
}

test "an amendment below a marked quotation is the sender's own" {
  attribution = "On Monday, Bo <bo@town.example> wrote:"
  expect without_quotations("{attribution}\n\n> {addition}{cut}") == "{attribution}\n\n\n{cut}"
  expect seen("<p>Bo wrote:</p><blockquote type=cite>{addition}</blockquote>{cut}")
    == ["Bo wrote:", cut.trim()]
}

test "HTML gives the lines that a reader sees" {
  expect seen("<style>p \{}</style><div>Cut &pound;1,<b>000</b>\r\nfrom A<br>Add</div><p>R&amp;D")
    == ["Cut £1,000 from A", "Add", "R&D"]
  expect seen("<table><tr><td>Cut<td>5<tr><td>Add</table><pre>a\nb</pre>")
    == ["Cut 5", "Add", "a", "b"]
}

test "HTML that's quoted or struck out is left out" {
  expect seen("Cut <s>5</s>6<blockquote type=cite>a<blockquote>b</blockquote>c</blockquote>d")
    == ["Cut 6", "d"]
  expect seen("No<hr><div><b>From:</b> Ann<br>\n<b>Sent:</b> Monday<br>To: Clerk</div>Cut 5")
    == ["No"]
}

test "a blockquote that may only be an indent is kept, but no amendment is read from it" {
  expect seen("Bo wrote:<blockquote>Too much.</blockquote>{cut}")
    == ["Bo wrote:", "| Too much.", cut.trim()]
  expect seen("<blockquote>{addition}</blockquote>") fails UnclearAuthor { .. }
}

test "a raised or lowered part of a name stays in it" {
  expect seen("1<sup>st</sup> Avenue CO<sub>2</sub>") == ["1st Avenue CO2"]
}
