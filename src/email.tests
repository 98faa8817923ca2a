import server/scenarios
import ./main { summary_of, town_summary, with_tool }
import ./samples { ann, bo, loaded, mail }

fn body_of(headers: Str, body: Str) -> Body {
  loaded(mail(ann, "09:00", body, headers)).letters[0].body
}

test "bodies are decoded" {
  latin =
    "Content-Type: text/plain; charset=iso-8859-1\nContent-Transfer-Encoding: quoted-printable\n"
  expect body_of(latin, "Caf=E9 =A31,0=\n00") == :text("Café £1,000")

  utf16 = "Content-Type: text/plain; charset=utf-16le\nContent-Transfer-Encoding: base64\n"
  expect body_of(utf16, "QwB1AHQA") == :text("Cut")
}

test "one version of the text is read, and no attachment" {
  parts = "--b\nContent-Type: text/plain\n\nplain\n--b\nContent-Type: text/html\n\nrich\n--b--"
  expect body_of("Content-Type: multipart/alternative; boundary=b\n", parts) == :text("plain")

  attached = "--b\n\nown\n--b\nContent-Type: message/rfc822\n\nFrom: {ann}\n\nother\n--b--"
  expect body_of("Content-Type: multipart/mixed; boundary=b\n", attached) == :text("own")
}

test "a reply in HTML alone is read, without what it quotes" {
  page = "<p>Cut <b>5</b></p><blockquote type=cite>Add 5</blockquote>"
  expect body_of("Content-Type: text/html\n", page) is :text(text) and text.trim() == "Cut 5"
}

test "a body that's cut short or garbled is reported" {
  expect body_of("Content-Type: multipart/mixed; boundary=b\n", "--b\n\nCut 5") is :damaged(_)
  expect body_of("Content-Transfer-Encoding: base64\n", "Q3V0!IDU") is :damaged(_)
}

test "a week's letters are each read in their own encoding, unless it's unknown" with scenarios {
  with_tool(() => {
    latin = "Content-Type: text/plain; charset=iso-8859-1\nContent-Transfer-Encoding: base64\n"
    versions = "--b\nContent-Type: text/plain\n\nCut 52,000 from Parks (currently 120,000).\n"
      + "--b\nContent-Type: text/html\n\n<p>Cut <s>5</s>2,000 from Parks (currently 120,000).</p>\n--b--"
    list = "<p>Dear Clerk,</p><ul><li>cut 400 from Library (currently 80,000) to reserves</li>"
      + "<li>add 100 to Roads (currently 799,000) from reserves</li></ul>"
    unknown = "Content-Transfer-Encoding: rot13\n"

    // The first says "Cut £1,000 from Roads (currently 800,000)."
    file = mail(ann, "09:00", "Q3V0IKMxLDAwMCBmcm9tIFJvYWRzIChjdXJyZW50bHkgODAwLDAwMCkuCg==", latin)
      + mail(bo, "10:00", versions, "Content-Type: multipart/alternative; boundary=b\n")
      + mail(ann, "11:00", list, "Content-Type: text/html\n")
      + mail(bo, "12:00", "Cut 8,000 from Roads (currently 799,100).", unknown)
    expect town_summary(file) == summary_of(3, 1, "1,000,000.00", "28,300.00")
  })
}
