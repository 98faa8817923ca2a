// Whole letters as mail programs send them, and what they do to the budget.
import ./report
import ./samples { ann, ledger_of, mail }

// Returns the figures of Parks and Library after one letter.
fn figures(body: Str, headers: Str = "") -> (Int, Int) {
  lines = ledger_of(mail(ann, "09:00", body, headers)).budget.lines
  (Int(lines["parks"].amount / 100), Int(lines["library"].amount / 100))
}

fn announcement(body: Str, headers: Str = "") -> Text {
  report.rejections(ledger_of(mail(ann, "09:00", body, headers)))
}

const unchanged = (600, 400)
const cut = "Cut 5 from Parks (currently 600).\n"
const addition = "Add 5 to Library (currently 400).\n"

test "a councillor who answers a resident's proposal doesn't move it" {
  opening = each(
    "On Monday, January 4, 2027 at 09:12 AM GMT, Eve <eve@else.example>\nwrote:\n",
    "-------- Original message --------From: Eve Date: 04/01/2027 To: Ann Subject: Parks",
    "From: Eve <eve@else.example> on behalf of Friends\n<f@else.example>\nSent: Monday\nTo: Ann",
    "Von: Eve Smith\nGesendet: Montag\nAn: Ann Lee\nBetreff: Parks",
  )
  expect figures("I can't support this.\n\n{opening}\n\n{cut}") == unchanged
}

test "a sender's own headings don't hide the rest of the amendment" {
  expect figures("{cut}From: Parks\nTo: Library\nAmount: 5\n{addition}") == unchanged
  expect figures("{cut}Email: {ann}\nPhone: 555\nWard: 3\n\nAdd 5 to Library.") == unchanged
  expect not announcement("From: Ann Lee\nTo: The Clerk\nDate: 4 January\n\n{cut}")
    .contains("It has no instruction")
}
