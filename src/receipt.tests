import server/scenarios { CommandResult, run_command, write_file }
import ./main { arguments, summary_of, town_summary, with_tool }
import ./report { log_of }
import ./samples { ann, bo, loaded, mail, small_cut }

pub fn order(file: Str) -> List<Int> {
  in_order(loaded(file).letters).map(letter => letter.envelope.position)
}

test "letters go by when they arrived, and then by the file" {
  backdated = mail(ann, "10:00", "a", "Date: Fri, 1 Jan 2027 08:00:00 +0000\n")
  expect order(backdated + mail(ann, "09:00", "b") + mail(ann, "10:00", "c")) == [2, 1, 3]
}

test "the file's order stands if a councillor's letter has no time" {
  timed = mail(ann, "10:00", "a") + mail(ann, "09:00", "b")
  expect order("{timed}From - \nFrom: {ann}\n\nc\n") == [1, 2, 3]
  expect order("{timed}From - \nFrom: eve@else.example\n\nc\n") == [2, 1]
}

test "a time with a zone is compared in UTC, and the Date header isn't" with scenarios {
  with_tool(() => {
    backdated = "Date: Fri, 1 Jan 2027 08:00:00 +0000\n"
    file = mail(ann, "09:00", "Cut 1,000 from Parks (currently 120,000).", backdated)
      + mail(bo, "10:30", small_cut).replace(":00 2027", ":00 +0200 2027")
    summary = summary_of(1, 1, "1,000,000.00", "27,000.00")
    expect town_summary(file) == summary

    // The result can be given the same mailbox again, but no other.
    again = arguments(budget: "out/amended-budget.csv", out: "again")
    expect run_command(again) == CommandResult { stdout: summary }
    write_file("week", mail(ann, "09:00", "Cut 500 from Parks (currently 118,000)."))
    refused = run_command(again)
    expect refused.exit_code == 1 and refused.stderr.contains("it has amended figures")
  })
}

test "the log says when it had to go by the file's order" {
  expect log_of("From - \nFrom: {ann}\n\nHello\n").contains("its own order was used")
}
