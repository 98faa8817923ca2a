// These tests run the real main on a simulated machine. So do some in each rule's own file, with
// the helpers that come first here.
import server/scenarios { CommandResult, check_concurrent, read_file, run_command, write_file }
import ./model { Expected, Trims, Week, doubling_week, model_budget, trimming_week }
import ./samples { adopted_budget, ann, bo, councillor_list, mail, rulings_heading, town_budget }

fn week() -> Text {
  mail(ann, "09:00", "Move 100 from Parks (currently 600) to Library (currently 400)")
    + mail(bo, "10:00", "Cut 50 from Parks (currently 600)")
    + mail("eve@else.example", "11:00", "Cut 500 from Parks (currently 500)")
    + mail(bo, "12:00", "Cut 50 from Parks (currently 500)")
}

pub fn with_tool(scene: fn()) {
  mbox_file = week()
  files: [(Str, [u8])] = [
    ("budget", adopted_budget.bytes),
    ("list", councillor_list.bytes),
    ("week", mbox_file.bytes),
    ("empty", "".bytes),
  ]
  scenarios.run(main, autostart: false, files: files, scene)
}

pub fn arguments(budget: Str = "budget", mbox_file: Str = "week", out: Str = "out") -> Text {
  "--budget {budget} --councillors list --mailbox {mbox_file} --out {out}"
}

pub const result_names = ["amended-budget.csv", "log.txt", "rejections.txt"]

pub fn results(folder: Str) -> List<Text> {
  result_names.map(name => read_file("{folder}/{name}") else panic("{name} wasn't written"))
}

pub fn has_no_results() -> Bool { result_names.all(name => read_file("out/{name}") is none) }

// What's read out of each rejection, after the word "rejected".
pub fn reasons() -> List<Text> {
  results("out")[2].lines().filter_map(line => Text(try line.cut_text("is rejected ").1))
}

// Runs a mailbox against `town_budget`, with the rows of a rulings file if there is one.
pub fn run_town(file: Str, ruling_rows: Str? = none) -> CommandResult {
  write_file("budget", town_budget)
  write_file("week", file)
  rows = ruling_rows else return run_command(arguments())
  write_file("rulings", rulings_heading + rows)
  run_command("{arguments()} --rulings rulings")
}

// Returns what `run_town` prints, and expects it to succeed.
pub fn town_summary(file: Str, ruling_rows: Str? = none) -> Text {
  ran = run_town(file, ruling_rows)
  expect ran == CommandResult { stdout: ran.stdout }
  ran.stdout
}

pub fn summary_of(
  accepted: Int,
  rejected: Int,
  total: Str,
  reserves: Str,
  set_aside: Int = 0,
) -> Text {
  "{accepted} accepted, {rejected} rejected, {set_aside} set aside unread."
    + " Revenue and spending are each {total}, and reserves hold {reserves}.\n"
}

// The summary's second line.
pub fn rulings_line(
  withdrawn: Int = 0,
  out_of_order: Int = 0,
  reworded: Int = 0,
  correspondence: Int = 0,
  affected: Str = "none",
) -> Text {
  "Rulings: {withdrawn} withdrawn, {out_of_order} out of order, {reworded} reworded,"
    + " {correspondence} correspondence. Also affected: {affected}.\n"
}

fn check_against_model(expected: Expected, options: Str) {
  with_tool(() => {
    write_file("budget", model_budget)
    write_file("week", expected.mailbox)
    write_file("rulings", rulings_heading + expected.ruling_rows)
    expect run_command(arguments() + options) == CommandResult { stdout: expected.summary }
    files = results("out")
    expect files[0].replace("\"", "") == expected.sheet
    expect files[1] == expected.log
    expect files[2] == expected.rejections

    // The second time, it starts from the first run's result, and has every message twice.
    write_file("week", expected.mailbox.repeat(2))
    again = arguments(budget: "out/amended-budget.csv", out: "again")
    expect run_command(again + options).exit_code == 0
    expect results("again")[0] == files[0] and results("again")[2] == files[2]
  })
}

test "a week's mail gives a budget, a log and a list of rejections" with scenarios {
  with_tool(() => {
    expect run_command(arguments())
      == CommandResult { stdout: summary_of(2, 1, "1,000.00", "100.00", set_aside: 1) }

    expect results("out")[0] == """
      \u{feff}line,kind,adopted,amended,change,last amendment
      Tax,revenue,1000.00,1000.00,0.00,
      "Parks","spending","600.00","450.00","-150.00","3"
      Library,spending,400.00,500.00,100.00,1
      Transfer from reserves,from reserves,0.00,0.00,0.00,
      Transfer to reserves,to reserves,0.00,50.00,50.00,
      Reserves,reserves,50.00,100.00,50.00,

      """
    expect results("out")[1].contains("  Parks: 500.00 to 450.00\n")
    expect results("out")[2].starts_with("Amendment 2, from Bo Diaz, is rejected as superseded.")
  })
}

test "the three files agree with a plain model, however often the mail is applied" (drawn: Week)
    with scenarios {
  check_against_model(drawn.expected(has_rulings: false), "")
}

test "they agree with the model when the clerk gives rulings, too" (drawn: Week) with scenarios {
  check_against_model(drawn.expected(has_rulings: true), " --rulings rulings")
}

test "they agree with the model on a week of pro rata moves" (trims: Trims) with scenarios {
  check_against_model(trimming_week(trims).expected(has_rulings: false), "")
}

test "a line that keeps doubling stops at the largest amount that can be read" with scenarios {
  expected = doubling_week().expected(has_rulings: false)
  expect expected.rejections.contains("isn't an amount")
  check_against_model(expected, "")
}

test "a second run writes the same files" with scenarios {
  with_tool(() => {
    first_run = run_command(arguments())
    first = results("out")
    expect run_command(arguments()) == first_run
    expect results("out") == first
  })
}

test "applying a mailbox to its own result changes nothing" with scenarios {
  with_tool(() => {
    // This is rejected when it arrives, though it would fit the budget that the week ends with.
    write_file("week", mail(ann, "08:00", "Cut 1 from Parks (currently 450)") + week())
    first_run = run_command(arguments())
    expect run_command(arguments(budget: "out/amended-budget.csv", out: "again")) == first_run
    expect results("again") == results("out")
  })
}

test "another mailbox can't undo an amended budget, but can build on it" with scenarios {
  with_tool(() => {
    expect run_command(arguments()).exit_code == 0
    write_file("next", mail(ann, "09:00", "Cut 1 from Parks (currently 450)"))
    refused = run_command(arguments("out/amended-budget.csv", "next", "again"))
    expect refused.exit_code == 1 and refused.stderr.contains("rename amended to adopted")

    write_file("budget", results("out")[0].replace("adopted,amended", "old,adopted"))
    expect run_command(arguments("budget", "next", "again")).stdout.starts_with("1 accepted")
    expect results("again")[0].ends_with("Reserves,reserves,100.00,101.00,1.00,\n")
  })
}

test "an empty mailbox amends nothing" with scenarios {
  with_tool(() => {
    expect town_summary("") == summary_of(0, 0, "1,000,000.00", "25,000.00")
  })
}

test "a budget that isn't balanced is refused" with scenarios {
  with_tool(() => {
    write_file("budget", town_budget.replace("800000.00", "800000.01"))
    expect run_command(arguments()) == CommandResult {
      exit_code: 1,
      stderr: "amend: budget: it isn't balanced: revenue is 1,000,000.00 and spending is 1,000,000.01\n",
    }
  })
}

test "a bad input is explained, and nothing is written" with scenarios {
  with_tool(() => {
    expect run_command(arguments(budget: "x"))
      == CommandResult { exit_code: 2, stderr: "amend: x: no such file or folder\n" }
    expect run_command(arguments(budget: "list")) == CommandResult {
      exit_code: 1,
      stderr: "amend: list: its first row has to name the columns line, kind, adopted\n",
    }

    expect run_command(arguments(mbox_file: "list")).exit_code == 1
    expect run_command("--budget budget").exit_code == 2
    expect read_file("out/log.txt") is none
    expect run_command(arguments(out: "empty")).exit_code == 3
  })
}

test "a budget that isn't UTF-8, a bad list and a missing mailbox are each explained"
    with scenarios {
  with_tool(() => {
    write_file("latin", concat([adopted_budget, "Caf", [0xe9], ",spending,0\n"]))
    expect run_command(arguments(budget: "latin")) == CommandResult {
      exit_code: 1,
      stderr: "amend: latin: it isn't in UTF-8, so save it as \"CSV UTF-8\"\n",
    }

    expect run_command(arguments(mbox_file: "x"))
      == CommandResult { exit_code: 2, stderr: "amend: x: no such file or folder\n" }
    write_file("list", "name,address\n")
    expect run_command(arguments())
      == CommandResult { exit_code: 1, stderr: "amend: list: it lists nobody\n" }
    expect read_file("out/log.txt") is none
  })
}

test "an input is never overwritten" with scenarios {
  with_tool(() => {
    write_file("out/log.txt", week())
    expect run_command(arguments(mbox_file: "out/log.txt")).exit_code == 2
    expect read_file("out/log.txt") == week()
  })
}

test "two runs at once leave one run's results, and not a mixture" with scenarios {
  with_tool(() => check_concurrent(arguments(), arguments(mbox_file: "empty")))
}
