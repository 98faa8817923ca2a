// These tests run the real main on a simulated machine. So do some in each rule's own file, with
// the helpers that come first here.
import server/scenarios { CommandResult, check_concurrent, read_file, run_command, write_file }
import ./model { Expected, Trims, Week, doubling_week, model_budget, trimming_week }
import ./samples {
  adopted_budget, ann, bo, councillor_list, from_ann, lacks_quote, mail, needs_pro_rata,
  repeats_move, roads_and_parks, rulings_heading, small_cut, to_library, town_budget,
}

fn week() -> Text {
  mail(ann, "09:00", "Move 100 from Parks (currently 600) to Library (currently 400)")
    + mail(bo, "10:00", "Cut 50 from Parks (currently 600)")
    + mail("eve@else.example", "11:00", "Cut 500 from Parks (currently 500)")
    + mail(bo, "12:00", "Cut 50 from Parks (currently 500)")
}

pub fn with_tool(scene: fn()) {
  mbox_file = week()
  files: [(Str, [u8])] = [
    ("budget", adopted_budget.bytes),
    ("list", councillor_list.bytes),
    ("week", mbox_file.bytes),
    ("empty", "".bytes),
  ]
  scenarios.run(main, autostart: false, files: files, scene)
}

pub fn arguments(budget: Str = "budget", mbox_file: Str = "week", out: Str = "out") -> Text {
  "--budget {budget} --councillors list --mailbox {mbox_file} --out {out}"
}

pub const result_names = ["amended-budget.csv", "log.txt", "rejections.txt"]

pub fn results(folder: Str) -> List<Text> {
  result_names.map(name => read_file("{folder}/{name}") else panic("{name} wasn't written"))
}

pub fn has_no_results() -> Bool { result_names.all(name => read_file("out/{name}") is none) }

// What's read out of each rejection, after the word "rejected".
pub fn reasons() -> List<Text> {
  results("out")[2].lines().filter_map(line => Text(try line.cut_text("is rejected ").1))
}

// Runs a mailbox against `town_budget`, with the rows of a rulings file if there is one.
pub fn run_town(file: Str, ruling_rows: Str? = none) -> CommandResult {
  write_file("budget", town_budget)
  write_file("week", file)
  rows = ruling_rows else return run_command(arguments())
  write_file("rulings", rulings_heading + rows)
  run_command("{arguments()} --rulings rulings")
}

// Returns what `run_town` prints, and expects it to succeed.
pub fn town_summary(file: Str, ruling_rows: Str? = none) -> Text {
  ran = run_town(file, ruling_rows)
  expect ran == CommandResult { stdout: ran.stdout }
  ran.stdout
}

pub fn summary_of(
  accepted: Int,
  rejected: Int,
  total: Str,
  reserves: Str,
  set_aside: Int = 0,
) -> Text {
  "{accepted} accepted, {rejected} rejected, {set_aside} set aside unread."
    + " Revenue and spending are each {total}, and reserves hold {reserves}.\n"
}

// The summary's second line.
pub fn rulings_line(
  withdrawn: Int = 0,
  out_of_order: Int = 0,
  reworded: Int = 0,
  correspondence: Int = 0,
  affected: Str = "none",
) -> Text {
  "Rulings: {withdrawn} withdrawn, {out_of_order} out of order, {reworded} reworded,"
    + " {correspondence} correspondence. Also affected: {affected}.\n"
}

test "a week's mail gives a budget, a log and a list of rejections" with scenarios {
  with_tool(() => {
    expect run_command(arguments())
      == CommandResult { stdout: summary_of(2, 1, "1,000.00", "100.00", set_aside: 1) }

    expect results("out")[0] == """
      \u{feff}line,kind,adopted,amended,change,last amendment
      Tax,revenue,1000.00,1000.00,0.00,
      "Parks","spending","600.00","450.00","-150.00","3"
      Library,spending,400.00,500.00,100.00,1
      Transfer from reserves,from reserves,0.00,0.00,0.00,
      Transfer to reserves,to reserves,0.00,50.00,50.00,
      Reserves,reserves,50.00,100.00,50.00,

      """
    expect results("out")[1].contains("  Parks: 500.00 to 450.00\n")
    expect results("out")[2].starts_with("Amendment 2, from Bo Diaz, is rejected as superseded.")
  })
}

test "the three files agree with a plain model, however often the mail is applied" (drawn: Week)
    with scenarios {
  check_against_model(drawn.expected(has_rulings: false), "")
}

test "they agree with the model when the clerk gives rulings, too" (drawn: Week) with scenarios {
  check_against_model(drawn.expected(has_rulings: true), " --rulings rulings")
}

test "they agree with the model on a week of pro rata moves" (trims: Trims) with scenarios {
  check_against_model(trimming_week(trims).expected(has_rulings: false), "")
}

test "a line that keeps doubling stops at the largest amount that can be read" with scenarios {
  expected = doubling_week().expected(has_rulings: false)
  expect expected.rejections.contains("isn't an amount")
  check_against_model(expected, "")
}

fn check_against_model(expected: Expected, options: Str) {
  with_tool(() => {
    write_file("budget", model_budget)
    write_file("week", expected.mailbox)
    write_file("rulings", rulings_heading + expected.ruling_rows)
    expect run_command(arguments() + options) == CommandResult { stdout: expected.summary }
    files = results("out")
    expect files[0].replace("\"", "") == expected.sheet
    expect files[1] == expected.log
    expect files[2] == expected.rejections

    // The second time, it starts from the first run's result, and has every message twice.
    write_file("week", expected.mailbox.repeat(2))
    again = arguments(budget: "out/amended-budget.csv", out: "again")
    expect run_command(again + options).exit_code == 0
    expect results("again")[0] == files[0] and results("again")[2] == files[2]
  })
}

test "a second run writes the same files" with scenarios {
  with_tool(() => {
    first_run = run_command(arguments())
    first = results("out")
    expect run_command(arguments()) == first_run
    expect results("out") == first
  })
}

test "applying a mailbox to its own result changes nothing" with scenarios {
  with_tool(() => {
    // This is rejected when it arrives, though it would fit the budget that the week ends with.
    write_file("week", mail(ann, "08:00", "Cut 1 from Parks (currently 450)") + week())
    first_run = run_command(arguments())
    expect run_command(arguments(budget: "out/amended-budget.csv", out: "again")) == first_run
    expect results("again") == results("out")
  })
}

test "another mailbox can't undo an amended budget, but can build on it" with scenarios {
  with_tool(() => {
    expect run_command(arguments()).exit_code == 0
    write_file("next", mail(ann, "09:00", "Cut 1 from Parks (currently 450)"))
    refused = run_command(arguments("out/amended-budget.csv", "next", "again"))
    expect refused.exit_code == 1 and refused.stderr.contains("rename amended to adopted")

    write_file("budget", results("out")[0].replace("adopted,amended", "old,adopted"))
    expect run_command(arguments("budget", "next", "again")).stdout.starts_with("1 accepted")
    expect results("again")[0].ends_with("Reserves,reserves,100.00,101.00,1.00,\n")
  })
}

test "an empty mailbox amends nothing" with scenarios {
  with_tool(() => {
    expect town_summary("") == summary_of(0, 0, "1,000,000.00", "25,000.00")
  })
}

test "a budget that isn't balanced is refused" with scenarios {
  with_tool(() => {
    write_file("budget", town_budget.replace("800000.00", "800000.01"))
    expect run_command(arguments()) == CommandResult {
      exit_code: 1,
      stderr: "amend: budget: it isn't balanced: revenue is 1,000,000.00 and spending is 1,000,000.01\n",
    }
  })
}

test "a bad input is explained, and nothing is written" with scenarios {
  with_tool(() => {
    expect run_command(arguments(budget: "x"))
      == CommandResult { exit_code: 2, stderr: "amend: x: no such file or folder\n" }
    expect run_command(arguments(budget: "list")) == CommandResult {
      exit_code: 1,
      stderr: "amend: list: its first row has to name the columns line, kind, adopted\n",
    }

    expect run_command(arguments(mbox_file: "list")).exit_code == 1
    expect run_command("--budget budget").exit_code == 2
    expect read_file("out/log.txt") is none
    expect run_command(arguments(out: "empty")).exit_code == 3
  })
}

test "a budget that isn't UTF-8, a bad list and a missing mailbox are each explained"
    with scenarios {
  with_tool(() => {
    write_file("latin", concat([adopted_budget, "Caf", [0xe9], ",spending,0\n"]))
    expect run_command(arguments(budget: "latin")) == CommandResult {
      exit_code: 1,
      stderr: "amend: latin: it isn't in UTF-8, so save it as \"CSV UTF-8\"\n",
    }

    expect run_command(arguments(mbox_file: "x"))
      == CommandResult { exit_code: 2, stderr: "amend: x: no such file or folder\n" }
    write_file("list", "name,address\n")
    expect run_command(arguments())
      == CommandResult { exit_code: 1, stderr: "amend: list: it lists nobody\n" }
    expect read_file("out/log.txt") is none
  })
}

test "an input is never overwritten" with scenarios {
  with_tool(() => {
    write_file("out/log.txt", week())
    expect run_command(arguments(mbox_file: "out/log.txt")).exit_code == 2
    expect read_file("out/log.txt") == week()
  })
}

test "two runs at once leave one run's results, and not a mixture" with scenarios {
  with_tool(() => check_concurrent(arguments(), arguments(mbox_file: "empty")))
}

test "a pro rata move takes each source's share, and the log shows it" with scenarios {
  with_tool(() => {
    savings = """
      Cut 100 from Roads (currently 799,130.43).
      Cut 200 from Parks (currently 119,869.57).
      Cut 300 from Library (currently 81,000).
      """
    expect town_summary(from_ann([
      "Move 1,000 pro rata from {roads_and_parks} {to_library}",
      savings,
    ])) == summary_of(2, 0, "1,000,000.00", "25,600.00")
    expect results("out")[1].contains(
      "  Accepted.\n  Roads: 800,000.00 to 799,130.43\n  Parks: 120,000.00 to 119,869.57\n"
        + "  Library: 80,000.00 to 81,000.00\n  Revenue"
    )
  })
}

test "a pro rata move to reserves may be in capitals, and wrapped" with scenarios {
  with_tool(() => {
    trim = """
      Dear Clerk,

      MOVE $20,000 PRO
      RATA FROM roads (currently 800,000), Parks (currently
      120,000), and Library (currently 80,000) to reserves.

      Bo
      """
    potholes = """
      Add 45,000 to Roads (currently 784,000) from reserves.
      Move 400 from Library (currently 78,400) to Parks (currently 117,600).
      """
    expect town_summary(from_ann([trim, potholes])) == summary_of(2, 0, "1,045,000.00", "0.00")
  })
}

test "a pro rata move can be superseded, and can stand beside other instructions" with scenarios {
  with_tool(() => {
    file = from_ann([
      small_cut,
      "Move 9,200 pro rata from {roads_and_parks} {to_library}",
      "Move 9,180 pro rata from Roads (currently 800,000) and Parks (currently 118,000) {to_library}\n"
        + "Add 500 to Library (currently 80,000) from reserves.",
      "The pro rata trim went too far elsewhere.\n"
        + "Move 80 from Library (currently 89,680) to Parks (currently 116,820).\n"
        + "Cut 1,000 from Roads (currently 792,000) to reserves.",
    ])
    expect town_summary(file) == summary_of(3, 1, "1,000,500.00", "27,500.00")
    expect reasons()[0]
      .starts_with("as superseded. It quotes 120,000.00 for Parks, but amendment 1,")
  })
}

test "a pro rata move can take all that its sources hold, and no more" with scenarios {
  with_tool(() => {
    rest = "Parks (currently 120,000) and Library (currently 80,000) to Roads (currently 800,000)."
    file = from_ann([
      "Move {each("200,001", "200,000.01")} pro rata from {rest}",
      "Move 200,000 pro rata from {rest}",
      "Move 100 pro rata from Parks (currently 0) and Library (currently 0) to Roads (currently 1,000,000).",
      "Move 500 pro rata from Parks (currently 0) and Roads (currently 1,000,000) to reserves.",
      "Cut 500 from Roads (currently 999,500).",
    ])
    expect town_summary(file) == summary_of(3, 2, "1,000,000.00", "26,000.00")
    expect results("out")[2].contains("from Parks, which holds only 120,000.00.")
    expect reasons() == ["as unclear. A pro rata move quotes zero for all of its sources."]
  })
}

test "a source's name may have a comma or an and in it" with scenarios {
  with_tool(() => {
    write_file(
      "budget",
      """
        line,kind,adopted
        Property tax,revenue,1000000.00
        Roads and bridges,spending,600000.00
        "Police, overtime",spending,250000.00
        Parks,spending,70000.00
        Library,spending,80000.00
        Reserves,reserves,25000.00

        """,
    )
    trim = "Move 1,000 pro rata from Roads and bridges (currently 600,000),"
      + " Police, overtime (currently 250,000) and Parks (currently 70,000) {to_library}"
    savings = """
      Cut 1 from Roads and bridges (currently 599,347.83).
      Cut 2 from Police, overtime (currently 249,728.26).
      Cut 3 from Parks (currently 69,923.91).
      Cut 4 from Library (currently 81,000).
      """
    write_file("week", from_ann([trim, savings]))
    expect run_command(arguments()).stdout == summary_of(2, 0, "1,000,000.00", "25,010.00")
  })
}

test "a pro rata move may be the clerk's rewording" with scenarios {
  with_tool(() => {
    file = from_ann([
      "Please find 9,200 for the library by trimming roads and parks in proportion.",
      small_cut,
      "Cut 3,000 from Roads (currently 792,000).",
    ])
    row = "1,Ann Lee,reworded,\"Move 9,200 pro rata from {roads_and_parks} {to_library}\"\n"
    expect town_summary(file, row)
      == summary_of(2, 1, "1,000,000.00", "28,000.00") + rulings_line(reworded: 1, affected: "2, 3")
  })
}

test "a pro rata move balances even if its nearest cents don't add up" with scenarios {
  with_tool(() => {
    // The exact shares are 0.875 and 0.125, so both would go up.
    file = from_ann([
      "Move 40,000 from Library (currently 80,000) to Roads (currently 800,000).",
      "Move 1 pro rata from Roads (currently 840,000) and Parks (currently 120,000) to reserves.",
    ])
    expect town_summary(file) == summary_of(2, 0, "1,000,000.00", "25,001.00")
    expect results("out")[1].contains(
      "  Roads: 840,000.00 to 839,999.12\n  Parks: 120,000.00 to 119,999.88\n  To reserves: 1.00\n"
    )
  })
}

test "a pro rata move that's unclear is read out with what's wrong" with scenarios {
  with_tool(() => {
    (roads, parks) = ("Roads (currently 800,000)", "Parks (currently 120,000)")
    file = from_ann([
      "Move 100 pro rata from {roads} {to_library}",
      "Move 100 pro rata from {roads} and reserves {to_library}",
      "Move 100 pro rata from {roads} and roads (currently 800,000) {to_library}",
      "Move 880 pro rata from {roads} and Library (currently 80,000) {to_library}",
      "Move 920 pro rata from {roads_and_parks} {to_library}\n"
        + "Move 920 pro rata from {parks} and {roads} {to_library}",
      "Move 920 from {roads_and_parks} {to_library}",
      "Move 920 pro rata from {roads} and Parks {to_library}",
      "Move 920 pro rata from {roads_and_parks} to reserves.",
    ])
    expect town_summary(file) == summary_of(1, 7, "1,000,000.00", "25,920.00")
    expect reasons() == [
      "as unclear. A pro rata move needs two or more sources, each with its quote, but has only \"Roads\".",
      "as unclear. A pro rata move can't have reserves as a source.",
      "as unclear. A pro rata move lists \"roads\" twice as a source.",
      "as unclear. A pro rata move has \"Library\" as both a source and its destination.",
      repeats_move("920.00"),
      needs_pro_rata,
      lacks_quote("Parks"),
    ]
  })
}

test "a line whose name begins with the word reserves can be a pro rata source" with scenarios {
  name = each("Reserves", "Reserves study", "Reserves and grants", "Reserves, civic")
  with_tool(() => {
    write_file("budget", adopted_budget.replace("Reserves", "Fund").replace("Parks", "\"{name}\""))
    trim = "Move 10 pro rata from {name} (currently 600) and Library (currently 400) to reserves."
    write_file("week", from_ann([trim]))
    expect run_command(arguments()).stdout == summary_of(1, 0, "1,000.00", "60.00")
  })
}

test "a source whose share is nothing has its quote checked, and isn't said to have changed"
    with scenarios {
  with_tool(() => {
    file = from_ann([
      "Move 0.01 pro rata from Roads (currently 800,000) and Parks (currently 119,000) {to_library}",
      "Move 0.01 pro rata from {roads_and_parks} {to_library}",
      "Cut 100 from Roads (currently 799,999.99).\nCut 100 from Parks (currently 120,000).\n"
        + "Cut 100 from Library (currently 80,000.01).",
    ])
    expect town_summary(file) == summary_of(2, 1, "1,000,000.00", "25,300.00")
    expect reasons()[0].starts_with("as superseded. It quotes 119,000.00 for Parks,")

    _ = town_summary(from_ann(["Move 0.01 pro rata from {roads_and_parks} {to_library}"]))
    expect results("out")[0].contains("\nParks,spending,120000.00,120000.00,0.00,\n")
    expect not results("out")[1].contains("Parks")
  })
}
