import server/scenarios { run_command, write_file }
import ./main { arguments, reasons, results, rulings_line, summary_of, town_summary, with_tool }
import ./report { log_of, rejections }
import ./samples {
  adopted_budget, ann, bo, from_ann, lacks_quote, ledger_of, mail, needs_pro_rata, repeats_move,
  roads_and_parks, small_cut, small_trim, to_library,
}
import ./wording { changes, parse }

// Small figures make for ties, and for exact halves.
type SmallFigure = Int where 0 <= it <= 12

const cent_from_parks =
  "Move 0.01 pro rata from Parks (currently 600) and Library (currently 400) to reserves.\n"

// The shares.

test "a share is rounded to the nearest cent" {
  expect shares(100_000, [80_000_000, 12_000_000]) == some([86_957, 13_043])
  expect shares(1, [12_000_000, 80_000_000]) == some([0, 1])
  expect shares(5, [5, 3, 2, 0]) == some([3, 1, 1, 0])
}

test "if the nearest cents don't add up, those nearest to half a cent are rounded the other way" {
  expect shares(10, [33, 34, 33]) == some([3, 4, 3])
  expect shares(10, [37, 26, 37]) == some([4, 2, 4])
}

test "in a tie, the earlier source gives more" {
  expect shares(10_000, [7, 7, 7]) == some([3334, 3333, 3333])
  expect shares(20_000, [7, 7, 7]) == some([6667, 6667, 6666])
  expect shares(1, [0, 7, 7]) == some([0, 1, 0])
}

test "figures that are all zero have no proportions" { expect shares(100, [0, 0]) is none }

test "the largest amounts that can be read are shared exactly" {
  most: Cents = 9_223_372_036_854_775_807
  fifth = most / 5
  expect shares(most, [most, most, 1, most, most, most])
    == some([fifth + 1, fifth + 1, 0, fifth, fifth, fifth])
}

test "no more shares differ from the nearest cent than it takes to make them add up" (
  amount: u16,
  figures: List<SmallFigure>,
) {
  total = figures.sum()
  given = shares(amount, figures.map(figure => Cents(figure))) else {
    expect total == 0
    return
  }

  nearest = figures.map(figure => (2 * Int(amount) * figure + total) / (2 * total))
  var differing = 0
  for at, share in given { differing += Int(share != nearest[at]) }
  expect differing == (nearest.sum() - amount).abs()
}

// The wording.

test "a pro rata move's sources are separated by a comma, an and, or both" {
  (first, second) =
    (each(", ", " and ", ", and ", " , ", ",\nAND\n"), each(", ", " and ", ", and "))
  sources = "A (currently 30){first}B and b, B (currently 10){second}Aid to C (currently 40)"
  expect changes("Move 8 Pro Rata from {sources}{each("", ",")} to D (currently 0).")
    == "a 3000 -300, b and b, b 1000 -100, aid to c 4000 -400, d 0 800"
}

test "a pro rata move may be wrapped at any space" {
  words = small_trim.split(' ').list()
  at = each(1..words.size)
  expect changes("{words[..at].join(" ")}\n{words[at..].join(" ")}")
    == "a 3000 -300, b 1000 -100, c 100 400"
}

test "a pro rata move adds up with other instructions, and goes by the quoted figures" {
  expect changes("Move 20 from A (currently 30) to reserves\n{small_trim}")
    == "a 3000 -2300, b 1000 -100, c 100 400"
  expect parse("Cut 1 from A (currently 29)\n{small_trim}") fails :two_quotes("A")
}

test "a mistake in a pro rata move fails the whole message" {
  expect parse(small_trim.replace(" (currently 30)", "")) fails :one_source("A and B")
  expect parse(small_trim.replace("B (currently 10)", "a (currently 30)")) fails :source_twice("a")
  expect parse(
    small_trim.replace("C (currently 1)", "b (currently 10)")
  ) fails :source_is_destination("B")
  expect parse(small_trim.replace("30", "0").replace("10", "0")) fails :sources_all_zero
  expect parse(small_trim.replace("4", "0")) fails :moves_nothing
  expect parse(small_trim.replace(" and", each("", ";", "."))) fails :misplaced_word(
    "to",
    "(currently 30)",
  )
  expect parse(small_trim.replace(" pro rata", "")) fails :not_pro_rata
  expect parse(small_trim.replace("from", "to")) fails :missing_word("from")
  expect parse(small_trim.replace("pro rata", "pro-rata")) fails :stray_quote("30")
  expect parse(small_trim.replace("Move", each("Cut", "Add", "Don't move"))) fails :stray_quote(
    "30"
  )
  expect parse("{small_trim} and D (currently 5)") fails :extra_word("and")
  expect parse("I oppose this:\n{small_trim}") fails :hedged("oppose")
}

test "reserves can't be a pro rata source, wherever they're listed" {
  reserves = each("reserves", "Reserves (currently 50)")
  (a, b, comma) = ("A (currently 30)", "B (currently 10)", each(", ", " and ", ", and ", " , "))
  sources = each(
    reserves,
    "{reserves}{comma}{a}",
    "{a}{comma}{reserves}",
    "{reserves}{comma}{a}{comma}{b}",
    "{a}{comma}{reserves}{comma}{b}",
    "{a}{comma}{b}{comma}{reserves}",
  )
  expect parse(
    "Move 4 pro rata from {sources} to {each("C (currently 1)", "reserves")}."
  ) fails :reserves_as_source
}

test "a pro rata move that's unclear is read out with what's wrong" with scenarios {
  with_tool(() => {
    (roads, parks) = ("Roads (currently 800,000)", "Parks (currently 120,000)")
    file = from_ann([
      "Move 100 pro rata from {roads} {to_library}",
      "Move 100 pro rata from {roads} and reserves {to_library}",
      "Move 100 pro rata from {roads} and roads (currently 800,000) {to_library}",
      "Move 880 pro rata from {roads} and Library (currently 80,000) {to_library}",
      "Move 920 pro rata from {roads_and_parks} {to_library}\n"
        + "Move 920 pro rata from {parks} and {roads} {to_library}",
      "Move 920 from {roads_and_parks} {to_library}",
      "Move 920 pro rata from {roads} and Parks {to_library}",
      "Move 920 pro rata from {roads_and_parks} to reserves.",
    ])
    expect town_summary(file) == summary_of(1, 7, "1,000,000.00", "25,920.00")
    expect reasons() == [
      "as unclear. A pro rata move needs two or more sources, each with its quote, but has only \"Roads\".",
      "as unclear. A pro rata move can't have reserves as a source.",
      "as unclear. A pro rata move lists \"roads\" twice as a source.",
      "as unclear. A pro rata move has \"Library\" as both a source and its destination.",
      repeats_move("920.00"),
      needs_pro_rata,
      lacks_quote("Parks"),
    ]
  })
}

test "a pro rata move to reserves may be in capitals, and wrapped" with scenarios {
  with_tool(() => {
    trim = """
      Dear Clerk,

      MOVE $20,000 PRO
      RATA FROM roads (currently 800,000), Parks (currently
      120,000), and Library (currently 80,000) to reserves.

      Bo
      """
    potholes = """
      Add 45,000 to Roads (currently 784,000) from reserves.
      Move 400 from Library (currently 78,400) to Parks (currently 117,600).
      """
    expect town_summary(from_ann([trim, potholes])) == summary_of(2, 0, "1,045,000.00", "0.00")
  })
}

test "a source's name may have a comma or an and in it" with scenarios {
  with_tool(() => {
    write_file(
      "budget",
      """
        line,kind,adopted
        Property tax,revenue,1000000.00
        Roads and bridges,spending,600000.00
        "Police, overtime",spending,250000.00
        Parks,spending,70000.00
        Library,spending,80000.00
        Reserves,reserves,25000.00

        """,
    )
    trim = "Move 1,000 pro rata from Roads and bridges (currently 600,000),"
      + " Police, overtime (currently 250,000) and Parks (currently 70,000) {to_library}"
    savings = """
      Cut 1 from Roads and bridges (currently 599,347.83).
      Cut 2 from Police, overtime (currently 249,728.26).
      Cut 3 from Parks (currently 69,923.91).
      Cut 4 from Library (currently 81,000).
      """
    write_file("week", from_ann([trim, savings]))
    expect run_command(arguments()).stdout == summary_of(2, 0, "1,000,000.00", "25,010.00")
  })
}

test "a line whose name begins with the word reserves can be a pro rata source" with scenarios {
  name = each("Reserves", "Reserves study", "Reserves and grants", "Reserves, civic")
  with_tool(() => {
    write_file("budget", adopted_budget.replace("Reserves", "Fund").replace("Parks", "\"{name}\""))
    trim = "Move 10 pro rata from {name} (currently 600) and Library (currently 400) to reserves."
    write_file("week", from_ann([trim]))
    expect run_command(arguments()).stdout == summary_of(1, 0, "1,000.00", "60.00")
  })
}

// What a move does.

test "a pro rata move takes each source's share, and the log shows it" with scenarios {
  with_tool(() => {
    savings = """
      Cut 100 from Roads (currently 799,130.43).
      Cut 200 from Parks (currently 119,869.57).
      Cut 300 from Library (currently 81,000).
      """
    expect town_summary(from_ann([
      "Move 1,000 pro rata from {roads_and_parks} {to_library}",
      savings,
    ])) == summary_of(2, 0, "1,000,000.00", "25,600.00")
    expect results("out")[1].contains(
      "  Accepted.\n  Roads: 800,000.00 to 799,130.43\n  Parks: 120,000.00 to 119,869.57\n"
        + "  Library: 80,000.00 to 81,000.00\n  Revenue"
    )
  })
}

test "a pro rata move can be superseded, and can stand beside other instructions" with scenarios {
  with_tool(() => {
    file = from_ann([
      small_cut,
      "Move 9,200 pro rata from {roads_and_parks} {to_library}",
      "Move 9,180 pro rata from Roads (currently 800,000) and Parks (currently 118,000) {to_library}\n"
        + "Add 500 to Library (currently 80,000) from reserves.",
      "The pro rata trim went too far elsewhere.\n"
        + "Move 80 from Library (currently 89,680) to Parks (currently 116,820).\n"
        + "Cut 1,000 from Roads (currently 792,000) to reserves.",
    ])
    expect town_summary(file) == summary_of(3, 1, "1,000,500.00", "27,500.00")
    expect reasons()[0]
      .starts_with("as superseded. It quotes 120,000.00 for Parks, but amendment 1,")
  })
}

test "a pro rata move can take all that its sources hold, and no more" with scenarios {
  with_tool(() => {
    rest = "Parks (currently 120,000) and Library (currently 80,000) to Roads (currently 800,000)."
    file = from_ann([
      "Move {each("200,001", "200,000.01")} pro rata from {rest}",
      "Move 200,000 pro rata from {rest}",
      "Move 100 pro rata from Parks (currently 0) and Library (currently 0) to Roads (currently 1,000,000).",
      "Move 500 pro rata from Parks (currently 0) and Roads (currently 1,000,000) to reserves.",
      "Cut 500 from Roads (currently 999,500).",
    ])
    expect town_summary(file) == summary_of(3, 2, "1,000,000.00", "26,000.00")
    expect results("out")[2].contains("from Parks, which holds only 120,000.00.")
    expect reasons() == ["as unclear. A pro rata move quotes zero for all of its sources."]
  })
}

test "a pro rata move balances even if its nearest cents don't add up" with scenarios {
  with_tool(() => {
    // The exact shares are 0.875 and 0.125, so both would go up.
    file = from_ann([
      "Move 40,000 from Library (currently 80,000) to Roads (currently 800,000).",
      "Move 1 pro rata from Roads (currently 840,000) and Parks (currently 120,000) to reserves.",
    ])
    expect town_summary(file) == summary_of(2, 0, "1,000,000.00", "25,001.00")
    expect results("out")[1].contains(
      "  Roads: 840,000.00 to 839,999.12\n  Parks: 120,000.00 to 119,999.88\n  To reserves: 1.00\n"
    )
  })
}

test "a pro rata move may be the clerk's rewording" with scenarios {
  with_tool(() => {
    file = from_ann([
      "Please find 9,200 for the library by trimming roads and parks in proportion.",
      small_cut,
      "Cut 3,000 from Roads (currently 792,000).",
    ])
    row = "1,Ann Lee,reworded,\"Move 9,200 pro rata from {roads_and_parks} {to_library}\"\n"
    expect town_summary(file, row)
      == summary_of(2, 1, "1,000,000.00", "28,000.00") + rulings_line(reworded: 1, affected: "2, 3")
  })
}

test "a source whose share is nothing has its quote checked, and isn't said to have changed"
    with scenarios {
  with_tool(() => {
    file = from_ann([
      "Move 0.01 pro rata from Roads (currently 800,000) and Parks (currently 119,000) {to_library}",
      "Move 0.01 pro rata from {roads_and_parks} {to_library}",
      "Cut 100 from Roads (currently 799,999.99).\nCut 100 from Parks (currently 120,000).\n"
        + "Cut 100 from Library (currently 80,000.01).",
    ])
    expect town_summary(file) == summary_of(2, 1, "1,000,000.00", "25,300.00")
    expect reasons()[0].starts_with("as superseded. It quotes 119,000.00 for Parks,")

    _ = town_summary(from_ann(["Move 0.01 pro rata from {roads_and_parks} {to_library}"]))
    expect results("out")[0].contains("\nParks,spending,120000.00,120000.00,0.00,\n")
    expect not results("out")[1].contains("Parks")
  })
}

test "a source with no share is still logged if another instruction moves its money" {
  cut = "Cut 5 from Library (currently 400) to reserves.\n"
  (other, figure) =
    each((cut, "395.00"), (cut + "Add 5 to Library (currently 400) from reserves.\n", "400.00"))
  letter = each(cent_from_parks + other, other + cent_from_parks)
  expect log_of(mail(ann, "09:00", letter)).contains("  Library: 400.00 to {figure}\n")
}

test "a rejection doesn't blame a move that took nothing from the line" {
  file = mail(ann, "09:00", cent_from_parks) + mail(bo, "10:00", "Cut 1 from Library (currently 9)")
  expect rejections(ledger_of(file)).ends_with("and no earlier amendment changed it.\n")
}
