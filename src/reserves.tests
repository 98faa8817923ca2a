// One amendment's draws on reserves and payments to them are set against each other.
import server/scenarios
import ./main { reasons, results, summary_of, town_summary, with_tool }
import ./samples { ann, bo, mail }

test "one amendment's draws and payments are set against each other, and two amendments' aren't"
    with scenarios {
  with_tool(() => {
    both = "Cut 100,000 from Roads (currently 800,000) to reserves.\n"
      + "Add 110,000 to Library (currently 80,000) from reserves."
    payment = "Move 4,000 from Parks (currently 120,000) to reserves."
    file = mail(ann, "09:00", both, "Subject: Budget\n")
      + mail(bo, "10:00", payment, "Subject: Budget\n")
    expect town_summary(file) == summary_of(2, 0, "1,010,000.00", "19,000.00")

    files = results("out")
    expect files[0].contains("from reserves,0.00,10000.00,")
    expect files[0].contains("to reserves,0.00,4000.00,")
    expect files[1].contains(
      "190,000.00\n  From reserves: 10,000.00\n  Revenue and spending are each 1,010,000.00.\n"
    )
  })
}

test "a draw that's paid back doesn't swell the totals, and only the difference has to be there"
    with scenarios {
  with_tool(() => {
    paid_back = "Add 700,000 to Library (currently 80,000) from reserves.\n"
      + "Cut 700,000 from Roads (currently 800,000) to reserves."
    too_much = "Cut 1,000 from Parks (currently 120,000) to reserves.\n"
      + "Add 26,000.01 to Roads (currently 100,000) from reserves."
    file = mail(ann, "09:00", paid_back, "Subject: Budget\n")
      + mail(bo, "10:00", too_much, "Subject: Budget\n")
    expect town_summary(file) == summary_of(1, 1, "1,000,000.00", "25,000.00")
    expect results("out")[2]
      .contains("It draws 25,000.01 from reserves, which hold only 25,000.00.")
  })
}

test "a rejection's totals have only the difference between draws and payments" with scenarios {
  with_tool(() => {
    letter = "Cut 100,000 from Roads (currently 800,000) to reserves.\n"
      + "Add 110,000 to Library (currently 80,000) from reserves.\n"
      + "Add 1 to Parks (currently 120,000)."
    _ = town_summary(mail(ann, "09:00", letter))
    expect reasons()
      == ["as unbalanced. It would leave revenue at 1,010,000.00 and spending at 1,010,001.00."]
  })
}
