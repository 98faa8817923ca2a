test "an address matches in any case, and in no other spelling" {
  listed = parse("Name,Address,Ward\nAnn Lee, Ann@town.example ,3\nAnn Lee,ann@home.example,3")
  expect listed.name_of(each("ann@town.example", "ANN@Town.Example", "ann@home.example"))
    == "Ann Lee"
  expect listed.name_of(each("", "ann", "joann@town.example", "ann@town.example.org")) is none
}

test "each mistake in the list is explained" {
  expect parse("name,address") fails Invalid { reason: "it lists nobody" }
  expect parse("name,address\n,a@b") fails Invalid { reason: "row 2: the councillor has no name" }
  expect parse("name,address\nA,a@b\nB,A@b") fails Invalid { reason: "row 3: a@b is listed twice" }

  address = each("ann", "ann@", "Ann <a@b>", "a@b; c@d", "mailto:a@b")
  _ = parse("name,address\nAnn,{address}") catch e {
    expect e.reason == "row 2: \"{address}\" isn't one email address"
    return
  }

  expect false
}
