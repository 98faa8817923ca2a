test "each kind of marker is told from a word" {
  (line, marker) = each(
    ("- • · – — -- ...", Marker.dash),
    ("2. 500", Marker.number),
    ("2) (2)", Marker.bracketed_number),
    ("b) (B) (ii)", Marker.letter),
    ("|", Marker.indent),
    ("_____ ▪ * ||", Marker.rule),
    ("a b. (no) 3,000 -Émile", Marker.nothing),
  )
  expect split(line).all(word => word.marker() == marker)
}

test "a word follows only the marker that begins its own line" {
  expect split("* a b\n| c | d\n- e\n*f*\n|\ng").map(word => word.follows.name).join(" ")
    == "star nothing nothing indent nothing nothing nothing dash nothing nothing nothing"
}

test "a word knows if it starts a line or a paragraph" {
  expect split("a b\nc\n \n\nd").map(word => word.starts)
    == [Start.paragraph, :nothing, :line, :paragraph]
}
