// The list of who may send an amendment.
import csv
import ./sheet { Invalid }

pub type Councillors { names: Map<Text, Text> }  // by address, in lower case

data Row { name: Text, address: Text }

Row is csv.Csv

// A councillor who has several addresses has a row for each.
pub fn parse(text: Str) -> Councillors {
  var names = Map<Text, Text>()
  for (number, row) in sheet.rows<Row>(text) {
    if row.name.is_empty() {
      fail Invalid { reason: "row {number}: the councillor has no name" }
    }

    if not is_bare_address(row.address) {
      fail Invalid { reason: "row {number}: \"{row.address}\" isn't one email address" }
    }

    address = row.address.lower_ascii()
    if names.has(address) {
      fail Invalid { reason: "row {number}: {address} is listed twice" }
    }

    names[address] = row.name
  }

  if names.is_empty() { fail Invalid { reason: "it lists nobody" } }
  Councillors { names }
}

// Anything else would never match a sender, and that councillor's mail would all be set aside.
fn is_bare_address(written: Str) -> Bool {
  parts = written.split('@').list()
  parts.size == 2
    and parts.all(part => not part.is_empty())
    and not written.chars.any(c => c.is_space() or c is '<' | '>' | ',' | ';' | ':')
}

pub fn Councillors.name_of(self, address: Str) -> Text? { @names.get(address.lower_ascii()) }
