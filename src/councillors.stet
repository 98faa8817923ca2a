// The list of who may send an amendment.
import csv
import ./sheet { Invalid, Mistake }

pub type Councillors { names: Map<Text, Text> }  // by address, in lower case

data Row { name: Text, address: Text }

Row is csv.Csv

// A councillor who has several addresses has a row for each.
pub fn parse(text: Str) -> Councillors {
  var names = Map<Text, Text>()
  sheet.each_row<Row>(text, row => {
    if row.name.is_empty() { fail Mistake { problem: "the councillor has no name" } }
    if not is_bare_address(row.address) {
      fail Mistake { problem: "\"{row.address}\" isn't one email address" }
    }

    address = row.address.lower_ascii()
    if names.has(address) { fail Mistake { problem: "{address} is listed twice" } }
    names[address] = row.name
  })

  if names.is_empty() { fail Invalid { reason: "it lists nobody" } }
  Councillors { names }
}

// Anything else would never match a sender, and that councillor's mail would all be set aside.
fn is_bare_address(written: Str) -> Bool {
  parts = written.split('@').list()
  parts.size == 2
    and parts.all(part => not part.is_empty())
    and not written.chars.any(c => c.is_space() or c is '<' | '>' | ',' | ';' | ':')
}

pub fn Councillors.name_of(self, address: Str) -> Text? { @names.get(address.lower_ascii()) }
