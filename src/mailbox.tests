import server/scenarios { CommandResult, run_command, write_file }
import ./councillors
import ./main { arguments, has_no_results, results, run_town, summary_of, town_summary, with_tool }
import ./samples {
  ann, bo, councillor_list, loaded, mail, parks_cut, parks_move, roads_cut, small_cut,
}

// The first line of a message, and whether extra/mbox knows it for one.
table FirstLine | line: Str                                      | is_known: Bool {
  usual         | "From mailer Mon Jan  4 09:00:00 2027"         | true
  dash          | "From - Mon Jan  4 09:00:00 2027"              | true
  address       | "From eve@else.example"                        | true
  bare          | "From "                                        | true
  daemon        | "From MAILER-DAEMON"                           | false
  short_year    | "From eve@else.example Mon Jan  4 09:12:00 27" | false
  no_time       | "From eve@else.example 4 January"              | false
}

table Field | line: Str {
  subject   | "Subject: x"
  tight     | "X-Spam-Score:0"
  spaced    | "Received : by town"
  folded    | "Return-Path:\n <>"
}

// Lines of a body that come near to beginning a message.
table NearMiss | lines: Str {
  nothing      | ""
  escaped      | "\n>From MAILER-DAEMON\nSubject: x\n"
  twice        | "\n>>From my ward\nNote: x\n"
  no_blank     | "From my ward\nNote: x\n"
  no_field     | "\nFrom my ward\nand one note: x\n"
  no_name      | "\nFrom my ward\n: x\n"
  field_apart  | "\nFrom my ward\n\nNote: x\n"
  indented     | "\n From my ward\nNote: x\n"
  label        | "\nFrom: my ward\nNote: x\n"
  last         | "\nFrom my ward\n"
}

data Posting { opening: FirstLine, field: Field, is_stranger: Bool, body: NearMiss? }

type Postings = List<Posting> where it.size <= 4
type PieceSize = Int where 1 <= it <= 300

const cut_short = CommandResult {
  exit_code: 1,
  stderr: "amend: week: it doesn't end in a line break, so it may be cut short\n",
}

// A stranger's cut, whose first line in the mailbox is `opening`.
fn strangers_cut(opening: Str) -> Text {
  "{opening}\nFrom: eve@else.example\nSubject: Roads\n\n{roads_cut}.\n\n"
}

test "a councillor is known by address, whatever the display name" {
  from = each(ann, "Bo Diaz <ANN@town.example>", "=?utf-8?Q?L=C3=A9e?= <ann@town.example>")
  expect loaded(mail(from, "09:00", "Hello")).letters.map(letter => letter.councillor)
    == ["Ann Lee"]
}

test "anyone else is set aside" {
  from = each(
    "eve@else.example",
    "\"{ann}\" <eve@else.example>",
    "{ann}, eve@else.example",
    "{ann}\nFrom: eve@else.example",
    "Ann <{ann}",
    "",
  )
  mailbox = loaded(mail(from, "09:00", "Hello"))
  expect mailbox.letters.is_empty() and mailbox.set_aside.size == 1
}

test "a stranger can't swallow the next message" {
  next = mail(ann, "09:01", "Hello")
  length = "Content-Length: {next.size + each(0..6)}\n"
  expect loaded(mail("eve@else.example", "09:00", "Hi", length) + next).letters.size == 1
}

test "a mail program's own first message is skipped, but not a letter that holds its data" {
  internal = mail("MAILER-DAEMON@town.example", "08:00", "Folder data", "X-IMAP: 1799000000 2\n")
  mailbox = loaded(internal + mail(ann, "09:00", "a"))
  expect mailbox.set_aside.is_empty() and mailbox.letters[0].envelope.position == 1
  holder = mail(ann, "09:00", "a", "X-IMAPbase: 1799000000 2\n")
  expect loaded(holder).letters.map(letter => letter.envelope.position) == [1]
}

test "only the end of the file has to end a line, and not each piece that's read" {
  file = mail(ann, "09:00", "Hello") + each("", "Fr")
  at = each(0..=file.size)
  var pieces: List<List<u8>> = [[], copy file.bytes[at..], copy file.bytes[..at]]
  listed = councillors.parse(councillor_list)
  if file.ends_with("\n") {
    expect load(listed, () => pieces.pop()).letters.size == 1
  } else {
    expect load(listed, () => pieces.pop()) fails CutShort {}
  }
}

test "a mailbox that stops in the middle of a letter is refused" with scenarios {
  with_tool(() => {
    expect run_town(mail(ann, "09:00", "{parks_cut}\nAd", "Subject: Budget\n").trim()) == cut_short
    expect has_no_results()
  })
}

test "wherever a mailbox is cut, it's refused unless a line ends there" with scenarios {
  two_letters = mail(ann, "09:00", "Cut 5 from Parks (currently 600).") + mail(bo, "10:00", "No.")
  whole = two_letters.replace("\n", each("\n", "\r\n"))
  kept = whole[..each(0..=whole.size)]
  with_tool(() => {
    expect run_command(arguments()).exit_code == 0
    earlier = results("out")
    write_file("week", kept)
    ran = run_command(arguments())
    if kept.is_empty() or kept.ends_with("\n") {
      expect ran.exit_code == 0
    } else {
      expect ran == cut_short
      expect results("out") == earlier
    }
  })
}

test "each message is told from the one before, or else the mailbox is refused" (
  postings: Postings,
  has_crlf: Bool,
  piece_size: PieceSize,
) {
  var file = mail(ann, "08:00", "Ours"), doubtful = List<Int>()
  for at, posting in postings {
    if not posting.opening.is_known { doubtful.push(file.count("\n") + 1) }
    (from, word) = if posting.is_stranger { ("eve@else.example", "Theirs") } else { (ann, "Ours") }
    file.add("{posting.opening.line}\n{posting.field.line}\nFrom: {from}\nMessage-ID: <{at}@t>\n\n")
    if posting.body is some(rest) { file.add("{word}\n{rest.lines}\n") }
  }

  if has_crlf { file = file.replace("\n", "\r\n") }
  var pieces = file.bytes.chunks(piece_size).map(piece => copy piece).reversed()
  listed = councillors.parse(councillor_list)
  if doubtful.first() is some(line) {
    expect load(listed, () => pieces.pop()) fails separators.MayBeginMessage { line }
    return
  }

  mailbox = load(listed, () => pieces.pop())
  expect mailbox.set_aside.size == postings.count(posting => posting.is_stranger)
  expect mailbox.letters.size + mailbox.set_aside.size == postings.size + 1
  expect mailbox.letters.all(letter => not "{letter.body}".contains("Theirs"))
}

test "a stranger's message isn't read as the end of a councillor's" with scenarios {
  opening = each("From MAILER-DAEMON", "From eve@else.example Mon Jan  4 09:12:00 27")
  with_tool(() => {
    expect run_town(mail(ann, "09:00", parks_move) + strangers_cut(opening)) == CommandResult {
      exit_code: 1,
      stderr: "amend: week: line 6 may begin a message, but isn't in a form that can be read as one."
        + " If it does, give it an address and a time. If not, put a > before it\n",
    }

    expect has_no_results()
  })
}

test "other lines that begin with From don't stop a mailbox from being read" with scenarios {
  with_tool(() => {
    file = mail(ann, "09:00", "{roads_cut}.\n\n>From my ward\nNote: the potholes can wait.")
      + mail(bo, "10:00", "{small_cut}\n\nFrom what I hear, nobody will mind.\nBo")
      + strangers_cut("From eve@else.example")
    expect town_summary(file) == summary_of(2, 0, "1,000,000.00", "30,000.00", set_aside: 1)
  })
}
