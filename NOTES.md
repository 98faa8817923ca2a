# Notes

## Rules that must always hold
1. After every accepted amendment, total revenue equals total spending, to the cent.
2. No line goes below zero, and the council never draws more than its reserves hold. That's true of
   the draw that's entered for each amendment when its turn comes, and none both draws and pays in.
3. An amendment that quotes a figure other than the line's current one is rejected as superseded,
   and the rejection names the amendment that changed the line, for each such figure. That includes
   a pro rata source whose share is nothing, and rewording can't rescue it.
4. A rejected amendment changes nothing, and is read out with its reason. No reason says that an
   instruction lacks a word that it has.
5. An accepted amendment changes just what its instructions say, or the clerk's if it's reworded,
   and none of them is left out.
6. Amendments are applied in order of receipt.
7. Mail from anyone who isn't on the councillor list is set aside unread, and changes nothing.
8. Applying the same mailbox twice, with the same rulings, gives the same budget.
9. A letter that's withdrawn, out of order or correspondence is that, whatever it quotes. It changes
   no figure, however its copies are wrapped, and is never named as having changed a line.
10. A ruling never changes any amendment's number, or what becomes of an earlier one.
11. Whenever rulings change whether an amendment is accepted, the log says so: by its own ruling, or
    as affected.
12. What a source of a pro rata move gives is less than a cent from its exact proportion. If that's
    nothing, its line isn't changed, and isn't said to have been.

## Other rules
These are the ones that neither SPEC.md nor README.md gives.

### The mailbox
- The time of receipt is the one on the mbox file's "From " line, and never the Date header. The
  log shows it as written, or in UTC if it has an offset such as +0200.
- Every message in the file counts, even one that a mail program has only marked as deleted.
  Only a first message with an X-IMAP field is skipped, as the mail program's own data.
- Addresses match without regard to case, and a message that names no sender, or several, is set
  aside. The From address is taken on trust, so the council's mail server has to keep forged mail
  out. A mailbox that doesn't escape "From " in bodies can split a letter or hold a forged one.
- For a line that may begin a message, a line of spaces is blank, and a header field is any word of
  ASCII and then a colon, even "https:". So a letter's own "From my ward" above "Note: …" is one, if
  it isn't escaped. Only the first such line is reported, whoever's mail it's in.
- Every message from a councillor gets a number, so one with no instruction is read out as rejected,
  unless the clerk rules otherwise.
- Copies of a message count once. They have the same councillor and Message-ID, whatever comment
  follows it, or if there's no Message-ID, the same time of receipt. They also have the same words
  in the same order, whatever their subject, spacing, wrapping, and > or | marks. Either all of a
  letter's words or just the sender's own may be the ones that match, and a copy of a copy is a
  copy. The earliest is the one whose time, place in the file, subject and body count, even if its
  wrapping makes it unclear, but a copy never replaces one if either has no time.

### Which words are read
- Attachments, struck-out or hidden HTML, and whatever a reply or a forward quotes aren't read, within
  README.md's limits. Nor is anything below a forward's banner or header, even if the sender wrote
  it. What's pasted or quoted with no mark that the tool knows counts as the sender's own. A subject
  is only searched for the names of lines.
- A message's plain version is read, unless it's blank, or the HTML one strikes out or hides words.
- An amendment is rejected as unclear if it quotes a figure where the words may be someone else's:
  below "… wrote:" with no > marks, below three labeled lines that include a "From" or begin with an
  address, or in an HTML blockquote that isn't marked as a quotation. So a memo headed From, To and
  Date is rejected.
- A message whose MIME structure or transfer encoding is damaged is rejected as unreadable.

### Wording
- The whole amendment is rejected as unclear if an instruction is malformed, or if a quote such as
  "(currently 500)" or "(now: $ 500)" stands outside one.
- A word begins with a small letter if its first letter or digit is one, in any alphabet, so "(only"
  does. Bullets and ruled lines between an instruction and the word after it are passed over.
- Below an instruction with no full stop, a new line that begins with a capital is a new sentence.
  After a comma, it takes a blank line as well.
- A star, or an item of an HTML list, only lets an instruction begin with a small letter if a comma
  or a blank line comes before it, or the instruction could begin so anyway.
- For an order that isn't an instruction, a sentence also opens after a colon, a semicolon, a bullet
  or a ruled line. So it does below a first line that begins "Dear", "Hello" or "Hi" and has no comma
  before its end, even with a small letter. It doesn't after "e.g." or "i.e.".
- The sentence that leads into an instruction begins after another instruction, or a `.`, `!` or `?`,
  but not after Cllr., Mr., Mrs., Ms., Dr., e.g., i.e., or the No. before a number. It also begins
  after a blank line, unless the next word begins with a small letter.
- In telling a repeat, a move's direction counts. `to reserves` or `from reserves` after a cut or an
  addition doesn't, and nor does the order of pro rata sources.
- Amounts have a decimal point, and commas only between thousands. A leading $, £ or € is ignored.
  One above 92,233,720,368,547,758.07 can't be read.
- A line's name matches without regard to case, spacing, or the style of its quotation marks and
  dashes. An amendment can't create a line.
- "Pro rata" is two words, straight after a move's amount. "Pro-rata", or a cut or an addition that's
  pro rata, is unclear.
- A pro rata source such as "Reserves and grants (currently 500)" is a line if the budget has one of
  that name. Otherwise it's taken to list reserves as a source.
- An amendment isn't a plain cut if it cuts a revenue line or one that doesn't exist, or has a pro
  rata source that it leaves unchanged.

### Which reason is given
- A letter whose wording is at fault, as when it opposes or repeats an instruction, is unclear
  whatever it quotes. Next, one that's superseded is reported as that, whatever other budget rule it
  breaks. Next, a plain cut that names another line is reported as that, even if it also cuts too
  much. Its reason gives the first such line, and the subject comes first.
- A quote is only compared with the current figure, so it's good again if the line changes back. If
  it's wrong, the reason names the latest amendment to change the line, or if none did, gives the
  adopted figure.
- If a move's last source has no quote, the reason names it: as the longest line's name that has "to"
  after it, or else as all before the first "to". Several sources without "pro rata" are told to add
  those words. A "from" or "to" that's out of place is told where it belongs.

### The clerk's files
- An amended budget can be given as `--budget`. The run starts from its adopted column, and is
  refused unless it arrives at the same amended figures, with any rulings that it's given. Other
  columns aren't carried over.
- A result is never written over an input. Each result file is replaced whole, but a crash can
  leave some new and some old, until the command is run again.
- A rulings file needs its row of headings even if it has no rulings. Its rows come in any order, a
  ruling is in any case, and an amendment's number is in digits alone. Only its first mistake is
  reported, by the row's number in a spreadsheet.
- In a ruling, the councillor's name may differ from the list's in case and in the amount of space
  around its words, but not in an accent or the style of an apostrophe.
- A letter with a ruling of its own isn't called affected. But the log still says if the rulings
  changed whether it's accepted, and so does its rejection. Both say if a rewording goes unused.
- The log puts a | before each line of a ruling's text. The reason for `out of order` is read out on
  one line, in quotation marks. A withdrawal's note isn't read out.
