# Notes

## Open questions
- Should an order with no quote fail a letter if it begins a paragraph with a small letter, below
  words with no full stop, as "cut 3,000 from Roads." does below "To pay for it,"? It's taken for the
  middle of a sentence, and ignored as it is on one line, so the rest of the letter is applied. Only
  a greeting is an exception. Rejecting it would be safer, but wrapping would then matter.

## Rules that must always hold
1. After every accepted amendment, total revenue equals total spending, to the cent.
2. No line goes below zero, and the council never draws more than its reserves hold. That's true of
   the draw that's entered for each amendment when its turn comes, and none both draws and pays in.
3. An amendment that quotes a figure other than the line's current one is rejected as superseded,
   and the rejection names the amendment that changed the line, for each such figure. Rewording
   can't rescue it. But a letter that's withdrawn, out of order or correspondence is that, whatever
   it quotes.
4. A rejected amendment changes nothing, and is read out with its reason. An accepted one changes
   just what its instructions say, or the clerk's if it's reworded, and none of them is left out.
5. Amendments are applied in order of receipt.
6. Mail from anyone who isn't on the councillor list is set aside unread, and changes nothing.
7. Applying the same mailbox twice, with the same rulings, gives the same budget.
8. A letter that's withdrawn, out of order or correspondence changes no figure, and is never named
   as having changed a line.
9. A ruling never changes any amendment's number, or what becomes of an earlier one.
10. Whenever rulings change whether an amendment is accepted, the log says so: by its own ruling, or
    as affected.
11. What a source of a pro rata move gives is less than a cent from its exact proportion.
12. Every source's quote is checked, even if its share is nothing. Such a line isn't changed, and
    isn't said to have been.
13. A withdrawn amendment changes no figure, however its copies are wrapped.
14. No reason says that an instruction lacks a word that it has.

## Other rules
- The time of receipt is the one on the mbox file's "From " line, and never the Date header. The
  log shows it as written, or in UTC if it has a zone. Ties go by the file's order. If any
  amendment has no time, they all go by where each first appears in the file, and the log says so.
- Every message in the file counts, even one that a mail program has only marked as deleted.
  Only a first message with an X-IMAP field is skipped, as the mail program's own data.
- Addresses match without regard to case. A message that names no sender, or several, is set aside.
- The From address is taken on trust. The council's mail server has to keep forged mail out.
- A mailbox has to escape "From " in bodies. One that doesn't can split a letter or hold a forged one.
- For a line that may begin a message, a line of spaces is blank, and a header field is any word of
  ASCII and then a colon, even "https:". Only the first such line is reported, whoever's mail it's in.
- Every message from a councillor gets a number, so one with no instruction is read out as rejected,
  unless the clerk rules otherwise.
- Copies of a message count once, at the earliest time. They have the same councillor, text and
  Message-ID, or if there's no Message-ID, the same time of receipt. In a tie, it's the earliest
  copy's place in the file that counts. A copy never replaces one if either has no time.
- Letters have the same text if they have the same words in the same order, however those are spaced
  and wrapped, and whatever > or | marks they have. It's enough that the sender's own words are the
  same. A comment doesn't make another Message-ID. The earliest copy is the one that's read, even if
  its wrapping makes it unclear.
- A damaged letter has no words to compare, so it's a copy of one that's damaged in the same way.
- The same Message-ID with other words in the body is a new amendment, even if a mailing list only
  added a footer. Another subject alone doesn't make one, and the earliest copy's is the one searched.
- Attachments, struck-out or hidden HTML, and whatever a reply or a forward quotes aren't read. Nor
  is anything below a forward's banner or header, even if the sender wrote it. A subject is only
  searched for the names of lines.
- A message's plain version is read, unless it's blank, or the HTML one strikes out or hides words.
- An amendment is rejected as unclear if it quotes a figure where the words may be someone else's:
  below "… wrote:" with no > marks, below three labeled lines that include a "From" or begin with an
  address, or in an HTML blockquote that isn't marked as a quotation. So a memo headed From, To and
  Date is rejected.
- A message whose MIME structure or transfer encoding is damaged is rejected as unreadable.
- The whole amendment is rejected as unclear if an instruction is malformed or runs on, or if a
  quote such as "(currently 500)" or "(now: $ 500)" stands outside one. Other sentences are ignored,
  but for README.md's rules on a letter that may not mean what it says.
- For an order that isn't an instruction, a sentence also opens after a colon, a semicolon, a bullet
  or a ruled line. So it does below a first line that begins "Dear", "Hello" or "Hi" and has no comma
  before its end, even with a small letter. It doesn't after "e.g." or "i.e.".
- If a move's last source has no quote, the reason names it: as the longest line's name that has "to"
  after it, or else as all before the first "to". Several sources without "pro rata" are told to add
  those words. A "from" or "to" that's out of place is told where it belongs.
- "Pro rata" is two words, straight after a move's amount. "Pro-rata", or a cut or an addition that's
  pro rata, is unclear.
- A pro rata source such as "Reserves and grants (currently 500)" is a line if the budget has one of
  that name. Otherwise it's taken to list reserves as a source.
- A source whose share is nothing isn't cut, so an amendment that leaves one unchanged is never a
  plain cut, and has to balance as it's written.
- A condition is ignored if it's a sentence of its own, or begins a new line with a capital. After a
  comma, it takes a blank line as well.
- A word begins with a small letter if its first letter or digit is one, in any alphabet, so "(only"
  does. Bullets and ruled lines between an instruction and the word after it are passed over.
- A star, or an item of an HTML list, only lets an instruction begin with a small letter if a comma
  or a blank line comes before it, or the instruction could begin so anyway. Other bullets always do.
- An instruction that's pasted or quoted with no mark that the tool knows counts as the sender's own.
- Amounts have a decimal point, and commas only between thousands. A leading $, £ or € is ignored.
  One above 92,233,720,368,547,758.07 can't be read.
- A line's name matches without regard to case, spacing, or the style of its quotation marks and
  dashes. An amendment can't create a line.
- A quote is only compared with the current figure, so it's good again if the line changes back.
- A wrong quote of a line that nobody changed is superseded, and the reason gives the adopted figure.
- If several amendments changed a line, the latest is the one that's named.
- An amendment that's superseded is reported as that, whatever other budget rule it breaks. But no
  amendment is read from a letter whose wording is at fault, as when it opposes or repeats an
  instruction. That's rejected as unclear, whatever it quotes.
- A plain cut that names another line is reported as that, even if it also cuts too much. The reason
  gives the first such line, and the subject comes first. A cut to a revenue line, or to a line that
  doesn't exist, isn't a plain cut.
- An amended budget can be given as `--budget`. The run starts from its adopted column, and is
  refused unless it arrives at the same amended figures, with any rulings that it's given. Other
  columns aren't carried over.
- A result is never written over an input. Each result file is replaced whole, but a crash can
  leave some new and some old, until the command is run again.
- A rulings file needs its row of headings even if it has no rulings. Only its first mistake is
  reported, by the row's number in a spreadsheet. An amendment's number is written in digits alone.
- In a ruling, the councillor's name may differ from the list's in case and in the amount of space
  around its words, but not in an accent or the style of an apostrophe.
- Any rejection that would have been accepted with no rulings is read out as such, even if it has a
  ruling of its own. The log says the same of any letter whose acceptance the rulings changed, but
  calls it affected only if it has no ruling.
- If a rewording goes unused, the log and the list that's read out both say so.
- The log puts a | before each line of a ruling's text. The reason for `out of order` is read out on
  one line, in quotation marks. A withdrawal's note isn't read out.
