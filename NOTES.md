# Notes

## Open questions
- **Where does the saving from a cut go?** The spec lists "cut a line" as an amendment, but a cut
  alone unbalances the budget. Here an amendment that only cuts spending, and doesn't mention
  reserves, sends its saving to reserves. Any other amendment has to balance as it's written.
- **Should a cut have to say "to reserves"?** As it is, a cut whose other half is free prose with no
  well-formed quote, such as "Give it to the library" or "Add five to Library", is accepted alone,
  since that can't be told from an explanation. Requiring the words would end that risk, but would
  reject the spec's plain cut.
- **What if a quoted figure is wrong, but no amendment changed the line?** It's still rejected as
  superseded, and the reason says that the line holds its adopted figure.
- **Which amendment is named if several changed the line?** The latest, which set its figure.
- **Is a sender who they say they are?** The From address is taken on trust. The council's mail
  server has to keep forged mail out of the mailbox.

## Rules that must always hold
1. After every accepted amendment, total revenue equals total spending, to the cent.
2. No line goes below zero, and the council never draws more than its reserves hold.
3. An amendment that quotes a figure other than the line's current one is rejected as superseded,
   and the rejection names the amendment that changed the line.
4. A rejected amendment changes nothing. An accepted one changes just what its instructions say,
   and none of them is left out.
5. Amendments are applied in order of receipt.
6. Mail from anyone who isn't on the councillor list is set aside unread, and changes nothing.
7. Applying the same mailbox twice gives the same budget.

## Other rules
- The time of receipt is the one on the mbox file's "From " line, and never the Date header. The
  log shows it as written, or in UTC if it has a zone. Ties go by the file's order. If any
  amendment has no time, they all go by where each first appears in the file, and the log says so.
- Every message in the file counts, even one that a mail program has only marked as deleted.
- Addresses match without regard to case. A message that names no sender, or several, is set aside.
- Every message from a councillor gets a number, so one with no instruction is read out as rejected.
- Copies of a message count once, at the earliest time. They have the same councillor, text and
  Message-ID, or if there's no Message-ID, the same time of receipt. In a tie, it's the earliest
  copy's place in the file that counts. A copy never replaces one if either has no time.
- Attachments, struck-out HTML, and whatever a reply or a forward quotes aren't read. Nor is
  anything below a forwarded message that has no > marks, even if the sender wrote it.
- Three labeled lines that begin with an address, such as "Email: …", may be a signature or an
  earlier message's header. Unless the first label is a known word for "From", an amendment that
  quotes figures both above and below them is rejected as unclear.
- A message whose MIME structure or transfer encoding is damaged is rejected as unreadable.
- The whole amendment is rejected as unclear if an instruction is malformed or runs on, or if a
  quote such as "(currently 500)" stands outside one. So it is if another sentence opens like an
  instruction, as "Then add the 500 to Parks" does. Other sentences are ignored.
- Amounts have a decimal point, and commas only between thousands. A leading $, £ or € is ignored.
  One above 92,233,720,368,547,758.07 can't be read.
- A line's name matches without regard to case or spacing. An amendment can't create a line.
- A quote is only compared with the current figure, so it's good again if the line changes back.
- An amendment that's superseded is reported as that, whatever other budget rule it breaks.
- An amended budget can be given as `--budget`. The run starts from its adopted column, and is
  refused unless it arrives at the same amended figures. Other columns aren't carried over.
- A result is never written over an input. Each result file is replaced whole, but a crash can
  leave some new and some old, until the command is run again.
