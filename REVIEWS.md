# Reviews

## 2027-01-07, of bab6fa3
I ran the built program on about 200 handwritten letters and mailboxes: wording, replies, HTML,
charsets, attachments, senders and times. I also tried odd line names, damaged CSV files, rulings,
an amended budget as input, links, a pipe, six runs at once, 40,000 letters and a 115 MB attachment.
About 1,500 random pro rata moves all gave README.md's shares, by exact fractions. No run panicked,
and none left the budget unbalanced. The bugs are in how mail is read.

The inputs use example/adopted.csv and example/councillors.csv, and are from Ann. In them:

    MOVE is  Move 5,000 from Parks (currently 120,000) to Library (currently 80,000).
    CUT is   Cut 3,000 from Roads (currently 800,000) to reserves.

### Bugs, worst first
1. **Half of an amendment is applied, if its other order is worded a little differently.**
   - Input: MOVE, and on the next line any one of these:

         Cut 3,000 off Roads.
         Move 3,000 out of Roads and into Library.
         Cut 3,000 pro rata across Roads and Parks.
         Move 3,000 pro-rata between Roads and Parks.

   - Right: rejected as unclear. NOTES.md says so of any other sentence that "opens with an order and
     an amount", and of "pro-rata" and a pro rata cut. `Cut $3,000 off Roads.` is rejected.
   - Got: accepted. The move is made, Roads is unchanged, and nothing mentions the second order.
2. **A move is made for a councillor who argues against it, if the line wraps at a comma.**
   - Input, as plain text, or as `format=flowed` with a soft break, which a reader sees as no break:

         I cannot agree that we should, as Cllr Diaz proposed on Monday,
         move 5,000 from Parks (currently 120,000) to Library (currently 80,000).

   - Right: rejected as unclear, as the same words are on one line. The quotes are in the middle of a
     sentence, and the councillor doesn't choose where mail is wrapped. README.md warns against
     pasting an instruction that one opposes, but this is no pasted instruction.
   - Got: accepted, and 5,000 moves.
3. **An indented instruction in HTML mail is dropped, and the rest is applied.**
   - Input, as text/html. The class is the one that WebKit's editors give to a plain indent:

         <p>MOVE</p><blockquote class="webkit-indent-blockquote"
           style="margin: 0 0 0 40px; border: none">CUT</blockquote>

   - Right: rejected as unclear, as NOTES.md says of a blockquote that isn't marked as a quotation,
     and as it is without the class. By rule 4, an accepted letter leaves no instruction out.
   - Got: accepted, with the move and without the cut. So is a blockquote with `border-left:none`.
     A plain version prevents this, unless the HTML also hides a word.
4. **A stranger's instruction is applied as a councillor's, after an unusual "From " line.**
   - Input: Ann's MOVE, and then a message from eve@else.example that says CUT. Its first line is
     `From MAILER-DAEMON`, with no time, or `From eve@else.example Mon Jan  4 09:12:00 27`.
   - Right: Eve's message is set aside (rule 6), or the mailbox is refused. Bodies escape "From ",
     so that line begins a message.
   - Got: one amendment, from Ann, which makes both the move and the cut. Nothing is set aside.
     Few programs write such lines, and a sender can't cause one.
5. **Text that the clerk can't see is applied.**
   - Input, as text/html: `<p>MOVE</p>`, and then `<p style="font-size:0">CUT</p>`, or
     `<template><p>CUT</p></template>`, or `<p id=x>CUT</p>` under `<style>#x {display:none}</style>`.
   - Right: only the move. NOTES.md says that hidden HTML isn't read.
   - Got: accepted, with Roads cut to 797,000.00 as well.
6. **A condition is ignored if HTML source has a line break between two tags.**
   - Input, as text/html:

         <div>Move 5,000 from Parks (currently 120,000) to Library (currently 80,000)</div>
         <div>unless the grant arrives.</div>

   - Right: rejected as unclear, since it runs on. It is if the two divs are on one line of source,
     which looks just the same to a reader.
   - Got: accepted.
7. **Letters go in the file's order, and the wrong one wins, if their times name a zone.**
   - Input: MOVE under `From ann@town.example Tue Jan  5 09:12:00 GMT 2027`, and then Bo's
     `Cut 2,000 from Parks (currently 120,000) to reserves.` at `Mon Jan  4 09:12:00 GMT 2027`.
   - Right: Bo's is accepted and Ann's is superseded, as with `+0000` for `GMT`. NOTES.md takes the
     time from that line, with or without a zone.
   - Got: the other way about. The log does warn, but says that the mailbox doesn't give the times.
     The same goes for `UTC`, `EST`, and a time with no seconds.
8. **Some well-formed amendments are rejected.** Each should be accepted. The clerk does see these.
   - With Parks renamed `To be decided`, a pro rata move `from Roads (currently 800,000), To be
     decided (currently 120,000) to …` is said to have only one source.
   - With Parks renamed `Reserves, capital` or `Reserves to allocate`, a move to or from that line
     is unclear, though a cut from it is accepted.
   - MOVE, a blank line and `Give 16-year-olds somewhere to study!` is unclear. That sentence has no
     amount, so NOTES.md has it ignored.

### Known gaps, for the owner to decide
README.md or NOTES.md allows each of these. I tried them, and each could hurt with no warning.
- **What's opposed or only offered is carried out.** `I reject this:` or `I am withdrawing my
  amendment:` before MOVE moves the money. Two moves under `Options:`, or with a line `Or` between
  them, are both made. So is MOVE when `Only if the grant arrives.` follows it.
- **Money can move twice.** MOVE, restated as a cut and an addition, moves 10,000. A copy that has
  the same Message-ID and a list's footer is applied again, if its lines have changed back.
- **Part of a letter can be lost.** MOVE is accepted alone if the other instruction is `Take 3,000
  from Roads.`, is below the sender's own From, To, Date and Subject lines, or is in a text
  attachment, where some mail servers put whatever follows a picture. A cut with `Give it to the
  libraries.` goes to reserves.
- **Someone else's amendment can count as the sender's.** A reply of `No` moves the money if MOVE is
  below just a From and a Subject line, or below Welsh headings (`Oddi wrth:`, `Anfonwyd:`, `At:`,
  `Pwnc:`), with no > marks.
- **A ruling can fall on the wrong letter.** If an earlier letter from the same councillor turns up,
  that one is withdrawn, and the one that was meant is accepted.
- **A rewording can rescue a stale quote,** if the letter was unclear too, as `Please cut 2,000 from
  Parks (currently 120,000).` is after MOVE.
- **A damaged input can pass.** A mailbox that's cut between MOVE and CUT applies only MOVE. One that
  doesn't escape "From " lets Ann's letter hold an earlier one from Bo. And, though no page says so,
  a budget that's cut inside its last row can leave reserves at 25.00 for 25,000.00.
- **Pro rata shares depart from the ticket's rounding** where they wouldn't add up, as NOTES.md asks
  about. The log shows 33.34, 33.33 and 33.33, and doesn't say why.
