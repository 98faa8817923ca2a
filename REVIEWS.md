# Reviews

These have since been fixed: bugs 1, 2, 4 and 6 of the first review, and 1, 5 and 8 of the second,
with its bug 4 for memos but not for damaged letters. The others stand.

## 2027-01-07, of bab6fa3
I ran the built program on about 200 handwritten letters and mailboxes: wording, replies, HTML,
charsets, attachments, senders and times. I also tried odd line names, damaged CSV files, rulings,
an amended budget as input, links, a pipe, six runs at once, 40,000 letters and a 115 MB attachment.
About 1,500 random pro rata moves all gave README.md's shares, by exact fractions. No run panicked,
and none left the budget unbalanced. The bugs are in how mail is read.

The inputs use example/adopted.csv and example/councillors.csv, and are from Ann. In them:

    MOVE is  Move 5,000 from Parks (currently 120,000) to Library (currently 80,000).
    CUT is   Cut 3,000 from Roads (currently 800,000) to reserves.

### Bugs, worst first
1. **Half of an amendment is applied, if its other order is worded a little differently.**
   - Input: MOVE, and on the next line any one of these:

         Cut 3,000 off Roads.
         Move 3,000 out of Roads and into Library.
         Cut 3,000 pro rata across Roads and Parks.
         Move 3,000 pro-rata between Roads and Parks.

   - Right: rejected as unclear. NOTES.md says so of any other sentence that "opens with an order and
     an amount", and of "pro-rata" and a pro rata cut. `Cut $3,000 off Roads.` is rejected.
   - Got: accepted. The move is made, Roads is unchanged, and nothing mentions the second order.
2. **A move is made for a councillor who argues against it, if the line wraps at a comma.**
   - Input, as plain text, or as `format=flowed` with a soft break, which a reader sees as no break:

         I cannot agree that we should, as Cllr Diaz proposed on Monday,
         move 5,000 from Parks (currently 120,000) to Library (currently 80,000).

   - Right: rejected as unclear, as the same words are on one line. The quotes are in the middle of a
     sentence, and the councillor doesn't choose where mail is wrapped. README.md warns against
     pasting an instruction that one opposes, but this is no pasted instruction.
   - Got: accepted, and 5,000 moves.
3. **An indented instruction in HTML mail is dropped, and the rest is applied.**
   - Input, as text/html. The class is the one that WebKit's editors give to a plain indent:

         <p>MOVE</p><blockquote class="webkit-indent-blockquote"
           style="margin: 0 0 0 40px; border: none">CUT</blockquote>

   - Right: rejected as unclear, as NOTES.md says of a blockquote that isn't marked as a quotation,
     and as it is without the class. By rule 4, an accepted letter leaves no instruction out.
   - Got: accepted, with the move and without the cut. So is a blockquote with `border-left:none`.
     A plain version prevents this, unless the HTML also hides a word.
4. **A stranger's instruction is applied as a councillor's, after an unusual "From " line.**
   - Input: Ann's MOVE, and then a message from eve@else.example that says CUT. Its first line is
     `From MAILER-DAEMON`, with no time, or `From eve@else.example Mon Jan  4 09:12:00 27`.
   - Right: Eve's message is set aside (rule 6), or the mailbox is refused. Bodies escape "From ",
     so that line begins a message.
   - Got: one amendment, from Ann, which makes both the move and the cut. Nothing is set aside.
     Few programs write such lines, and a sender can't cause one.
5. **Text that the clerk can't see is applied.**
   - Input, as text/html: `<p>MOVE</p>`, and then `<p style="font-size:0">CUT</p>`, or
     `<template><p>CUT</p></template>`, or `<p id=x>CUT</p>` under `<style>#x {display:none}</style>`.
   - Right: only the move. NOTES.md says that hidden HTML isn't read.
   - Got: accepted, with Roads cut to 797,000.00 as well.
6. **A condition is ignored if HTML source has a line break between two tags.**
   - Input, as text/html:

         <div>Move 5,000 from Parks (currently 120,000) to Library (currently 80,000)</div>
         <div>unless the grant arrives.</div>

   - Right: rejected as unclear, since it runs on. It is if the two divs are on one line of source,
     which looks just the same to a reader.
   - Got: accepted.
7. **Letters go in the file's order, and the wrong one wins, if their times name a zone.**
   - Input: MOVE under `From ann@town.example Tue Jan  5 09:12:00 GMT 2027`, and then Bo's
     `Cut 2,000 from Parks (currently 120,000) to reserves.` at `Mon Jan  4 09:12:00 GMT 2027`.
   - Right: Bo's is accepted and Ann's is superseded, as with `+0000` for `GMT`. NOTES.md takes the
     time from that line, with or without a zone.
   - Got: the other way about. The log does warn, but says that the mailbox doesn't give the times.
     The same goes for `UTC`, `EST`, and a time with no seconds.
8. **Some well-formed amendments are rejected.** Each should be accepted. The clerk does see these.
   - With Parks renamed `To be decided`, a pro rata move `from Roads (currently 800,000), To be
     decided (currently 120,000) to …` is said to have only one source.
   - With Parks renamed `Reserves, capital` or `Reserves to allocate`, a move to or from that line
     is unclear, though a cut from it is accepted.
   - MOVE, a blank line and `Give 16-year-olds somewhere to study!` is unclear. That sentence has no
     amount, so NOTES.md has it ignored.

### Known gaps, for the owner to decide
README.md or NOTES.md allows each of these. I tried them, and each could hurt with no warning.
- **What's opposed or only offered is carried out.** `I reject this:` or `I am withdrawing my
  amendment:` before MOVE moves the money. Two moves under `Options:`, or with a line `Or` between
  them, are both made. So is MOVE when `Only if the grant arrives.` follows it.
- **Money can move twice.** MOVE, restated as a cut and an addition, moves 10,000. A copy that has
  the same Message-ID and a list's footer is applied again, if its lines have changed back.
- **Part of a letter can be lost.** MOVE is accepted alone if the other instruction is `Take 3,000
  from Roads.`, is below the sender's own From, To, Date and Subject lines, or is in a text
  attachment, where some mail servers put whatever follows a picture. A cut with `Give it to the
  libraries.` goes to reserves.
- **Someone else's amendment can count as the sender's.** A reply of `No` moves the money if MOVE is
  below just a From and a Subject line, or below Welsh headings (`Oddi wrth:`, `Anfonwyd:`, `At:`,
  `Pwnc:`), with no > marks.
- **A ruling can fall on the wrong letter.** If an earlier letter from the same councillor turns up,
  that one is withdrawn, and the one that was meant is accepted.
- **A rewording can rescue a stale quote,** if the letter was unclear too, as `Please cut 2,000 from
  Parks (currently 120,000).` is after MOVE.
- **A damaged input can pass.** A mailbox that's cut between MOVE and CUT applies only MOVE. One that
  doesn't escape "From " lets Ann's letter hold an earlier one from Bo. And, though no page says so,
  a budget that's cut inside its last row can leave reserves at 25.00 for 25,000.00.
- **Pro rata shares depart from the ticket's rounding** where they wouldn't add up, as NOTES.md asks
  about. The log shows 33.34, 33.33 and 33.33, and doesn't say why.

## 2027-01-07, a second review, of 5b2dd3b
The code is as the review above found it, so its bugs stand, and aren't repeated here. I ran the
built program on about 270 more handwritten inputs: copies of a message, plain and HTML versions of
one letter, style sheets, badly nested tags, MIME layouts, invisible characters, the reasons that are
read out, line names wrapped at each word, and odd CSV files and output folders. 60,000 letters with
random damage caused no panic. A 20 MB letter, a thread 5,000 deep, and 3,000 amendments to 20,000
lines each took under two seconds. I found nothing wrong in the arithmetic or in saving the results.

MOVE and CUT are as above. A letter's "two versions" are the text/plain and text/html parts of one
multipart/alternative message.

### Bugs, worst first
1. **A condition is ignored if a blank line comes before it, in the middle of the sentence.**
   - Input, as plain text, laid out as motions often are:

         Move 5,000 from Parks (currently 120,000) to Library (currently 80,000),

         provided that the grant arrives.

   - Right: rejected as unclear, since it runs on, as it is without the blank line. NOTES.md ignores
     a condition only if it's a sentence of its own, or begins a line with a capital.
   - Got: accepted, and 5,000 moves. Unlike bug 6 above, this needs no HTML. The same happens with
     `I cannot agree that we should`, a blank line, and `move 5,000 from …`.
2. **Both of two options are carried out, if their headings are underlined.**
   - Input: two versions. The HTML is `<u>Option A:</u><br>MOVE<br><br><u>Option B:</u><br>CUT`, and
     the plain one marks the underlining as `_Option A:_` and `_Option B:_`.
   - Right: rejected as unclear, by README.md's rule on lead-ins, as the HTML alone is. What the
     councillor wrote ends in a colon and has the word "option".
   - Got: accepted, with the move and the cut. MOVE is also made after `/I oppose this:/`, in plain
     text's italics, and after `I oppose this:` with a zero-width space (U+200B) behind the colon.
3. **A footnote's number becomes a digit of the amount.**
   - Input, as text/html, with the 1 raised by a style:

         Cut 500<span style="position:relative;top:-4pt;font-size:7pt">1</span>
         from Roads (currently 800,000).

   - Right: rejected as unclear, as it is with `<sup>1</sup>`, or else a cut of 500.
   - Got: accepted, and 5,001.00 is cut. `Cut 300.<sup>1</sup> from …` cuts 300.10, and
     `Cut <sup>1</sup>300 from …` cuts 1,300.00.
4. **A letter that differs from another is dropped as its copy, if neither could be read.**
   - Input: two memos from Ann, each headed `From: Ann Lee`, `To: Clerk` and `Date: 4 January`. One
     says MOVE and the other CUT. They have the same Message-ID, or have none and the same time.
   - Right: two amendments, each read out as rejected. By NOTES.md, copies have the same text, and
     the same Message-ID with other words is a new amendment.
   - Got: one. The second is logged as a copy, and isn't read out. It has no number, so the clerk
     can't reword it. The same goes for two different letters with damaged quoted-printable.
5. **A withdrawn amendment is carried out, if a copy of it was wrapped differently.**
   - Input: MOVE twice with one Message-ID, the second time with a line break before `to Library`,
     and the ruling `1,Ann Lee,withdrawn,`.
   - Right: one amendment, withdrawn, as it is when the wrapping is the same. A ruling covers a
     letter's copies, and NOTES.md makes a new amendment only of "other words".
   - Got: the copy is amendment 2, and moves 5,000. The log does mark it as affected. With no ruling,
     it's read out as superseded by its original, or applied again if the lines have changed back.
     A comment after the copy's Message-ID, `<1@t> (added by postmaster)`, also makes it a new one.
6. **An instruction in a marked quotation is applied as the sender's own.**
   - Input, as multipart/mixed: the HTML `<div>No.</div><blockquote type=cite><div>Dear Clerk,</div>`,
     an inline picture, and the HTML `<div>MOVE</div></blockquote>`. Or, as one badly nested part:

         <font face=Arial>No.<blockquote type=cite>Dear Clerk,</font><div>MOVE</div></blockquote>

   - Right: rejected for having no instruction, as the first is in one part with no picture. NOTES.md
     says that what a reply quotes isn't read.
   - Got: accepted, so a reply of "No." moves 5,000. Such HTML is uncommon.
7. **Struck-out text is applied, and text that isn't struck out is dropped.**
   - Input, as text/html: `<p>MOVE</p>`, and then any one of these:

         <p><s>An earlier idea:</p><p>CUT</s></p>
         <p class=gone>CUT</p><style>.gone{text-decoration:line-through}</style>
         <style>em{text-decoration:line-through}</style><p><em>CUT</em></p>
         <style>.a{display:none}</style><p class=a>CUT</p>

   - Right: only the move. NOTES.md says that struck-out or hidden HTML isn't read.
   - Got: the move and the cut. The last shows that bug 5 above holds of a rule by class too. The
     other way about, `<p style="text-decoration:line-through">old<div>CUT</div>` after MOVE loses
     the cut, though the div ends the struck-out paragraph. Such HTML is uncommon.
8. **A false reason is read out for an easy slip.**
   - Input: `Move 5,000 from Parks to Library (currently 80,000).`
   - Right: rejected because Parks has no quote.
   - Got: `An instruction lacks the word "to" before a line's name.` It has that word, so the
     councillor can't tell what to mend. The same is said of `from the reserves to Library (currently
     80,000)`, and of a pro rata move whose last source has no quote, or is `the reserves`.
9. **Well-formed letters are rejected for their formatting.** The clerk does see these.
   - Two versions of MOVE, with Parks in bold, which the plain one writes as `*Parks*`: the budget is
     said to have no such line. A bold amount fails too. The HTML alone is accepted.
   - Two versions of a lettered list, whose plain one is `a. MOVE` and `b. CUT`: it's said to quote
     120,000 outside any instruction. The HTML alone is accepted, and so is a numbered list.
   - MOVE with a zero-width space before or after it is unclear, for a reason that nobody can see.
   - `<h2>A cheaper option</h2><p>I propose:</p><p>MOVE</p>` is unclear for the word "option", which
     is in the heading, and not in the sentence that leads in.
10. **The log garbles a long subject.** One that's folded with a tab, as `a long`, a line break, a tab
    and `subject`, should be logged as `a long subject`. It has U+FFFD between the words.

### Known gaps, for the owner to decide
README.md or NOTES.md allows each of these, or says nothing. Each could hurt with no warning.
- **The plain version is applied, though the clerk sees the HTML.** If one moves 50,000 and the other
  5,000, then 50,000 moves. That can be an accident: `Cut 500<sup>1</sup>`, flattened to `Cut 5001` in
  the plain version, cuts 5,001.00.
- **More replies count as the sender's own amendment.** An objection moves the money if MOVE is below
  `>>> Bo Diaz <bo@town.example> 1/4/2027 9:12 AM >>>`, which is GroupWise's style, or below
  `Bo Diaz wrote on 04/01/2027 09:12:`, with no > marks. So does `I oppose this:-`, or
  `I oppose this:` as the subject.
- **More orders are lost.** MOVE is accepted alone before `Cut Roads by 3,000.` or `Cut a further
  3,000 from Roads.`, and before CUT below `-- Original message had a typo, so also:`.
- **Joining two exports can lose a letter.** If the first lacks its last line break, the second's
  first letter vanishes. It isn't numbered or set aside.
- **A message that the clerk deleted is applied,** until the mail program compacts the file.
- **A placeholder time goes first.** A letter dated `Thu Jan  1 00:00:00 1970`, as some programs write
  for an unknown time, supersedes those that really came before it.
- **A spending line called `Reserves` is passed over.** A move `to Reserves.`, with no quote, pays into
  the council's reserves, and leaves that line as it was.
- **Rows for reserves lose their names.** `Contingency,to reserves,5000` and `Rainy day fund,reserves,…`
  come out as `Transfer to reserves` and `Reserves` in the amended budget.
