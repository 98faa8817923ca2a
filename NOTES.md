# Notes

## Open questions
- **Where does the saving from a cut go?** The spec lists "cut a line" as an amendment, but a cut
  alone unbalances the budget. Here an amendment that only cuts spending, and doesn't mention
  reserves, sends its saving to reserves. Any other amendment has to balance as it's written.
- **What if a quoted figure is wrong, but no amendment changed the line?** It's still rejected as
  superseded, and the reason says that the line holds its adopted figure.
- **Is a sender who they say they are?** The From address is taken on trust. The council's mail
  server has to keep forged mail out of the mailbox.

## Rules that must always hold
1. After every accepted amendment, total revenue equals total spending, to the cent.
2. No line goes below zero, and the council never draws more than its reserves hold.
3. An amendment that quotes a figure other than the line's current one is rejected as superseded,
   and the rejection names the amendment that changed the line.
4. A rejected amendment changes nothing. An accepted one changes just what it says.
5. Amendments are applied in order of receipt.
6. Mail from anyone who isn't on the councillor list is set aside unread, and changes nothing.
7. Applying the same mailbox twice gives the same budget.
