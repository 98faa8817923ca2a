#!/bin/sh
# Runs the built program on the README's example.
set -e
example=$(dirname "$0")/../example

"$PROGRAM" --budget "$example/adopted.csv" --councillors "$example/councillors.csv" \
  --mailbox "$example/week.mbox" --out results > printed
cat results/rejections.txt >> printed

diff - printed <<'END'
2 accepted, 2 rejected, 1 set aside unread. Revenue and spending are each 1,012,500.50, and reserves hold 12,499.50.
Amendment 2, from Bo Diaz, is rejected as superseded. It quotes 120,000.00 for Parks, but amendment 1, from Ann Lee, changed that line to 115,000.00.

Amendment 4, from Ann Lee, is rejected as unbalanced. It would leave revenue at 1,002,500.50 and spending at 1,012,500.50.
END

"$PROGRAM" --budget "$example/adopted.csv" --councillors "$example/councillors.csv" \
  --mailbox "$example/week.mbox" --rulings "$example/rulings.csv" --out results > printed
cat results/rejections.txt >> printed

diff - printed <<'END'
3 accepted, 0 rejected, 1 set aside unread. Revenue and spending are each 1,002,500.50, and reserves hold 14,499.50.
Rulings: 1 withdrawn, 0 out of order, 1 reworded, 0 correspondence. Also affected: 2.
No amendment was rejected.

Amendment 1, from Ann Lee, is withdrawn.

Amendment 2, from Bo Diaz, is accepted. It would have been rejected without the rulings.
END
