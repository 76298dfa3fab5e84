# Notes

## Open questions
- **Does an order of exactly the threshold earn the promotion?** The brief says "above", so it doesn't. For "$100 or more", enter 99.99.
- **What if a return costs the customer more than it brings?** Sending back a $5 item can lose a $20 promotion. The shop never keeps more than was paid, so as a first return that refunds $0, and the shop absorbs the other $15 until more goods come back. After an earlier refund, the totals can only agree if the customer pays part of that back. The agent then records the repayment, or cancels the return and hands the goods back.
- **Is there a deadline for a return or an appeal?** The brief gives none, so there's none.
- **Are there tax, shipping or other currencies?** The brief names none. Prices are in dollars, and are what the customer was charged.
- **Who is in charge?** The brief names nobody, so we added a manager, who can also stand in for an agent or an inspector.

## Rules that always hold
1. An order's refunds and the money that the shop keeps add up to exactly what was paid.
2. Returning items separately gives the same total as returning them together, in any order.
3. No item is refunded twice, and an item is in only one return at a time.
4. Nobody hears an appeal against their own grades, or ends one by canceling the return, not even a manager.
5. A customer never gets back more than they paid, and never ends up paying more than they did at first.
6. A deduction is never more than the item's price, and an appeal never raises one.
7. A grade, an appeal, a decision and a payment each carry the name of whoever made them, and are never rewritten.
8. An order's prices and promotion don't change while any of its items is in a return or has been refunded.
9. An order's items, and what was paid, match the lines that were typed.
10. An item is refunded with the deduction that stands. If an appeal lowers that afterward, a top-up stays due until it's paid.
11. A paid return has one payment, and a second only as that top-up. An unpaid or canceled return has none, and a canceled one holds no items.

| Who | Sees | Does |
|-|-|-|
| Agent | Orders, customers, returns and the ledger | Enters and corrects orders, opens and cancels returns, enters appeals, records payments |
| Inspector | Returns, but not who the customer is | Grades goods, decides appeals |
| Manager | Everything | Both jobs, and invites people, gives roles and disables accounts |
| Anyone else | The sign-in form | Nothing. Accounts are by invitation |

## Other rules
- An order number can be entered once, whatever its capitals or the spaces round it.
- An order has at most one promotion, which can't take off more than its threshold.
- An order has up to 200 items, each of up to $1,000,000.
- An order can't be dated in the future. The server doesn't know the shop's time zone, so it takes any date that has begun somewhere.
- No part of an order can be corrected while it has returns, unless they were all canceled. Nothing is ever deleted.
- One inspector grades all of a return's items at once. A mistaken grade is put right by an appeal, or by canceling the return and opening another.
- Only a worn or damaged item can have a deduction, and it needs a reason. A deduction that's chosen as a percentage is rounded down.
- A return can be appealed once, before or after it's paid, if it has a deduction. The decision needs a reason.
- A refund can be paid while its appeal waits. If the appeal lowers a deduction, a top-up is then due. It leaves out whatever the shop had absorbed, so it can be $0.
- A refund is fixed when it's paid. Until then, goods in the order's other unpaid returns count as kept.
- A return can be canceled until it's paid. That ends any appeal, and its items can be returned again.
