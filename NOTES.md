# Notes

## Open questions
- **Should a bar follow a receipt to another order?** It stays with its order, even through a new number. So if an agent renumbers that order and enters the receipt afresh, the barred inspector can grade the new one. They can also grade a saved order whose number only now matches. We could refuse any number that an order has ever had, and share bars between orders that match.

## Rules that always hold
1. An order's refunds and the money that the shop keeps add up to exactly what was paid.
2. Returning items separately gives the same total as returning them together, in any order.
3. No item is refunded twice, and an item is in only one return at a time.
4. Nobody hears an appeal against their own grades, or ends one by canceling the return, not even a manager.
5. A customer never gets back more than they paid, and never ends up paying more than they did at first.
6. A deduction is never more than the item's price, and an appeal never raises one.
7. A grade, an appeal, a decision and a payment each carry the name of whoever made them, and are never rewritten.
8. An order's prices and promotion don't change while any of its items is in a return or has been refunded.
9. An order's items, and what was paid, match the lines that were typed.
10. An item is refunded with the deduction that stands. If an appeal lowers that afterward, a top-up stays due until it's paid.
11. A paid return has one payment, and a second only as that top-up. An unpaid or canceled return has none, and a canceled one holds no items.
12. Once an appealed return is canceled, whoever gave the appealed grades can't grade any return of that order, or decide an appeal on one. That holds whether the appeal was waiting, won or lost, for managers too, for returns that are already open, and after the order is corrected.
13. An invitation works only while whoever sent it last is a manager who can sign in. Disabling them, or giving them another role, withdraws it at that moment, and restoring them doesn't bring it back. README.md gives the two limits.
14. No new order, or changed number, has the same letters and digits as another order's number.

| Who | Sees | Does |
|-|-|-|
| Agent | Orders, customers, returns and the ledger | Enters and corrects orders, opens and cancels returns, enters appeals, records payments |
| Inspector | Returns, but not who the customer is | Grades goods, decides appeals |
| Manager | Everything | Both jobs, and invites people, gives roles and disables accounts |
| Anyone else | The sign-in form | Nothing. Accounts are by invitation |

## Other rules
- Order numbers are compared without their punctuation, symbols (even № and ™), spaces, capitals, width or invisible characters. Leading zeros and a letter's accents count. A number is shown as it was typed, and so is the existing one when a repeat is refused.
- A new or changed order number needs a letter or a digit.
- Saved orders whose numbers match, or have no letter or digit, stay as separate orders. They can be returned against, and corrected if the number stays exactly as it is, or changes to one that's free.
- An order has at most one promotion, which can't take off more than its threshold. An order of exactly the threshold doesn't earn it, so for "$100 or more", enter 99.99.
- Faulty goods are repriced like any others, so they can break up a promotion.
- An order's refunds never total less than $0, and the shop absorbs the rest of a lost promotion until more goods come back. After an earlier refund, a return can leave the customer owing part of that. It stays "To pay" until an agent records the repayment or cancels it.
- There's no deadline for a return or an appeal, and no tax or shipping. Prices are in dollars, and are what the customer was charged.
- A manager is trusted while in post, even to enter, grade and pay a return alone.
- An order has up to 200 items, each of up to $1,000,000.
- An order can't be dated in the future. The server doesn't know the shop's time zone, so it takes any date that has begun somewhere.
- No part of an order can be corrected while it has returns, unless they were all canceled. Nothing is ever deleted.
- A correction replaces the order, and carries the name of whoever made it. The order's canceled returns then show the new number and customer.
- One inspector grades all of a return's items at once. A mistaken grade is put right by an appeal, or by canceling the return and opening another.
- Only a worn or damaged item can have a deduction, and it needs a reason. A deduction that's chosen as a percentage is rounded down.
- A return can be appealed once, before or after it's paid, if it has a deduction. The decision needs a reason.
- A refund can be paid while its appeal waits. If the appeal lowers a deduction, a top-up is then due. It leaves out whatever the shop had absorbed, so it can be $0.
- A refund is fixed when it's paid. Until then, goods in the order's other unpaid returns count as kept.
- A return can be canceled until it's paid. That ends any appeal, and its items can be returned again. It's refused if the stage or the refund has changed since the agent saw it.
- A barred inspector's earlier grades and decisions stand. A return that they can't take tells them why, and the desk marks it "For another inspector". If everyone is barred, it waits until someone else is made an inspector.
- An order's other returns link to each one that was appealed and then canceled. The next inspector's deduction isn't capped by it, since the goods may have been used meanwhile.
, the screen advises keeping the goods, unless an appeal or another return is waiting on the order.
- A half-finished order, correction, grading or appeal stays on the device until it's saved or discarded, or its author signs out. A new return's ticks don't outlast a reload.
- An address whose invitation is withdrawn leaves People, and is sent no forgotten-password link. Any manager can invite it afresh.
- A list's search, filter and sort can come to 2,000 bytes.
