# Notes

## Open questions
None.

## Rules that always hold
1. An order's refunds and the money that the shop keeps add up to exactly what was paid.
2. Once everything due is recorded, the same goods with the same final grades give the same total, however they were split, whichever was paid first, and whether a fault was found at once or on appeal. The only exception is the limit on saved data, which README.md gives.
3. No item is refunded twice, and an item is in only one return at a time.
4. Nobody hears an appeal against their own grades, or ends one by canceling the return, not even a manager.
5. A customer never gets back more than they paid, and never ends up paying more than they did at first.
6. A deduction is never more than the item's price, and an appeal never raises one or takes Faulty away.
7. A grade, an appeal, a decision and a payment each carry the name of whoever made them, and are never rewritten.
8. An order's prices and promotion don't change while any of its items is in a return or has been refunded.
9. An order's items, and what was paid, match the lines that were typed.
10. An item is refunded with the grade that stands. If an appeal then lowers a deduction or makes another item Faulty, a top-up stays due until it's recorded, even at $0.
11. A paid return has one payment, and a second only as that top-up. An unpaid or canceled return has none, and a canceled one holds no items.
12. Once an appealed return is canceled, whoever gave the appealed grades can't grade any return of that order, or decide an appeal on one. That holds whether the appeal was waiting, won or lost, for managers too, for returns that are already open, and after the order is corrected. A bar stays with its own order, and doesn't follow a receipt to another.
13. An invitation works only while whoever sent it last is a manager who can sign in. Disabling them, or giving them another role, withdraws it at that moment, and restoring them doesn't bring it back. README.md gives the two limits.
14. No new order, or changed number, has the same letters and digits as another order's number.
15. A return of only Faulty goods never breaks up a promotion, and never leaves the customer owing money.
16. Grading an item Faulty never gives the customer a smaller total than another grade would, and no appeal lowers their total. README.md gives the limit for a decision from before faults counted.
17. Paying everything that's due on an order records every payment in its list, or none, and they come to exactly the total that the agent confirmed.
18. A second click, a lost reply or another agent at the same moment never gets a payment recorded twice.
19. The total that a list's warning gives is exactly what's then due on the order, if the returns that it names are canceled.
20. A printed return shows only what has been saved, and never the note for the inspector.
21. Whenever an estimate is shown, its lines add up to its refund, and it counts no item that another return has.

| Who | Sees | Does |
|-|-|-|
| Agent | Orders, customers, returns and the ledger | Enters and corrects orders, opens and cancels returns, enters appeals, records payments |
| Inspector | Returns, but not who the customer is | Grades goods, decides appeals |
| Manager | Everything | Both jobs, and invites people, gives roles and disables accounts |
| Anyone else | The sign-in form | Nothing. Accounts are by invitation |

## Other rules
- Order numbers are compared without their punctuation, symbols (even № and ™), spaces, capitals, width or invisible characters. Leading zeros and a letter's accents count. A number is shown as it was typed, and so is the existing one when a repeat is refused.
- A new or changed order number needs a letter or a digit.
- Saved orders whose numbers match, or have no letter or digit, stay as separate orders. They can be returned against, and corrected if the number stays exactly as it is, or changes to one that's free.
- An order has at most one promotion, which can't take off more than its threshold. An order of exactly the threshold doesn't earn it, so for "$100 or more", enter 99.99.
- Goods refunded as Faulty still count toward the threshold, at full price, in that refund and every later one. The promotion holds if those and the kept goods together are above it. Only the grade decides this, and never the customer's reason.
- The promotion never takes the kept goods' price below $0. Deductions are added after that.
- An order's refunds never total less than $0, and the shop absorbs the rest of a lost promotion until more goods come back. After an earlier refund, a return can leave the customer owing part of that. It stays "To pay" until an agent records the repayment or cancels it.
- There's no deadline for a return or an appeal, and no tax or shipping. Prices are in dollars, and are what the customer was charged.
- A manager is trusted while in post, even to enter, grade and pay a return alone.
- An order has up to 200 items, each of up to $1,000,000.
- An order can't be dated in the future. The server doesn't know the shop's time zone, so it takes any date that has begun somewhere.
- No part of an order can be corrected while it has returns, unless they were all canceled. Nothing is ever deleted.
- A correction replaces the order, and carries the name of whoever made it. The order's canceled returns then show the new number and customer.
- One inspector grades all of a return's items at once. A mistaken grade is put right by an appeal, or by canceling the return and opening another.
- Only the button saves a grading or a decision, by mouse or keyboard. Enter in a deduction or an item's note does nothing.
- Only a worn or damaged item can have a deduction, and it needs a reason. A deduction that's chosen as a percentage is rounded down.
- Coming back to Worn or Damaged from As new or Faulty brings back the deduction and note that the item last had there. After a reload, or a visit to another screen, those are the appealed ones, or none in a first grading. With none to bring back, a Faulty note stays in its field. An item that's saved As new or Faulty has no deduction, and doesn't take on the earlier note.
- Every new Faulty grade needs a note that says what's wrong, even in a decision that only keeps an item Faulty.
- A graded return can be appealed once, before or after it's paid, unless all of its items are Faulty. The decision needs a reason. The history calls the appeal allowed if it lowered a deduction or made an item Faulty, and names that item.
- A refund can be paid while its appeal waits. A top-up reprices the order as it then stands, so it includes any promotion won back, and leaves out whatever the shop had absorbed. The decision's grades count only once it's recorded.
- A refund is fixed when it's paid. Until then, its own page counts the goods in the order's other unpaid returns as kept.
- When two or more payments are due on an order, its page lists them, oldest return first, with their total. That's everything an agent could record now, even at $0. Top-ups, repayments and returns under appeal are marked, and a repayment counts against the total.
- Each line of that list is priced as if those above it had been paid, so a promotion is only lost once. A line can therefore differ from the figure on its return's page, which is for paying that return next.
- The list's total is compared with the total if all of its unpaid returns were canceled, and if each one alone were. Top-ups stay in. If the best of those is as much or more, a warning names its returns, gives that total and advises keeping their goods. A tie goes to all of them, and then to the oldest.
- If an appeal or an ungraded return is waiting on the order, that warning says that canceling could still cost the customer money, in place of the advice. It isn't printed, and doesn't stop the list from being recorded.
- One button records the whole list, after one confirmation that's worded as for a single payment of the total. Each return gets its own payment, with the agent's name, and a waiting appeal goes on waiting.
- If the list has changed since the agent saw it, nothing is recorded, and they're told to check the new figures. A changed mark or repricing counts, even if the total is the same.
- A listed return's page says that more is due on the order, and it can still be paid by itself. It links to the order for agents and managers, since an inspector can't open one. That note isn't printed.
- While a ticked item is in another return, paid or not, a new return shows no estimate or repricing. It names the item and that return, and asks for it to be unticked. Opening it is refused until then.
- Before grading, the expected refund assumes As new. Where all Faulty would bring more, that figure is given too.
- An itemized refund or top-up marks each Faulty item, with its note. A promotion won back has a line of its own, in full. So does any part that the kept goods have become too cheap to use, which isn't called lost. The ledger puts both under Promotion.
- The repricing, its bar and the order's page show the faulty goods that count, apart from the kept goods. A return shows its top-up's repricing if that counts more faulty goods, and otherwise its refund's.
- If the promotion applies neither before a return nor after it, the repricing says that an earlier return lost it, or else that the order never earned it.
- Whoever prints a return, at any stage, gets an agent's copy, with its goods, repricing, refunds and history, and no form or open question. An inspector's doesn't name the customer. A note for the inspector that's still being typed isn't printed with its order either.
- A return can be canceled until it's paid. That ends any appeal, and its items can be returned again. It's refused if the stage or the refund has changed since the agent saw it.
- A barred inspector's earlier grades and decisions stand. A return that they can't take tells them why, and the desk marks it "For another inspector". If everyone is barred, it waits until someone else is made an inspector.
- An order's other returns link to each one that was appealed and then canceled. The next inspector's deduction isn't capped by it, since the goods may have been used meanwhile.
- If a refund is $0 or less, its return's page advises keeping the goods, unless an appeal or another return is waiting on the order.
- A half-finished order, correction, grading or appeal stays on the device until it's saved or discarded, or its author signs out. A new return's ticks don't outlast a reload.
- An address whose invitation is withdrawn leaves People, and is sent no forgotten-password link. Any manager can invite it afresh.
- A list's search, filter and sort can come to 2,000 bytes.
