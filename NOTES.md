# Notes

## Open questions
None.

## Rules that always hold

### Money
1. An order's refunds and the money that the shop keeps add up to exactly what was paid. A customer never gets back more than that, and never ends up paying more.
2. Once everything due is recorded, the same goods with the same final grades give the same total, however they were split, whichever was paid first, and whether a fault was found at once or on appeal. The only exception is README.md's limit on saved data.
3. A deduction is never more than the item's price. An appeal never raises one or takes Faulty away, and neither an appeal nor a Faulty grade ever lowers the customer's total. The same limit on saved data applies.
4. A return of only Faulty goods never breaks up a promotion, and never leaves the customer owing money.
5. A paid return has one payment, with the grades that stood, and an unpaid or canceled one has none. If an appeal then lowers a deduction or makes another item Faulty, a top-up stays due until it's recorded, even at $0. That's the only second payment.
6. No payment is recorded twice, whether by a second click, a lost reply or another agent at the same moment. An order's list is recorded whole or not at all, and comes to exactly the total that the agent confirmed.

### Orders and returns
7. An order's items, and what was paid, match the lines that were typed. Its prices and promotion don't change while any item is in a return or has been refunded.
8. No new order, or changed number, has the same letters and digits as another order's number.
9. No item is refunded twice. An item is in only one return at a time, and a canceled return holds none.

### People
10. A grade, an appeal, a decision and a payment each carry the name of whoever made them, and are never rewritten.
11. Nobody hears an appeal against their own grades, or ends one by canceling the return, not even a manager.
12. Once an appealed return is canceled, whoever gave the appealed grades is barred from grading any return of that order, or deciding an appeal on one. That holds whether the appeal was waiting, won or lost, for managers too, for returns that are already open, and after the order is corrected.
13. An invitation works only while whoever sent it last is a manager who can sign in. Disabling them, or giving them another role, withdraws it at that moment, and restoring them doesn't bring it back. README.md gives the two limits.

### What's shown
14. The total that a list's warning gives is exactly what's then due on the order, if the returns that it names are canceled.
15. Whenever an estimate is shown, its lines add up to its refund, and it counts no item that another return has.
16. A printed return shows only what has been saved, and never the note for the inspector.

### Who may do what
| Who | Sees | Does |
|-|-|-|
| Agent | Orders, customers, returns and the ledger | Enters and corrects orders, opens and cancels returns, enters appeals, records payments |
| Inspector | Returns, but not who the customer is | Grades goods, decides appeals |
| Manager | Everything | Both jobs, and invites people, gives roles and disables accounts |
| Anyone else | The sign-in form | Nothing. Accounts are by invitation |

## Other rules

### Orders
- An order has up to 200 items, each of up to $1,000,000. Prices are in dollars, and are what the customer was charged, with no tax or shipping.
- An order has at most one promotion, which can't take off more than its threshold. An order of exactly the threshold doesn't earn it, so for "$100 or more", enter 99.99.
- An order can't be dated in the future. The server doesn't know the shop's time zone, so it takes any date that has begun somewhere.
- A new or changed order number needs a letter or a digit. Their width doesn't matter, but leading zeros and accents do, and symbols such as № and ™ aren't letters. A number is shown as it was typed, and so is the existing one when a repeat is refused.
- An earlier release's order whose number would be refused today can be returned against, and corrected if the number stays exactly as it is, or changes to one that's free.
- No part of an order can be corrected while it has returns, unless they were all canceled. A correction replaces the order and carries its maker's name, and the canceled returns then show the new number and customer. Nothing is ever deleted.

### Returns and grades
- While a ticked item is in another return, paid or not, a new return shows no estimate or repricing, and can't be opened. It names the item and that return, and asks for it to be unticked.
- Before grading, the expected refund assumes As new. Where all Faulty would bring more, that figure is given too.
- One inspector grades all of a return's items at once, and only the button saves a grading or a decision. Enter in a deduction or an item's note does nothing.
- Only a worn or damaged item can have a deduction, and it needs a reason. One that's chosen as a percentage is rounded down. Every new Faulty grade needs a note, even in a decision that only keeps an item Faulty.
- Coming back to Worn or Damaged from As new or Faulty brings back the deduction and note that the item last had there. After a reload, or a visit to another screen, those are the appealed ones, or none in a first grading. With none to bring back, a Faulty note stays in its field. An item that's saved As new or Faulty doesn't take on the earlier note.
- A return can be canceled until it's paid. That ends any appeal, and its items can be returned again. It's refused if the stage or the refund has changed since the agent saw it.

### Appeals
- A graded return can be appealed once, before or after it's paid, unless all of its items are Faulty. There's no deadline for that, or for a return.
- The decision needs a reason. The history calls the appeal allowed if it lowered a deduction or made an item Faulty, and names that item.
- A refund can be paid while its appeal waits. A top-up reprices the order as it then stands, so it includes any promotion won back, and leaves out whatever the shop had absorbed. The decision's grades count only once it's recorded.
- A barred inspector's earlier grades and decisions stand. A return that they can't take tells them why, and the desk marks it "For another inspector". If everyone is barred, it waits until someone else is made an inspector.
- An order's other returns link to each one that was appealed and then canceled. The next inspector's deduction isn't capped by it, since the goods may have been used meanwhile.

### Refunds
- Faulty goods count toward the threshold at full price, in their own refund and every later one. Only the grade decides this, and never the customer's reason.
- The promotion never takes the kept goods' price below $0. Deductions are added after that.
- The shop absorbs whatever would take an order's refunds below $0, until more goods come back. After an earlier refund, a return can leave the customer owing. It stays "To pay" until an agent records the repayment or cancels it.
- A refund is fixed when it's paid. Until then, its own page counts the goods in the order's other unpaid returns as kept.
- If a refund is $0 or less, its return's page advises keeping the goods, unless an appeal or another return is waiting on the order.
- An itemized refund or top-up marks each Faulty item, with its note. A promotion won back has a line of its own, in full. So does any part that the kept goods have become too cheap to use, which isn't called lost. The ledger puts both under Promotion.
- The repricing, its bar and the order's page show the faulty goods that count, apart from the kept goods. A return shows its top-up's repricing if that counts more faulty goods, and otherwise its refund's.
- If the promotion applies neither before a return nor after it, the repricing says that an earlier return lost it, or else that the order never earned it.

### The list of what's due on an order
- The list has every payment that an agent could record now, even at $0, oldest return first. Top-ups, repayments and returns under appeal are marked, and a repayment counts against the total.
- Each line is priced as if those above it had been paid, so it can differ from the figure on its return's page, which is for paying that return next.
- The list's one confirmation is worded as for a single payment of the total. Each return then gets its own payment, and no appeal is ended.
- If the list has changed since the agent saw it, even by a mark or a repricing, nothing is recorded, and they're told to check the new figures.
- A warning names the returns whose canceling would leave the most due, gives that total and advises keeping their goods. Top-ups stay in. A tie goes to all of the unpaid returns, and then to the oldest.
- If an appeal or an ungraded return is waiting on the order, the warning says that canceling could still cost the customer money, in place of the advice. It isn't printed, and doesn't stop the list from being recorded.
- A listed return can be paid by itself. Its page says that more is due on the order, with a link for agents and managers. That note isn't printed.

### Everywhere
- Whoever prints a return, at any stage, gets an agent's copy, with its goods, repricing, refunds and history, and no form or open question. An inspector's doesn't name the customer. A note for the inspector that's still being typed isn't printed with its order either.
- A half-finished order, correction, grading or appeal stays on the device until it's saved or discarded, or its author signs out. A new return's ticks don't outlast a reload.
- An address whose invitation is withdrawn leaves People, and is sent no forgotten-password link. Any manager can invite it afresh.
- A list's search, filter and sort can come to 2,000 bytes.
