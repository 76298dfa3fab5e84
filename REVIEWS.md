# Reviews

## 2027-01-08, of commit 853e76a

**No bug found.**

### What I tried
- **Money.** I ran 600 random orders through the built server, with grades, appeals, cancellations, single payments and lists, and checked each step against a model of my own. They had free items, totals at the threshold and deductions of the whole price. Every total, line and mark agreed, and so did the ledger and its CSV.
- **Two at once.** Each of 358 lists was sent twice by one agent, by a second agent and by an inspector, all at once. Each was recorded just once. I also tried two agents correcting one order, and two managers demoting each other.
- **Stale screens.** I changed a refund, a list or a return while it was being confirmed, with late and lost replies, an outage, a hidden tab, a second tab and a restart. Nothing was recorded but what had been confirmed.
- **Strangers and roles.** I tried calls with no session, an inspector searching for a customer, a demotion with an order on the screen, an inspector signing in over an agent's draft, and expired or disabled invitations.
- **Odd input.** I tried prices such as 12,50 and 12.505, odd years, order numbers that look like formulas or have control characters, and page numbers out of range.
- **Size.** In Chromium I graded and corrected orders of 200 items, and paid a list of 200. With 20,000 orders, each list answered within 0.1 s.
- **Saved data.** Nothing was lost when the server was killed. It refuses to start on a journal that's cut short, and says why. A list with an earlier release's top-up was paid correctly.

### For the owner to decide
I saw each of these, and none breaks a stated rule. Each order is Boots $80, Scarf $30 and two Socks at $12.50, with $20 off above $100.

1. **The list can charge a customer for sending goods back, with no warning.** The scarf is refunded at $30. One Socks is then graded Damaged with $12.50 off, and the other As new. If they're in one return, its page says "The customer would do better to keep these goods". If they're in two, the order's list just offers "Record a repayment of $7.50", which can't be undone. Should the list warn too?
2. **One receipt can be refunded twice under another spelling.** B-100, Order B-100 and B-0100 were all accepted, and each refunded the boots at $60. Searching Orders for #B-100 finds nothing, though entering it is refused as a repeat. Should search match numbers as entry does, and should a near match bring a warning?
3. **A real order can be refused.** Once 1-23 is entered, 12-3 is "already entered", so the agent has to make up a number for it. Do the shop's numbers ever differ only by where a dash is?
4. **An agent can undo a bar.** An inspector took $10 off the boots, and the return was appealed and canceled. The agent renumbered A-100 to "A-100 old" and entered A-100 afresh. The same inspector then took $40 off, and $20 was paid. Should an order with a bar keep its number?
5. **A manager can hear their own appeal from a second account.** One graded a return, invited another address of their own as an inspector, and turned the appeal down from there.
6. **An inspector can read a customer's name** if an agent types it into an appeal. README.md warns of that, but the form doesn't.
7. **Faulty goods that were paid for before faults counted stay short.** In test/earlier_faults.zip, R-1001's Faulty boots brought $60 where today they'd bring $80, and it can't be appealed. The last ticket settled that old decisions stand. Does that go for old payments too?

## 2027-01-08, a second look, of commit 8f2f5be

**One small bug, in an estimate on the screen.** I found no way to record a wrong amount.

Each order below is Boots $80, Scarf $30 and two Socks at $12.50, with $20 off above $100.

### Bug: a new return's estimate is wrong once a ticked item has been refunded
- **Input.** Ann opens the order, ticks Boots and Scarf, and leaves the page open. Bo opens a return for the boots, an inspector grades them Faulty, and Bo records the $80. Ann's page follows that, and marks the boots as refunded. They stay ticked.
- **The right answer** is $30, for the scarf alone, or else no figure until she unticks the boots. No item is refunded twice, and NOTES.md says that goods refunded as Faulty count toward the threshold in every later refund. So the promotion holds.
- **What it did.** In Chromium, "New return" showed Boots $80, Scarf $30, Promotion lost −$20, and a refund of **$10**. The promotion isn't lost, and those lines don't add up. With the boots paid as Damaged with $10 off, it showed Boots $80, Scarf $30, and a refund of **$40**. With them As new, it showed the same two lines and $30.
- **The harm** is a wrong quote to the customer. Opening that return is refused, and unticking the boots gives $30.

### What I tried
I left the arithmetic and the races on the server, which the review above covers.
- **Forms, in Chromium.** I changed a grade after typing a bad deduction, raised one on appeal, and had a return graded or paid under a half-finished form. I reloaded drafts of grades, decisions and corrections, and typed two orders in two tabs. Random clicking as a manager brought no error.
- **A refund that changes behind its confirmation,** while the agent signs in again, has an appeal or a cancellation still unanswered, or waits 15 minutes. It was refused each time.
- **Other places.** I typed prices in English, German, French and Arabic browsers, and entered orders in time zones from UTC−11 to UTC+14. None was misread. I searched for names with accents and apostrophes, and looked at printed returns and a phone's width. There, only very long words or totals made a page scroll sideways.
- **Accounts.** I tried inviting an existing address, replaced links, a reset link across a disabling, a second session after a change of password, and restarts with another ADMIN_EMAIL. A session that expires under an open tab leads to the sign-in form, with no loop of requests.
- **Leaks.** Calls from another site are refused. A customer's name wasn't in the log, or in the HTML that's drawn for an inspector or a visitor, and markup in it was escaped.
- **Size.** An order of 200 items, with its names and notes at their limits in emoji, was appealed and topped up. A ledger of 33,000 payments downloaded whole, and the server restarted on it in a second.
- **Saved data.** A second server on the same folder won't start, and nor will one with DATA_THERE=1 and no data. I put back a stopped server's older folder, but didn't try out/backup.

### For the owner to decide
I saw each of these, and none breaks a stated rule.

1. **Enter saves all of a return's grades for good.** With three items to grade, the inspector typed the first one's note and pressed Enter. The other two were saved As new, with no question. Only an appeal or canceling the return can then change them, and an appeal can't add a deduction. Should saving ask first, or each item need a choice?
2. **The customer's copy prints the "Note for the inspector".** "Serial returner, check hard. Suspect fraud." came out under History, and the form doesn't say that it will. A manager who could hear a waiting appeal also prints the decision form, with a top-up for grades that they haven't saved. Should those be left off?
3. **A wrong price can't be put right once any refund on its order is paid.** After $12.50 for the Socks, the order can't be corrected, so boots that were typed wrongly would be refunded wrongly. NOTES.md says so, but an agent's only way round is to enter the receipt under another number. Should a manager be able to correct it?
4. **A second look can give a deduction away.** On an appeal against $40, pressing Faulty and then Damaged again leaves $0 and no note, and the button says "Allow the appeal". Should the first grade come back?
5. **An appeal can make a grade worse, if no money changes.** As new boots were decided as Damaged, with $0 off and no note. The return now shows Damaged, and its history says only "turned the appeal down". Should that be refused?
6. **A name doesn't always say who it was.** Each account that ADMIN_EMAIL adds is called "Manager", and can't be renamed. Two agents can both be "Ann". The ledger and the history show only that name. Should names be unique, or editable?
7. **Putting back older data gives out the same return numbers again.** An inspector had typed "$40, Heel gone" for R-1001's boots. After the restore, R-1001 was opened for another order's coat. Their open form became the coat's, with that grade still in it, and saved it. Should README.md tell people to discard open forms after a restore?
8. **A phone number is only found as it was punctuated.** +1 (555) 010-2030 isn't found by 5550102030 or 555-010-2030. Should search ignore that?
