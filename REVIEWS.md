# Reviews

## 2027-01-08, of commit 853e76a

**No bug found.**

### What I tried
- **Money.** I ran 600 random orders through the built server, with grades, appeals, cancellations, single payments and lists, and checked each step against a model of my own. They had free items, totals at the threshold and deductions of the whole price. Every total, line and mark agreed, and so did the ledger and its CSV.
- **Two at once.** Each of 358 lists was sent twice by one agent, by a second agent and by an inspector, all at once. Each was recorded just once. I also tried two agents correcting one order, and two managers demoting each other.
- **Stale screens.** I changed a refund, a list or a return while it was being confirmed, with late and lost replies, an outage, a hidden tab, a second tab and a restart. Nothing was recorded but what had been confirmed.
- **Strangers and roles.** I tried calls with no session, an inspector searching for a customer, a demotion with an order on the screen, an inspector signing in over an agent's draft, and expired or disabled invitations.
- **Odd input.** I tried prices such as 12,50 and 12.505, odd years, order numbers that look like formulas or have control characters, and page numbers out of range.
- **Size.** In Chromium I graded and corrected orders of 200 items, and paid a list of 200. With 20,000 orders, each list answered within 0.1 s.
- **Saved data.** Nothing was lost when the server was killed. It refuses to start on a journal that's cut short, and says why. A list with an earlier release's top-up was paid correctly.

### For the owner to decide
I saw each of these, and none breaks a stated rule. Each order is Boots $80, Scarf $30 and two Socks at $12.50, with $20 off above $100.

1. **The list can charge a customer for sending goods back, with no warning.** The scarf is refunded at $30. One Socks is then graded Damaged with $12.50 off, and the other As new. If they're in one return, its page says "The customer would do better to keep these goods". If they're in two, the order's list just offers "Record a repayment of $7.50", which can't be undone. Should the list warn too?
2. **One receipt can be refunded twice under another spelling.** B-100, Order B-100 and B-0100 were all accepted, and each refunded the boots at $60. Searching Orders for #B-100 finds nothing, though entering it is refused as a repeat. Should search match numbers as entry does, and should a near match bring a warning?
3. **A real order can be refused.** Once 1-23 is entered, 12-3 is "already entered", so the agent has to make up a number for it. Do the shop's numbers ever differ only by where a dash is?
4. **An agent can undo a bar.** An inspector took $10 off the boots, and the return was appealed and canceled. The agent renumbered A-100 to "A-100 old" and entered A-100 afresh. The same inspector then took $40 off, and $20 was paid. Should an order with a bar keep its number?
5. **A manager can hear their own appeal from a second account.** One graded a return, invited another address of their own as an inspector, and turned the appeal down from there.
6. **An inspector can read a customer's name** if an agent types it into an appeal. README.md warns of that, but the form doesn't.
7. **Faulty goods that were paid for before faults counted stay short.** In test/earlier_faults.zip, R-1001's Faulty boots brought $60 where today they'd bring $80, and it can't be appealed. The last ticket settled that old decisions stand. Does that go for old payments too?
