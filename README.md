# Returns Desk

A web app for a shop's returns desk. It works out each refund by repricing what the customer keeps.

An agent enters an order and ticks what's coming back. An inspector grades the goods and sets any deduction. The agent then records the itemized refund, and can enter the customer's appeal, which a different inspector decides. When several payments are due on an order, its page adds them up, warns if the customer would do as well to keep some of the goods, and records them all with one button. A ledger lists every refund. The app only records money, and moves none.

Say that $135 of goods earned $20 off orders above $100, so $115 was paid. Sending back $80 boots leaves $55, which doesn't earn the promotion, so the refund is $60. If the inspector grades them Faulty, they still count toward the threshold, and the refund is $80.

[NOTES.md](NOTES.md) has the open questions, who may do what, and the other rules.

## Starting it

    ADMIN_EMAIL=you@example.com ADMIN_PASSWORD=… stet run --watch

Open http://127.0.0.1:8081 and sign in as that first manager. Invite agents and inspectors under People. With no mail settings, each invitation's link is printed in the terminal. That command and `stet test` need Node 22.15 or later, and the tests of printing need Chromium.

Start reading at share/refund.stet, which has the arithmetic, src/state.stet, which names the rules, and src/access.stet, which says who may do what. The screens are in site/src.

## What's proved, and what's only tested

The proofs are about the server. Some of the rules on Faulty goods don't cover an earlier release's payments and decisions, as "The limit on saved data" explains below.

Proved of every change that the server can make (src/state.stet and src/books.stet):
- An order's items are the lines that were typed, and what was paid is their price less any promotion that they earn.
- An order's refunds and the money kept add up to exactly what was paid. The money kept is the repriced goods plus the deductions, but never more than was paid. The kept goods get the promotion if they and the faulty goods that count are together above its threshold, and it never takes them below $0.
- An item counts as faulty exactly when its return's latest payment has it graded Faulty.
- An item is in one return at a time, and once it's refunded it stays refunded in that return, so no other can have it. Canceling a return frees its items, and a return that has a payment can't be canceled.
- A return is marked paid only if it has a payment, and its only other payment can be one top-up. An appeal that's decided after payment leaves a top-up due exactly when it lowers a deduction or finds a fault. Each payment belongs to one of its order's returns.
- A payment is worked out from the grades that it shows. Those are the inspector's, or the appeal's if that had been decided.
- No account decides or cancels an appeal against its own grades.
- Once an appealed return is canceled, the account that gave the appealed grades never again grades a return of that order, or decides an appeal on one.
- A deduction is never more than its item's price, and an appeal never raises one or takes Faulty away.
- Grades, appeals, decisions and payments carry the account that made them, whose role allowed it, and are never rewritten.
- An order's prices and promotion don't change while it has returns, other than canceled ones.
- No new order, or changed number, has the same letters and digits as another order's number. Picking out a number's letters and digits is only tested.

Proved of what the customer gets, after any steps in any order (src/promises.stet):
- Once no top-up is due, an order's recorded payments add up to the refund for sending its paid returns' goods back all at once, with their final grades. That counts top-ups and repayments, however the goods were split, whichever was paid first, and whenever a fault was found.
- Making a grade Faulty, or lowering a deduction, never makes that total smaller. So an appeal can't either.
- A Faulty item can't be given a deduction, and a return of only Faulty goods never breaks up a promotion or leaves the customer owing.
- An order's payments never come to less than nothing, or to more than was paid.
- A graded return is owed a refund until it's paid or canceled, and that counts just its own goods and deductions. Meanwhile it's "To pay" or "Under appeal".
- A customer who wins an appeal after being paid is owed the difference and any promotion won back, less whatever the shop had absorbed, and the return stays "To pay" until that's recorded.

Proved of the arithmetic (share/refund.stet and share/refund_proofs.stet):
- With the same grades, refunding items separately gives the same total as refunding them together.
- Refunding the same items again, with the same grades, comes to nothing.
- A refund is its goods, less the deductions and any promotion that's lost or left unused, plus any that's won back and what the shop absorbs. The promotion's lines add up, but whether each is rightly called lost, unused or won back is only tested.

Proved of each step (the claims on the mutations, and src/access.stet):
- Opening, grading, appealing, deciding, paying and canceling are each accepted exactly when the caller's role, any bar on them, the return's stage and the input allow it. A Faulty grade needs a note. Each step saves what was sent.
- A payment or a cancellation is refused unless the refund that the page sends with it is still the one that's due.
- An order or a correction that's accepted saves the number, date, lines and promotion that were sent. Saving the customer's name and contact correctly is only tested, and so is accepting every valid order or correction.

Proved of paying everything that's due (src/dues.stet and src/payments.stet):
- An order's list has just the returns that an agent could pay now, oldest first, if there are two or more. Each is priced as if those above it had been paid. Its marks are only tested.
- Recording it is accepted exactly when an agent or a manager sends the list as it now stands, and it isn't empty. A refusal changes nothing.
- Each line then gets one payment, in the caller's name, with the refund that was sent, and together they come to the list's total. The returns are marked paid and are otherwise untouched, so a waiting appeal goes on waiting.
- Nothing is then due on the order, so a repeat is refused.
- If the returns that a list's warning names are canceled, paying all that's then due comes to exactly the warning's total (src/promises.stet), which is never less than the list's. When there's a warning, which returns it names, and whether it advises or cautions are only tested.

For each step and for the list, two things are only tested: that the page sends the figures that the agent confirmed, and that the request doesn't stop with an internal error.

Proved of an inspector (src/privacy.stet and src/main.stet):
- They're refused when they ask for an order, the list of orders or the ledger.
- A return's details, and its row in a list, are the same whoever the customer is. Only one function can read a customer's details, and it gives an inspector nothing.
- That the desk and the list of returns don't give a customer away by which rows they pick, or by their order, is only tested. Nothing checks timing.

The proofs trust Stet's store, and that sign-in names the right account and role. The rules in the first list are also checked on every change. Rows from a backup or an earlier release aren't proved to be right, so a release won't start unless their orders, returns and payments agree, and no account has heard its own appeal. That check doesn't look at roles, bars, the notes on Faulty grades, how an old payment was itemized, or whether an old decision added or removed Faulty.

Only tested: signing in, managing accounts and withdrawing invitations (each one's recorded sender is checked on every change), refusing an order number that has no letter or digit, keeping drafts, what the grading form's keys and buttons do, everything that the screens, estimates, printouts, lists and ledger show, and what happens with stale screens, races, lost replies and crashes.

### The limit on saved data
Earlier releases didn't count Faulty goods toward the promotion's threshold.

Goods that were refunded as Faulty before faults counted are priced as if As new, and their payments keep their amounts and lines. If such a return later has a top-up recorded, that counts all of its Faulty goods. An appeal that's turned down brings none, and a return of only Faulty goods can't be appealed. Whatever was still unpaid follows the new rules.

So while an order has Faulty goods that were never counted, its total can be less than the same grades would bring today, and the first two proofs of what the customer gets don't cover it. If a new appeal only finds a fault in goods that an earlier release paid for, it's proved that a top-up falls due and counts the fault. Its amount isn't covered by the proof about won appeals.

A decision from before faults counted stands, paid or not. It could take Faulty away, or make a paid item Faulty with no top-up, and neither is put right. So one of the first kind that's still unpaid is paid as decided, which can be less than the appealed grades would bring today.

### Other limits
The warning on an order's list only tries canceling all of its unpaid returns, and each one alone. Some other combination, such as two out of three, may bring more than the warning gives, or than a list that has no warning.

A bar stays with its own order, and doesn't follow a receipt to another. So if an agent renumbers that order and enters the receipt afresh, the barred inspector can grade the new one. They can also grade another saved order whose number matches.

Only letters and digits tell order numbers apart, so A-100 and #a100 are the same order, and so are 1-23 and 12-3. The app can't stop the same receipt from being entered under other letters or digits.

A search doesn't ignore punctuation, so A100 doesn't find A-100, and 5550102030 doesn't find a phone number with dashes.

Two accounts can have the same name, which is all that the ledger and a return's history show. One person can also have two accounts. A manager is trusted while in post, even to enter, grade and pay a return alone. Inspectors can read notes and appeals, so keep customers' names out of those.

Putting back older data gives out the same return numbers again. A form that's still open could then be saved to another return, so have everyone discard their open forms.

Any manager can demote or disable another, which withdraws the invitations that the other sent last. That has two limits, so look through People then. Accounts that have already been accepted stay. So do invitations from before the app recorded their senders, though sending one again gives it a sender.

## Stet's parts

The page uses the starter's look, data_table, dialog, drafts, menus, toasts, icons, avatar and relative_time. It leaves out three parts that might have fit, and one use of a fourth:
- extra/sortable, for the desk's lanes. A return moves on by being graded or paid, so there's nothing to drag.
- widgets/combobox, for promotions. Only the last three are offered, and a button for each is quicker.
- widgets/tabs, for a return. Its goods, refund and history are read and printed together.
- extra/data_table, for what's due on an order. That's set out as a receipt is, with a total, and sorting it would mislead, since each amount depends on those above it.

## Putting it online
Stet's pages are experimental, and `stet doc KNOWN.pages` lists their known bugs. Take a backup before an upgrade, since an earlier release can't be relied on to read what this one saves. One from before faults counted won't start once this one has recorded a payment.

For a hosting service, run `stet release --verify --target x86_64-linux-gnu` and then `stet deploy docker`, which adds a Dockerfile and out/backup. Ship everything in out/, and give it these settings. `stet doc DEPLOY BACKUPS` has the rest.
- HOST=0.0.0.0 serves other machines, and PORT is 8080 by default. HOSTS lists the names that people call it by, separated by commas, such as notes.example.com or a router's nas.lan or nas.fritz.box. The server refuses any other, apart from an address or a local name such as localhost.
- STET_BEHIND_PROXY=https says that a proxy in front of it handles TLS. With no proxy, as on a local network, set it to `none`. Passwords and cookies then travel unencrypted.
- DATA is the folder that it saves in, which has to be on a disk that lasts. After the first start, set DATA_THERE=1, so that it won't start empty if that disk is missing. Back it up with `out/backup --from FOLDER --to NEW_FOLDER`, and never with cp.
- ADMIN_EMAIL and ADMIN_PASSWORD add a manager. Use an address that's yours, since its mail can reset the password. If no manager can sign in, a new address adds another.
- SMTP is the mail relay's HOST:PORT, and SMTP_LOGIN is user:password@HOST if it needs a login. MAIL_FROM is the sender's address, and SITE_URL is where a mail's links lead.
