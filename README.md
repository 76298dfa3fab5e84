# Returns Desk

This is a web app for the returns desk of a shop that offers money off orders above a certain amount. When a customer sends part of an order back, it works out the refund by repricing what they keep. It only records money, and moves none.

An agent enters an order and ticks what's coming back. An inspector grades the goods and sets any deduction for damage. The agent then records the itemized refund, and can enter the customer's appeal, which a different inspector decides. An appeal that's won after payment brings a second payment, called a top-up. When several payments are due on an order, its page lists them, warns if the customer would do as well to keep some of the goods, and records them all with one button. A ledger lists every payment.

[NOTES.md](NOTES.md) says who may do what, and gives the other rules.

## Your first refund

You need Stet, and Node 22.15 or later. Run this in the project's folder. It starts the server, which saves its data in data/, and adds a first manager. A manager can do both jobs, so you can try it alone. For real use, choose your own address and password, and see "Putting it online" below.

    ADMIN_EMAIL=manager@example.com ADMIN_PASSWORD=only-for-trying-it stet run --watch

1. Open http://127.0.0.1:8081, and sign in with that address and password.
2. Press **Enter an order**. Type A-100 as the order number, and Maya Okafor as the customer.
3. Enter Boots at 80, Scarf at 30, and Socks at 12.50 with a quantity of 2. Press **Add an item** for each new line.
4. Turn on **The order had a promotion**, and enter 20 off orders above 100. The receipt shows $135 of items, and $115 paid. Press **Save the order**.
5. Tick Boots, and press **Open the return**.
6. Leave the boots **As new**, and press **Save the grades**.
7. Press **Record a refund of $60.00**, and then **Record it**. The refund is now settled, and is in the **Ledger**.

The boots cost $80, but the $55 of goods that are kept don't earn the promotion, so the $20 is lost. Had you graded them Faulty, they would still count toward its threshold, and the refund would be $80.

An appeal needs a second person who can inspect, so invite one under **People**. With no mail settings, the invitation's link is printed in the terminal.

## Finding your way around

share/refund.stet has the arithmetic, and src/promises.stet says what a customer can rely on. src/state.stet names the rules for saved data, and src/access.stet says who may do what. The screens are in site/src. `stet prove --thorough` runs the proofs, and `stet test --thorough --scripts` runs the tests, some of which need Chromium.

## What's proved, and what's only tested

The proofs are about the server, and hold after any steps in any order. They trust Stet's store, and that sign-in names the right account and role. The rules for saved data are also checked on every change. Data from an earlier release has some exceptions, which "The limit on saved data" gives below.

These four matter most, and all are proved:
- **The money adds up.** An order's refunds and the money kept come to exactly what was paid. Its refunds never total less than nothing, or more than was paid.
- **Splitting a return makes no difference.** Once no top-up is due, an order's payments come to the refund for sending its paid returns' goods back all at once, with their final grades.
- **No item is refunded twice,** or is in two returns at once.
- **No account decides or cancels an appeal against its own grades.**

These are proved too:
- **Refunds.** Each is worked out from the grades that stood, and its goods, promotion, deductions and what the shop absorbs add up to it. A graded return is owed one until it's paid or canceled. A return of only Faulty goods never breaks up a promotion, or leaves the customer owing.
- **Appeals.** One never raises a deduction, takes Faulty away or lowers the customer's total, and one that's won after payment leaves a top-up due. Once an appealed return is canceled, its grader is barred from grading that order's returns or deciding their appeals.
- **Each step.** Opening, grading, appealing, deciding, paying and canceling are accepted exactly when the caller, the return's stage and the input allow it. Each is saved in the caller's name, and is never rewritten. A payment is refused unless the refund that's sent with it is still the one that's due.
- **An order's list.** It has just the returns that could be paid now, if there are two or more. It's recorded whole or not at all, for the total that was sent, and a repeat is refused. A warning's total is what's due once the returns that it names are canceled.
- **Orders.** An order's items, and what was paid, match the lines that were sent, and its prices don't change while it has returns that aren't canceled.
- **Privacy.** An inspector is refused the orders and the ledger. A return's details, and its row in a list, are the same to them whoever the customer is.

These are only tested:
- The page is only tested. That covers all that its screens, estimates and printouts show, its drafts and keys, and that it sends the figures that the agent confirmed.
- Signing in, accounts and invitations are only tested, though each invitation's sender is checked on every change.
- A new order number is proved to differ from the others by its letters and digits, but picking those out is only tested. So is accepting every valid order, and saving the customer's details correctly.
- Tests alone show whether a promotion is rightly called lost, unused or won back, how a list's lines are marked, when there's a warning, and which returns it names.
- Tests alone cover the ledger, searching and sorting, and that a list doesn't give a customer away to an inspector by its choice or order of rows. Nothing checks timing.
- Tests alone cover stale screens, races, lost replies and crashes, and that a request doesn't stop with an internal error.

## Limits

### The limit on saved data
Rows from a backup or an earlier release aren't proved to be right. So a release won't start unless their orders, returns and payments agree, and no account has heard its own appeal. That check doesn't look at roles, bars, the notes on Faulty grades, how an old payment was itemized, or whether an old decision added or removed Faulty.

Earlier releases didn't count Faulty goods toward the promotion's threshold. Goods that were refunded as Faulty before faults counted are priced as if As new, and their payments keep their amounts and lines. If such a return later has a top-up recorded, that counts all of its Faulty goods. An appeal that's turned down brings none, and a return of only Faulty goods can't be appealed. Whatever was still unpaid follows the new rules.

So while an order has Faulty goods that were never counted, its total can be less than the same grades would bring today, and it isn't covered by the proofs that splitting makes no difference and that an appeal never lowers the total. If a new appeal only finds a fault in goods that an earlier release paid for, it's proved that a top-up falls due and counts the fault. Its amount isn't covered by the proof in src/promises.stet about won appeals.

A decision from before faults counted stands, paid or not. It could take Faulty away, or make a paid item Faulty with no top-up, and neither is put right. So one of the first kind that's still unpaid is paid as decided, which can be less than the appealed grades would bring today.

### Other limits
An order's list warns if canceling would leave as much due as the list, or more. It only tries canceling all of its unpaid returns, and each one alone. Some other combination, such as two out of three, may bring more than the warning gives, or than a list that has no warning.

A bar stays with its own order, and doesn't follow a receipt to another. So if an agent renumbers that order and enters the receipt afresh, the barred inspector can grade the new one. They can also grade another saved order whose number matches.

Only letters and digits tell order numbers apart, so A-100 and #a100 are the same order, and so are 1-23 and 12-3. The app can't stop the same receipt from being entered under other letters or digits.

A search doesn't ignore punctuation, so A100 doesn't find A-100, and 5550102030 doesn't find a phone number with dashes.

Two accounts can have the same name, which is all that the ledger and a return's history show. One person can also have two accounts. A manager is trusted while in post, even to enter, grade and pay a return alone. Inspectors can read notes and appeals, so keep customers' names out of those.

Putting back older data gives out the same return numbers again. A form that's still open could then be saved to another return, so have everyone discard their open forms.

Any manager can demote or disable another, which withdraws the invitations that the other sent last. That has two limits, so look through People then. Accounts that have already been accepted stay. So do invitations from before the app recorded their senders, though sending one again gives it a sender.

## Stet's parts

The page uses the starter's look, data_table, dialog, drafts, menus, toasts, icons, avatar and relative_time. It leaves out three parts that might have fit, and one use of a fourth:
- extra/sortable, for the desk's lanes. A return moves on by being graded or paid, so there's nothing to drag.
- widgets/combobox, for promotions. Only the last three are offered, and a button for each is quicker.
- widgets/tabs, for a return. Its goods, refund and history are read and printed together.
- extra/data_table, for what's due on an order. That's set out as a receipt is, with a total, and sorting it would mislead, since each amount depends on those above it.

## Putting it online
Stet's pages are experimental, and `stet doc KNOWN.pages` lists their known bugs. Take a backup before an upgrade, since an earlier release can't be relied on to read what this one saves. One from before faults counted won't start once this one has recorded a payment.

For a hosting service, run `stet release --verify --target x86_64-linux-gnu` and then `stet deploy docker`, which adds a Dockerfile and out/backup. Ship everything in out/, and give it these settings. `stet doc DEPLOY BACKUPS` has the rest.
- HOST=0.0.0.0 serves other machines, and PORT is 8080 by default. HOSTS lists the names that people call it by, separated by commas, such as notes.example.com or a router's nas.lan or nas.fritz.box. The server refuses any other, apart from an address or a local name such as localhost.
- STET_BEHIND_PROXY=https says that a proxy in front of it handles TLS. With no proxy, as on a local network, set it to `none`. Passwords and cookies then travel unencrypted.
- DATA is the folder that it saves in, which has to be on a disk that lasts. After the first start, set DATA_THERE=1, so that it won't start empty if that disk is missing. Back it up with `out/backup --from FOLDER --to NEW_FOLDER`, and never with cp.
- ADMIN_EMAIL and ADMIN_PASSWORD add a manager. Use an address that's yours, since its mail can reset the password. If no manager can sign in, a new address adds another.
- SMTP is the mail relay's HOST:PORT, and SMTP_LOGIN is user:password@HOST if it needs a login. MAIL_FROM is the sender's address, and SITE_URL is where a mail's links lead.
