# Settling-In Money Explained

A resettlement agency holds a fixed allowance for each newly arrived family, and has a list of essentials that every home should have. This web app is the sheet on which that money is accounted for, and the family checks it item by item.

Their caseworker enters a *line* for each thing that was bought, donated or handed over. The family ticks it if it reached them, or questions it, and a supervisor then accepts or returns it. All three see the same figures: what's *held back* for the essentials that are still missing, what's *kept* for rent and other bills to come, and what's *free* to hand over.

What a family reads is also in Spanish, French, Ukrainian and Arabic. **No native speaker has checked those translations.** The staff's own screens, the emails and the rarer error messages are only in English. What people type isn't translated, apart from the names on the standard list.

## Your first sheet
This example takes one bed from the shop to the supervisor. In this folder, start the server:

    ADMIN_EMAIL=admin@example.com ADMIN_PASSWORD=a-long-password stet run

It saves everything in the folder data/, so begin without one. No mail is sent. Each invitation's link is printed in the terminal instead, on the lines that start with `mail:`.

**Set up the agency.** Open http://127.0.0.1:8080, and sign in with that address and password.

1. Under Essentials, press "Start from a standard list". A real agency would now correct its prices.
2. Under Staff, invite Cam (cam@example.com) as a Caseworker, and Sue (sue@example.com) as a Supervisor.
3. Under Families, press "Open a sheet". The name is Haddad, with 1 adult and 0 children. Enter any arrival date, choose Cam, give an allowance of 2000, and press "Open the sheet".
4. On that sheet, press "Give a sign-in", and invite Amal (amal@example.com), who is the Haddads' one adult.

**Then be each person in turn.** Open their link from the terminal, set a password, press "Sign in with it", and sign in with their address.

5. As Cam, open Haddad and press "Add an item". Pick the essential "Bed (1 to find)", choose Bought, enter a total cost of 120, and press "Add to the sheet".
6. As Amal, press "Yes, we got it".
7. As Sue, open Haddad and press Accept.

The sheet shows these figures along the way. Each row adds up to the $2,000.

| After | Spent | Being checked | Held back | Free |
|-|-|-|-|-|
| The sheet is opened | $0 | $0 | $810 | $1,190 |
| Cam enters the bed | $0 | $120 | $810 | $1,070 |
| Amal ticks it | $0 | $120 | $670 | $1,210 |
| Sue accepts it | $120 | $0 | $670 | $1,210 |

The $120 is set aside as soon as it's entered, but the bed counts as missing until the family says that it came. Their tick releases its list price of $140, so they end up with $20 more that's free.

A caseworker can also hand over what's free, add bills and pay them, attach receipts, and move a line that was put on the wrong sheet. NOTES.md says who may do what, and has the rules.

**An agency needs two people who can supervise,** and an admin counts as one. Whoever gives a family a sign-in, or sends it a new link, can't accept the lines that it confirms. That's why Sue accepted the bed, and not the admin. With just two, let the one who gave a sign-in send any new link too. Any admin can demote or disable the others.

## What's proved, and what's only tested
A proof covers every possible input, and a test only those that it tries. These two commands run them all. They take about half an hour, and the tests need Node 22.15 or later.

    stet prove --thorough
    stet test --thorough --scripts

In short, it's proved that only a family's own sign-ins can tick a line, that nothing is accepted without a tick, that a sheet's sums are right, and that outsiders aren't sent it. The rest of this section says just how far that goes.

The proofs are about the server, and not the page. They trust Stet's store and sign-in, and say nothing about a call that panics. Most say what can't happen, so it's only tested that the right people's changes succeed, and save what they sent.

### What can be saved
These are proved for every change that the server can make, and are checked again as each one is saved.

**Only the family says what arrived.** Only their own sign-ins can confirm or question a line. It isn't accepted until they've confirmed it, nor while their question stands. Only their caseworker can ask them again, by replying to a question, or by a correction, which takes their tick away.

**Each job belongs to one role.** Only the family's caseworker enters, corrects, withdraws or moves a line, adds or replaces a receipt, or adds a bill. Only a supervisor accepts or returns a line, or changes the list of essentials, a family's details or their sign-ins.

**Accepting takes a second person.** Nobody accepts a line that they entered, corrected or moved, on any sheet, or one that was last confirmed from a sign-in that they gave. If one person did both, nobody at all accepts it. A sign-in's address and who gave it are recorded and never lost, even once it's removed.

**Every step is recorded.** No line is deleted, and each change adds one step to its history, of the right kind, under the account that made it. A confirmed line has to be returned before it's corrected, withdrawn or moved, and stays returned until the caseworker acts. An accepted line only changes by being returned or questioned, and a withdrawn one never changes. A line that has a receipt always keeps one. Neither a family nor a caseworker can take more than 20 steps in a row on one line, except to take back a tick or to withdraw the line.

**A sheet can't be overspent.** It never comes to more than its allowance, which is fixed once it has a line. A new release also refuses to start on a sheet that's over. A handover is only added or raised if what's left would buy everything that's missing, and pay all that's unpaid on the bills.

**A bill stays as it was written.** It's never edited or deleted. Only the caseworker or a supervisor cancels it, for good, and it says who added or cancelled it and when. Only a purchase on its own sheet goes toward it, and not one that's for an essential as well. A cancelled bill takes no new payments.

**A moved line never counts on two sheets.** It's withdrawn from one and added to another of the same caseworker's, and neither half is saved without the other. It arrives unanswered, as it was written, with its receipt and the caseworker's count of steps. It goes toward no bill, and only keeps its essential if the new family's list has that.

### What else is proved
**The sums are right.** They're proved against src/sheet_spec.stet, which shares no code with them.
- A family's totals come from all of their saved lines and bills, and nobody else's, and add up to the allowance. That holds on their sheet, in the list of families and on the to-do list.
- Each purchase or handover is charged just its own amount, under the right heading. A donation or a withdrawn line is charged nothing. Only confirmed goods that aren't withdrawn fill a need, one for one, and only their own.
- What's held back, unpaid, kept for bills and free is just as NOTES.md defines it. Paying up to what's unpaid on a bill never changes what's free.
- A sheet lists each of its lines once, as it was written, and each of its bills, earliest due first. It's exact about how many of each essential are needed, missing, questioned and still to find, and about how short the bills are.
- Until a line is accepted or withdrawn, its sheet warns of exactly how much less the money for essentials, and for bills, would be short without it. Together, those are never more than it cost.

**A sheet is private.** A family, their caseworker and any supervisor can open it, and have it in their list. Nobody else can learn what's on it, or whether it exists, from a reply or a refusal. That covers opening a sheet, the list of families, the to-do list, finding a receipt, every step on a line, and adding or cancelling a bill. So after a move, neither family is sent the other's name, or what's said on the other's sheet.

**A move shifts just the line's cost** from one sheet to the other. No third family's rows change, and a refused move changes nothing.

**The rules for a line let its family question it** at any stage, unless it's withdrawn or moved away, or their question already stands.

**Accounts don't cross between a family and the staff.** A family's sign-in is never given to one of the staff, and a role is never given to a family's sign-in. Apart from the admin in the server's settings, only an admin gives a role, and never the family's role. This holds because the code tests the account on every call, and a rule checks it again as the change is saved.

### What's only tested
- Everything on the page is only tested. That includes the warnings in its forms, suggested quantities, sending receipts over a bad connection, and the layout in Arabic.
- So is the rest of what the page is sent, such as a line's stage, history and addresses, whose turn it is, where it was moved, and the lines and bills on the to-do list.
- So are a bill's due dates, its list of payments and its status. One part is proved: the sums only call a bill paid if payments that the family confirmed cover it.
- So is who may list, disable or remove the staff, or list a family's sign-ins. It's only tested that whoever sends a new link is recorded, and that a family can add to a question. That only a supervisor sets someone else's name is checked on every change, but isn't proved.
- So is the privacy of any call that isn't named above, of people's names and addresses, of sending a receipt's file, and of the other sheet's id after a move.
- So are stale screens, lost replies, crashes and restarts, and that no request panics. That a crash can't save half of a move rests on the store.
- The server is also compared with a plain model (src/model.tests), on generated calls that come one at a time or all at once.

### What it doesn't stop
**The app can't tell whose an address is.** The supervisor who gives a sign-in vouches for that. A dishonest one could tick a line from an address of their own. The history would show that address, and the line is only accepted if someone else wrote it and someone else accepts it. But that rule goes by accounts, so it doesn't stop:
- colleagues who work together, or an admin who makes one up
- a caseworker who talks a supervisor into giving a sign-in to the caseworker's own address
- a tick from a sign-in that was given before givers were recorded

It only stops the acceptance, too. **A tick that can't be accepted still fills its need,** which frees what was held back for those goods.

There are smaller limits as well.
- A purchase may use what's held back or kept, with only a warning. A cancelled bill's payments can still be corrected to any amount.
- A handover isn't checked again when it's accepted, though a family may have taken back a tick by then, or a bill been added.
- A receipt that's replaced is lost. The staff have no quota of lines or receipts.
- A moved line's own words and its receipt go with it, file name and all, and those may name a family.
- The privacy proof doesn't cover how long a reply takes, or new ids, whose gaps hint at how busy the agency is.
- Only the page fits a family's reasons for a question to a payment, so a direct call can give any.
- The rules on accepting and on accounts don't look at what an earlier release saved.

## Finding your way
- share/ has the values that both sides use: money, essentials, entries, steps, a bill's terms and the shortfall.
- src/ is the server. Start with line.stet (a line's life), bill.stet, sheet.stet (the sums) and access.stet (who may do what). routes.stet lists the files that the page calls.
- src/state.stet is what's saved. It has the rules that every change has to pass, with the four files whose names end in _rules.stet. After changing a saved type, run `stet accept`.
- In src/, sheet_spec.stet says what each figure means, sheet_proofs.stet has the lemmas about the sums, money_proofs.stet follows them as a line is saved, and privacy.stet says what stays hidden.
- The tests are the .tests files in src/, and what they share is in src/helpers/. first_line.tests plays the example above.
- site/src/ is the page, which starts at app.stet. words.stet has everything that a family reads, and site/catalogs has the translations.
- package.stet limits what the server and the page can access.

While you edit, `stet run --watch` serves the page at http://127.0.0.1:8081 and follows your changes. It needs Node too. A printed link still names port 8080, so change that to 8081 before you open it.

The page uses Stet's look, data tables, dialogs, menus, tabs, toasts, uploads and icons. Lines are cards and not a data table, since each has a conversation and large buttons, though the statement lists them in one. Bills are cards too, there as well, since each has its own payments and notes. A receipt that the server may already have gets a notice in place of the upload list, which would offer to remove it. The combobox is left out because every list to pick from is short, and tooltips because families are mostly on phones, so each explanation is written out.

## Putting it online
Stet's pages are experimental, and `stet doc KNOWN.pages` lists their known bugs.

For a hosting service, run `stet release --verify --target x86_64-linux-gnu` and then `stet deploy docker`, which adds a Dockerfile and out/backup. Ship everything in out/, and give it these settings. `stet doc DEPLOY BACKUPS` has the rest.
- HOST=0.0.0.0 serves other machines, and PORT is 8080 by default. HOSTS lists the names that people call it by, separated by commas, such as notes.example.com or a router's nas.lan or nas.fritz.box. The server refuses any other, apart from an address or a local name such as localhost.
- STET_BEHIND_PROXY=https says that a proxy in front of it handles TLS. With no proxy, as on a local network, set it to `none`. Passwords and cookies then travel unencrypted.
- DATA is the folder that it saves in, which has to be on a disk that lasts. After the first start, set DATA_THERE=1, so that it won't start empty if that disk is missing. Back it up with `out/backup --from FOLDER --to NEW_FOLDER`, and never with cp. Take a backup before an upgrade too, since the older release won't start again once the newer one has saved a new table's rows, a new field or a new kind of step or question.
- ADMIN_EMAIL and ADMIN_PASSWORD add an admin. Use an address that's yours, since its mail can reset the password. If no admin can sign in, a new address adds another.
- SMTP is the mail relay's HOST:PORT, and SMTP_LOGIN is user:password@HOST if it needs a login. MAIL_FROM is the sender's address, and SITE_URL is where a mail's links lead. Nobody can be invited without these, though SMTP=log prints each mail instead, for a trial.
