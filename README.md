# Settling-In Money Explained

A caseworker's spending sheet that a newly arrived family confirms item by item. The caseworker enters what was bought, donated or handed over. The family ticks what reached them or questions it, and a supervisor accepts or returns each line. One that was put on the wrong sheet can be moved. All three see the same page: which essentials are still missing, what's held back for them, what's kept for rent and other bills to come, and what's free to hand over.

NOTES.md has who may do what, and the rules.

## Starting it
    ADMIN_EMAIL=you@example.com ADMIN_PASSWORD=a-long-password stet run --watch

Open http://127.0.0.1:8081 and sign in as that admin. The server starts with no settings too, but then nobody can sign in. It needs Node 22.15 or later for `--watch` and for the tests.

1. Under Essentials, start from the standard list and correct its prices.
2. Under Staff, invite a caseworker and a supervisor. With no mail settings, each invitation's link is printed in the terminal.
3. Under Families, open a sheet, and give the family a sign-in on it.

**An agency needs two people who can supervise,** and an admin counts as one. Whoever gives a family a sign-in, or sends it a new link, can't accept the lines that it confirms. So with just two, let the one who gave it send any new link too. If that person also entered, corrected or moved a line, as a caseworker before or since, nobody can accept it until the family confirms it from a sign-in that someone else gave.

Any admin can demote or disable the others.

What a family reads is also in Spanish, French, Ukrainian and Arabic (site/catalogs). **No native speaker has checked those translations.** The staff's own screens, the emails and the rarer error messages are only in English, and what people type isn't translated, apart from the names on the standard list.

## What's proved, and what's only tested
    stet prove --thorough
    stet test --thorough --scripts

The proofs are about the server, and not the page. They trust Stet's store and sign-in, and say nothing about a call that panics. Most say what can't happen, so it's only tested that the right people's changes succeed, and save what they sent.

**Proved for every change that the server can make,** and checked again as each one is saved (src/state.stet, src/line_rules.stet, src/move_rules.stet and src/bill_rules.stet):
- Only one of the family's own sign-ins can mark a line as confirmed or questioned. Only their caseworker can ask them again, by a correction, or by a reply if it's a question.
- A line isn't accepted until the family has confirmed it, nor while their question stands, and a correction takes their tick away.
- Only the family's caseworker enters, corrects, withdraws or moves a line, and a confirmed one has to be returned first.
- Only that caseworker adds or replaces a receipt, and a line that has one always keeps one. The receipt that's replaced is lost.
- Only a supervisor accepts or returns a line, and nobody accepts one that they entered, corrected or moved, on any sheet that it has been on.
- Nobody accepts a line if they gave the sign-in that last confirmed it, even once that's removed. A sign-in's address, and who gave it, are recorded and never lost. Sign-ins from before those records bar nobody. Recording who sends a new link is only tested.
- Nobody at all accepts a line if anyone who entered, corrected or moved it, on any sheet, is on that record for the sign-in that last confirmed it. Lines that an earlier release accepted aren't looked at.
- A returned line stays returned until the caseworker acts. An accepted one only changes by being returned, or by the family's question, which takes away its acceptance, and a withdrawn one never changes.
- No line is deleted. Each change adds one step to its history, of the right kind, under the account that made it.
- After 20 steps in a row on a line, a family can only take back a tick, and a caseworker can only withdraw it, until someone else takes a step. The caseworker's count goes with a line that's moved.
- A move withdraws a line from one sheet and adds it to another of the same caseworker's, and neither half is saved without the other. A line only leaves a sheet once, for one place, so it never counts on two. The rules about money, below, hold for the sheet that it arrives on.
- A moved line arrives unanswered, as it was written and with its receipt. It no longer goes toward a bill, and only keeps its essential if the new family's list has that. Its history there starts with the move.
- A sheet never comes to more than its allowance, which is fixed once it has a line. A new release also refuses to start on a sheet that's over.
- A handover is only added or raised if what's left would buy everything that's missing, and pay all that's unpaid on the bills. That isn't asked again when it's accepted, though a family may have taken back a tick by then, or a bill been added. A purchase has no such limit, and may use what's held back or kept.
- Only the family's caseworker adds a bill. It's never edited or deleted, and only that caseworker or a supervisor cancels it, for good. Each is recorded under the account that did it, with the time.
- Only a purchase goes toward a bill. It's one of its own sheet's, and the purchase isn't for an essential as well. A cancelled bill takes no new payments, though those that it has can still be corrected to any amount.
- Only a supervisor changes the list of essentials, a family's details, or which accounts are a family's.

**Proved about a move** (src/lines.stet): one sheet is charged less, and the other more, by just what the line cost. No third family's rows change, and a refused move changes nothing. That a crash can't save half of one rests on the store, and is tested.

**Proved about questions** (src/access.stet and src/line.stet): the rules for a line let its family question it at any stage, unless it's withdrawn or moved away, or their question already stands. It's only tested that they can add to a question, up to 20 steps in a row.

**Proved about accounts:** a family's sign-in is never given to one of the staff. Apart from the admin in the server's settings, only an admin gives a role, never the family's role, and never to an account that has a family's sign-in (`give_role` in src/people.stet). Both hold because the code tests the account on every call, and a rule checks them again as the change is saved. Accounts that an earlier release saved aren't looked at.

**Proved about what the page is sent** (src/sheets.stet and src/sheet.stet), against src/sheet_spec.stet, which shares no code with the sums:
- A family's totals are worked out from all of their saved lines and bills, and nobody else's. That holds on their sheet, in the list of families and on the to-do list. It also holds for how many of each essential a sheet calls needed, missing, questioned and still to find.
- Each purchase and handover is charged just the amount on its line. That counts as spent or as handed over once it's accepted, and as being checked until then. A donation is charged nothing.
- Confirmed goods fill their own need one for one, and no other. Unconfirmed goods fill nothing, and a withdrawn line neither fills nor costs anything.
- The amount held back is the missing quantities times their list prices, capped at what remains. What's kept for bills is all that's unpaid, capped at what remains after that, and the rest is free. So the figures add up to the allowance.
- What's unpaid on a bill is its amount, less its own payments that aren't withdrawn, and never below zero. It's nothing once the bill is cancelled.
- Adding a payment of up to what's unpaid on its bill never changes what's free.
- On a sheet with no bills, all that isn't held back is free, and no line warns about bills.
- A sheet lists each of its lines once, with what the caseworker wrote on it. It lists each of its bills once too, earliest due first, with what's unpaid on it. If the bills are short, it says by exactly how much.
- Until a line is accepted or withdrawn, it warns of how much it uses of the money for essentials, and of the money for bills. Each amount is exactly how much less that money would be short without the line. Together, they're never more than the line cost.

On the to-do list, only a family's totals are proved. The lines and bills there, with their amounts and warnings, are only tested.

**Proved about who sees a sheet** (src/privacy.stet):
- A family, their caseworker and any supervisor can open the family's sheet, and have it in their list.
- Nobody else can learn what's on that sheet, or whether it exists, from a reply or a refusal. That covers opening a sheet, the list of families, the to-do list with its bills and its count, finding a receipt, every step on a line, moving one, and adding or cancelling a bill.
- So after a move, neither family is sent the other's name, or what's said on the other's sheet. But the line's own words and its receipt go with it, file name and all, and those may name a family. It's only tested that the other sheet's id isn't sent.
- The proof covers only those calls, so a new one needs its own. It doesn't cover who can list a family's sign-ins, people's names and addresses, sending a receipt's file, or how long a reply takes. Nor does it cover new ids, whose gaps hint at how busy the agency is.

**Checked on every change, but not proved:** only a supervisor sets someone else's name.

**Only tested:**
- Everything on the page, including how warnings are shown, and those in its forms.
- That picking an essential or a bill leaves a saved or typed quantity alone, and that dates, amounts and names stay in one piece in Arabic.
- That a receipt only changes to a file that was chosen and not removed, and never to an earlier one that stalled on its way.
- The rest of what the page is sent, such as a line's stage and history, whose turn it is, how many questions are open or goods unconfirmed, and what a newer list would hold back.
- A bill's status and its list of payments, the limits on its due date, the dates of monthly ones, and which bills are on the to-do list or mark a family as late. One part is proved: the sums only call a bill paid if payments that the family confirmed cover it.
- That a supervisor is shown which family a line went to or came from, and the links between the two. A family's reasons for a question are only fitted to a payment by the page, so a direct call can give any.
- The address beside each tick and question, whether a family needs a caseworker, and that an essential that's added again is the same one.
- That the server agrees with a plain model (src/model.tests), on generated calls that come one at a time or all at once, and on moves between two sheets.
- That only those who see a sheet can list its family's sign-ins, and that the other calls which the privacy proof leaves out leak nothing.
- Who may list, disable or remove the staff.
- Stale screens, lost replies, crashes and restarts, and that no request panics.

**The app still can't tell whose an address is.** The supervisor who gives the sign-in vouches for that. A dishonest one could tick a line from an address of their own, but the history would show that address. It's only accepted if someone else wrote the line, and someone else accepts it. That rule goes by accounts, so it doesn't stop:
- colleagues who work together, or an admin who makes one up
- a caseworker who talks a supervisor into giving a sign-in to the caseworker's own address
- a tick from a sign-in that was given before givers were recorded

It only stops the acceptance, too. Such a tick still marks its goods as arrived, which frees what was held back for them.

## Finding your way
- share/ has the values that both sides use: money, essentials, entries, steps, a bill's terms and the shortfall.
- In src/, start with line.stet (a line's life), bill.stet, sheet.stet (the sums) and access.stet (who may do what). state.stet is what's saved, and routes.stet lists the files that the page calls.
- sheet_spec.stet says what each figure means, money_proofs.stet how saving a line moves them, and privacy.stet what stays hidden.
- site/src/ is the page, from app.stet. words.stet has everything that a family reads.
- package.stet limits what the server and the page can access. After changing a saved type, run `stet accept`.

The page uses Stet's look, data tables, dialogs, menus, tabs, toasts, uploads and icons. Lines are cards and not a data table, since each has a conversation and large buttons, though the statement lists them in one. Bills are cards too, there as well, since each has its own payments and notes. A receipt that the server may already have gets a notice in place of the upload list, which would offer to remove it. The combobox is left out because every list to pick from is short, and tooltips because families are mostly on phones, so each explanation is written out.

## Putting it online
Stet's pages are experimental, and `stet doc KNOWN.pages` lists their known bugs.

For a hosting service, run `stet release --verify --target x86_64-linux-gnu` and then `stet deploy docker`, which adds a Dockerfile and out/backup. Ship everything in out/, and give it these settings. `stet doc DEPLOY BACKUPS` has the rest.
- HOST=0.0.0.0 serves other machines, and PORT is 8080 by default. HOSTS lists the names that people call it by, separated by commas, such as notes.example.com or a router's nas.lan or nas.fritz.box. The server refuses any other, apart from an address or a local name such as localhost.
- STET_BEHIND_PROXY=https says that a proxy in front of it handles TLS. With no proxy, as on a local network, set it to `none`. Passwords and cookies then travel unencrypted.
- DATA is the folder that it saves in, which has to be on a disk that lasts. After the first start, set DATA_THERE=1, so that it won't start empty if that disk is missing. Back it up with `out/backup --from FOLDER --to NEW_FOLDER`, and never with cp. Take a backup before an upgrade too, since the older release won't start again once the newer one has saved a new table's rows, a new field or a new kind of step or question.
- ADMIN_EMAIL and ADMIN_PASSWORD add an admin. Use an address that's yours, since its mail can reset the password. If no admin can sign in, a new address adds another.
- SMTP is the mail relay's HOST:PORT, and SMTP_LOGIN is user:password@HOST if it needs a login. MAIL_FROM is the sender's address, and SITE_URL is where a mail's links lead. Nobody can be invited without these, though SMTP=log prints each mail instead, for a trial.
