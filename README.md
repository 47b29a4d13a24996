# Settling-In Money Explained

A caseworker's spending sheet that a newly arrived family confirms item by item. The caseworker enters what was bought, donated or handed over. The family ticks what reached them or questions it, and a supervisor accepts or returns each line. All three see the same page: which essentials are still missing, what's held back for them, and what's free to hand over.

NOTES.md has the open questions, who may do what, and the rules.

## Starting it
    ADMIN_EMAIL=you@example.com ADMIN_PASSWORD=a-long-password stet run --watch

Open http://127.0.0.1:8081 and sign in as that admin. The server starts with no settings too, but then nobody can sign in. It needs Node 22.15 or later for `--watch` and for the tests.

1. Under Essentials, start from the standard list and correct its prices.
2. Under Staff, invite a caseworker. With no mail settings, each invitation's link is printed in the terminal.
3. Under Families, open a sheet, and give the family a sign-in on it.

Any admin can demote or disable the others.

What a family reads is also in Spanish, French, Ukrainian and Arabic (site/catalogs). **No native speaker has checked those translations.** The staff's own screens, the emails and the rarer error messages are only in English, and what people type isn't translated.

## What's proved, and what's only tested
    stet prove --thorough
    stet test --thorough --scripts

**Proved for every change that the server can make** (src/state.stet and src/line_rules.stet):
- Only one of the family's own sign-ins can mark a line as confirmed or questioned.
- A line isn't accepted until the family has confirmed it, and a correction takes their tick away.
- Only the family's caseworker enters, corrects or withdraws a line.
- Only a supervisor accepts or returns a line. An accepted line only changes by being returned.
- Nobody accepts a line if its history says that they wrote it. Reading that from the history is only tested.
- No line is deleted. Each change adds one step to its history, under the account that made it. That the step describes the change is only tested.
- An allowance is fixed once its sheet has a line.
- Only a supervisor changes the list of essentials, a family's details, or which accounts are a family's.

**Proved about the sums** (src/sheet.stet):
- The amount held back is the missing quantities times their list prices, capped at what remains. How many a household needs is only tested.
- What's spent, handed over, being checked, held back and free adds up to the allowance. How much each purchase or handover adds, and to which of those, is only tested.
- A donation doesn't reduce what remains.
- Confirmed goods fill their need one for one, and unconfirmed ones fill nothing.
- A new handover that's within the free amount leaves enough for everything that's missing.

**Proved about who sees a sheet** (src/access.stet): the one function that opens a family's rows for a caller only does so for that family, their caseworker or a supervisor.

**Checked on every change, but not proved:** a sheet never comes to more than its allowance, money that's held back isn't handed over, and no account is both a family's and the staff's.

**Only tested:** everything on the page, that the right people's calls succeed, that no reply leaks another family's sheet or receipt, who manages the staff, and what happens with stale screens, simultaneous calls, lost replies, crashes and restarts.

Nothing can show that the person behind an email address is the family. The supervisor who gives the sign-in vouches for that.

## Finding your way
- share/ has the values that both sides use: money, essentials, entries and steps.
- In src/, start with line.stet (a line's life), sheet.stet (the sums) and access.stet (who may do what). state.stet is what's saved, and routes.stet lists the files that the page calls.
- site/src/ is the page, from app.stet. words.stet has everything that a family reads.
- package.stet limits what the server and the page can access. After changing a saved type, run `stet accept`.

The page uses Stet's look, data tables, dialogs, menus, tabs, toasts, uploads and icons. Lines are cards and not a data table, since each has a conversation and large buttons, though the statement lists them in one. The combobox is left out because every list to pick from is short, and tooltips because families are mostly on phones, so each explanation is written out.

## Putting it online
Stet's pages are experimental, and `stet doc KNOWN.pages` lists their known bugs.

For a hosting service, run `stet release --verify --target x86_64-linux-gnu` and then `stet deploy docker`, which adds a Dockerfile and out/backup. Ship everything in out/, and give it these settings. `stet doc DEPLOY BACKUPS` has the rest.
- HOST=0.0.0.0 serves other machines, and PORT is 8080 by default. HOSTS lists the names that people call it by, separated by commas, such as notes.example.com or a router's nas.lan or nas.fritz.box. The server refuses any other, apart from an address or a local name such as localhost.
- STET_BEHIND_PROXY=https says that a proxy in front of it handles TLS. With no proxy, as on a local network, set it to `none`. Passwords and cookies then travel unencrypted.
- DATA is the folder that it saves in, which has to be on a disk that lasts. After the first start, set DATA_THERE=1, so that it won't start empty if that disk is missing. Back it up with `out/backup --from FOLDER --to NEW_FOLDER`, and never with cp.
- ADMIN_EMAIL and ADMIN_PASSWORD add an admin. Use an address that's yours, since its mail can reset the password. If no admin can sign in, a new address adds another.
- SMTP is the mail relay's HOST:PORT, and SMTP_LOGIN is user:password@HOST if it needs a login. MAIL_FROM is the sender's address, and SITE_URL is where a mail's links lead. Nobody can be invited without these, though SMTP=log prints each mail instead, for a trial.
