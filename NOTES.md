# Notes

## Open questions
There are none.

## Rules that always hold

### Who sees and does what
Nobody sees or does more than their row says.

| Person | Sees | Does |
|-|-|-|
| A family member | Their own family's sheet | Confirms or questions each line |
| A caseworker | The sheets of the families given to them, and the list of essentials | On those sheets, enters, corrects, withdraws and moves lines, adds receipts, replies to questions, and adds and cancels bills |
| A supervisor | Every sheet, and the list of essentials | Accepts or returns lines, cancels bills, opens and changes sheets, gives families their sign-ins, and keeps the list of essentials |
| An admin | What a supervisor does, and the staff's accounts | What a supervisor does. Invites staff, gives roles and disables accounts |

- No account is both a family's and the staff's, and none moves from one to the other. So nobody can confirm or question a line for a family.
- A family's sign-in keeps its address and the record of its *givers*, even once it's removed. They're whoever gave it or sent it a new link.

### Lines
- A line is only accepted on the family's tick, and the tick that counts is the one that now stands. It takes a supervisor who is neither a giver of that sign-in nor one of the line's *writers*, who are whoever entered, corrected or moved it, on any sheet. If one person is both a writer and a giver, nobody can accept it. All of this goes for admins too.
- A tick is for the line as the family saw it. Only their caseworker can ask them again, by correcting the line or by replying to their question.
- A family can question any line that isn't withdrawn. That takes away their tick and any acceptance, so it needs both again. Otherwise an accepted line only changes if a supervisor returns it.
- Once a line is confirmed, it has to be returned before the caseworker can correct, withdraw or move it. It stays returned until they do one of those, or reply.
- A correction never changes a quantity that the caseworker didn't touch.
- A line's receipt only changes to a file that the caseworker chose and didn't remove, so a line that has one always keeps one.
- No line is ever deleted, and a withdrawn one never changes. Each change is added to the line's history, as the step that it really was, under the name of whoever made it.
- After 20 steps in a row on one line, a family or a caseworker has to wait for someone else to take one, and the card says so. The family can still take back a tick, and the caseworker can still withdraw the line, if they could before. A move is one of those steps, and the count goes with the line.

### Moves
- A *move* withdraws a line from one sheet, where it stays and is marked as moved, and puts it on another of the same caseworker's. It happens whole or not at all, so a line never counts on two sheets, and no third family's figures change.
- The line arrives unanswered, as it's now written, with its date and its receipt, and has to fit that sheet's money as a new line would. It goes toward no bill, and keeps its essential only if that family's list has it, even if they need none. Moving it back restores nothing that it lost.
- What was said about a line stays on the sheet where it was said. Only someone who may see the other sheet is told which it is, so a family never is.

### Money
- Every cent of the allowance is spent, being checked, handed over, held back, kept for bills or free. A sheet never comes to more than its allowance, which is fixed once it has a line. A bill isn't a line.
- Donations fill needs without reducing the allowance.
- The amount *held back* is the missing quantities times their list prices, capped at what remains. The amount *kept for bills* is all that's unpaid, capped at what remains after that. Only the rest is *free*, and only what's free can be handed over.
- A purchase may use all that remains, but never silently. The *shortfall* is the list price of all that's still to find, less what remains. If more remains than that, the rest is for the bills, and the sheet tells everyone how much they're *short by*. If withdrawing a purchase or a handover would lower either figure, its card warns everyone of that amount, until it's accepted or withdrawn.

### Bills
- A bill is never edited or deleted, but it can be cancelled, for good, with a reason. It says who added or cancelled it, and when.
- A *payment* is a purchase that goes toward one of its own sheet's bills, in place of an essential. It's an ordinary line, and changing its bill is a correction. A cancelled bill takes no new payments, even one that was taken off it.
- What's *unpaid* on a bill is its amount, less its payments that aren't withdrawn, and never below zero. Overpaying one doesn't pay another, and a cancelled bill has nothing unpaid. Paying up to what's unpaid never changes what's free.

## Other rules

### People
- Everyone is invited, and chooses their own password by a mailed link. So a family needs an email address.
- A line's history shows the address beside each tick and question, unless that sign-in was removed before addresses were kept. The family can read every note there, including a supervisor's.
- A supervisor who can't accept a confirmed line is told why on its card, and can still return it. It stays off their to-do list, unless nobody may accept it. Then it's on every supervisor's, and the card tells them, but not the family, how to get a tick that counts. Giving a sign-in or sending a new link warns of this first.
- If a caseworker is disabled or promoted, or their invitation is withdrawn, supervisors see "Needs a caseworker" wherever the name was, and nothing can be entered until the family has another. One who has only been invited counts as working. The family still sees the name, unless the invitation was withdrawn.

### Essentials
- An essential is needed for each person, each adult, each child or each home. More of one than is needed doesn't make up for another. Something that the family already owns is entered as a donation.
- What's *still to find* is what's missing, less the goods that await the family's answer, even on a returned line. Questioned goods don't lessen it, and the caseworker's picker gives their number separately.
- A sheet keeps the list and the prices that it was opened with, until a supervisor brings it up to date. Neither that nor a change to the family's size is recorded.
- An essential that's added under a removed one's name is that same essential, or the last removed if there are several. So its lines count again, and it's back in its old place. Names match as they do for duplicates, and the standard list counts as adding. Renaming an essential never makes it another one, and those removed before removals were recorded aren't remembered.

### Lines
- Amounts are in US dollars. A line can be dated before the family arrived, but not in the future. The page goes by the viewer's own date, for bills too, and the server takes whatever would be right somewhere on Earth.
- A donation and a handover need a tick and an acceptance, as a purchase does. A handover can be corrected to the same amount or less, even if less is free by then.
- On a new line, picking an essential suggests how many are still to find, or 1 if none are, and picking a bill suggests 1. That stops once the caseworker types in "How many".
- The forms for entering and correcting a purchase give its warnings before it's saved. Warnings follow the sheet as it changes, and refuse nothing.
- Returning a line doesn't take away the family's tick. A question stays open, even on a returned line, until the caseworker replies, corrects, withdraws or moves it, or the family confirms. A card shows every question and return since the caseworker last answered.
- To move a line, the caseworker picks the other family by name and arrival date. Each of the two cards links to the other, with its history open, and the statement leaves out the one that was moved away. The first family can still open the receipt that it had then, but never a later one.
- A receipt is a photo or a PDF of up to 10 MB, and is shown as it was sent, with any location that the camera put in it. It can be added or replaced until the line is accepted, and the family's tick stays. The history only says that one was added.
- A receipt is sent as soon as it's chosen, in place of any that failed or is still on its way. One that the server may already have can't be removed or cancelled, so the card says to check the receipt. If the line stops taking receipts while one is unsent, a notice says so on any screen of that tab, until it's dismissed. Closing or reloading the page forgets an unsent file.

### Bills
- A bill has the same limits on its name and its amount as a line, and bills may come to more than remains. It's due within a year of today, either way. It can then repeat monthly, as up to 12 separate bills, each on the first one's day of the month, or on the last day of a shorter month.
- A bill is the first of these that applies: Cancelled; Questioned, if a payment has an open question; Overdue, if something is unpaid after its due date; Due, if something is unpaid; Being checked, if its accepted payments don't cover it; or Paid. Even a paid one can be cancelled.
- Bills that are due on the same day are listed in the order that they were added. Each shows its payments, even withdrawn or moved ones. "Pay" is offered while something is unpaid, and fills that in.
- A payment's card and history name its bill and due date, and only show a quantity of more than one. The family is asked whether it was paid, and can say that it wasn't, that the amount looks wrong, or that they have another question. A question keeps its words, whatever the line becomes.
- A caseworker's to-do list, and the number beside it, include the bills with something unpaid that are past due or due within seven days.

### Screens
- The list of families marks those with something unpaid past its date, and has a column for what's kept for bills once any of them has a bill. In a window of 1,280 pixels or more, every column is in sight.
- In any language, each date and amount is drawn in one piece, and each name or note in the direction of its own first letter. What's around them goes in the page's direction, so in Arabic a line's quantity is to the left of its name.
