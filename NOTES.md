# Notes

## Open questions
- Should a tick that its line's writer vouched for still fill a need? For now it does, as any tick does, though the line can't be accepted. So what was held back for those goods becomes free, and could be handed over on a tick that does count.

## Who may see and do what
| Person | Sees | Does |
|-|-|-|
| A family member | Their own family's sheet | Confirms or questions each line |
| A caseworker | The sheets of the families given to them, and the list of essentials | Enters, corrects, withdraws and moves lines, replies to questions, and adds and cancels bills |
| A supervisor | Every sheet, and the list of essentials | Accepts or returns lines, cancels bills, opens sheets, gives families their sign-ins, and keeps the list of essentials |
| An admin | What a supervisor does, and the staff's accounts | What a supervisor does. Invites staff, gives roles and disables accounts |

## Rules that always hold
- Nobody can confirm or question a line for a family.
- A line isn't accepted until the family has confirmed it.
- Nobody accepts a line on a tick from a sign-in that they gave or sent a new link to, even once it's removed. That includes admins. The tick that counts is the one that now stands.
- A line is never accepted on a tick that its own writer vouched for. That's one from a sign-in that was given, or sent a new link, by anyone who entered, corrected or moved the line, on any sheet, even once the sign-in is removed. A line that was already accepted on one stays so.
- A family's sign-in keeps its address, and the record of who gave it, even once it's removed.
- A tick is for the line as the family saw it. If the line is corrected, they're asked again.
- A correction never changes a quantity that the caseworker didn't touch.
- Only their caseworker can ask a family again, by correcting the line or by replying to their question.
- Only the family's caseworker enters, corrects, withdraws or moves a line, or adds or replaces its receipt. A line that has a receipt always keeps one.
- A line's receipt only changes to a file that the caseworker chose and didn't remove.
- Once the family has confirmed a line, the caseworker can only correct, withdraw or move it if a supervisor returns it.
- Only a supervisor accepts or returns a line, and nobody accepts a line that they wrote or moved, on any sheet that it has been on.
- A family can question any of their lines that isn't withdrawn, and it's never accepted while that question stands. Only the limit on steps in a row stops them, and only from adding to a question that already stands.
- An accepted line stays as it is, unless a supervisor returns it or the family questions it. A question takes away its acceptance, so it needs a new tick and a new acceptance.
- A returned line stays returned until the caseworker replies, corrects it, withdraws it or moves it.
- A withdrawn line never changes.
- A *move* withdraws a line from one sheet, where it stays and is marked as moved, and puts it on another of the same caseworker's. So whatever these notes say of a withdrawn line goes for the one that's left behind.
- However often a line is moved, it never counts on two sheets. A move happens whole or not at all, and changes no third family's figures.
- A moved line arrives as it's now written, with its date and its receipt, and waits for that family's answer. It's for the same essential if their list has it, and otherwise it's off the list. A payment arrives as a purchase toward no bill.
- A move is refused if the line costs more than remains on the other sheet, or is a handover of more than is free there.
- What was said about a line stays on the sheet where it was said. Only someone who may see the other sheet is told which it is, so a family never is.
- No line is ever deleted. Each change to one is added to its history, as the step that it really was, under the name of whoever made it.
- After 20 steps in a row on one line, a family or a caseworker has to wait for someone else to take one. The family can still take back a tick, and the caseworker can still withdraw the line, if they could before. A move is one of those steps, and the count goes with the line. The card says so when it leaves a button out.
- Donations fill needs without reducing the allowance.
- The amount held back is the missing quantities times their list prices, capped at what remains.
- Every cent of the allowance is spent, being checked, handed over, held back, kept for bills or free.
- A sheet never comes to more than its allowance.
- Money that's held back for essentials, or kept for bills, can't be handed over.
- A purchase may use all that remains, but never silently. The *shortfall* is the list price of all that's still to find, less what remains, or zero if that's negative. If withdrawing a purchase or a handover would lower it, the line's card warns everyone who sees it of that amount, until the line is accepted or withdrawn.
- Only the family's caseworker adds a bill. It's never edited or deleted, but that caseworker or a supervisor can cancel it, for good, with a reason. It says who did each, and when.
- A *payment* is a purchase that goes toward one of its own sheet's bills, in place of an essential. It's an ordinary line, and changing its bill is a correction. A cancelled bill takes no new payments.
- What's *unpaid* on a bill is its amount, less its payments that aren't withdrawn, and never below zero. Overpaying one doesn't pay another, and a cancelled bill has nothing unpaid.
- The amount *kept for bills* is all that's unpaid, capped at what remains after what's held back. Only the rest is free.
- Paying up to what's unpaid on a bill never changes what's free.
- The money available for bills is what remains, less the list price of all that's still to find, or zero if that's negative. If more is unpaid, the sheet tells everyone that the bills are *short by* the difference. If withdrawing a purchase or a handover would lower that, the line warns of that amount, wherever a warning about essentials would appear.
- On a sheet with no bills, nothing is kept for them, and nothing warns about them.
- An allowance is fixed once its sheet has a line. A bill isn't a line.
- Only a supervisor opens or changes a sheet, gives a family a sign-in, or changes the list of essentials.
- No account is both a family's and the staff's, and none moves from one to the other. Only an admin gives a role.
- A family sees only their own sheet, and a caseworker only their own families'. Bills are seen by just those who see their sheet.

## Other rules
- Nobody joins by themselves. Everyone is invited, and chooses their own password by a mailed link. So a family needs an email address, and the staff can't tick for them even at their request.
- A supervisor vouches that an address is the family's. They may later become that family's caseworker, and the family then needs a sign-in from someone else for the lines that they write.
- A confirmed line that only another supervisor may accept stays off this one's to-do list, and its card says why. They can still return it. The form for giving a sign-in warns of this, and so does "Send a new link", before anything is sent.
- A line whose writer vouched for its tick is on every supervisor's to-do list, that writer's too. Its card tells only them why nobody may accept it, and that the family has to question it and then confirm it from another sign-in.
- A line's history shows the address beside each tick and question. It's only missing for a sign-in that was removed before addresses were kept.
- A sign-in that was given before givers were recorded bars nobody, unless someone has since sent it a new link.
- An essential is needed for each person, each adult, each child or each home. More of one than is needed doesn't make up for another.
- An essential that's added under a removed one's name is that same essential, or the last removed if there are several. So its lines count again, and it's back in its old place on the list. Names match as they do for duplicates, and the standard list counts as adding. Renaming an essential never makes it another one, and those removed before removals were recorded aren't remembered.
- What's *still to find* is what's missing, less the goods on lines that await the family's answer, and never below zero. A returned line that they haven't answered still awaits it. Questioned goods don't lessen it, and the caseworker's picker gives their number separately.
- If a caseworker is disabled or promoted, or their invitation is withdrawn, nothing can be entered for their families until a supervisor gives them another. Supervisors see "Needs a caseworker" in place of the name, on those sheets, in the list of families and on the to-do list. One who has only been invited counts as working. The family still sees the name, or no caseworker if the invitation was withdrawn.
- A purchase is set aside as soon as it's entered, and shown as "being checked". Its goods stay missing until the family confirms them, so their list price is held back as well until then.
- A donation needs the family's tick too. Money that's handed over is a line, which the family confirms and a supervisor accepts.
- A sheet keeps the list and the prices that it was opened with, until a supervisor brings it up to date. Neither that nor a change to the family's size is recorded on the sheet, since only lines have a history.
- On a new line, picking an essential suggests how many are still to find, or 1 if none are, and picking a bill suggests 1. That stops once the caseworker types in "How many", and doesn't depend on whether they've written a description.
- Something that the family already owns is entered as a donation.
- A handover can be corrected to the same amount or less, even if less is free by then. It can still be accepted if an essential has gone missing or a bill has been added since.
- The warnings about the money for essentials and for bills follow the sheet as it changes. The forms for entering and correcting a purchase give them before the line is saved. They refuse nothing and move no figure.
- A bill has the same limits on its name and its amount as a line, and bills may come to more than remains. Its due date is within a year of today, either way. The page goes by the caseworker's own date, and the server takes a date that's within a year of today anywhere on Earth.
- A bill can repeat monthly, as up to 12 separate bills, each on the first one's day of the month, or on the last day of a shorter month. Only the first has to be due within a year.
- Bills are listed earliest due first, and then in the order that they were added, on the statement too. Each shows what's unpaid, its payments, who added or cancelled it and when, and any reason. A withdrawn payment is still listed there, as withdrawn or moved.
- A bill is the first of these that applies: Cancelled; Questioned, if a payment has an open question; Overdue, if something is unpaid after its due date; Due, if something is unpaid; Being checked, if its accepted payments don't cover it; or Paid.
- A bill can be cancelled even once it's paid, and the caseworker needs nobody's leave. Its payments stay, and can be corrected to any amount. One that's taken off a cancelled bill can't be put back.
- "Pay" is offered while something is unpaid, and fills that in. The family's button on a payment says that it was paid. Its card names its bill and due date, and so does each entry or correction in its history.
- A family is asked whether a payment was paid, and with other lines beside it, one heading asks about both. Their reasons for questioning one are that it wasn't paid, that the amount looks wrong, or another question. A question keeps the words that it was asked in, whatever the line becomes. A payment only shows its quantity if that's more than one.
- The caseworker picks the other family by name and arrival date. A card that was moved links to the line on the other sheet, with its history open. The statement leaves out a line that was moved away.
- A family's list has an essential even if they need none of it, as with a school bag and no children. So a moved line stays for that essential, and the form for correcting it says "none needed".
- A move is no way out of the limit on steps in a row, so a line at that limit can be withdrawn but not moved.
- The first family can still open the receipt of a line that was moved away, as with a withdrawn one. They never see one that's added later.
- A line that's moved back is a new card on its first sheet, and doesn't get back a tick, a bill, or an essential that it lost on the way.
- A caseworker's to-do list, and the number beside it, include the bills with something unpaid that are past due or due within seven days. The list of families has a column for what's kept for bills once any of them has one. It marks those with something unpaid past its date, even if the bill shows as Questioned. Whether a bill is late goes by the viewer's own date.
- In a window of 1,280 pixels or more, every column of the list of families is in sight without scrolling sideways. Names, badges and headings wrap to make room.
- A family can change their answer until the line is withdrawn, within the limit on steps in a row.
- A returned or questioned purchase stays set aside until it's corrected or withdrawn. Returning a line doesn't take away the family's tick.
- A question counts as open, even on a returned line, until the caseworker replies, corrects, withdraws or moves it, or the family confirms. A line's card shows every question and return since the caseworker last answered.
- The family can read every note on their lines, including a supervisor's.
- A caseworker can add a receipt to a line, or replace it, until the line is accepted, and the family's tick stays. It's a photo or a PDF of up to 10 MB, and is shown as it was sent, with any location that the camera put in it. One that's replaced isn't kept, and the history only says that another was added.
- A receipt is sent as soon as it's chosen, and takes the place of any that failed or is still on its way, even if that one arrives later. "Remove" saves nothing. A file that the server may already have can't be removed, so the card says to check the receipt, and "Cancel" only stops one that hasn't left yet.
- If a line stops taking receipts while one is unsent, as when it's accepted, the caseworker is told that the file wasn't saved, on whichever screen that tab is showing. The notice stays until it's dismissed. An unsent file is forgotten if the page is closed or reloaded.
- A line can't be dated in the future, but can be dated before the family arrived. The page goes by the caseworker's own date, and the server by the latest date anywhere on Earth.
- The staff have no quota of lines or receipts, and a family is only limited by the 20 steps in a row.
- In any language, each date and amount is drawn in one piece, and each name or note in the direction of its own first letter. What's around them goes in the page's direction, so in Arabic a line's quantity is to the left of its name.
- Amounts are in US dollars.
