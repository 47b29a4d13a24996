# Reviews

## 8 January 2027, at a903b5d

I tried the built server by direct calls and in Chromium, and lost replies and stale screens in scenes. These gave no wrong answer:
- Strangers, two moves and a tick sent at once, and killing the server six times in the middle of moves.
- Double clicks and double taps on Accept, a tick on a line that was just corrected, and sending a bill or a handover again after a lost reply.
- A receipt of exactly 10 MB, and replacing one after a move, followed by a restart.
- Amounts typed in English and Spanish, odd text and dates, the first and last time zones, and monthly bills from the 31st.
- Printing a statement of 251 lines, 500 families with 40 lines each, and a sheet with 2,000 lines and 600 bills.

### Bugs, worst first

**1. In Arabic, dates are torn apart, and the day lands beside the amount or the name.** It's in every line's history and on the bills' cards, the statement's too.
- Input: on 8 January 2027, a caseworker named "cam" adds a bill, and enters three lines dated 5 January: a payment of $700 toward it, a handover of $200, and "Twin bed" for $250 from Oak Street Furniture. The family opens `/?lang=ar` in Chromium, and then each line's history, and the statement.
- Right: each date in one piece, as `2027/01/05` is at the top of the same card. The family has to be able to read what was paid and when, and who moved or changed a line and when.
- Seen, from left to right on the screen:
  - the payment on its bill: `2027/01/US$ · 05 700.00`
  - the handover in its history: `2027/01/US$ · 05 200.00`
  - the bed in its history: `Twin bed × 1 · 250.00 US$ · 052027/01/ · Oak Street Furniture`
  - who entered a line, or added the bill, and when: `2027/01/cam · 08`

**2. Correcting only a line's essential also changes how many were bought.**
- Input: a family of two adults and three children has the standard list. "Chair", 2 for $40, is entered as "Something that isn't on the list". The caseworker presses Correct, picks the essential Chair, touches nothing else, and saves.
- Right: "Chair × 2". The 2 is a saved fact about the purchase, and the caseworker didn't change it.
- Seen: "How many" turns to 5 with no notice, and "Chair × 5" for $40 is saved. The family is asked to confirm five chairs, and a tick would stop $60 being held back for the three that never came.

### For the owner to decide
The rules allow each of these, and I saw each happen, but it could hurt someone.
1. **Should a supervisor be told when a move ends a question?** A family questioned the price of an accepted $150 bed, and the caseworker moved it away and back. It was never on the supervisor's to-do list while questioned. Once the family ticked it again, she was offered Accept on a card with no sign of the question, which was two links away.
2. **Should a receipt's file name go with a move?** The Okafors downloaded "Haddad lease 14 Elm St.pdf", though a family is never meant to be told who the other is. The Move form says that they can open the receipt, but the card doesn't show its name. The first family can still open it too, which NOTES.md already asks about.
3. **Should Move warn, as the other forms do?** Moving a $1,100 purchase left the other family's $700 rent short by $610. The caseworker stays on the first sheet, and saw no warning.
4. **Should overpaying a bill warn?** Press Pay on $700 of rent, and change the bill to $80 of gas. The $700 stays in the form, and is saved toward the gas without a word.
5. **Should a change to a family's size be recorded?** A supervisor changed five people to one, and what's free went from $1,035 to $2,190, with nothing in any history.
6. **Should a tick count if its sign-in may not be the family's?** A $500 handover was accepted after the sign-in that ticked it had been removed, and the card didn't say that it had. Another was ticked from an address that one supervisor had given herself, and a second accepted it, as README.md warns.
7. **Should a replaced receipt be kept?** A caseworker replaced one after the family's tick, and the line was accepted. Nobody can see the one that the family was shown.
8. **Should a handover be accepted once a bill needs its money?** One of $1,190 was accepted after $700 of rent was added, which left all of the rent short.
9. **Should an allowance stay fixed when its only line was moved away?** A sheet opened with $200 in place of $2,000 then can't be put right.
10. **Should the Move form tell apart relatives who arrive together?** Two families with one name and one arrival date are two identical choices.
11. **Should a line's history name its essential?** A correction from Bed to Sofa reads just the same as the entry before it. And if a line's essential has left the family's list, even its price can't be corrected without dropping that essential.

## 8 January 2027, a second review, at 6f7bfa8

The code hasn't changed since the review above, so its bugs and questions stand. I looked where it didn't, with the built server, Chromium and scenes. These gave no wrong answer:
- Upgrading saved data through three releases, from before bills and before moves, with a receipt and open questions. A data file that's cut short or empty stops the server, which says why.
- A full or failing disk during a move, and then a power cut.
- Expired and repeated invitations, one address in two spellings, and restarting with a demoted admin's or a family's address as ADMIN_EMAIL.
- Pages left open while someone is removed, disabled, promoted or given another's family, two people in one browser, Back after signing out, and signing in again over a half-filled form.
- A line that changes under an open form, a payment whose reply is lost or late, and double taps on "Send the question".
- Amounts typed in French, Ukrainian and Arabic, the family's sheet and statement at 320 pixels in each language, and printing in dark mode.
- Editing the essentials while someone else does, and sorting and searching 42 families.

I couldn't try a backup, since this toolchain doesn't build out/backup.

### Bugs, worst first

**1. Once a receipt has failed to send, the next one that's chosen isn't sent or shown, and "Remove" then sends it.**
- Input: the caseworker presses "Add receipt" with no connection, and chooses bed.png. After 30 seconds the card says "The server can't be reached", with "Try again" and "Remove". The connection comes back, and they press "Add receipt" again, and choose that file or another.
- Right: the receipt is saved, since the server is there and the button was offered. At the least, it's listed as waiting. "Remove" never saves a file.
- Seen, in Chromium and in scenes: nothing happens. The card still has only the old error, a minute later in Chromium and ten in a scene, and the line has no receipt. Pressing "Remove" then saves the file that was chosen second.
- It can lose a receipt, in two ways that I saw in scenes:
  - The line already has good.pdf. The caseworker picks wrong.pdf with no connection, and again once it's back. They notice that it's the wrong file, and press "Remove" beside it. wrong.pdf replaces good.pdf, which is gone for good.
  - A supervisor accepts the line while the second file is stuck. The error leaves the card with no notice, and the line is accepted with no receipt.

**2. In Arabic, a shop's name that starts with a number is turned round.** This is at the top of the card, where the dates in the first review's bug are whole.
- Input: the caseworker enters a lamp from "7-Eleven" and a bed from "99 Cents Only". The family opens `/?lang=ar` in Chromium.
- Right: each name as it was typed, since the family checks it against the receipt.
- Seen: `Eleven-7` and `Cents Only 99`.

### For the owner to decide
The rules allow each of these, and I saw each happen. The numbers go on from the list above.

12. **Should rent that the family says wasn't paid count as overdue?** They questioned a $700 payment with "This was not paid", and the caseworker replied "I'll look into it". Over two weeks after it was due, the bill was "Being checked". It was on neither the caseworker's nor the supervisor's to-do list, and the family had no overdue mark and no open question.
13. **May the person who gave a family's sign-in become their caseworker?** A supervisor gave one to an address of her own, and was then made that family's caseworker. She entered a $500 handover and ticked it, and another supervisor accepted it. NOTES.md says that the caseworker who spends the money never vouches for an address.
14. **Should a returned line still fill a need?** A supervisor returned a confirmed sofa, because the donor said that it was never sent. Its $180 stayed free, and was handed over. Once the sofa was withdrawn, $630 remained for $810 of essentials.
15. **Should a second sheet for one family be questioned, or a sheet be closed?** One with the same name, size, arrival date and caseworker opened with no warning, and has a second $2,000. Nothing removes it.
16. **Should "Use today's list" say what changes?** The agency replaced "Bed" with "Twin bed". The notice gave only the new total, and one press held back $140 again for a bed that had been confirmed and accepted. It can't be undone on that sheet alone.
17. **Should "Free" always be in sight in the list of families?** Once a family has a bill and a few badges, the table is too wide at every window width from 1,280 to 2,560 pixels. "Free" is cut off or hidden until it's scrolled sideways, and with 25 rows the scroll bar is below the screen.
18. **Does the Ukrainian for a move say who moved it?** "Перенесено сюди з відомості іншої родини: Cam" is "Moved here from another family's sheet: Cam", which can be read as naming that family. A native speaker should check it.
