# Reviews

## 8 January 2027, at a903b5d

I tried the built server by direct calls and in Chromium, and lost replies and stale screens in scenes. These gave no wrong answer:
- Strangers, two moves and a tick sent at once, and killing the server six times in the middle of moves.
- Double clicks and double taps on Accept, a tick on a line that was just corrected, and sending a bill or a handover again after a lost reply.
- A receipt of exactly 10 MB, and replacing one after a move, followed by a restart.
- Amounts typed in English and Spanish, odd text and dates, the first and last time zones, and monthly bills from the 31st.
- Printing a statement of 251 lines, 500 families with 40 lines each, and a sheet with 2,000 lines and 600 bills.

### Bugs, worst first

**1. In Arabic, dates are torn apart, and the day lands beside the amount or the name.** It's in every line's history and on the bills' cards, the statement's too.
- Input: on 8 January 2027, a caseworker named "cam" adds a bill, and enters three lines dated 5 January: a payment of $700 toward it, a handover of $200, and "Twin bed" for $250 from Oak Street Furniture. The family opens `/?lang=ar` in Chromium, and then each line's history, and the statement.
- Right: each date in one piece, as `2027/01/05` is at the top of the same card. The family has to be able to read what was paid and when, and who moved or changed a line and when.
- Seen, from left to right on the screen:
  - the payment on its bill: `2027/01/US$ · 05 700.00`
  - the handover in its history: `2027/01/US$ · 05 200.00`
  - the bed in its history: `Twin bed × 1 · 250.00 US$ · 052027/01/ · Oak Street Furniture`
  - who entered a line, or added the bill, and when: `2027/01/cam · 08`

**2. Correcting only a line's essential also changes how many were bought.**
- Input: a family of two adults and three children has the standard list. "Chair", 2 for $40, is entered as "Something that isn't on the list". The caseworker presses Correct, picks the essential Chair, touches nothing else, and saves.
- Right: "Chair × 2". The 2 is a saved fact about the purchase, and the caseworker didn't change it.
- Seen: "How many" turns to 5 with no notice, and "Chair × 5" for $40 is saved. The family is asked to confirm five chairs, and a tick would stop $60 being held back for the three that never came.

### For the owner to decide
The rules allow each of these, and I saw each happen, but it could hurt someone.
1. **Should a supervisor be told when a move ends a question?** A family questioned the price of an accepted $150 bed, and the caseworker moved it away and back. It was never on the supervisor's to-do list while questioned. Once the family ticked it again, she was offered Accept on a card with no sign of the question, which was two links away.
2. **Should a receipt's file name go with a move?** The Okafors downloaded "Haddad lease 14 Elm St.pdf", though a family is never meant to be told who the other is. The Move form says that they can open the receipt, but the card doesn't show its name. The first family can still open it too, which NOTES.md already asks about.
3. **Should Move warn, as the other forms do?** Moving a $1,100 purchase left the other family's $700 rent short by $610. The caseworker stays on the first sheet, and saw no warning.
4. **Should overpaying a bill warn?** Press Pay on $700 of rent, and change the bill to $80 of gas. The $700 stays in the form, and is saved toward the gas without a word.
5. **Should a change to a family's size be recorded?** A supervisor changed five people to one, and what's free went from $1,035 to $2,190, with nothing in any history.
6. **Should a tick count if its sign-in may not be the family's?** A $500 handover was accepted after the sign-in that ticked it had been removed, and the card didn't say that it had. Another was ticked from an address that one supervisor had given herself, and a second accepted it, as README.md warns.
7. **Should a replaced receipt be kept?** A caseworker replaced one after the family's tick, and the line was accepted. Nobody can see the one that the family was shown.
8. **Should a handover be accepted once a bill needs its money?** One of $1,190 was accepted after $700 of rent was added, which left all of the rent short.
9. **Should an allowance stay fixed when its only line was moved away?** A sheet opened with $200 in place of $2,000 then can't be put right.
10. **Should the Move form tell apart relatives who arrive together?** Two families with one name and one arrival date are two identical choices.
11. **Should a line's history name its essential?** A correction from Bed to Sofa reads just the same as the entry before it. And if a line's essential has left the family's list, even its price can't be corrected without dropping that essential.
