# Reviews

## 2027-01-09, at ec9e255

**I found no bug in the rules, the data or who can see what.** There are two flaws of layout, and some cases for the owner to decide.

### What I tried

I read the server and the page, and drove the built server by HTTP and in Chromium, with a mail relay of my own. Scenes, which I didn't commit, covered what takes weeks.

- A visitor and a member on the keeper's queries, a keeper demoted with the desk open, two keepers demoting each other 40 times, repeated invitations, and a kill and restart.
- Double clicks on Pass, Extend, Make master and Register, a handover whose borrower changes while it's being confirmed, and a write-off whose loan changes while it's being typed.
- Nested holds that are cleared and confirmed, a held master, and holds that meet a deadline.
- Control characters, 500 emoji and a lone dot in a mailed reason. Two mailboxes that refused everything didn't delay anyone else's warning.
- A line 15 transfers deep, phone widths and printing. With 5,000 plates in one strain, its pages opened in under 2 seconds, and a hold on them all was confirmed.

### Flaws of layout

1. **A tall family tree prints over the form's footer.** Make 24 transfers from an original, and print its record. The tree should stay in its ruled box, as it does with 12. The box ends early, the last five plates fall outside it, and "Form LC-1 · Keep with the culture" is printed across the tree. No plate is lost.
2. **On a phone, the keeper's Edit button covers the strain's name.** Load the sample, and open Harbor Blue as the keeper, 390 pixels wide. The whole name should show. The button hides the end of "Blue".

### For the owner to decide

I saw each of these. NOTES.md or README.md allows it, but it could hurt someone. The worst comes first.

1. **A plate that was rejected as moldy can be called clear.** Reject Ann's daughter LC-0005 for "Green mold", hold the original, and clear the branch of her borrowed LC-0003. She's told that this "clears LC-0003, LC-0005, LC-0006", and LC-0005 gets a "Cleared" stamp after its "Rejected". She may still have it at home. Should rejected plates be left out, as condemned ones are?
2. **Nothing beside Pass says that the plate has been reported.** Ann reports her own daughter, which awaits inspection. The report is in its own tray, but only "To hand over" carries a warning. The keeper passes both daughters, and the debt is settled for good. Should "To inspect" warn too?
3. **A borrower goes overdue with no advice that works.** One of Ann's daughters has passed, and the keeper holds the other before inspecting her. Sixteen days after the due date, Ann is overdue and can't borrow. She's told to bring her daughters in, and that "There's no need to register more", though the held one can't pass and she was told to keep it sealed. Should she be told to grow another, or get more time?
4. **Discarding a daughter gives her grower no time, though condemning her gives 14 days.** Ann's two daughters passed, but one was held before the second passed. The keeper discards the held one on day 40, and Ann is overdue at once.
5. **A hold can use up a reservation, and the turn with it.** Ann's reserved plate is held from the first day, and the hold is lifted an hour before the reservation lapses. She's told that it "wasn't collected in time", keeps no turn, and Bo gets the plate. Had the hold lasted two hours more, she'd have kept her turn.
6. **Following the advice about a master can cost a member their plate for nothing.** Ann has reserved LC-0002, and Bo is waiting. The keeper tries to make it the master, and is told "Cancel the reservation first". They do, it goes straight to Bo, and they're refused again. Ann has neither the plate nor a place in line. This is the first open question in NOTES.md.
7. **The keeper can shelve new transfers from a held plate.** They're held too, so they can't go out, but NOTES.md also says that a held plate can't be shelved. Which is meant?
8. **A remark can give a grower away for good.** Discard a daughter with "Ann's plate was moldy", and Bo can read that. The form warns against it, but a stamp can never be corrected.

With a held master and two clean plates, only one could be reserved, as the second open question in NOTES.md says.
