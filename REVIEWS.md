# Reviews

## 2027-01-09, at ec9e255

**I found no bug in the rules, the data or who can see what.** There are two flaws of layout, and some cases for the owner to decide.

### What I tried

I read the server and the page, and drove the built server by HTTP and in Chromium, with a mail relay of my own. Scenes, which I didn't commit, covered what takes weeks.

- A visitor and a member on the keeper's queries, a keeper demoted with the desk open, two keepers demoting each other 40 times, repeated invitations, and a kill and restart.
- Double clicks on Pass, Extend, Make master and Register, a handover whose borrower changes while it's being confirmed, and a write-off whose loan changes while it's being typed.
- Nested holds that are cleared and confirmed, a held master, and holds that meet a deadline.
- Control characters, 500 emoji and a lone dot in a mailed reason. Two mailboxes that refused everything didn't delay anyone else's warning.
- A line 15 transfers deep, phone widths and printing. With 5,000 plates in one strain, its pages opened in under 2 seconds, and a hold on them all was confirmed.

### Flaws of layout

1. **A tall family tree prints over the form's footer.** Make 24 transfers from an original, and print its record. The tree should stay in its ruled box, as it does with 12. The box ends early, the last five plates fall outside it, and "Form LC-1 · Keep with the culture" is printed across the tree. No plate is lost.
2. **On a phone, the keeper's Edit button covers the strain's name.** Load the sample, and open Harbor Blue as the keeper, 390 pixels wide. The whole name should show. The button hides the end of "Blue".

### For the owner to decide

I saw each of these. NOTES.md or README.md allows it, but it could hurt someone. The worst comes first.

1. **A plate that was rejected as moldy can be called clear.** Reject Ann's daughter LC-0005 for "Green mold", hold the original, and clear the branch of her borrowed LC-0003. She's told that this "clears LC-0003, LC-0005, LC-0006", and LC-0005 gets a "Cleared" stamp after its "Rejected". She may still have it at home. Should rejected plates be left out, as condemned ones are?
2. **Nothing beside Pass says that the plate has been reported.** Ann reports her own daughter, which awaits inspection. The report is in its own tray, but only "To hand over" carries a warning. The keeper passes both daughters, and the debt is settled for good. Should "To inspect" warn too?
3. **A borrower goes overdue with no advice that works.** One of Ann's daughters has passed, and the keeper holds the other before inspecting her. Sixteen days after the due date, Ann is overdue and can't borrow. She's told to bring her daughters in, and that "There's no need to register more", though the held one can't pass and she was told to keep it sealed. Should she be told to grow another, or get more time?
4. **Discarding a daughter gives her grower no time, though condemning her gives 14 days.** Ann's two daughters passed, but one was held before the second passed. The keeper discards the held one on day 40, and Ann is overdue at once.
5. **A hold can use up a reservation, and the turn with it.** Ann's reserved plate is held from the first day, and the hold is lifted an hour before the reservation lapses. She's told that it "wasn't collected in time", keeps no turn, and Bo gets the plate. Had the hold lasted two hours more, she'd have kept her turn.
6. **Following the advice about a master can cost a member their plate for nothing.** Ann has reserved LC-0002, and Bo is waiting. The keeper tries to make it the master, and is told "Cancel the reservation first". They do, it goes straight to Bo, and they're refused again. Ann has neither the plate nor a place in line. This is the first open question in NOTES.md.
7. **The keeper can shelve new transfers from a held plate.** They're held too, so they can't go out, but NOTES.md also says that a held plate can't be shelved. Which is meant?
8. **A remark can give a grower away for good.** Discard a daughter with "Ann's plate was moldy", and Bo can read that. The form warns against it, but a stamp can never be corrected.

With a held master and two clean plates, only one could be reserved, as the second open question in NOTES.md says.

## 2027-01-09, a second review, at 4114139

**I found three small bugs, and none that loses data or gives away who has a plate.** There are also five more cases for the owner to decide.

### What I tried

I read the server and the page, and looked where the first review hadn't. I drove the built server by HTTP and in Chromium, and two scenes, which I didn't commit, covered what takes weeks.

- **Stored data:** each of the store's files cut in half, emptied and removed, a folder reached through a link, and two servers on one folder. It either kept every plate or didn't start. I also built d911871, filled its store, and upgraded that with a loan, a hold and an invitation under way. Going back was refused.
- **Accounts:** odd and repeated addresses, a disabled invitee, ADMIN_EMAIL set to a member's or a disabled keeper's address, and one member repeating another's request key.
- **A shared computer:** Back after signing out, and a session that ends while a write-off's reason is being typed, followed by Escape, Print and another member's sign-in.
- **Changing one's mind:** Back and reload while tracing, two keepers editing one strain, and a restart while daughters are being registered.
- **Odd input:** markup in names, reports and remarks, bad addresses of pages, two-digit years, and the time zones UTC−11 and UTC+14.
- **Layout:** the desk, People and a hold's pages at 360 pixels, printing from dark mode, and printing a shelf of 101 plates whose last is the master.

I couldn't try out/backup, since this copy of Stet lacks the tool that writes it.

### Bugs

1. **A curly apostrophe splits a species in two.** Load the sample, and add a strain named "Beech Hanger" of the species "Lion’s mane", with the ’ that phones often type. The sample already has that strain under "Lion's mane", so it should be refused. One with another name should take the catalog's spelling, since NOTES.md says that a species has just one. It's accepted as a second Beech Hanger, and the catalog gets two buttons that look alike. A member who presses the first sees only one of the two strains, though the search box treats both apostrophes as the same. Two spaces in "King trumpet" also make a second button.
2. **The Trace page miscounts who will be told.** Lend Ann LC-0002, and pass just one daughter, LC-0004. Bo reports LC-0004, and the keeper presses Trace. The page says "0 members will get a notice". It should count at least Ann, as a confirmation's numbers count a grower. On placing the hold, Ann is told that LC-0004 no longer counts towards her loan, and Bo gets an answer to his report.
3. **A reservation can lapse on the day that's shown, when the clocks go back.** In New York, reserve a plate at 00:10 on October 31, 2027. The bench says "Collect by Nov 7, 2027", and NOTES.md says that the day "is good to its end in any time zone". By 23:15 on November 7, the plate is back on the shelf. At most an hour is lost, once a year.

### For the owner to decide

I saw each of these. Nothing in the notes rules it out, but it could hurt someone. The worst comes first.

1. **A keeper who has been removed can come back by their own invitation.** Kay, a keeper, invites a second address of hers as a keeper, and the first keeper then disables her. She opens the link, signs in as a keeper, and disables the first keeper. The invitation is listed under People, but nothing says who sent it. Should disabling a keeper end the invitations that they sent?
2. **Disable and Make keeper take one click, and ask nothing.** They're side by side under People. Ann has reserved a plate, and Bo is waiting. Press Disable on Ann and then Enable, and her plate is now Bo's. A slip onto Make keeper lets a member see who has every plate. Canceling a single reservation does ask first. Should these?
3. **An overdue member can still collect a plate.** Ann reserves a second strain on day 27 of her loan. On day 32 she's overdue, but her row in "To hand over" has no warning, and the handover goes through. NOTES.md only stops her from reserving, though README.md and her own refusal speak of borrowing. Should the keeper be warned?
4. **An answered report blocks the hold that's being placed.** One keeper presses Trace on a report and types a reason, while another closes that report. Each press of "Place the hold" then says "That report has already been answered", and places nothing. The page doesn't say that there's no hold, or that one can still be placed from the plate's record. Should it go ahead, or say so?
5. **A condemned plate's record can also say that it tested clean.** Hold the original, hold and confirm one branch, and lift the first hold with "Tested clean, safe to use". A condemned plate's last stamp is then "Hold 1 Lifted", and its remarks have that sentence above the one that condemns it. Its status still reads condemned. Notices leave such a plate out of a lifting. Should its record?
