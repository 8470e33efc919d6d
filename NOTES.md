# Notes

## Rules that must always hold

Who may see and do what:

- A visitor sees nothing but the sign-in form. Nobody creates their own account, or gets in by the invitation of someone who has since been disabled or demoted. README.md's known limits give the one exception.
- A member sees every strain, every plate, every hold and the whole lineage. They can reserve a plate, cancel their own reservation, register daughters of a plate that they have on loan, wait for a strain, and report contamination.
- Only the keeper adds strains and originals, makes transfers in the library, chooses a strain's master or makes it ordinary, hands plates over, inspects, discards, extends or forgives a loan, places, lifts and confirms holds, clears branches, sees a hold's page, and manages people. A keeper can also borrow, as any member does.
- Only the keeper sees who has someone else's plate. That covers who reserved it, who grew it, who reported it and who is waiting, since each would give the borrower away.
- Only the borrower and the keeper read a write-off's reason, however old it is, and no printed record shows it.
- Nobody reads another person's notices.

Lending:

- A plate is promised to one person at a time. The promise ends only when they or the keeper cancel it, it lapses, or the keeper discards or condemns the plate or disables them.
- A plate has a borrower just when it's promised or has gone out, and a deadline just while it's reserved or on loan. Once it has gone out, it never comes back.
- A reservation's deadline never moves. A loan's moves only when the keeper extends it or it gets time to recover, and never to an earlier day.
- Nobody is made a borrower or put on a waiting list unless they asked, or kept a turn. Neither changes anyone else's order on the list.
- Disabling a member leaves them with no reservation and no place on a list, and no disabled member gains either.
- A strain's last clean plate is never lent. A clean plate is one that's in the library, has passed inspection and isn't on hold.
- A strain has one master at most, which is one of its plates on the shelf. A master is never reserved or handed over.
- A daughter reaches the shelf only after the keeper has inspected it.
- A loan is repaid only by two daughters that count: the borrower's daughters of that plate that passed inspection, and aren't on hold, discarded or condemned. A settled debt is never reopened.

Contamination:

- A hold covers the suspect plate and all its descendants, including later ones, apart from the branches that have been cleared from it.
- Whoever has a plate that goes on hold gets a notice of that hold, which names the plate. A borrower still has a plate after repaying, since they may be growing from it.
- A held plate can't be reserved, go out, pass inspection or settle a debt.
- Lifting or confirming one hold leaves any others standing, and that hold never changes again. Clearing frees only that branch, from that hold. Confirming condemns exactly what that hold still covers.
- A condemned plate stays condemned. It's never again cleared, shelved, reserved, lent or counted towards an open debt, and nobody owes anything for borrowing it.
- Nothing newly calls a spoiled plate clear. A plate is spoiled once it's rejected, discarded or condemned.

The catalog and the lineage:

- A species appears once in the catalog.
- Every plate can be traced to an original of its own strain. Its ancestry is never rewritten, and its record is never deleted.

## Other rules

Reserving and waiting:

- A member may have 3 plates reserved or on loan, one of each strain. While a loan is overdue they can't reserve, but can collect a plate that they reserved earlier.
- A reservation has to leave a clean plate that's promised to nobody. If a hold or a discard then takes that one, the last clean plate stays in the library even though it's reserved.
- A reservation's 7 days run even while its plate is held. A loan's 28 count from the handover, and an extension's 14 from the due date, or from today if that has passed. Every deadline has 24 hours' grace, so that the day that's shown is good to its end in any time zone.
- When a plate comes free, it's reserved for whoever has waited longest for the strain, who gets the newest plate other than the master. Someone who can't borrow just then is passed over, and keeps their place.
- Someone who has had 10 turns in 24 hours can't join another list until that's no longer so. They keep their places, and can still keep a turn or reserve a free plate.
- A member keeps their turn if their reserved plate is discarded or condemned, or if the reservation lapses or the keeper cancels it while the plate is held or is the last clean one. They go on the strain's list behind earlier kept turns and ahead of everyone who joined, and their notice says so and gives the cause. The turns from one confirmation go by earliest reservation, and then by lowest plate number. Canceling your own reservation keeps no turn, even for a keeper. A keeper who discards their own reserved plate does keep it, with no notice.

Masters:

- The keeper can make any plate on the shelf its strain's master, even a held one, and the earlier master then becomes ordinary. A reserved plate is refused until its reservation is canceled, and a canceled plate goes straight to whoever is waiting. Only the master can be made ordinary, so a stale page can't undo a later choice. Neither change takes a reason or leaves a stamp.
- A clean master is the plate that stays, so all the strain's other clean plates can be lent, its own transfers included. While it's held it stays the master, and another clean plate has to stay too. A strain has no master at first, even in the sample collection, or once its master is discarded or condemned.
- Everyone sees "Master" beside it on the strain's page, in the register and on its record, in print too. Whoever tries to reserve it is told that it's the master, whatever else would stop them.

Repaying:

- Up to 6 daughters of one loan can await inspection, held ones included. So a borrower with six waiting can't register a replacement, even one that they're asked for, until the keeper rejects or passes one. Spare ones can be shelved after the loan is repaid.
- A daughter is handed in once she counts, or has passed and is on hold in the library. One that's held after going out to someone else has to be replaced. A grower is told when a hold or a discard stops a daughter from counting, but gets no more time.
- A loan is overdue after its due date, unless its plate is held or two of its daughters are handed in. Daughters that await inspection, even held ones, make up that number until 14 days after the due date as it then stands, whenever they were registered. After that they can still pass and repay the loan.
- A borrower's next step is one of four, or none while their plate is held or two daughters are handed in. The bench shows an alert for all but the second, and a refusal gives the first that fits any of their overdue loans.
  1. Register a replacement, if they're short without a daughter that's held while she awaits inspection.
  2. Register daughters, if they're otherwise short.
  3. Bring in only those that aren't held, if they have enough without the held ones.
  4. Bring them all in, and register no more.
- A borrower who has daughters to register is reminded of how many, a week before the loan is due.
- A loan gets time to recover when a lifting or a clearing leaves its plate under no hold, or a confirmation condemns a daughter that was registered for it, even a rejected one. If it's still open, it becomes due 14 days from then, unless it's already due later. A moved date brings an extension's stamp, a notice and a fresh reminder.

Reports and holds:

- Any member can report any plate, and can have one open report on it, and 30 in all. What they write is for the keeper alone. A report stops nothing, but the desk warns of it beside a handover of that strain, and not beside an inspection.
- A hold that answers a report is refused if that report has been answered meanwhile. It can still be placed from the plate's record.
- A daughter that's registered under a standing hold brings no new notice, since its grower has had one for the parent.
- The keeper can clear any plate that a hold covers, other than its suspect or a condemned one. That plate and its descendants follow the usual rules at once, even if their parent is still held. Whoever has one is told that it's clear, or that another hold still covers it. The hold's later notices leave them out, and a plate that's registered in the branch afterwards shows nothing of it.
- A clearing or a confirmation takes a public finding. Each plate that's called clear or newly condemned gets a dated stamp with the hold's number, and the finding goes in the keeper's remarks, in print too.
- A plate that's already spoiled leaves a hold with the rest, but no clearing or lifting names it in a notice, stamps it "Cleared" or puts a finding on its record, which shows only that the hold was lifted. Someone with no other plate there hears nothing. That goes for the findings of all past liftings too. A stamp or a finding stays on a plate that's spoiled afterwards, and so does a "Cleared" stamp that an earlier release gave a spoiled plate, with its finding.
- Before confirming, the keeper sees how many plates will be discarded and rejected, loans written off, members told and clean plates left, with a warning if none is left. It's refused, and shown afresh, if those numbers, the plates, their statuses or what the grower would be told have changed since.
- Confirming a hold discards its plates that are in the library, rejects those that await inspection, and writes off those that are on loan. Whoever has a newly condemned plate, or its reservation, gets one notice. It names their plates, says what became of their loan or reservation, and tells them to destroy those at home, and anything grown from them that wasn't cleared.
- A grower whose loan stays open is told that a condemned daughter doesn't count. They're told to replace her unless two others are handed in, or await inspection and aren't held.
- A standing hold still covers a plate that another has condemned, but the plate reads "Condemned" wherever it would read "On hold", and the desk's counts leave it out. A new hold's notice names it, and says that it should still be destroyed.

The catalog and the register:

- Names and species are compared without regard to capitals, with ', ‘, ’ and ʼ as one character, and with any run of spaces, no-break ones included, as one space. A strain whose name and species then match another's is refused, though twins that an earlier release saved can be edited and renamed.
- A species has one spelling. A new strain takes the catalog's, and correcting its capitals, apostrophes or spaces in one strain corrects them in all. Strains that an earlier release spelled differently keep their spellings until then, and share one button, spelled as the oldest is.
- A plate can't be dated in the future, or before its parent. A daughter may be dated before the handover, since handovers get recorded late.
- The keeper's own transfers go straight to the shelf, leave the parent there, and never count towards anyone's debt. They can be made from a held plate, and are then held too.
- Every member sees a write-off's stamp and its date, and the keeper's other remarks, such as the reasons for rejections and holds. Those can't be corrected.
- A printed record names no borrower or grower, even the keeper's copy, since it's kept with the culture.

People and mail:

- Two members may have the same name, so the keeper is always shown a member's email address with it.
- Disabling someone or changing their role takes one click, and asks nothing first.
- Disabling or demoting a keeper withdraws every unaccepted invitation that they were the last to send, whatever its role now, and every one that has no known sender. Those people leave the People list, and can be invited again. Restoring the keeper brings none back. Someone who has only been invited as a keeper isn't one yet, so removing them withdraws nothing.
- A disabled member's reserved plates go back to the shelf or to whoever is next, and their loans stand. They keep no turn, even when a reservation ends that an earlier release let them keep. Enabling them restores nothing, and they then find a notice of each reservation that ended.
- Each notice is also sent by email. If the relay is down or refuses it, it's tried again for 14 days, so letters can arrive out of order.
- Of the notices that are left while a member is disabled, only those of a hold, or its lifting, clearing or confirmation, are mailed. News of their debt isn't, even that a daughter is held or condemned, unless it's part of a confirmation's notice about a plate that they have. A letter that was already waiting still goes.
