# Notes

## Open questions

The brief leaves these open. Each says what the library does today.

- **Does the suspect plate go on hold with its descendants?** Yes.
- **Does a later hold reopen a debt that was settled?** No. But while a loan is open, a daughter that passed inspection stops counting for as long as it's held.
- **Who "has" a plate that was cut up?** Its borrower, even after repaying, since they may still be growing from it. So they get the notice of a hold.
- **Does a report stop a plate from going out?** No, only the keeper's hold does. The desk warns the keeper about a strain that has an open report.
- **Who is a member?** Anyone who confirms an email address. Every limit is for one account, so someone with several addresses can reserve every spare plate. To take members only by invitation, change share/joining.stet.
- **Should a member keep their turn if their reserved plate is held or discarded?** They don't. A held reservation lapses after its week, though they couldn't collect it, and they start again at the back of the list. Its week could pause, or they could go back to the front.
- **Should registering daughters be enough to put off a late loan?** It is, even if they're never brought in, until the keeper rejects them. The member can then register two more. The keeper could be asked to mark them as received.
- **Can a daughter be dated before its parent was handed over?** Yes, as long as it's no older than its parent. It could be refused, at the cost of a handover that the keeper recorded late.
- **Should the reason for a write-off or a rejection be public?** It is, and the form warns against naming anyone, but "moved away" can still give a borrower away. It could go only to the borrower.
- **Should disabling a member end their reservations?** It doesn't, so those stand until they lapse or the keeper cancels them. A disabled member is still mailed their notices, since they may have a held plate.

## Rules that must always hold

Who may see and do what:

- A visitor sees nothing but the sign-in form.
- A member sees every strain, every plate, every hold and the whole lineage.
- A member can reserve a plate, cancel their own reservation, register daughters of a plate that they have on loan, wait for a strain, and report contamination.
- Only the keeper adds strains and originals, makes transfers in the library, hands plates over, inspects, discards, extends or forgives a loan, places and lifts holds, and manages people. A keeper can also borrow, as any member does.
- Only the keeper sees who has someone else's plate. That covers who reserved it, who grew it, who reported it and who is waiting, since each would give the borrower away.
- Nobody reads another person's notices.

Lending:

- A plate is promised to one person at a time. The promise ends only when they or the keeper cancel it, or it lapses.
- A plate has a borrower just when it's promised or has gone out, and a deadline just while it's reserved or on loan.
- A reservation's deadline never moves. A loan's moves only when the keeper extends it, and never to an earlier day.
- Nobody is made a borrower unless they asked, by reserving or by joining the waiting list.
- A strain's last clean plate is never lent. A clean plate is one that's in the library, has passed inspection and isn't on hold.
- A plate that has gone out never comes back.
- A daughter reaches the shelf only after the keeper has inspected it.
- A loan is repaid only by two of the borrower's daughters of that plate, which passed inspection and aren't on hold.

Contamination:

- A hold covers the suspect plate and all its descendants, including those that are registered later.
- Whoever has a plate that goes on hold gets a notice of that hold, which names the plate.
- A held plate can't be reserved, go out, be shelved or settle a debt.
- Lifting one hold leaves any others standing.

Lineage:

- Every plate can be traced to an original of its own strain. Its ancestry is never rewritten, and its record is never deleted.

## Other rules

- A reservation has to leave a clean plate that's promised to nobody. If a hold or a discard then takes that one, the last clean plate stays in the library even though it's reserved.
- A reservation lasts 7 days, held or not, and a loan 28 days from the handover. The keeper can add 14 days at a time, which count from today if it's late. Each deadline has 24 hours' grace, so the day that's shown is good to its end in any time zone.
- A member may have 3 plates reserved or on loan, one of each strain, and can't reserve while a loan is overdue.
- A loan isn't overdue while its plate is on hold, or while two of its daughters count, are registered for inspection, or are on hold in the library. A held daughter that has gone out to someone else has to be replaced.
- A borrower who still has daughters to grow is reminded a week before the loan is due.
- Up to 6 daughters of one loan can wait for inspection. Spare ones can still be shelved after the loan is repaid.
- A daughter that's registered under a standing hold brings no new notice, since its grower has had one for the parent.
- A daughter that's discarded before the loan is repaid doesn't count towards it, and its grower is told. They're also told when a hold stops one from counting.
- A species has one spelling. A new strain takes the catalog's, and correcting its capitals in one strain corrects them in all.
- A plate can't be dated in the future, or before its parent.
- The keeper's own transfers go straight to the shelf, leave the parent there, and never count towards anyone's debt.
- When a plate comes free, it's reserved for whoever has waited longest for the strain, who gets the newest plate if there's a choice. Someone who can't borrow just then is passed over, and keeps their place. Disabling a member takes them off every list.
- Someone who has had 10 turns in 24 hours can't join another list until that's no longer so. They keep their places, and can still reserve a free plate.
- Any member can report any plate, and can have one open report on it, and 30 in all.
- The keeper's remarks, and the reasons for holds, can be read by every member. What a member writes in a report is for the keeper alone.
- Two members may have the same name, so the keeper is always shown a member's email address with it.
- A printed record names no borrower or grower, even the keeper's copy, since it's kept with the culture.
- Each notice is also sent by email. If the relay is down or refuses it, it's tried again for 14 days, so letters can arrive out of order.
