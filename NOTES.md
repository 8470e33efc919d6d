# Notes

## Open questions

Each says what the library does today.

- **Should an invitation with no known sender end if a keeper was removed before senders were recorded?** It lasts until its week is up, or until a keeper is next disabled or demoted. An earlier demotion left no trace, so the only sure way is to end them all. The keeper can delete them under People.
- **Should held daughters count towards the six that can wait for inspection?** They do. So a borrower who has six waiting, five of them held, is asked for a replacement but can't register it until the keeper has rejected or passed one.

## Rules that must always hold

Who may see and do what:

- A visitor sees nothing but the sign-in form. Nobody creates their own account: the keeper invites each member.
- Nobody gets in by the invitation of someone who has since been disabled or demoted. An open question above gives the one exception.
- A member sees every strain, every plate, every hold and the whole lineage.
- A member can reserve a plate, cancel their own reservation, register daughters of a plate that they have on loan, wait for a strain, and report contamination.
- Only the keeper adds strains and originals, makes transfers in the library, chooses a strain's master or makes it ordinary, hands plates over, inspects, discards, extends or forgives a loan, places, lifts and confirms holds, clears branches, sees a hold's page, and manages people. A keeper can also borrow, as any member does.
- Only the keeper sees who has someone else's plate. That covers who reserved it, who grew it, who reported it and who is waiting, since each would give the borrower away.
- Only the borrower and the keeper read a write-off's reason, however old it is. Nothing that's sent to any other member reveals it, and no printed record shows it.
- Nobody reads another person's notices.

Lending:

- A plate is promised to one person at a time. The promise ends only when they or the keeper cancel it, it lapses, or the keeper discards or condemns the plate or disables them.
- A plate has a borrower just when it's promised or has gone out, and a deadline just while it's reserved or on loan.
- A reservation's deadline never moves. A loan's moves only when the keeper extends it or it gets time to recover, and never to an earlier day.
- Nobody is made a borrower unless they asked, by reserving or by joining the waiting list. For a kept turn, the reservation that ended counts as asking.
- Nobody is on a waiting list unless they joined it or kept a turn, and neither changes anyone else's order on it.
- Disabling a member leaves them with no reservation and no place on a list, and no disabled member gains either.
- A strain's last clean plate is never lent. A clean plate is one that's in the library, has passed inspection and isn't on hold.
- A strain has one master at most, which is one of its plates on the shelf. A master is never reserved or handed over.
- A plate that has gone out never comes back.
- A daughter reaches the shelf only after the keeper has inspected it.
- A loan is repaid only by two of the borrower's daughters of that plate, which passed inspection and aren't on hold or condemned.
- A settled debt is never reopened, even by a later hold or its confirmation.

Contamination:

- A hold covers the suspect plate and all its descendants, including those that are registered later, apart from the branches that have been cleared from it.
- Whoever has a plate that goes on hold gets a notice of that hold, which names the plate. A borrower still has a plate after repaying, since they may be growing from it.
- A held plate can't be reserved, go out, pass inspection or settle a debt.
- Lifting or confirming one hold leaves any others standing. A hold that's lifted or confirmed never changes again.
- Clearing frees only that branch, from that hold. Confirming condemns exactly what that hold still covers.
- A condemned plate stays condemned. It's never again shelved, reserved, lent or counted towards an open debt, and nobody owes anything for borrowing it.
- A condemned plate can't be cleared from any hold.
- Nothing newly calls a rejected, discarded or condemned plate clear.

The catalog:

- A species appears once in the catalog.

Lineage:

- Every plate can be traced to an original of its own strain. Its ancestry is never rewritten, and its record is never deleted.

## Other rules

- A reservation has to leave a clean plate that's promised to nobody. If a hold or a discard then takes that one, the last clean plate stays in the library even though it's reserved.
- The keeper can make any plate on the shelf its strain's master, even a held one, and the earlier master then becomes ordinary. Neither that nor making a master ordinary takes a reason or leaves a stamp. No strain starts with a master, even in the sample collection.
- A reserved plate is refused as master, and the keeper is told to cancel the reservation first. A canceled plate goes straight to whoever is waiting, so in a strain with a list, they may have to make transfers first.
- A clean master is the plate that stays, so all the strain's other clean plates can be lent. Its transfers are ordinary plates.
- A master stays the master while it's on hold, and one of the other clean plates then has to stay too. Once it's discarded or condemned, the strain has none.
- Everyone sees "Master" beside it on the strain's page, in the register and on its record, in print too. Whoever tries to reserve it is told that it's the master, whatever else would stop them.
- Making a plate ordinary is refused unless it's the master, so a stale page can't undo a later choice.
- A reservation lasts 7 days, held or not, and a loan 28 days from the handover. The keeper can add 14 days at a time, which count from today if it's late. Each deadline has 24 hours' grace, so the day that's shown is good to its end in any time zone.
- A member keeps their turn if their reserved plate is discarded. They also keep it if the reservation lapses, or the keeper cancels it, while the plate is held or is the last clean one. Their notice gives the cause, and says that they've kept their turn.
- A kept turn is a place on the strain's waiting list, behind earlier kept turns and ahead of everyone who joined. The limit on turns doesn't prevent it, and the list's usual rules then apply.
- Canceling your own reservation keeps no turn, even for a keeper. A keeper who discards their own reserved plate keeps their turn, and gets no notice of what they did themselves.
- A member may have 3 plates reserved or on loan, one of each strain, and can't reserve while a loan is overdue. They can still collect a plate that they reserved earlier.
- A loan isn't overdue while its plate is on hold, or while two of its daughters count, await inspection, or are on hold in the library. A daughter that has passed stops counting for as long as it's held, and has to be replaced if it has gone out to someone else.
- Daughters that await inspection put off a loan only until 14 days after its due date, with the day's grace, whenever they were registered. They can still pass and repay it. An extension moves that limit with the due date. A hold on just such a daughter gives no more time, though she can't pass while it stands.
- A borrower who has registered enough daughters is asked to bring them in, and not to register more. Their bench says so from then on, unless the borrowed plate is held. A refusal says so too, unless another overdue loan of theirs is still short of daughters.
- A held daughter that awaits inspection isn't one that the borrower can bring in. If they're short without her, their bench and an overdue refusal say that a daughter is on hold, and ask for a replacement. That refusal comes before any other overdue loan's. If they aren't short, they're asked to bring in only those that aren't held.
- A borrower who still has daughters to grow is reminded a week before the loan is due. The reminder counts a held daughter that awaits inspection as missing.
- Up to 6 daughters of one loan can wait for inspection. Spare ones can still be shelved after the loan is repaid.
- A daughter that's registered under a standing hold brings no new notice, since its grower has had one for the parent.
- A daughter that's discarded before the loan is repaid doesn't count towards it, and its grower is told, but gets no more time. They're also told when a hold stops one from counting.
- The keeper can clear any plate that a hold covers, other than its suspect. That plate and its descendants, including later ones, leave that hold, and follow the usual rules at once, even if their parent is still held. Whoever has one is told that it's clear, or that another hold still covers it. That hold's later notices leave those plates out.
- A plate that's already rejected, discarded or condemned is left out of a clearing's or a lifting's notices, so someone with no other plate there gets none. Its record gets no "Cleared" stamp, and shows neither finding, though it does show that the hold was lifted. It leaves the hold with the rest, and the keeper can clear a branch that starts at a rejected or discarded plate.
- A stamp or a finding stays on a plate that's rejected, discarded or condemned afterwards. So does a "Cleared" stamp that such a plate got before that rule came in, with its finding. An earlier lifting's finding follows today's rule.
- Confirming a hold discards its plates that are in the library, rejects those that await inspection, and writes off those that are on loan. Members who had reserved them keep their turns, earliest reservation first, and then by lowest plate number.
- Whoever has a newly condemned plate, or its reservation, gets one notice of the confirmation. It names their plates, says what became of their loan or reservation, and tells them to destroy those at home, and anything grown from them that wasn't cleared.
- A grower whose loan stays open is told that a condemned daughter doesn't count. They're told to replace her unless two others count, are in the library, or await inspection and aren't held.
- Before confirming, the keeper sees how many plates will be discarded and rejected, loans written off, members told and clean plates left, with a warning if none is left. It's refused, and shown afresh, if those numbers, the plates, their statuses or what the grower would be told have changed since.
- A finding is required and public. Each plate that's called clear or newly condemned gets a dated stamp with the hold's number, and the finding goes in the keeper's remarks, in print too. A plate that's registered in a branch after it was cleared shows nothing of that hold.
- A standing hold still covers a plate that another has condemned. Its page lists that plate as condemned, and a new hold's notice names it, and says that it should still be destroyed. The desk's counts leave it out.
- A condemned plate reads "Condemned" wherever it would read "On hold".
- A loan gets time to recover when a lifting or a clearing leaves its plate under no hold, or a confirmation condemns a daughter that was registered for it, even a rejected one. If it's still open, it becomes due 14 days from then, unless it's already due later. A moved date brings an extension's stamp, a notice and a fresh reminder.
- Names and species are compared without regard to capitals, with ', ‘, ’ and ʼ as one character, and with any run of spaces, no-break ones included, as one space. A strain whose name and species then match another's is refused.
- A species has one spelling. A new strain takes the catalog's, and correcting its capitals, apostrophes or spaces in one strain corrects them in all.
- A species that was split before those rules came in has one button, spelled as its oldest strain is, which shows all its strains. Each keeps its own spelling until one is corrected. Twin strains from then stay, and can be edited and renamed.
- A plate can't be dated in the future, or before its parent. A daughter may be dated before the handover, since handovers get recorded late.
- The keeper's own transfers go straight to the shelf, leave the parent there, and never count towards anyone's debt. They can be made from a held plate, and are then held too.
- When a plate comes free, it's reserved for whoever has waited longest for the strain, who gets the newest plate other than the master. Someone who can't borrow just then is passed over, and keeps their place.
- Disabling someone or changing their role takes one click, and asks nothing first.
- Disabling or demoting a keeper withdraws every unaccepted invitation that they were the last to send, whatever its role, and every one that has no known sender. Those people leave the People list, and can be invited again. Restoring the keeper brings none back.
- Someone who has only been invited as a keeper isn't one yet, so disabling or demoting them withdraws nothing. Changing an invitee's role doesn't change who sent the invitation.
- When a member is disabled, their reserved plates go back to the shelf or to whoever is next, and they keep no turn. Their loans stand. Enabling them restores nothing, and they then find a notice of each reservation that ended.
- A member who was disabled before that rule came in may still have a reservation. It ends in the usual ways, and keeps no turn.
- Someone who has had 10 turns in 24 hours can't join another list until that's no longer so. They keep their places, and can still reserve a free plate.
- Any member can report any plate, and can have one open report on it, and 30 in all. A report alone stops nothing, but the desk warns the keeper about a strain that has one open. That warning is beside a handover, and not an inspection.
- A hold that answers a report is refused if that report has been answered meanwhile. It can still be placed from the plate's record.
- Every member sees a write-off's stamp and its date. They can all read the keeper's other remarks, such as the reasons for rejections and holds, which can't be corrected. What a member writes in a report is for the keeper alone.
- Two members may have the same name, so the keeper is always shown a member's email address with it.
- A printed record names no borrower or grower, even the keeper's copy, since it's kept with the culture.
- Each notice is also sent by email. If the relay is down or refuses it, it's tried again for 14 days, so letters can arrive out of order.
- Of the notices that are left while a member is disabled, only those of a hold, or its lifting, clearing or confirmation, are mailed. One about their debt isn't, even that a held daughter no longer counts. That a condemned daughter has to be replaced is mailed only as part of a confirmation's notice, if they also have a newly condemned plate. A letter that was already waiting still goes.
