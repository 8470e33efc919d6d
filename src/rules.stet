// The rules that run after every change, whichever mutation or job made it. If one is broken,
// nothing is saved. A mutation still checks first, so that it can say what's wrong in plain words.
//
// A rule that's followed by `proved require` is also proved: no mutation or job can break it. The
// files in rules/ say what each rule tests.
part of state

pub State is saved_state.Stored {
  keeps_members = true
  keeps_jobs = true
  staff_role = Role.keeper.rank()

  fn add_to_change(_before: State, edit after: State, edit tx: saved_state.Tx) {
    after.serve_queues(edit tx)
  }

  fn rules(before: State, after: State, edit tx: saved_state.Tx) {
    // A new table won't compile until it's listed here. Give it a rule below.
    State {
      names,
      inviters,
      strains,
      masters,
      stamps,
      notices,
      plates: _,
      holds: _,
      reports: _,
      borrowers: _,
      waiting: _,
      reminders: _,
    } = after

    (member_id, is_keeper) = (tx.user_id, roles.is_keeper(tx.role))

    // ## The register

    keeper_edits = strains.all_changes(before.strains, (_, _, now) => is_keeper and now is not none)
    kept_strains = tx.keeps_rule("only the keeper edits strains, and none is deleted", keeper_edits)
    proved require kept_strains

    kept_pedigrees =
      tx.keeps_rule("a plate's ancestry is never rewritten", keeps_pedigrees(before, after))
    proved require kept_pedigrees

    kept_numbers =
      tx.keeps_rule("a plate is saved under its own number", has_own_numbers(before, after))
    proved require kept_numbers

    platings_stay = keeps_platings(before, after, is_keeper)
    kept_platings = tx.keeps_rule("no member changes a plate's date or medium", platings_stay)
    proved require kept_platings

    in_order = moves_in_order(before, after, is_keeper)
    kept_order = tx.keeps_rule("a plate goes from one status to the next in order", in_order)
    proved require kept_order

    stamps_stay = stamps.all_old_rows(before.stamps, _ => false)
    kept_stamps = tx.keeps_rule("a stamp is never changed", stamps_stay)
    proved require kept_stamps

    keeper_stamps =
      stamps.all_changes(before.stamps, (_, _, now) => is_keeper or now?.mark == :registered)
    kept_marks = tx.keeps_rule("only the keeper stamps anything but a registration", keeper_stamps)
    proved require kept_marks

    // ## Lending

    promises_stand = keeps_promises(before, after, member_id, is_keeper, tx.now)
    kept_promises = tx.keeps_rule("a promise stands until it's canceled or lapses", promises_stand)
    proved require kept_promises

    full_term = promises_get_full_term(before, after, tx.now)
    kept_full_term = tx.keeps_rule("a new promise gets its full time to collect", full_term)
    proved require kept_full_term

    dates_stand = keeps_deadlines(before, after, member_id, is_keeper, tx.now)
    kept_dates =
      tx.keeps_rule("a deadline is set by the terms, and only the keeper extends it", dates_stand)
    proved require kept_dates

    asked = borrowers_asked(before, after, member_id)
    kept_consent = tx.keeps_rule("nobody is made a borrower unless they asked", asked)
    proved require kept_consent

    one_stays = keeps_a_clean_plate(before, after)
    kept_last_plates = tx.keeps_rule("a strain's last clean plate is never lent", one_stays)
    proved require kept_last_plates

    keeper_chooses = masters.all_changes(before.masters, (_, _, _) => is_keeper)
    kept_masters = tx.keeps_rule("only the keeper chooses a strain's master", keeper_chooses)
    proved require kept_masters

    // This too is only proved, and tested by `invariants`.
    if not tx.skips_proof {
      proved require if before.has_sound_masters() { after.has_sound_masters() }
    }

    own_daughters = offers_own_daughters(before, after, member_id)
    kept_daughters =
      tx.keeps_rule("only a plate's borrower offers its daughters, for inspection", own_daughters)
    proved require kept_daughters

    paid = repaid_loans_are_paid(before, after)
    kept_debts = tx.keeps_rule("a debt is settled only by two clean, inspected daughters", paid)
    proved require kept_debts

    // This is only proved, and never runs. `invariants` tests the same of the rows at a start.
    if not tx.skips_proof {
      proved require if before.has_sound_loans() { after.has_sound_loans() }
    }

    places_stand = keeps_places(before, after, member_id, is_keeper)
    kept_places =
      tx.keeps_rule("nobody takes or gives up another member's place on a list", places_stand)
    proved require kept_places

    tx.guard_rule(
      "no disabled member gains a reservation or a place",
      disabled_gain_nothing(before, after, tx),
    )

    // ## Contamination

    decided = keeper_decides_holds(before, after, is_keeper)
    kept_holds =
      tx.keeps_rule("only the keeper places a hold or decides on it, and none is edited", decided)
    proved require kept_holds

    kept_others = tx.keeps_rule(
      "lifting or confirming one hold leaves the others standing",
      ends_one_at_most(before, after),
    )
    proved require kept_others

    kept_condemned =
      tx.keeps_rule("a condemned plate never changes", keeps_condemned_plates(before, after))
    proved require kept_condemned

    kept_cause = tx.keeps_rule(
      "a plate is condemned only by confirming a hold that covers it",
      condemns_only_covered(before, after),
    )
    proved require kept_cause

    tx.guard_rule(
      "confirming a hold condemns all that it covers",
      condemns_all_covered(before, after),
    )

    kept_clearings = tx.keeps_rule(
      "no rejected, discarded or condemned plate is stamped as cleared",
      clears_only_sound_plates(before, after),
    )
    proved require kept_clearings

    stay_put = held_plates_stay_put(before, after)
    kept_held_plates = tx.keeps_rule("a held plate isn't passed, reserved or lent", stay_put)
    proved require kept_held_plates

    tx.guard_rule(
      "whoever has a plate that goes on hold gets a notice",
      holders_are_told(before, after),
    )
    if not tx.skips_proof {
      proved require has_warned_holders(before, after)
    }

    honest = reports_are_honest(before, after, member_id, is_keeper)
    kept_reports =
      tx.keeps_rule("a report is in its sender's name, and only the keeper closes it", honest)
    proved require kept_reports

    // ## People

    only_own_name = names.all_changes(before.names, (id, _, _) => id == member_id)
    tx.guard_rule("only the keeper can set someone else's name", only_own_name or is_keeper)

    only_own_invitations = inviters.all_new_values(before.inviters, id => id, id => id == member_id)
    tx.guard_rule("an invitation is in its sender's name", only_own_invitations)

    // A change to the sender's account changes no row here, so this looks at them all.
    sent_by_keepers = inviters.all().values().all(id => is_active_keeper(tx, id))
    tx.guard_rule("an invitation lasts only while its sender is a keeper", sent_by_keepers)

    only_own_notices = notices.all_old_rows(before.notices, notice => notice.owner == member_id)
    kept_notices = tx.keeps_rule("nobody changes another person's notices", only_own_notices)
    proved require kept_notices
  }

  // These are true of all the rows, so a release also tests them on the rows that it starts with.
  fn invariants(before: State, after: State, edit checks: saved_state.Checks) {
    kept_lineage = checks.keeps_rule(
      "every plate can be traced to an original",
      plates_are_traceable(before, after),
    )
    proved require kept_lineage

    checks.guard_rule(
      "a plate has a borrower just when it's promised or lent",
      borrowers_match(before, after),
    )

    checks.guard_rule(
      "a plate has a deadline just while it's reserved or on loan",
      deadlines_match(before, after),
    )

    checks.guard_rule("a master is on its own strain's shelf", masters_are_shelved(before, after))
  }
}
