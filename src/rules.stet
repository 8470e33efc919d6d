// The rules that run after every change, whichever mutation or job made it. If one is broken,
// nothing is saved. A mutation still checks first, so that it can say what's wrong in plain words.
//
// A rule is enforced in one of three ways, and the files in rules/ say what each one tests.
// - `guard_rule` checks it on every change.
// - `keeps_rule` does too, and the `proved require` after it has it proved of every mutation and
//   job. That line never runs, so it can't make the call itself, and the result needs a name.
// - A `proved require` by itself is only proved. The `skips_proof` test around it lets off
//   state.tests, which breaks the rules on purpose.
part of state

pub State is saved_state.Stored {
  keeps_members = true
  keeps_jobs = true
  staff_role = Role.keeper.rank()

  fn add_to_change(_before: State, edit after: State, edit tx: saved_state.Tx) {
    after.serve_queues(edit tx)
  }

  fn rules(before: State, after: State, edit tx: saved_state.Tx) {
    // A new table won't compile until it's listed here. Give it a rule, or say why it needs none.
    State {
      names: _,
      inviters: _,
      strains: _,
      plates: _,
      masters: _,
      stamps: _,
      holds: _,
      notices: _,
      reports: _,
      borrowers: _,
      waiting: _,

      // This has no rule, since a reminder is only a time to look at a loan again. The job goes by
      // the loan as it then is, so a wrong row could only mistime or lose that notice.
      reminders: _,
    } = after

    register_rules(before, after, edit tx)
    lending_rules(before, after, edit tx)
    repayment_rules(before, after, edit tx)
    waiting_rules(before, after, edit tx)
    contamination_rules(before, after, edit tx)
    people_rules(before, after, edit tx)

    // These have to stay here. Without a `proved require` of its own, this function would have to
    // prove its helpers' rules of any change at all, instead of leaving them to each mutation.
    if not tx.skips_proof {
      // `invariants` checks these two on every change, and on the rows that a release starts with.
      proved require if before.has_consistent_loans() { after.has_consistent_loans() }
      proved require if before.has_consistent_masters() { after.has_consistent_masters() }

      // `holders_are_told` checks this on every change, along with the notice's wording.
      proved require has_warned_holders(before, after)
    }
  }

  // These are true of all the rows, so a release also tests them on the rows that it starts with.
  fn invariants(before: State, after: State, edit checks: saved_state.Checks) {
    kept_lineage = checks.keeps_rule(
      "every plate can be traced to an original",
      plates_are_traceable(before, after),
    )
    proved require kept_lineage

    checks.guard_rule(
      "a plate has a borrower just when it's promised or lent",
      borrowers_match(before, after),
    )

    checks.guard_rule(
      "a plate has a deadline just while it's reserved or on loan",
      deadlines_match(before, after),
    )

    checks.guard_rule("a master is on its own strain's shelf", masters_are_shelved(before, after))
  }
}

fn register_rules(before: State, after: State, edit tx: saved_state.Tx) {
  is_keeper = roles.is_keeper(tx.role)

  kept_strains = tx.keeps_rule(
    "only the keeper edits strains, and none is deleted",
    after.strains.all_changes(before.strains, (_, _, now) => is_keeper and now is not none),
  )
  proved require kept_strains

  kept_pedigrees =
    tx.keeps_rule("a plate's ancestry is never rewritten", keeps_pedigrees(before, after))
  proved require kept_pedigrees

  kept_numbers =
    tx.keeps_rule("a plate is saved under its own number", has_own_numbers(before, after))
  proved require kept_numbers

  kept_platings = tx.keeps_rule(
    "no member changes a plate's date or medium",
    keeps_platings(before, after, is_keeper),
  )
  proved require kept_platings

  kept_order = tx.keeps_rule(
    "a plate goes from one status to the next in order",
    moves_in_order(before, after, is_keeper),
  )
  proved require kept_order

  kept_old_stamps =
    tx.keeps_rule("a stamp is never changed", after.stamps.all_old_rows(before.stamps, _ => false))
  proved require kept_old_stamps

  kept_new_stamps = tx.keeps_rule(
    "only the keeper stamps anything but a registration",
    after.stamps.all_changes(before.stamps, (_, _, now) => is_keeper or now?.mark == :registered),
  )
  proved require kept_new_stamps
}

fn lending_rules(before: State, after: State, edit tx: saved_state.Tx) {
  (member_id, is_keeper) = (tx.user_id, roles.is_keeper(tx.role))

  kept_promises = tx.keeps_rule(
    "a promise stands until it's canceled or lapses",
    keeps_promises(before, after, member_id, is_keeper, tx.now),
  )
  proved require kept_promises

  kept_full_term = tx.keeps_rule(
    "a new promise gets its full time to collect",
    promises_get_full_term(before, after, tx.now),
  )
  proved require kept_full_term

  kept_deadlines = tx.keeps_rule(
    "a deadline is set by the terms, and only the keeper extends it",
    keeps_deadlines(before, after, member_id, is_keeper, tx.now),
  )
  proved require kept_deadlines

  kept_borrowers = tx.keeps_rule(
    "nobody is made a borrower unless they asked",
    borrowers_asked(before, after, member_id),
  )
  proved require kept_borrowers

  kept_clean_plate =
    tx.keeps_rule("a strain's last clean plate is never lent", keeps_a_clean_plate(before, after))
  proved require kept_clean_plate

  kept_masters = tx.keeps_rule(
    "only the keeper chooses a strain's master",
    after.masters.all_changes(before.masters, (_, _, _) => is_keeper),
  )
  proved require kept_masters
}

fn repayment_rules(before: State, after: State, edit tx: saved_state.Tx) {
  kept_daughters = tx.keeps_rule(
    "only a plate's borrower offers its daughters, for inspection",
    offers_own_daughters(before, after, tx.user_id),
  )
  proved require kept_daughters

  kept_repaid_loans = tx.keeps_rule(
    "a debt is settled only by two clean, inspected daughters",
    repaid_loans_are_paid(before, after),
  )
  proved require kept_repaid_loans
}

fn waiting_rules(before: State, after: State, edit tx: saved_state.Tx) {
  kept_places = tx.keeps_rule(
    "nobody takes or gives up another member's place on a list",
    keeps_places(before, after, tx.user_id, roles.is_keeper(tx.role)),
  )
  proved require kept_places

  tx.guard_rule(
    "no disabled member gains a reservation or a place",
    disabled_gain_nothing(before, after, tx),
  )
}

fn contamination_rules(before: State, after: State, edit tx: saved_state.Tx) {
  is_keeper = roles.is_keeper(tx.role)

  kept_holds = tx.keeps_rule(
    "only the keeper places a hold or decides on it, and none is edited",
    keeper_decides_holds(before, after, is_keeper),
  )
  proved require kept_holds

  kept_other_holds = tx.keeps_rule(
    "lifting or confirming one hold leaves the others standing",
    ends_one_at_most(before, after),
  )
  proved require kept_other_holds

  kept_condemned =
    tx.keeps_rule("a condemned plate never changes", keeps_condemned_plates(before, after))
  proved require kept_condemned

  kept_only_covered = tx.keeps_rule(
    "a plate is condemned only by confirming a hold that covers it",
    condemns_only_covered(before, after),
  )
  proved require kept_only_covered

  tx.guard_rule(
    "confirming a hold condemns all that it covers",
    condemns_all_covered(before, after),
  )

  kept_spoiled = tx.keeps_rule(
    "no rejected, discarded or condemned plate is stamped as cleared",
    clears_no_spoiled_plate(before, after),
  )
  proved require kept_spoiled

  kept_held_plates = tx.keeps_rule(
    "a held plate isn't passed, reserved or lent",
    held_plates_stay_put(before, after),
  )
  proved require kept_held_plates

  tx.guard_rule(
    "whoever has a plate that goes on hold gets a notice",
    holders_are_told(before, after),
  )

  kept_reports = tx.keeps_rule(
    "a report is in its sender's name, and only the keeper closes it",
    reports_are_honest(before, after, tx.user_id, is_keeper),
  )
  proved require kept_reports
}

fn people_rules(before: State, after: State, edit tx: saved_state.Tx) {
  (member_id, is_keeper) = (tx.user_id, roles.is_keeper(tx.role))

  tx.guard_rule(
    "only the keeper can set someone else's name",
    after.names.all_changes(before.names, (id, _, _) => id == member_id) or is_keeper,
  )

  tx.guard_rule(
    "an invitation is in its sender's name",
    after.inviters.all_new_values(before.inviters, id => id, id => id == member_id),
  )

  // A change to the sender's account changes no row here, so this looks at them all.
  tx.guard_rule(
    "an invitation lasts only while its sender is a keeper",
    after.inviters.all().values().all(id => is_active_keeper(tx, id)),
  )

  kept_notices = tx.keeps_rule(
    "nobody changes another person's notices",
    after.notices.all_old_rows(before.notices, notice => notice.owner == member_id),
  )
  proved require kept_notices
}
