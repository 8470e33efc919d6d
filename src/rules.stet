// The rules that run after every change, whichever mutation or job made it. If one is broken,
// nothing is saved. A mutation still checks first, so that it can say what's wrong in plain words.
part of state

pub State is saved_state.Stored {
  keeps_members = true
  keeps_jobs = true
  staff_role = Role.keeper.rank()

  fn add_to_change(_before: State, edit after: State, edit tx: saved_state.Tx) {
    after.serve_queues(edit tx)
  }

  fn rules(before: State, after: State, edit tx: saved_state.Tx) {
    // A new table won't compile until it's listed here.
    State { names, strains, plates, stamps, holds, notices, reports, borrowers, waiting } = after
    is_keeper = roles.is_keeper(tx.role)

    only_own_name = names.all_changes(before.names, (member_id, _, _) => member_id == tx.user_id)
    tx.guard_rule("only the keeper can set someone else's name", only_own_name or is_keeper)

    keeper_edits_strains =
      strains.all_changes(before.strains, (_, _, strain) => is_keeper and strain is not none)
    kept_strains =
      tx.keeps_rule("only the keeper edits strains, and none is deleted", keeper_edits_strains)
    proved require kept_strains

    keeps_pedigrees = plates.all_changes(before.plates, (_, was, now) => {
      was is none or was?.pedigree() == now?.pedigree()
    })

    kept_pedigrees = tx.keeps_rule("a plate's ancestry is never rewritten", keeps_pedigrees)
    proved require kept_pedigrees

    moves_in_order = plates.all_changes(before.plates, (_, was, now) => {
      may_move(was?.status, now?.status, is_keeper)
    })

    kept_order = tx.keeps_rule("a plate goes from one status to the next in order", moves_in_order)
    proved require kept_order

    kept_stamps =
      tx.keeps_rule("a stamp is never changed", stamps.all_old_rows(before.stamps, _ => false))
    proved require kept_stamps

    keeper_decides_holds = holds.all_changes(before.holds, (_, was, now) => {
      is_keeper and is_placed_or_lifted(was, now)
    })

    kept_holds = tx.keeps_rule(
      "only the keeper places or lifts a hold, and none is edited",
      keeper_decides_holds,
    )
    proved require kept_holds

    lifts_one =
      holds.total_change(before.holds, hold => if hold.is_standing() { 0 } else { 1 }) <= 1
    kept_other_holds = tx.keeps_rule("lifting one hold leaves the others standing", lifts_one)
    proved require kept_other_holds

    keeps_promises = borrowers.all_changes(before.borrowers, (number, was, _) => {
      member_id = was else return true
      plate = before.plates.get(number) else return true
      plate.status is :reserved
        and (member_id == tx.user_id or is_keeper or plate.has_lapsed(tx.now))
    })

    kept_promises = tx.keeps_rule("a promise stands until it's canceled or lapses", keeps_promises)
    proved require kept_promises

    borrowers_asked = borrowers.all_changes(before.borrowers, (number, _, now) => {
      member_id = now else return true
      plate = plates.get(number) else return false
      member_id == tx.user_id or before.waiting.has((plate.strain_id, member_id))
    })

    kept_consent = tx.keeps_rule("nobody is made a borrower unless they asked", borrowers_asked)
    proved require kept_consent

    only_own_places = waiting.all_changes(before.waiting, ((strain_id, member_id), _, now) => {
      is_served = after.borrowed_by(member_id)
        .any(plate => plate.strain_id == strain_id and plate.status is :reserved)
      member_id == tx.user_id or (now is none and (is_keeper or is_served))
    })

    tx.guard_rule("nobody takes or gives up another member's place on a list", only_own_places)

    no_held_plate_moves = plates.all_changes(before.plates, (_, was, now) => {
      plate = now else return true
      not is_vouched_for(was?.status, plate.status) or not after.is_held(plate)
    })

    kept_held_plates =
      tx.keeps_rule("a held plate isn't passed, reserved or lent", no_held_plate_moves)
    proved require kept_held_plates

    a_clean_plate_stays = plates.all_changes(before.plates, (_, was, now) => {
      plate = now else return true
      was?.status == :lent
        or plate.status is not :lent
        or not after.clean_plates(plate.strain_id).is_empty()
    })

    kept_last_plates =
      tx.keeps_rule("a strain's last clean plate is never lent", a_clean_plate_stays)
    proved require kept_last_plates

    borrowers_register = plates.all_changes(before.plates, (_, was, now) => {
      plate = now else return true
      was is not none or plate.source is not :repayment or before.is_offered_by(tx.user_id, plate)
    })

    kept_daughters = tx.keeps_rule(
      "only a plate's borrower offers its daughters, for inspection",
      borrowers_register,
    )
    proved require kept_daughters

    debts_are_paid = plates.all_changes(before.plates, (number, was, now) => {
      was?.status == :repaid
        or now?.status != :repaid
        or after.credits(number).size >= terms.plates_owed
    })

    kept_debts =
      tx.keeps_rule("a debt is settled only by two clean, inspected daughters", debts_are_paid)
    proved require kept_debts

    holders_are_told = holds.all_changes(before.holds, (_, was, now) => {
      hold = now else return true
      was is not none or after.has_told_holders(before, hold.suspect)
    })

    tx.guard_rule("whoever has a plate that goes on hold gets a notice", holders_are_told)

    only_own_notices = notices.all_old_rows(before.notices, notice => notice.owner == tx.user_id)
    tx.guard_rule("nobody changes another person's notices", only_own_notices)

    reports_are_honest = reports.all_changes(before.reports, (_, was, now) => {
      if was is none { now?.owner == tx.user_id } else { now is none and is_keeper }
    })

    tx.guard_rule(
      "a report is in its sender's name, and only the keeper closes it",
      reports_are_honest,
    )
  }

  // These are true of all the rows, so a release also tests them on the rows that it starts with.
  fn invariants(before: State, after: State, edit checks: saved_state.Checks) {
    is_traceable = after.plates.all_new_values(
      before.plates,
      plate => plate.pedigree(),
      pedigree => after.is_traceable(pedigree),
    )
    kept_lineage = checks.keeps_rule("every plate can be traced to an original", is_traceable)
    proved require kept_lineage

    borrowers_match = after.plates.all_changes(
      before.plates,
      (number, _, _) => after.borrower_matches(number),
    )
      and after.borrowers.all_changes(
        before.borrowers,
        (number, _, _) => after.borrower_matches(number),
      )
    checks.guard_rule("a plate has a borrower just when it's promised or lent", borrowers_match)
  }
}

// The steps that a plate's status can take in one change. None is a plate that isn't registered.
fn may_move(from: Status?, to: Status?, is_keeper: Bool) -> Bool {
  match (from, to) {
    (none, some(:shelved | :reserved)) | (some(:shelved | :reserved), some(:discarded)) => is_keeper
    (some(:reserved), some(:lent)) | (some(:lent), some(:repaid | :written_off)) => is_keeper
    (none, some(:awaiting)) => true
    (some(:awaiting), some(:shelved | :reserved | :rejected)) => is_keeper
    (some(:shelved), some(:reserved)) | (some(:reserved), some(:shelved)) => true
    else => from == to
  }
}

// Whether the library vouches for a plate by this step, which it can't do for one that's held.
fn is_vouched_for(from: Status?, to: Status) -> Bool {
  (to.is_open_loan() and from != to) or (from == :awaiting and to.has_passed())
}

fn State.is_offered_by(self, member_id: Str, daughter: Plate) -> Bool {
  parent = daughter.parent() else return false
  daughter.status is :awaiting and @borrowers.get(parent) == member_id
}

fn State.has_told_holders(self, before: State, suspect: Int) -> Bool {
  @plates.all().values().all(plate => {
    member_id = @holder(plate) else return true
    not plate.is_in_line_of(suspect)
      or @notices.count_under(member_id) > before.notices.count_under(member_id)
  })
}

fn is_placed_or_lifted(was: Hold?, now: Hold?) -> Bool {
  hold = now else return false
  if was is none { hold.is_standing() } else { was == Hold { ..hold, lifting: none } }
}

fn State.borrower_matches(self, number: Int) -> Bool {
  @borrowers.has(number) == (@plates.get(number)?.status.has_borrower() == true)
}

// A plate is an original, or else its ancestors are its parent and all of its parent's.
fn State.is_traceable(self, pedigree: Pedigree) -> Bool {
  Pedigree { strain_id, ancestors, source, .. } = pedigree
  number = ancestors.last() else return source is :original and @strains.has(strain_id)
  parent = @plates.get(number) else return false
  parent.strain_id == strain_id and ancestors == parent.ancestors + [number]
}
