// What the rules about lending test. `user_id` is whoever is making the change.
part of state

fn keeps_promises(before: State, after: State, user_id: Str, is_keeper: Bool, now: Moment) -> Bool {
  after.borrowers.all_changes(before.borrowers, (number, was, _) => {
    member_id = was else return true
    plate = before.plates.get(number) else return true
    may_end_promise(plate, member_id == user_id or is_keeper, now)
  })
}

fn may_end_promise(plate: Plate, is_borrower_or_keeper: Bool, now: Moment) -> Bool {
  plate.status is :reserved and (is_borrower_or_keeper or plate.has_lapsed(now))
}

// So nobody is given a plate with only what was left of someone else's week.
fn promises_get_full_term(before: State, after: State, now: Moment) -> Bool {
  after.borrowers.all_changes(before.borrowers, (number, _, borrower) => {
    if borrower is none { return true }
    after.plates.get(number) is some(plate)
      and plate.status is :reserved
      and plate.deadline == now + 24h * terms.days_to_collect
  })
}

// A promise lapses by its deadline, so `keeps_promises` would mean little without this.
fn keeps_deadlines(
  before: State,
  after: State,
  user_id: Str,
  is_keeper: Bool,
  now: Moment,
) -> Bool {
  after.plates.all_changes(before.plates, (number, was, changed) => {
    plate = changed else return true
    if was?.status == plate.status and was?.deadline == plate.deadline { return true }
    match plate.status {
      :reserved => plate.deadline == now + 24h * terms.days_to_collect
        and (was?.status != :reserved
          or is_passed_on(before, after, number, user_id, is_keeper, now))
      :lent => if was is some(loan) and loan.status is :lent {
        is_keeper
          and (is_extension(loan.deadline, plate.deadline, now)
            or (is_time_to_recover(loan.deadline, plate.deadline, now)
              and needs_recovery(before, after, number, loan)))
      } else {
        plate.deadline == now + 24h * terms.days_on_loan
      }
      else => true
    }
  })
}

// One change can end a promise, and reserve the plate again for someone who was waiting.
fn is_passed_on(
  before: State,
  after: State,
  number: Int,
  user_id: Str,
  is_keeper: Bool,
  now: Moment,
) -> Bool {
  before.plates.get(number) is some(plate)
    and may_end_promise(plate, before.borrowers.get(number) == user_id or is_keeper, now)
    and after.borrowers.get(number) is some(next)
    and before.waiting.has((plate.strain_id, next))
}

fn is_extension(from: Moment?, to: Moment?, now: Moment) -> Bool {
  // An extension never costs the borrower any time.
  claim if result {
    from is some(was_due) and to is some(due) and was_due <= due and now <= due
  }

  from is some(due) and to == max(due, now) + 24h * terms.days_per_extension
}

fn is_time_to_recover(from: Moment?, to: Moment?, now: Moment) -> Bool {
  from is some(was_due)
    and to is some(due)
    and was_due < due
    and due == now + 24h * terms.days_to_recover
}

// Whether this change has freed the borrowed plate, or condemned one of its borrower's daughters.
fn needs_recovery(before: State, after: State, number: Int, loan: Plate) -> Bool {
  (before.is_held(loan) and not after.is_held(loan)) or has_lost_daughter(before, after, number)
}

fn has_lost_daughter(before: State, after: State, borrowed: Int) -> Bool {
  claim result == any daughter: Int { is_lost_daughter(before, after, daughter, borrowed) }

  for daughter in before.plates.all_with_key(it => it.parent, borrowed).keys() {
    if is_lost_daughter(before, after, daughter, borrowed) { return true }
  }

  false
}

fn is_lost_daughter(before: State, after: State, daughter: Int, borrowed: Int) -> Bool {
  before.plates.get(daughter) is some(was)
    and was.ancestors.last() == borrowed
    and was.source is :repayment
    and was.condemned_by is none
    and after.plates.get(daughter)?.condemned_by is not none
}

fn borrowers_asked(before: State, after: State, user_id: Str) -> Bool {
  after.borrowers.all_changes(before.borrowers, (number, _, now) => {
    member_id = now else return true
    plate = after.plates.get(number) else return false
    member_id == user_id
      or before.waiting.has((plate.strain_id, member_id))
      or may_keep_turn(before, after, member_id, plate.strain_id, user_id)
  })
}

// A plate has a borrower just when it's promised or has gone out, and a deadline just while its
// loan is open. This names the statuses itself, so as to share no helper with the code.
spec fn State.has_consistent_loans(self) -> Bool {
  every number: Int {
    if @plates.row(number) is some(plate) {
      (@borrowers.row(number) is not none)
          == (plate.status is :reserved | :lent | :repaid | :written_off)
        and (plate.deadline is not none) == (plate.status is :reserved | :lent)
    } else {
      @borrowers.row(number) is none
    }
  }
}

pub proof fn new_library_has_consistent_loans() { claim State {}.has_consistent_loans() }

fn borrowers_match(before: State, after: State) -> Bool {
  after.plates.all_changes(before.plates, (number, _, _) => after.borrower_matches(number))
    and after.borrowers.all_changes(
      before.borrowers,
      (number, _, _) => after.borrower_matches(number),
    )
}

fn State.borrower_matches(self, number: Int) -> Bool {
  @borrowers.has(number) == (@plates.get(number)?.status.has_borrower() == true)
}

fn deadlines_match(before: State, after: State) -> Bool {
  after.plates.all_changes(before.plates, (_, _, now) => {
    plate = now else return true
    (plate.deadline is not none) == plate.status.is_open_loan()
  })
}

fn keeps_a_clean_plate(before: State, after: State) -> Bool {
  after.plates.all_changes(before.plates, (_, was, now) => {
    plate = now else return true
    was?.status == :lent or plate.status is not :lent or after.has_other_clean_plate(plate)
  })
}

// Each master is on its own strain's shelf, so it's neither reserved nor gone.
spec fn State.has_consistent_masters(self) -> Bool {
  every strain_id: Int {
    if @masters.row(strain_id) is some(number) {
      @plates.row(number) is some(plate)
        and plate.strain_id == strain_id
        and plate.status is :shelved
    }
  }
}

pub proof fn new_library_has_consistent_masters() { claim State {}.has_consistent_masters() }

fn masters_are_shelved(before: State, after: State) -> Bool {
  after.masters.all_changes(
    before.masters,
    (strain_id, _, _) => after.has_master_shelved(strain_id),
  ) and after.plates.all_old_rows(before.plates, plate => after.has_master_shelved(plate.strain_id))
}

// It's true of a strain that has no master.
fn State.has_master_shelved(self, strain_id: Int) -> Bool {
  number = @masters.get(strain_id) else return true
  @plates.get(number) is some(plate) and plate.strain_id == strain_id and plate.status is :shelved
}

fn offers_own_daughters(before: State, after: State, user_id: Str) -> Bool {
  after.plates.all_changes(before.plates, (_, was, now) => {
    plate = now else return true
    if was is not none { return true }

    // `may_move` lets anyone add a plate that's awaiting, so that mustn't pass for the keeper's.
    if plate.source is not :repayment { return plate.status is not :awaiting }
    parent = plate.parent() else return false
    plate.status is :awaiting
      and before.borrowers.get(parent) == user_id
      and before.plates.get(parent)?.status == :lent
  })
}

fn repaid_loans_are_paid(before: State, after: State) -> Bool {
  after.plates.all_changes(before.plates, (number, was, now) => {
    plate = now else return true
    (was?.status == :repaid and was?.repaid_with == plate.repaid_with)
      or plate.status is not :repaid
      or after.is_paid_by(number, plate.repaid_with)
  })
}

fn State.is_paid_by(self, number: Int, daughters: [Int]) -> Bool {
  daughters.size == 2
    and daughters[0] != daughters[1]
    and @is_credit(daughters[0], number)
    and @is_credit(daughters[1], number)
}

// Someone else's place only goes because they've been served, or because the keeper says so. They
// only get one by keeping their turn.
fn keeps_places(before: State, after: State, user_id: Str, is_keeper: Bool) -> Bool {
  after.waiting.all_changes(before.waiting, ((strain_id, member_id), _, now) => {
    member_id == user_id
      or (now is none and (is_keeper or after.has_reserved(member_id, strain_id)))
      or (now is not none and may_keep_turn(before, after, member_id, strain_id, user_id))
  })
}

// Whether this change has taken from the member a plate of the strain that they couldn't collect.
fn may_keep_turn(
  before: State,
  after: State,
  member_id: Str,
  strain_id: Int,
  user_id: Str,
) -> Bool {
  claim result == any number: Int {
    before.borrowers.row(number) == member_id
      and is_lost_blamelessly(before, after, number, strain_id, user_id)
  }

  for number in before.borrowers.all_with_key(it => it.member, member_id).keys() {
    if is_lost_blamelessly(before, after, number, strain_id, user_id) { return true }
  }

  false
}

// The plate was reserved, and is discarded, or else someone other than its borrower has ended the
// promise while it couldn't go out. `keeps_promises` says who may do that.
fn is_lost_blamelessly(
  before: State,
  after: State,
  number: Int,
  strain_id: Int,
  user_id: Str,
) -> Bool {
  plate = before.plates.get(number) else return false
  borrower = before.borrowers.get(number)
  plate.strain_id == strain_id
    and plate.status is :reserved
    and after.borrowers.get(number) != borrower
    and (after.plates.get(number)?.status == :discarded
      or (borrower != user_id
        and (before.is_held(plate) or not before.has_other_clean_plate(plate))))
}

fn disabled_gain_nothing(before: State, after: State, tx: saved_state.Tx) -> Bool {
  after.borrowers.all_new_values(before.borrowers, id => id, id => not is_disabled(tx, id))
    and after.waiting.all_changes(
      before.waiting,
      ((_, id), _, now) => now is none or not is_disabled(tx, id),
    )
}

fn State.has_reserved(self, member_id: Str, strain_id: Int) -> Bool {
  claim result == @is_promised_a_plate(member_id, strain_id)

  for number in @borrowers.all_with_key(it => it.member, member_id).keys() {
    plate = @plates.get(number) else continue
    if plate.strain_id == strain_id and plate.status is :reserved { return true }
  }

  false
}

spec fn State.is_promised_a_plate(self, member_id: Str, strain_id: Int) -> Bool {
  any number: Int {
    @borrowers.row(number) == member_id
      and @plates.row(number) is some(plate)
      and plate.strain_id == strain_id
      and plate.status is :reserved
  }
}
