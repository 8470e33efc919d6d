// What the rules about lending test. `user_id` is whoever is making the change.
part of state

fn keeps_promises(before: State, after: State, user_id: Str, is_keeper: Bool, now: Moment) -> Bool {
  after.borrowers.all_changes(before.borrowers, (number, was, _) => {
    member_id = was else return true
    plate = before.plates.get(number) else return true
    plate.status is :reserved and (member_id == user_id or is_keeper or plate.has_lapsed(now))
  })
}

fn borrowers_asked(before: State, after: State, user_id: Str) -> Bool {
  after.borrowers.all_changes(before.borrowers, (number, _, now) => {
    member_id = now else return true
    plate = after.plates.get(number) else return false
    member_id == user_id or before.waiting.has((plate.strain_id, member_id))
  })
}

fn borrowers_match(before: State, after: State) -> Bool {
  after.plates.all_changes(before.plates, (number, _, _) => after.borrower_matches(number))
    and after.borrowers.all_changes(
      before.borrowers,
      (number, _, _) => after.borrower_matches(number),
    )
}

fn State.borrower_matches(self, number: Int) -> Bool {
  @borrowers.has(number) == (@plates.get(number)?.status.has_borrower() == true)
}

fn keeps_a_clean_plate(before: State, after: State) -> Bool {
  after.plates.all_changes(before.plates, (_, was, now) => {
    plate = now else return true
    was?.status == :lent or plate.status is not :lent or after.has_other_clean_plate(plate)
  })
}

fn offers_own_daughters(before: State, after: State, user_id: Str) -> Bool {
  after.plates.all_changes(before.plates, (_, was, now) => {
    plate = now else return true
    if was is not none or plate.source is not :repayment { return true }
    parent = plate.parent() else return false
    plate.status is :awaiting and before.borrowers.get(parent) == user_id
  })
}

fn repaid_loans_are_paid(before: State, after: State) -> Bool {
  after.plates.all_changes(before.plates, (number, was, now) => {
    plate = now else return true
    was?.status == :repaid
      or plate.status is not :repaid
      or after.is_paid_by(number, plate.repaid_with)
  })
}

fn State.is_paid_by(self, number: Int, daughters: [Int]) -> Bool {
  daughters.size == 2
    and daughters[0] != daughters[1]
    and @is_credit(daughters[0], number)
    and @is_credit(daughters[1], number)
}

// Someone else's place only goes because they've been served, or because the keeper says so.
fn keeps_places(before: State, after: State, user_id: Str, is_keeper: Bool) -> Bool {
  after.waiting.all_changes(before.waiting, ((strain_id, member_id), _, now) => {
    is_served = after.borrowed_by(member_id)
      .any(plate => plate.strain_id == strain_id and plate.status is :reserved)
    member_id == user_id or (now is none and (is_keeper or is_served))
  })
}
