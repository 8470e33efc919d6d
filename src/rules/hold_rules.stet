// What the rules about contamination test.
part of state

fn keeper_decides_holds(before: State, after: State, is_keeper: Bool) -> Bool {
  after.holds.all_changes(
    before.holds,
    (_, was, now) => is_keeper and is_placed_or_lifted(was, now),
  )
}

fn is_placed_or_lifted(was: Hold?, now: Hold?) -> Bool {
  hold = now else return false
  if was is none { hold.is_standing() } else { was == Hold { ..hold, lifting: none } }
}

fn lifts_one_at_most(before: State, after: State) -> Bool {
  after.holds.total_change(before.holds, hold => if hold.is_standing() { 0 } else { 1 }) <= 1
}

fn held_plates_stay_put(before: State, after: State) -> Bool {
  after.plates.all_changes(before.plates, (_, was, now) => {
    plate = now else return true
    not is_vouched_for(was?.status, plate.status) or not after.is_held(plate)
  })
    and after.borrowers.all_changes(before.borrowers, (number, _, now) => {
      now is none or (after.plates.get(number) is some(plate) and not after.is_held(plate))
    })
}

// Whether the library vouches for a plate by this step, which it can't do for one that's held.
fn is_vouched_for(from: Status?, to: Status) -> Bool {
  (to.is_open_loan() and from != to) or (from == :awaiting and to.has_passed())
}

fn holders_are_told(before: State, after: State) -> Bool {
  after.holds.all_new_values(
    before.holds,
    hold => (hold.suspect, hold.placed_at),
    ((suspect, _)) => {
      after.plates.all().values().all(plate => {
        member_id = after.holder(plate) else return true
        is_told = after.notices.count_under(member_id) > before.notices.count_under(member_id)
        is_told or not plate.is_in_line_of(suspect)
      })
    },
  )
}

fn reports_are_honest(before: State, after: State, user_id: Str, is_keeper: Bool) -> Bool {
  after.reports.all_changes(before.reports, (_, was, now) => {
    if was is none { now?.owner == user_id } else { now is none and is_keeper }
  })
}
