// What the rules about contamination test.
part of state

fn keeper_decides_holds(before: State, after: State, is_keeper: Bool) -> Bool {
  after.holds.all_changes(before.holds, (_, was, now) => is_keeper and is_next_step(was, now))
}

// A hold is placed whole. While it stands, it can lose a branch, be lifted or be confirmed.
fn is_next_step(was: Hold?, now: Hold?) -> Bool {
  hold = now else return false
  earlier = was else return hold.is_standing() and hold.clearings.is_empty()
  if not earlier.is_standing() { return false }
  if hold.lifting is not none { return earlier == Hold { ..hold, lifting: none } }
  if hold.confirmation is not none { return earlier == Hold { ..hold, confirmation: none } }
  latest = hold.clearings.last() else return false
  latest.branch != hold.suspect
    and hold == Hold { ..earlier, clearings: earlier.clearings + [latest] }
}

fn ends_one_at_most(before: State, after: State) -> Bool {
  after.holds.total_change(before.holds, hold => if hold.is_standing() { 0 } else { 1 }) <= 1
}

// The `where` on Plate says what statuses such a plate can have.
fn keeps_condemned_plates(before: State, after: State) -> Bool {
  after.plates.all_old_rows(before.plates, plate => plate.condemned_by is none)
}

fn condemns_only_covered(before: State, after: State) -> Bool {
  after.plates.all_changes(before.plates, (_, was, now) => {
    id = now?.condemned_by else return true
    was is some(plate)
      and before.holds.get(id) is some(hold)
      and hold.is_standing()
      and hold.covers(plate)
      and after.holds.get(id)?.confirmation is not none
  })
}

fn condemns_all_covered(before: State, after: State) -> Bool {
  after.holds.all_changes(before.holds, (_, _, now) => {
    hold = now else return true
    if hold.confirmation is none { return true }
    after.plates.all().values().all(plate => plate.is_condemned() or not hold.covers(plate))
  })
}

// This doesn't call `is_spoiled`, so that a slip there can't change both the code and the rule.
fn clears_no_spoiled_plate(before: State, after: State) -> Bool {
  after.stamps.all_changes(before.stamps, ((number, _), _, now) => {
    if now?.mark != :cleared { return true }
    before.plates.get(number) is some(plate)
      and plate.status is not :rejected | :discarded
      and plate.condemned_by is none
  })
}

fn held_plates_stay_put(before: State, after: State) -> Bool {
  after.plates.all_changes(before.plates, (_, was, now) => {
    plate = now else return true
    not is_vouched_for(was?.status, plate.status) or not after.is_held(plate)
  })
    and after.borrowers.all_changes(before.borrowers, (number, _, now) => {
      now is none or (after.plates.get(number) is some(plate) and not after.is_held(plate))
    })
}

// Whether the library vouches for a plate by this step, which it can't do for one that's held.
fn is_vouched_for(from: Status?, to: Status) -> Bool {
  (to.is_open_loan() and from != to) or (from == :awaiting and to.has_passed())
}

// The code goes from each plate to its holder. This goes from each loan to its plates, and doesn't
// call `holder`, so that a slip there can't change both.
fn holders_are_told(before: State, after: State) -> Bool {
  after.holds.all_changes(before.holds, (_, was, now) => {
    hold = now else return true
    if was is not none { return true }
    before.borrowers.all().to_list().all(((borrowed, member_id)) => {
      covered = before.in_borrowers_hands(borrowed).filter(it => it.is_in_line_of(hold.suspect))
      if covered.is_empty() { return true }
      told = new_notices(before, after, member_id)
      covered.all(plate => told.any(notice => after.is_warning(notice, plate.number, hold.suspect)))
    })
  })
}

// A plate that's reserved or has gone out, and those of its daughters that never reached the shelf.
fn State.in_borrowers_hands(self, borrowed: Int) -> List<Plate> {
  daughters = @plates.all_with_key(it => it.parent, borrowed).values()
  @plates.get_all([borrowed]).map(((_, plate)) => plate)
    + daughters.filter(it => it.status is :awaiting | :rejected)
}

// What this change has left for the member, where they'll find it and can read it.
fn new_notices(before: State, after: State, member_id: Str) -> List<Notice> {
  after.notices.all().under(member_id).to_list().filter_map(((key, stored)) => {
    if before.notices.has(key) { return none }
    some(copy try stored.read(private_rows.read_as(member_id)))
  })
}

// One notice names all of a person's plates, and links to one of them.
fn State.is_warning(self, notice: Notice, number: Int, suspect: Int) -> Bool {
  notice.topic is :hold
    and not notice.is_read
    and notice.text.contains(code(number))
    and @plates.get(notice.plate)?.is_in_line_of(suspect) == true
}

// The part of that rule that's proved, which is all but the notice's wording.
pub spec fn has_warned_holders(before: State, after: State) -> Bool {
  every id: Int {
    if before.holds.row(id) is none and after.holds.row(id) is some(hold) {
      every number: Int {
        every member_id: Text {
          if before.has_in_line(member_id, number, hold.suspect) {
            has_warned(before, after, member_id, hold.suspect)
          }
        }
      }
    }
  }
}

spec fn has_warned(before: State, after: State, member_id: Text, suspect: Int) -> Bool {
  any index: Int {
    any notice: Notice {
      before.notices.row((member_id, index)) is none
        and identical(after.notices.row((member_id, index)), some(Private(member_id, notice)))
        and notice.topic is :hold
        and not notice.is_read
        and any number: Int {
          before.plates.row(number)?.number == notice.plate
            and before.has_in_line(member_id, number, suspect)
        }
    }
  }
}

// Whether the member has this plate, and it's the suspect or descends from it. That a descendant is
// of the same strain is the rule that every plate can be traced.
spec fn State.has_in_line(self, member_id: Text, number: Int, suspect: Int) -> Bool {
  @plates.row(number) is some(plate)
    and (plate.number == suspect or plate.ancestors.has(suspect))
    and @plates.row(suspect)?.strain_id == plate.strain_id
    and if plate.status is :awaiting | :rejected {
      plate.ancestors.last() is some(parent) and @borrowers.row(parent) == member_id
    } else {
      @borrowers.row(plate.number) == member_id
    }
}

fn reports_are_honest(before: State, after: State, user_id: Str, is_keeper: Bool) -> Bool {
  after.reports.all_changes(before.reports, (_, was, now) => {
    if was is none { now?.owner == user_id } else { now is none and is_keeper }
  })
}
