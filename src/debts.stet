// What a borrower owes, and when that's paid.
part of state

// The daughters that the plate's borrower has registered, whatever became of them.
pub fn State.repayments(self, number: Int) -> List<Plate> {
  @plates.all_with_key(it => it.parent, number).values().filter(plate => plate.source is :repayment)
}

// The numbers of the daughters that count towards the debt just now.
pub fn State.credits(self, number: Int) -> List<Int> {
  claim every daughter in result { @is_credit(daughter, number) }
  claim result.size < 2 or result[0] != result[1]

  @plates
    .all_with_key(it => it.parent, number)
    .keys()
    .filter(daughter => @is_credit(daughter, number))
}

fn State.is_credit(self, daughter: Int, borrowed: Int) -> Bool {
  // The rule about debts calls this too, so only this claim would notice a mistake in it.
  claim result
    == (@plates.row(daughter) is some(row)
      and row.ancestors.last() == borrowed
      and row.source is :repayment
      and row.status is not :awaiting | :rejected | :discarded
      and row.condemned_by is none
      and not @is_held(row))

  plate = @plates.get(daughter) else return false
  plate.parent() == borrowed
    and plate.source is :repayment
    and plate.status.has_passed()
    and not plate.is_condemned()
    and not @is_held(plate)
}

// The daughters that the borrower can do no more about: those that count, and those that are on
// hold in the library. The keeper can discard one of those, but not one that has gone out again.
fn State.handed_in(self, number: Int) -> List<Int> {
  claim every daughter in result { @is_handed_in(daughter, number) }
  claim result.size < 2 or result[0] != result[1]

  @plates.all_with_key(it => it.parent, number).keys().filter(daughter => {
    plate = @plates.get(daughter) else return false
    if plate.source is not :repayment or plate.is_condemned() { return false }
    plate.status.is_in_library() or (plate.status.has_passed() and not @is_held(plate))
  })
}

// The daughters that the borrower has registered and still has at home, held or not.
pub fn State.awaiting_inspection(self, number: Int) -> List<Int> {
  @plates.all_with_key(it => it.parent, number).keys().filter(daughter => {
    @plates.get(daughter) is some(plate)
      and plate.source is :repayment
      and plate.status is :awaiting
  })
}

// Those of them that aren't held, and so could pass.
fn State.ready_to_bring(self, number: Int) -> List<Int> {
  claim every daughter in result { @is_ready_to_bring(daughter, number) }
  claim result.size < 2 or result[0] != result[1]

  @awaiting_inspection(number)
    .filter(daughter => @plates.get(daughter) is some(plate) and not @is_held(plate))
}

// How many more daughters the borrower has to hand in. Nothing is asked while their plate is held.
fn State.count_owed(self, plate: Plate) -> Int {
  if plate.status is not :lent or @is_held(plate) { return 0 }
  max(0, terms.plates_owed - @handed_in(plate.number).size)
}

// Returns none if the plate isn't on loan, or the next move is the keeper's.
pub fn State.next_step(self, plate: Plate) -> NextStep? {
  // Nobody is left with nothing to do unless their plate is held, or two daughters are handed in.
  claim if result is none and plate.status is :lent and not @is_held(plate) {
    @has_two_handed_in(plate.number)
  }

  // Nobody is told to register no more unless two daughters are handed in or could pass, or is sent
  // to the keeper without one that could pass.
  claim if result is some(:bring_all | :bring_unheld) or result?.count_to_register() == 0 {
    @has_two_handed_in_or_ready(plate.number)
      and any daughter: Int { @is_ready_to_bring(daughter, plate.number) }
  }

  owed = @count_owed(plate)
  if owed == 0 { return none }
  ready = @ready_to_bring(plate.number)
  has_held = ready.size < @awaiting_inspection(plate.number).size
  missing = owed - ready.size
  if missing > 0 {
    return if has_held { :replace(missing) } else { :register(missing) }
  }

  prove @is_ready_to_bring(ready[0], plate.number) and not @is_handed_in(ready[0], plate.number)
  prove if owed == 1 {
    any daughter: Int { @is_handed_in(daughter, plate.number) }
  } else {
    @is_ready_to_bring(ready[1], plate.number)
  }

  if has_held { :bring_unheld } else { :bring_all }
}

pub fn State.is_overdue(self, plate: Plate, now: Moment) -> Bool {
  // Nobody is overdue before their day is out, or while their plate is held.
  claim if result {
    plate.status is :lent
      and not @is_held(plate)
      and plate.deadline is some(day)
      and now - day >= 24h
  }

  // Whatever a borrower registers, they can't put off a loan for more than 14 days and the grace.
  claim if plate.status is :lent and plate.deadline is some(day) and now - day >= 24h * 15 {
    result or @is_held(plate) or @has_two_handed_in(plate.number)
  }

  // Nobody is overdue with nothing that they can do about it.
  claim if result { @next_step(plate) is not none }

  due = plate.deadline else return false
  if not terms.has_passed(due, now) { return false }
  owed = @count_owed(plate)
  if terms.has_passed(due + 24h * terms.days_to_bring_in, now) { return owed > 0 }
  owed > @awaiting_inspection(plate.number).size
}

// The claims above go by these four, which are kept apart from the code that they check.

spec fn State.is_handed_in(self, daughter: Int, borrowed: Int) -> Bool {
  @is_credit(daughter, borrowed)
    or (@plates.row(daughter) is some(row)
      and row.ancestors.last() == borrowed
      and row.source is :repayment
      and row.status is :shelved | :reserved)
}

spec fn State.is_ready_to_bring(self, daughter: Int, borrowed: Int) -> Bool {
  @plates.row(daughter) is some(row)
    and row.ancestors.last() == borrowed
    and row.source is :repayment
    and row.status is :awaiting
    and not @is_held(row)
}

spec fn State.has_two_handed_in(self, borrowed: Int) -> Bool {
  any first: Int {
    any second: Int {
      first != second and @is_handed_in(first, borrowed) and @is_handed_in(second, borrowed)
    }
  }
}

spec fn State.has_two_handed_in_or_ready(self, borrowed: Int) -> Bool {
  any first: Int {
    any second: Int {
      first != second
        and (@is_handed_in(first, borrowed) or @is_ready_to_bring(first, borrowed))
        and (@is_handed_in(second, borrowed) or @is_ready_to_bring(second, borrowed))
    }
  }
}

// Closes each loan that has enough credits. It gains them by an inspection, or when a daughter
// leaves a hold.
pub fn State.settle_debts(edit self, edit tx: saved_state.Tx) {
  claim @has_only_settled(old self)
  claim @plates.has_same_origin((old self).plates) and @stamps.has_same_origin((old self).stamps)

  for listed in @plates_that_are(:lent) {
    invariant @has_only_settled(old self)

    @settle(edit tx, listed.number)
  }
}

// Each plate is as it was, or else its loan has been repaid with daughters that counted.
spec fn State.has_only_settled(self, earlier: State) -> Bool {
  every number: Int {
    identical(@plates.row(number), earlier.plates.row(number))
      or (earlier.plates.row(number) is some(was)
        and was.status is :lent
        and @plates.row(number) is some(now)
        and identical(now, Plate {
          ..was,
          status: :repaid,
          deadline: none,
          repaid_with: now.repaid_with,
        })
        and earlier.is_paid_by(number, now.repaid_with))
  }
}

fn State.settle(edit self, edit tx: saved_state.Tx, number: Int) {
  plate = @find_plate(number) else return
  credits = @credits(number)
  if plate.status is not :lent or credits.size < terms.plates_owed { return }
  repaid_with: List<Int> = credits[..terms.plates_owed]
  @plates.put(number, Plate { ..plate, status: :repaid, deadline: none, repaid_with })
  @stamp(number, :repaid, tx.now)
  @notify_holder(edit tx, plate, :loan, "Your loan of {code(number)} is repaid. Thank you!")
}
