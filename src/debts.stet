// What a borrower owes, and when that's paid.
part of state

// The daughters that the plate's borrower has registered, whatever became of them.
pub fn State.repayments(self, number: Int) -> List<Plate> {
  @plates.all_with_key(it => it.parent, number).values().filter(plate => plate.source is :repayment)
}

// The numbers of the daughters that count towards the debt just now.
pub fn State.credits(self, number: Int) -> List<Int> {
  claim every daughter in result { @is_credit(daughter, number) }
  claim result.size < 2 or result[0] != result[1]

  @plates
    .all_with_key(it => it.parent, number)
    .keys()
    .filter(daughter => @is_credit(daughter, number))
}

fn State.is_credit(self, daughter: Int, borrowed: Int) -> Bool {
  // The rule about debts calls this too, so only this claim would notice a mistake in it.
  claim result
    == (@plates.row(daughter) is some(row)
      and row.ancestors.last() == borrowed
      and row.source is :repayment
      and row.status is not :awaiting | :rejected | :discarded
      and row.condemned_by is none
      and not @is_held(row))

  plate = @plates.get(daughter) else return false
  plate.parent() == borrowed
    and plate.source is :repayment
    and plate.status.has_passed()
    and not plate.is_condemned()
    and not @is_held(plate)
}

// How many daughters the borrower has yet to register. It's 0 while they're waiting for the keeper,
// whether to inspect or to lift a hold.
pub fn State.daughters_to_grow(self, plate: Plate) -> Int {
  // Nobody is told that they have enough unless two daughters count, are in the library, or could
  // pass if they were brought in.
  claim if result == 0 and plate.status is :lent and not @is_held(plate) {
    any first: Int {
      any second: Int {
        first != second
          and @counts_or_is_with_keeper(first, plate.number)
          and @counts_or_is_with_keeper(second, plate.number)
      }
    }
  }

  if plate.status is not :lent or @is_held(plate) { return 0 }
  offered = @offered_for(plate.number)
  prove offered.size < 2
    or (offered[0] != offered[1]
      and @counts_or_is_with_keeper(offered[0], plate.number)
      and @counts_or_is_with_keeper(offered[1], plate.number))
  max(0, terms.plates_owed - offered.size)
}

// Whether the borrower has enough daughters, but only with some that they've yet to bring in.
pub fn State.has_daughters_to_bring(self, plate: Plate) -> Bool {
  claim if not result and plate.status is :lent and not @is_held(plate) {
    @daughters_to_grow(plate) > 0 or @has_two_passed_daughters(plate.number)
  }

  // Nobody is sent to the keeper without a daughter that could pass.
  claim if result {
    @daughters_to_grow(plate) == 0 and any daughter: Int {
      @plates.row(daughter) is some(row)
        and row.ancestors.last() == plate.number
        and row.status is :awaiting
        and not @is_held(row)
    }
  }

  if plate.status is not :lent { return false }
  offered = @offered_for(plate.number)
  inspected = offered.filter(daughter => @plates.get(daughter)?.status != :awaiting)
  prove inspected.size < 2
    or (inspected[0] != inspected[1]
      and @is_passed_daughter(inspected[0], plate.number)
      and @is_passed_daughter(inspected[1], plate.number))
  prove inspected.size == offered.size
    or any daughter in offered { @plates.row(daughter)?.status == :awaiting }

  inspected.size < terms.plates_owed <= offered.size and not @is_held(plate)
}

fn State.offered_for(self, number: Int) -> List<Int> {
  @plates.all_with_key(it => it.parent, number).keys().filter(daughter => @is_offered(daughter))
}

// The keeper can reject or discard a held daughter, but not one that has gone out to someone else.
fn State.is_offered(self, daughter: Int) -> Bool {
  plate = @plates.get(daughter) else return false
  if plate.source is not :repayment or plate.is_condemned() { return false }
  plate.status.is_in_library()
    or ((plate.status is :awaiting or plate.status.has_passed()) and not @is_held(plate))
}

// How many of the loan's daughters are held while they await inspection. Their grower has been told
// to keep them sealed, so they aren't among those that are offered.
pub fn State.count_sealed_daughters(self, plate: Plate) -> Int {
  @repayments(plate.number).count(daughter => daughter.status is :awaiting and @is_held(daughter))
}

spec fn State.counts_or_is_with_keeper(self, daughter: Int, borrowed: Int) -> Bool {
  @is_credit(daughter, borrowed)
    or (@plates.row(daughter) is some(row)
      and row.ancestors.last() == borrowed
      and row.source is :repayment
      and (row.status is :shelved | :reserved or (row.status is :awaiting and not @is_held(row))))
}

pub fn State.is_overdue(self, plate: Plate, now: Moment) -> Bool {
  // Nobody is overdue before their day is out, or while their plate is held.
  claim if result {
    plate.status is :lent
      and not @is_held(plate)
      and plate.deadline is some(day)
      and now - day >= 24h
  }

  // Whatever a borrower registers, they can't put off a loan for more than 14 days and the grace.
  claim if plate.status is :lent and plate.deadline is some(day) and now - day >= 24h * 15 {
    result or @is_held(plate) or @has_two_passed_daughters(plate.number)
  }

  due = plate.deadline else return false
  if not terms.has_passed(due, now) { return false }
  missing = @daughters_to_grow(plate)
  if terms.has_passed(due + 24h * terms.days_to_bring_in, now) {
    return missing > 0 or @has_daughters_to_bring(plate)
  }

  // Until then, any daughter that awaits inspection puts off the loan, even a held one.
  missing > @count_sealed_daughters(plate)
}

spec fn State.has_two_passed_daughters(self, borrowed: Int) -> Bool {
  any first: Int {
    any second: Int {
      first != second
        and @is_passed_daughter(first, borrowed)
        and @is_passed_daughter(second, borrowed)
    }
  }
}

spec fn State.is_passed_daughter(self, daughter: Int, borrowed: Int) -> Bool {
  @counts_or_is_with_keeper(daughter, borrowed) and @plates.row(daughter)?.status != :awaiting
}

// Closes each loan that has enough credits. It gains them by an inspection, or when a daughter
// leaves a hold.
pub fn State.settle_debts(edit self, edit tx: saved_state.Tx) {
  claim @has_only_settled(old self)
  claim @plates.has_same_origin((old self).plates) and @stamps.has_same_origin((old self).stamps)

  for listed in @plates_that_are(:lent) {
    invariant @has_only_settled(old self)

    @settle(edit tx, listed.number)
  }
}

// Each plate is as it was, or else its loan has been repaid with daughters that counted.
spec fn State.has_only_settled(self, earlier: State) -> Bool {
  every number: Int {
    identical(@plates.row(number), earlier.plates.row(number))
      or (earlier.plates.row(number) is some(was)
        and was.status is :lent
        and @plates.row(number) is some(now)
        and identical(now, Plate {
          ..was,
          status: :repaid,
          deadline: none,
          repaid_with: now.repaid_with,
        })
        and earlier.is_paid_by(number, now.repaid_with))
  }
}

fn State.settle(edit self, edit tx: saved_state.Tx, number: Int) {
  plate = @find_plate(number) else return
  credits = @credits(number)
  if plate.status is not :lent or credits.size < terms.plates_owed { return }
  repaid_with: List<Int> = credits[..terms.plates_owed]
  @plates.put(number, Plate { ..plate, status: :repaid, deadline: none, repaid_with })
  @stamp(number, :repaid, tx.now)
  @notify_holder(edit tx, plate, :loan, "Your loan of {code(number)} is repaid. Thank you!")
}
