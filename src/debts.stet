// What a borrower owes, and when that's paid.
part of state

// The daughters that the plate's borrower has registered, whatever became of them.
pub fn State.repayments(self, number: Int) -> List<Plate> {
  @plates.all_with_key(it => it.parent, number).values().filter(plate => plate.source is :repayment)
}

// The daughters that count towards the debt just now.
pub fn State.credits(self, number: Int) -> List<Plate> {
  @repayments(number).filter(plate => plate.status.has_passed() and not @is_held(plate))
}

// A borrower isn't late while they're waiting for the keeper, whether to inspect or to lift a hold.
pub fn State.is_overdue(self, plate: Plate, now: Moment) -> Bool {
  due = plate.deadline else return false
  if plate.status is not :lent or not terms.has_passed(due, now) or @is_held(plate) { return false }
  offered = @repayments(plate.number).count(it => it.status is :awaiting or it.status.has_passed())
  offered < terms.plates_owed
}

// Closes each loan that has enough credits. It gains them by an inspection, or when a hold is
// lifted.
pub fn State.settle_debts(edit self, edit tx: saved_state.Tx) {
  for listed in @plates_that_are(:lent) { @settle(edit tx, listed.number) }
}

fn State.settle(edit self, edit tx: saved_state.Tx, number: Int) {
  plate = @plate(number)
  credits = @credits(number).map(daughter => daughter.number)
  if plate.status is not :lent or credits.size < terms.plates_owed { return }
  @plates.put(number, Plate { ..plate, status: :repaid, deadline: none })
  @stamp(number, :repaid, tx.now, "with {codes(credits[..terms.plates_owed])}")
  @notify_holder(edit tx, plate, :loan, "Your loan of {code(number)} is repaid. Thank you!")
}
