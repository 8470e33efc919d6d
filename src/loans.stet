// A loan, from the reservation until the plate goes out, and what the keeper can do about it after.
import calls { Seen }
import time
import server/backend { Staff, Tx, User }
import server/jobs
import ../share/plate { code, Reason, Status }
import ../share/terms { Obstacle }
import ./records { Hold, Plate }
import ./reminders
import ./state { as_keeper, as_member, database, State, Viewer }

// A loan as someone saw it. A plate can be promised to someone else while a screen is open, so the
// page passes all of this back, and the mutation refuses if any of it has changed.
pub data Loan { key number: Int, status: Status, borrower_id: Text, deadline: Moment? }

// Returns none unless the plate has a borrower, and the viewer may know who that is.
pub fn loan_of(db: State, viewer: Viewer, plate: Plate) -> Loan? {
  borrower_id = try db.borrower(viewer, plate.number)
  Loan { number: plate.number, status: plate.status, borrower_id, deadline: plate.deadline }
}

export mutation reserve(_user: User, edit db: State, edit tx: Tx, number: Int) {
  db.reserve(tx, number)
}

export mutation cancel(user: User, edit db: State, edit tx: Tx, seen: Seen<Loan>) {
  plate = as_seen(db, as_member(user), seen, :reserved)
  if db.borrower(as_member(user), plate.number) == tx.user_id { return db.release(plate) }
  news = "The keeper has canceled your reservation of {code(plate.number)}."
  take_back(edit db, edit tx, plate, news, cause => "{news} It was {cause}.")
}

export mutation hand_over(keeper: Staff, edit db: State, edit tx: Tx, seen: Seen<Loan>) {
  plate = as_seen(db, as_keeper(keeper), seen, :reserved)
  if db.handover_obstacle(plate) is some(obstacle) { fail calls.invalid(obstacle.message) }
  deadline = tx.now + 24h * terms.days_on_loan
  db.plates.put(plate.number, Plate { ..plate, status: :lent, deadline })
  db.stamp(plate.number, :lent, tx.now)
  reminders.schedule(edit db, plate.number, deadline)
}

// A loan that's already late gets its extra days from today.
export mutation extend(keeper: Staff, edit db: State, edit tx: Tx, seen: Seen<Loan>) {
  plate = as_seen(db, as_keeper(keeper), seen, :lent)
  due = plate.deadline else panic("a loan has a due date")
  deadline = (if due < tx.now { tx.now } else { due }) + 24h * terms.days_per_extension
  postpone(edit db, tx.now, plate, deadline)
  news = "You have {terms.days_per_extension} more days to repay {code(plate.number)}."
  db.notify_holder(edit tx, plate, :loan, news)
}

// Call this once some plates have left a hold. `hold` is as it was before.
pub fn give_time_to_freed(edit db: State, edit tx: Tx, hold: Hold) {
  claim has_only_given_time(old db, db, hold, tx.now) and tx.now == (old tx).now

  for listed in db.plates_that_are(:lent) {
    invariant has_only_given_time(old db, db, hold, tx.now) and tx.now == (old tx).now

    plate = db.find_plate(listed.number) else panic("a plate is never deleted")
    if hold.covers(plate) and not db.is_held(plate) {
      give_time_to_recover(edit db, edit tx, plate.number)
    }
  }
}

// For the proofs of the rules: each plate is as it was, or else it has been freed, and is due
// later.
spec fn has_only_given_time(before: State, after: State, hold: Hold, now: Moment) -> Bool {
  every number: Int {
    identical(after.plates.row(number), before.plates.row(number))
      or (before.plates.row(number) is some(was)
        and was.status is :lent
        and hold.covers(was)
        and not before.is_held(was)
        and was.deadline is some(was_due)
        and after.plates.row(number) is some(moved)
        and identical(moved, Plate { ..was, deadline: moved.deadline })
        and moved.deadline is some(due)
        and was_due < due
        and due == now + 24h * terms.days_to_recover)
  }
}

// For a borrower whom a hold has kept from growing daughters, or has cost one. It does nothing
// unless the plate is on loan, and due sooner.
pub fn give_time_to_recover(edit db: State, edit tx: Tx, number: Int) {
  // Whatever its date was, an open loan then has at least 14 days to run.
  claim if db.plates.row(number) is some(loan) and loan.status is :lent {
    loan.deadline is some(day) and day >= tx.now + 24h * 14
  }

  plate = db.find_plate(number) else panic("a plate is never deleted")
  if plate.status is not :lent { return }
  due = plate.deadline else panic("a loan has a due date")
  deadline = tx.now + 24h * terms.days_to_recover
  if due >= deadline { return }
  postpone(edit db, tx.now, plate, deadline)
  db.notify_holders(edit tx, [plate], :loan, codes => {
    "To give you time to recover, {codes} is now due in {terms.days_to_recover} days, on {time.date(deadline)} (UTC)."
  })
}

fn postpone(edit db: State, now: Moment, plate: Plate, deadline: Moment) {
  db.plates.put(plate.number, Plate { ..plate, deadline })
  db.stamp(plate.number, :extended, now)
  reminders.schedule(edit db, plate.number, deadline)
}

// Forgives the debt, as when the borrowed plate turns out to have been contaminated.
export mutation write_off(
  keeper: Staff,
  edit db: State,
  edit tx: Tx,
  seen: Seen<Loan>,
  reason: Reason,
) {
  plate = as_seen(db, as_keeper(keeper), seen, :lent)
  db.plates.put(plate.number, Plate { ..plate, status: :written_off, deadline: none })
  db.stamp(plate.number, :written_off, tx.now, reason)
  news = "You owe nothing more for {code(plate.number)}. The keeper's reason: {reason}"
  db.notify_holder(edit tx, plate, :loan, news)
}

// Returns the plate, if its loan is the viewer's business, has that status and is as they saw it.
// Someone else's loan is refused before it's compared, so guessing at its borrower tells nothing.
fn as_seen(db: State, viewer: Viewer, seen: Seen<Loan>, status: Status) -> Plate {
  plate = db.plate(seen.value.number)
  if plate.status != status {
    fail calls.invalid("{code(plate.number)} is now marked “{plate.status.label}”.")
  }

  loan =
    loan_of(db, viewer, plate) else fail calls.forbidden("That plate is promised to someone else.")
  seen.check_unchanged(loan)
  plate
}

// Puts each plate back on the shelf when its reservation runs out, until the server stops.
pub fn end_lapsed_reservations() {
  jobs.when_due(database, db => db.plates.times(it => it.lapses), lapse)
}

fn lapse(edit db: State, edit tx: Tx, number: Int) {
  plate = db.plate(number) catch _ { panic("a plate that's due is there") }
  if not plate.has_lapsed(tx.now) { return }
  news = "{code(number)} wasn't collected in time, so your reservation has lapsed."
  take_back(edit db, edit tx, plate, news, cause => {
    "Your reservation has lapsed while {code(number)} was {cause}."
  })
}

// Ends a reservation that its member didn't give up, and tells them `news`. If the plate couldn't
// have gone out, they keep their turn, and `news_for` words their notice from the cause instead.
fn take_back(edit db: State, edit tx: Tx, plate: Plate, news: Str, news_for: fn(Text) -> Text) {
  if db.handover_obstacle(plate) is some(obstacle) {
    return db.release_keeping_turn(edit tx, plate, news_for(as_cause(obstacle)))
  }

  db.notify_holder(edit tx, plate, :reservation, news)
  db.release(plate)
}

// Only these two obstacles can stop a handover.
fn as_cause(obstacle: Obstacle) -> Text {
  require obstacle is :held | :last_clean

  if obstacle is :held { "on hold" } else { "the strain's last clean plate, which can't go out" }
}
