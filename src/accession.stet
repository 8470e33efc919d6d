// How plates enter the register, and how the keeper takes them off the shelf.
import calls { Seen }
import time
import server/backend { Staff, Tx }
import ../share/plate { code, Count, Medium, Reason, Remark, Source, Status }
import ./records { Plate }
import ./state { State }

// Plates that were poured and inoculated together.
pub data Batch { count: Count, medium: Medium, plated_on: time.Date }

// Begins a new family in the strain, and returns the plate's number.
export mutation add_original(
  _keeper: Staff,
  edit db: State,
  edit tx: Tx,
  strain_id: Int,
  medium: Medium,
  plated_on: time.Date,
  provenance: Remark,
) -> Int {
  enter_original(edit db, tx.now, strain_id, medium, plated_on, provenance)
}

// The keeper takes only a wedge for each daughter, so the parent stays where it is.
export mutation transfer(
  _keeper: Staff,
  edit db: State,
  edit tx: Tx,
  number: Int,
  batch: Batch,
) -> List<Int> {
  parent = db.plate(number)
  if not parent.status.is_in_library() {
    fail calls.invalid("{code(number)} isn't in the library.")
  }

  enter_daughters(edit db, tx.now, parent, batch, :transfer)
}

// A plate as the keeper saw it, so that they can't discard one that has been reserved since.
pub data Specimen { key number: Int, status: Status }

export mutation discard(
  _keeper: Staff,
  edit db: State,
  edit tx: Tx,
  seen: Seen<Specimen>,
  reason: Reason,
) {
  number = seen.value.number
  plate = db.plate(number)
  if not plate.status.is_in_library() { fail calls.invalid("{code(number)} isn't in the library.") }
  seen.check_unchanged(Specimen { number, status: plate.status })
  if plate.status is :reserved {
    cause = "{code(number)} has been discarded, which ends your reservation. The keeper's reason: “{reason}”."
    db.release_keeping_turn(edit tx, plate, cause)
  }

  if db.is_master(plate) { db.masters.remove(plate.strain_id) }
  db.plates.put(number, Plate { ..plate, status: :discarded, deadline: none })
  db.stamp(number, :discarded, tx.now, reason)
  tell_grower(edit db, edit tx, plate)
}

// A discarded daughter stops counting, so a grower whose loan is still open may owe another.
fn tell_grower(edit db: State, edit tx: Tx, discarded: Plate) {
  parent = db.plate(discarded.parent() else return)
  if discarded.source is not :repayment or parent.status is not :lent { return }
  news = "{code(discarded.number)} has been discarded, so it no longer counts towards your loan."
  db.notify_holder(edit tx, parent, :loan, news)
}

pub fn enter_original(
  edit db: State,
  now: Moment,
  strain_id: Int,
  medium: Medium,
  plated_on: time.Date,
  provenance: Remark,
) -> Int {
  _ = db.strain(strain_id)
  check_has_come(plated_on, now)
  number = db.plates.size() + 1
  db.plates.insert(number, Plate {
    number,
    strain_id,
    ancestors: [],
    source: :original,
    medium,
    plated_on,
    status: :shelved,
  })

  db.stamp(number, :accessioned, now, provenance)
  number
}

// Returns the daughters' numbers. A borrower's have to wait for inspection.
pub fn enter_daughters(
  edit db: State,
  now: Moment,
  parent: Plate,
  batch: Batch,
  source: Source,
) -> List<Int> {
  claim only_adds_daughters(old db, db, parent, batch, source)
  claim if source is :repayment { db.has_only_registered(old db) }

  check_has_come(batch.plated_on, now)
  if batch.plated_on < parent.plated_on {
    fail calls.invalid("A plate can't be older than its parent.", field: "plated_on")
  }

  var numbers = List<Int>()
  for _ in 0..batch.count {
    invariant only_adds_daughters(old db, db, parent, batch, source)
    invariant if source is :repayment { db.has_only_registered(old db) }

    number = db.plates.size() + 1
    db.plates.insert(number, daughter_of(parent, number, batch, source))
    db.stamp(number, if source is :repayment { :registered } else { :accessioned }, now)
    numbers.push(number)
  }

  numbers
}

// For the proofs of the rules: the only plates that change are new daughters of this parent.
spec fn only_adds_daughters(
  before: State,
  after: State,
  parent: Plate,
  batch: Batch,
  source: Source,
) -> Bool {
  every number: Int {
    identical(after.plates.row(number), before.plates.row(number))
      or (before.plates.row(number) is none
        and identical(after.plates.row(number), some(daughter_of(parent, number, batch, source))))
  }
}

fn daughter_of(parent: Plate, number: Int, batch: Batch, source: Source) -> Plate {
  claim result.transfers() == parent.transfers() + 1 and result.parent() == parent.number

  // No daughter escapes a hold that covers her parent.
  claim every suspect: Int {
    if parent.is_in_line_of(suspect) { result.is_in_line_of(suspect) }
  }

  Plate {
    number,
    strain_id: parent.strain_id,
    ancestors: parent.ancestors + [parent.number],
    source,
    medium: batch.medium,
    plated_on: batch.plated_on,
    status: if source is :repayment { :awaiting } else { :shelved },
  }
}

// The server doesn't know the grower's time zone, and the earliest is 14 hours ahead of UTC.
fn check_has_come(day: time.Date, now: Moment) {
  if day > time.date(now + 14h) {
    fail calls.invalid("That date hasn't come yet.", field: "plated_on")
  }
}
