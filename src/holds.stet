// How the keeper puts a suspect plate and its descendants on hold, and lifts the hold again.
import calls
import server/backend { Staff, Tx }
import ../share/plate { Reason, Remark }
import ./records { Hold, Lifting }
import ./state { State }

// Returns the hold's number.
export mutation place(
  _keeper: Staff,
  edit db: State,
  edit tx: Tx,
  suspect: Int,
  reason: Reason,
) -> Int {
  _ = db.plate(suspect)
  id = db.holds.size() + 1
  db.holds.insert(id, Hold { suspect, reason, placed_at: tx.now })
  id
}

export mutation lift(_keeper: Staff, edit db: State, edit tx: Tx, id: Int, remark: Remark) {
  claim every other: Int {
    other == id or db.holds.row(other) == (old db).holds.row(other)
  }

  hold = db.holds.get(id) else fail calls.not_found("There's no such hold.")
  if not hold.is_standing() { fail calls.invalid("That hold has already been lifted.") }
  db.holds.put(id, Hold { ..hold, lifting: Lifting { at: tx.now, remark } })
}
