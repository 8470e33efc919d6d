// The keeper keeps one plate of a strain back, to make transfers from.
import calls
import server/backend { Staff }
import ../share/plate { code }
import ./state { State }

// Makes the plate its strain's master, in place of any earlier one.
export mutation choose(_keeper: Staff, edit db: State, number: Int) {
  claim succeeds == ((old db).plates.row(number)?.status == :shelved)
  claim if succeeds and (old db).plates.row(number) is some(chosen) {
    db.masters.row(chosen.strain_id) == number
      and db.masters.differs_only_at((old db).masters, chosen.strain_id)
  }

  plate = db.plate(number)
  if plate.status is :reserved {
    fail calls.invalid(
      "{code(number)} is reserved, so it can't be the master. Cancel the reservation first."
    )
  }

  if plate.status is not :shelved { fail calls.invalid("{code(number)} isn't in the library.") }
  db.masters.put(plate.strain_id, number)
}

// This names the plate and not its strain, so that a stale screen can't undo a later choice.
export mutation make_ordinary(_keeper: Staff, edit db: State, number: Int) {
  plate = db.plate(number)
  if not db.is_master(plate) {
    fail calls.invalid("{code(number)} isn't its strain's master.")
  }

  db.masters.remove(plate.strain_id)
}
