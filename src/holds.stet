// How the keeper puts a suspect plate and its descendants on hold, and lifts the hold again.
import calls
import server/backend { Staff, Tx }
import ../share/plate { Reason, Remark }
import ./entries { Entry, entry }
import ./records { Hold, Lifting, Plate }
import ./state { State }

// What would follow from taking one plate as the earliest suspect.
pub data Choice { plate: Entry, covered: List<Int>, clean_left: Int }

// `choices` go from the original down to the plate that's being traced.
pub data Plan { strain: Text, family: List<Entry>, choices: List<Choice> }

export query plan(_keeper: Staff, db: State, number: Int) -> Plan {
  plate = db.plate(number)
  Plan {
    strain: db.strain(plate.strain_id).name,
    family: db.line_of(plate.ancestors.first() else number).map(other => entry(db, other)),
    choices: (plate.ancestors + [number]).map(suspect => choice(db, db.plate(suspect))),
  }
}

fn choice(db: State, suspect: Plate) -> Choice {
  Choice {
    plate: entry(db, suspect),
    covered: db.line_of(suspect.number).map(plate => plate.number),
    clean_left: db.clean_plates(suspect.strain_id)
      .count(plate => not plate.is_in_line_of(suspect.number)),
  }
}

// Returns the hold's number.
export mutation place(
  _keeper: Staff,
  edit db: State,
  edit tx: Tx,
  suspect: Int,
  reason: Reason,
) -> Int {
  _ = db.plate(suspect)
  id = db.holds.size() + 1
  db.holds.insert(id, Hold { suspect, reason, placed_at: tx.now })
  id
}

export mutation lift(_keeper: Staff, edit db: State, edit tx: Tx, id: Int, remark: Remark) {
  claim every other: Int {
    other == id or db.holds.row(other) == (old db).holds.row(other)
  }

  hold = db.holds.get(id) else fail calls.not_found("There's no such hold.")
  if not hold.is_standing() { fail calls.invalid("That hold has already been lifted.") }
  db.holds.put(id, Hold { ..hold, lifting: Lifting { at: tx.now, remark } })
  db.settle_debts(edit tx)
}
