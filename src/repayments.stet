// A borrower registers daughters, and the keeper inspects them.
import calls
import server/backend { Staff, Tx, User }
import ../share/plate { code, largest_batch, Reason }
import ./accession { Batch, enter_daughters }
import ./records { Plate }
import ./state { as_member, State }

// Returns the daughters' numbers, to write on their lids.
export mutation register(
  user: User,
  edit db: State,
  edit tx: Tx,
  number: Int,
  batch: Batch,
) -> List<Int> {
  parent = db.plate(number)
  if db.borrower(as_member(user), number) != tx.user_id or parent.status is not :lent {
    fail calls.forbidden("You can only register daughters of a plate that you have on loan.")
  }

  if db.awaiting_inspection(number).size + batch.count > largest_batch {
    fail calls.invalid(
      "Only six daughters of a plate can wait for inspection at once.",
      field: "count",
    )
  }

  enter_daughters(edit db, tx.now, parent, batch, :repayment)
}

export mutation pass(_keeper: Staff, edit db: State, edit tx: Tx, number: Int) {
  plate = awaiting(db, number)
  if db.is_held(plate) {
    fail calls.invalid("{code(number)} is on hold, so it can't be shelved or settle a debt.")
  }

  db.plates.put(number, Plate { ..plate, status: :shelved })
  db.stamp(number, :passed, tx.now)
  db.notify_holder(edit tx, plate, :inspection, "{code(number)} has passed inspection.")
  db.settle_debts(edit tx)
}

export mutation reject(_keeper: Staff, edit db: State, edit tx: Tx, number: Int, reason: Reason) {
  plate = awaiting(db, number)
  db.plates.put(number, Plate { ..plate, status: :rejected })
  db.stamp(number, :rejected, tx.now, reason)
  news = "{code(number)} didn't pass inspection. The keeper's reason: {reason}"
  db.notify_holder(edit tx, plate, :inspection, news)
}

fn awaiting(db: State, number: Int) -> Plate {
  plate = db.plate(number)
  if plate.status is not :awaiting {
    fail calls.invalid("{code(number)} isn't waiting for inspection.")
  }

  plate
}
