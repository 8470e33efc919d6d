// How the keeper puts a suspect plate and its descendants on hold, and sees that hold through.
import calls
import server/backend { Staff, Tx }
import ../share/plate { code, Reason, Remark }
import ../share/topic { Topic }
import ./confirmation { Forecast }
import ./entries { Entry, entry }
import ./loans
import ./records { Clearing, Hold, Lifting, Plate }
import ./reports { OpenReport }
import ./state { State }

// What would follow from taking one plate as the earliest suspect.
pub data Choice { plate: Entry, covered: List<Int>, clean_left: Int, holder_count: Int }

// `choices` go from the original down to the plate that's being traced.
pub data Plan {
  strain: Text,
  family: List<Entry>,
  choices: List<Choice>,
  reports: List<OpenReport>,
}

export query plan(keeper: Staff, db: State, number: Int) -> Plan {
  plate = db.plate(number)
  Plan {
    strain: db.strain(plate.strain_id).name,
    family: db.line_of(plate.ancestors.first() else number).map(other => entry(db, other)),
    choices: (plate.ancestors + [number]).map(suspect => choice(keeper, db, db.plate(suspect))),
    reports: reports.open_reports(keeper, db).filter(report => report.plate.number == number),
  }
}

fn choice(keeper: Staff, db: State, suspect: Plate) -> Choice {
  covered = db.line_of(suspect.number)
  Choice {
    plate: entry(db, suspect),
    covered: covered.map(plate => plate.number),
    holder_count: db.count_holders(keeper, covered),
    clean_left: db.clean_plates(suspect.strain_id)
      .count(plate => not plate.is_in_line_of(suspect.number)),
  }
}

const advice = """
  A held plate can't be collected or repay a loan. If you have it at home, keep it and anything grown from it sealed and apart.
  """

// Returns the hold's number. `report_id` is the report that it answers, if there is one.
export mutation place(
  keeper: Staff,
  edit db: State,
  edit tx: Tx,
  suspect: Int,
  reason: Reason,
  report_id: Text? = none,
) -> Int {
  claim if succeeds {
    every plate: Plate {
      if plate.is_in_line_of(suspect) { db.is_held(plate) }
    }
  }

  claim if succeeds { state.has_warned_holders(old db, db) }

  covered = db.line_of(suspect)
  id = db.holds.size() + 1
  if report_id is some(answered) {
    thanks = "Thank you. The keeper has placed hold {id} on {code(suspect)} and its descendants."
    reported = reports.answer(keeper, edit db, edit tx, answered, thanks)
    if not db.plate(reported).is_in_line_of(suspect) {
      fail calls.invalid("That hold wouldn't cover {code(reported)}, which was reported.")
    }
  }

  tell_grower(edit db, edit tx, db.plate(suspect))
  prove db.keeps_notices(old db)
  db.holds.insert(id, Hold { suspect, reason, placed_at: tx.now })
  exception = if covered.any(it => it.is_condemned()) {
    " A condemned plate should still be destroyed."
  } else {
    ""
  }

  db.notify_holders(edit tx, covered, :hold, codes => {
    "Hold {id} covers {codes}. {advice}{exception} The keeper's reason: {reason}"
  })

  id
}

// Call this just before the suspect goes on hold, which stops it from counting towards a loan. Any
// other plate that the hold covers has its parent covered too, so its grower gets the hold's
// notice.
fn tell_grower(edit db: State, edit tx: Tx, suspect: Plate) {
  parent = db.plate(suspect.parent() else return)
  if parent.status is not :lent or not db.credits(parent.number).has(suspect.number) { return }
  news = "{code(suspect.number)} is on hold, so it doesn't count towards your loan of {code(parent.number)} unless that's lifted."
  db.notify_holder(edit tx, parent, :loan, news)
}

pub data CoveredPlate { plate: Entry, holder_id: Text? }

// A standing hold, as its page shows it.
pub data Review {
  suspect: Int,
  strain: Text,
  reason: Text,
  placed_at: Moment,
  covered: List<CoveredPlate>,
  forecast: Forecast,
}

export query review(keeper: Staff, db: State, id: Int) -> Review {
  hold = db.standing_hold(id)
  Review {
    suspect: hold.suspect,
    strain: db.strain(db.plate(hold.suspect).strain_id).name,
    reason: hold.reason,
    placed_at: hold.placed_at,
    covered: db.covered_by(hold).map(plate => {
      CoveredPlate { plate: entry(db, plate), holder_id: db.holder_for_keeper(keeper, plate) }
    }),
    forecast: confirmation.forecast(keeper, db, id, hold),
  }
}

export mutation lift(_keeper: Staff, edit db: State, edit tx: Tx, id: Int, remark: Remark) {
  // Each other hold is as it was, and a plate is held afterwards just if one of those covers it.
  claim db.holds.differs_only_at((old db).holds, id)
  claim if succeeds {
    every plate: Plate {
      if db.is_held(plate) returns is_held { is_held == is_under_another(old db, id, plate) }
    }
  }

  hold = db.standing_hold(id)
  db.holds.put(id, Hold { ..hold, lifting: Lifting { at: tx.now, remark } })
  let_go(edit db, edit tx, hold, db.covered_by(hold), :hold_lifted, "Hold {id} has been lifted")
}

// Takes the plate and all its descendants out of this hold.
export mutation clear(
  _keeper: Staff,
  edit db: State,
  edit tx: Tx,
  id: Int,
  number: Int,
  finding: Reason,
) {
  // Of all plates, even those to come, just the ones in this branch that no other hold covers are
  // freed.
  claim if succeeds {
    every any_plate: Plate {
      db.is_held(any_plate)
        == if any_plate.is_in_line_of(number) {
          is_under_another(old db, id, any_plate)
        } else {
          (old db).is_held(any_plate)
        }
    }
  }

  claim if succeeds {
    (old db).plates.row(number) is some(row) and row.condemned_by is none
  }

  (hold, plate) = (db.standing_hold(id), db.plate(number))
  if not hold.covers(plate) {
    fail calls.invalid("Hold {id} doesn't cover {code(number)}.")
  }

  if plate.is_condemned() {
    fail calls.invalid("{code(number)} is condemned, so it can't be cleared.")
  }

  if number == hold.suspect {
    fail calls.invalid("{code(number)} is the suspect. If it's clean, lift the hold.")
  }

  branch = db.covered_by(hold).filter(it => it.is_in_line_of(number))
  db.holds.put(id, Hold {
    ..hold,
    clearings: hold.clearings + [Clearing { branch: number, at: tx.now }],
  })

  for listed in branch {
    // The prover can't tell that `listed` is the row under its own number, which gets the stamp. It
    // needs this second lookup to show that no spoiled plate is stamped as cleared.
    if db.plate(listed.number).is_spoiled() { continue }
    db.stamp(listed.number, :cleared, tx.now, finding, hold: id)
  }

  let_go(edit db, edit tx, hold, branch, :cleared, "The keeper has taken a branch out of hold {id}")
}

spec fn is_under_another(db: State, id: Int, plate: Plate) -> Bool {
  any other: Int {
    other != id and db.holds.row(other) is some(hold) and hold.is_standing() and hold.covers(plate)
  }
}

// What follows once these plates have left a hold. `hold` is as it was before. Debts are settled
// before loans get time, so that one that's now repaid gets none.
fn let_go(edit db: State, edit tx: Tx, hold: Hold, plates: [Plate], topic: Topic, cause: Str) {
  announce(edit db, edit tx, plates, topic, cause)
  db.settle_debts(edit tx)
  loans.give_time_to_freed(edit db, edit tx, hold)
}

// `cause` begins each notice, and `topic` is for those that say a plate is clear.
fn announce(edit db: State, edit tx: Tx, plates: [Plate], topic: Topic, cause: Str) {
  unspoiled = plates.filter(it => not it.is_spoiled())
  freed = unspoiled.filter(it => not db.is_held(it))
  still_held = unspoiled.filter(it => db.is_held(it))
  db.notify_holders(edit tx, freed, topic, codes => "{cause}, which clears {codes}.")
  db.notify_holders(edit tx, still_held, :hold, codes => {
    "{cause}, but another hold still covers {codes}."
  })
}
