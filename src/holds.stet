// How the keeper puts a suspect plate and its descendants on hold, and lifts the hold again.
import calls
import server/backend { Staff, Tx }
import ../share/plate { code, Reason, Remark }
import ./entries { Entry, entry }
import ./records { Hold, Lifting, Plate }
import ./reports { OpenReport }
import ./state { State }

// What would follow from taking one plate as the earliest suspect.
pub data Choice { plate: Entry, covered: List<Int>, clean_left: Int, holder_count: Int }

// `choices` go from the original down to the plate that's being traced.
pub data Plan {
  strain: Text,
  family: List<Entry>,
  choices: List<Choice>,
  reports: List<OpenReport>,
}

export query plan(keeper: Staff, db: State, number: Int) -> Plan {
  plate = db.plate(number)
  Plan {
    strain: db.strain(plate.strain_id).name,
    family: db.line_of(plate.ancestors.first() else number).map(other => entry(db, other)),
    choices: (plate.ancestors + [number]).map(suspect => choice(keeper, db, db.plate(suspect))),
    reports: reports.open_reports(keeper, db).filter(report => report.plate.number == number),
  }
}

fn choice(keeper: Staff, db: State, suspect: Plate) -> Choice {
  covered = db.line_of(suspect.number)
  Choice {
    plate: entry(db, suspect),
    covered: covered.map(plate => plate.number),
    holder_count: db.count_holders(keeper, covered),
    clean_left: db.clean_plates(suspect.strain_id)
      .count(plate => not plate.is_in_line_of(suspect.number)),
  }
}

const advice = """
  A held plate can't be collected or repay a loan. If you have it at home, keep it and anything grown from it sealed and apart.
  """

// Returns the hold's number. `report_id` is the report that it answers, if there is one.
export mutation place(
  keeper: Staff,
  edit db: State,
  edit tx: Tx,
  suspect: Int,
  reason: Reason,
  report_id: Text? = none,
) -> Int {
  claim if succeeds {
    every plate: Plate {
      if plate.is_in_line_of(suspect) { db.is_held(plate) }
    }
  }

  claim if succeeds { state.has_warned_holders(old db, db) }

  covered = db.line_of(suspect)
  id = db.holds.size() + 1
  if report_id is some(answered) {
    thanks = "Thank you. The keeper has placed hold {id} on {code(suspect)} and its descendants."
    reported = reports.answer(keeper, edit db, edit tx, answered, thanks)
    if not db.plate(reported).is_in_line_of(suspect) {
      fail calls.invalid("That hold wouldn't cover {code(reported)}, which was reported.")
    }
  }

  tell_grower(edit db, edit tx, db.plate(suspect))
  prove db.keeps_notices(old db)
  db.holds.insert(id, Hold { suspect, reason, placed_at: tx.now })
  db.notify_holders(edit tx, covered, :hold, codes => {
    "Hold {id} covers {codes}. {advice} The keeper's reason: {reason}"
  })

  id
}

// Call this just before the suspect goes on hold, which stops it from counting towards a loan. Any
// other plate that the hold covers has its parent covered too, so its grower gets the hold's
// notice.
fn tell_grower(edit db: State, edit tx: Tx, suspect: Plate) {
  parent = db.plate(suspect.parent() else return)
  if parent.status is not :lent or not db.credits(parent.number).has(suspect.number) { return }
  news = "{code(suspect.number)} is on hold, so it doesn't count towards your loan of {code(parent.number)} unless that's lifted."
  db.notify_holder(edit tx, parent, :loan, news)
}

pub data CoveredPlate { plate: Entry, holder_id: Text? }

// A standing hold, as its page shows it.
pub data Review {
  suspect: Int,
  strain: Text,
  reason: Text,
  placed_at: Moment,
  covered: List<CoveredPlate>,
}

export query review(keeper: Staff, db: State, id: Int) -> Review {
  hold = db.standing_hold(id)
  Review {
    suspect: hold.suspect,
    strain: db.strain(db.plate(hold.suspect).strain_id).name,
    reason: hold.reason,
    placed_at: hold.placed_at,
    covered: db.line_of(hold.suspect).map(plate => {
      CoveredPlate { plate: entry(db, plate), holder_id: db.holder_for_keeper(keeper, plate) }
    }),
  }
}

export mutation lift(_keeper: Staff, edit db: State, edit tx: Tx, id: Int, remark: Remark) {
  // A plate that another standing hold covers is still held afterwards.
  claim every other: Int {
    every plate: Plate {
      if other != id and (old db).holds.row(other) is some(standing) and standing.is_standing() {
        if plate.is_in_line_of(standing.suspect) { db.is_held(plate) }
      }
    }
  }

  hold = db.standing_hold(id)
  db.holds.put(id, Hold { ..hold, lifting: Lifting { at: tx.now, remark } })
  announce_lifting(edit db, edit tx, id, db.line_of(hold.suspect))
  db.settle_debts(edit tx)
}

fn announce_lifting(edit db: State, edit tx: Tx, id: Int, covered: [Plate]) {
  (cleared, still_held) =
    (covered.filter(it => not db.is_held(it)), covered.filter(it => db.is_held(it)))
  db.notify_holders(
    edit tx,
    cleared,
    :hold_lifted,
    codes => "Hold {id} has been lifted, which clears {codes}.",
  )
  db.notify_holders(edit tx, still_held, :hold, codes => {
    "Hold {id} has been lifted, but another hold still covers {codes}."
  })
}
