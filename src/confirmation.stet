// The keeper confirms a hold's contamination, which condemns every plate that it still covers.
import calls { Seen }
import server/backend { Staff, Tx }
import ../share/plate { Reason }
import ./accession { Specimen }
import ./loans
import ./records { Confirmation, Hold }
import ./state { Setback, State }

// What confirming a hold would do. The page passes all of this back, and it names the plates, since
// different ones can come to the same numbers.
pub data Forecast {
  key hold: Int,
  discard_count: Int,
  reject_count: Int,
  write_off_count: Int,
  told_count: Int,
  clean_left: Int,
  plates: List<Specimen>,
  setback: Setback?,
}

pub fn forecast(keeper: Staff, db: State, id: Int, hold: Hold) -> Forecast {
  plates = db.undecided_under(hold)
  Forecast {
    hold: id,
    discard_count: plates.count(plate => plate.status.is_in_library()),
    reject_count: plates.count(plate => plate.status is :awaiting),
    write_off_count: plates.count(plate => plate.status is :lent),
    told_count: db.count_to_tell(keeper, hold),
    clean_left: db.clean_plates(db.plate(hold.suspect).strain_id).size,
    plates: plates.map(plate => Specimen { number: plate.number, status: plate.status }),
    setback: db.setback_from(hold),
  }
}

export mutation confirm(
  keeper: Staff,
  edit db: State,
  edit tx: Tx,
  seen: Seen<Forecast>,
  finding: Reason,
) {
  claim if succeeds and (old db).holds.row(seen.value.hold) is some(confirmed) {
    every number: Int {
      if (old db).is_covered_in_strain(number, confirmed) { db.is_condemned_at(number) }
    }
  }

  claim if succeeds and (old db).holds.row(seen.value.hold) is some(confirmed) {
    db.has_told_holders(old db, confirmed)
  }

  id = seen.value.hold
  hold = db.standing_hold(id)
  seen.check_unchanged(
    forecast(keeper, db, id, hold),
    message: "What this would do has changed. Look it over, and confirm again.",
  )

  setback = db.setback_from(hold)
  db.announce_confirmation(edit tx, id, hold, finding)
  db.condemn_all(edit tx, id, hold, finding)
  prove every number: Int {
    if (old db).is_covered_in_strain(number, hold) { db.is_condemned_at(number) }
  }

  db.holds.put(id, Hold { ..hold, confirmation: Confirmation { at: tx.now, finding } })
  if setback is some(found) { loans.give_time_to_recover(edit db, edit tx, found.loan) }
}
