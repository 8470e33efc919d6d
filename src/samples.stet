// Lets the keeper of an empty library begin with the sample collection.
import calls
import time
import server/backend { Staff, Tx }
import ./accession { Batch, enter_daughters, enter_original }
import ./sample_strains { Sample, samples }
import ./state { State }

export mutation load(_keeper: Staff, edit db: State, edit tx: Tx) {
  if db.strains.size() > 0 {
    fail calls.invalid("The sample only goes into an empty catalog.")
  }

  for sample in samples {
    invariant only_shelves(old db, db)

    enter(edit db, tx.now, sample)
  }
}

// Each plate is dated three weeks after the one before it, and the last one three weeks ago.
fn enter(edit db: State, now: Moment, sample: Sample) {
  claim only_shelves(old db, db)
  claim every kept: Int {
    (old db).strains.row(kept) is none or db.strains.row(kept) is not none
  }

  id = db.strains.size() + 1
  db.strains.insert(id, sample.strain)

  var plated = now - three_weeks * (sample.parents.size + 1)
  original = enter_original(edit db, now, id, :potato, time.date(plated), sample.provenance)
  for parent in sample.parents {
    invariant only_shelves(old db, db)

    plated += three_weeks
    batch = Batch { count: 1, medium: :malt, plated_on: time.date(plated) }
    _ = enter_daughters(edit db, now, db.plate(original + parent), batch, :transfer)
  }
}

const three_weeks = 24h * 21

// For the proofs of the rules: the only plates that change are new, on the shelf and traceable.
spec fn only_shelves(before: State, after: State) -> Bool {
  every number: Int {
    identical(after.plates.row(number), before.plates.row(number))
      or (before.plates.row(number) is none
        and after.plates.row(number) is some(plate)
        and plate.number == number
        and plate.status is :shelved
        and after.is_traceable(plate.pedigree()))
  }
}
