// What needs the keeper's attention.
import server/backend { Now, Staff }
import ./bench { list_loans, ListedLoan }
import ./entries { Entry, entry, reads_on_hold }
import ./reports { open_reports, OpenReport }
import ./state { as_keeper, State, Viewer }

pub data StandingHold {
  key id: Int,
  suspect: Int,
  strain: Text,
  reason: Text,
  placed_at: Moment,
  plate_count: Int,
}

pub data Inspection { plate: Entry, strain: Text, grower_id: Text }

// A strain that has nothing to lend, or that people are waiting for.
pub data Shortage { key strain_id: Int, strain: Text, clean_count: Int, waiting_ids: List<Text> }

pub data Desk {
  reports: List<OpenReport>,
  pickups: List<ListedLoan>,
  inspections: List<Inspection>,
  holds: List<StandingHold>,
  loans: List<ListedLoan>,
  shortages: List<Shortage>,
  clean_count: Int,
  held_count: Int,
}

export query overview(keeper: Staff, db: State, now: Now) -> Desk {
  viewer = as_keeper(keeper)
  Desk {
    reports: open_reports(keeper, db),
    pickups: list_loans(db, viewer, db.plates_that_are(:reserved), now),
    inspections: inspections(db, viewer),
    holds: standing_holds(db),
    loans: list_loans(db, viewer, db.plates_that_are(:lent), now),
    shortages: shortages(keeper, db),
    clean_count: db.strains.all().keys().sum(id => db.clean_plates(id).size),
    held_count: db.plates.all().values().count(plate => reads_on_hold(db, plate)),
  }
}

fn inspections(db: State, viewer: Viewer) -> List<Inspection> {
  db.plates_that_are(:awaiting).map(plate => Inspection {
    plate: entry(db, plate),
    strain: db.strain(plate.strain_id).name,
    grower_id: db.grower(viewer, plate) else panic("only a borrower's daughter is inspected"),
  })
}

fn standing_holds(db: State) -> List<StandingHold> {
  db.holds.all_with_key(it => it.is_standing, true).to_list().map(((id, hold)) => {
    StandingHold {
      id,
      suspect: hold.suspect,
      strain: db.strain(db.plate(hold.suspect).strain_id).name,
      reason: hold.reason,
      placed_at: hold.placed_at,
      plate_count: db.undecided_under(hold).size,
    }
  })
}

fn shortages(keeper: Staff, db: State) -> List<Shortage> {
  short = db.strains.all()
    .to_list()
    .filter(((id, _)) => db.count_to_lend(id) == 0 or db.queue_length(id) > 0)
  short.map(((id, strain)) => Shortage {
    strain_id: id,
    strain: strain.name,
    clean_count: db.clean_plates(id).size,
    waiting_ids: db.queue_for_keeper(keeper, id),
  })
}
