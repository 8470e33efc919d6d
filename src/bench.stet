// A member's own reservations and loans.
import server/backend { Now, User }
import ../share/next_step { NextStep }
import ../share/strain { Strain }
import ../share/terms { Obstacle }
import ./entries { Entry, entry }
import ./loans { Loan, loan_of }
import ./records { Plate }
import ./reports
import ./state { as_member, State, Viewer }

// A loan with all that's shown about it, here and on the keeper's desk.
pub data ListedLoan {
  key number: Int,
  loan: Loan,
  plate: Entry,
  strain_id: Int,
  strain: Strain,
  is_overdue: Bool,
  next_step: NextStep?,
  daughters: List<Entry>,
  credits: Int,         // how many of those count towards the debt
  obstacle: Obstacle?,  // to collecting it
}

pub fn list_loans(db: State, viewer: Viewer, plates: [Plate], now: Moment) -> List<ListedLoan> {
  in_order = plates.sorted_by(plate => plate.deadline else now)
  describe(db, in_order.map(plate => loan_of(db, viewer, plate)), now)
}

// This looks up no borrower, which lets privacy.stet prove that it shows only those that it's
// given.
fn describe(db: State, loans: [Loan?], now: Moment) -> List<ListedLoan> {
  loans.filter_map(visible => {
    loan = try visible
    plate = db.plate(loan.number)
    some(ListedLoan {
      number: plate.number,
      loan,
      plate: entry(db, plate),
      strain_id: plate.strain_id,
      strain: db.strain(plate.strain_id),
      is_overdue: db.is_overdue(plate, now),
      next_step: db.next_step(plate),
      daughters: db.repayments(plate.number).map(daughter => entry(db, daughter)),
      credits: db.credits(plate.number).size,
      obstacle: if plate.status is :reserved { db.handover_obstacle(plate) } else { none },
    })
  })
}

pub data Wait { key strain_id: Int, strain: Text, place: Int }

// `reported` has the borrowed plates that this member has an open report on.
pub data Bench { loans: List<ListedLoan>, reported: List<Int>, waits: List<Wait> }

export query mine(user: User, db: State, now: Now) -> Bench {
  viewer = as_member(user)
  plates = db.own_loans(viewer)
  Bench {
    loans: list_loans(db, viewer, plates, now),
    waits: waits_of(db, viewer),
    reported: reported_of(user, db, plates),
  }
}

fn waits_of(db: State, viewer: Viewer) -> List<Wait> {
  db.strains.all().to_list().filter_map(((id, strain)) => {
    some(Wait { strain_id: id, strain: strain.name, place: try db.place_in_queue(viewer, id) })
  })
}

fn reported_of(user: User, db: State, plates: [Plate]) -> List<Int> {
  plates.map(plate => plate.number).filter(number => reports.has_reported(user, db, number))
}
