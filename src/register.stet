// The record of each plate, and the register that lists them all.
import server/backend { Now, User }
import ../share/plate { Mark, Source }
import ../share/strain { Strain }
import ../share/terms { Obstacle }
import ./entries { Entry, entry }
import ./loans { Loan, loan_of }
import ./records { Hold, Plate }
import ./reports
import ./state { as_member, State, Viewer }

// One that has a hold's number has no remark, since that hold's `Ending` gives the finding.
pub data Stamp { mark: Mark, at: Moment, remark: Text, hold: Int? }

// A hold that covers the plate, or once did.
pub data HoldNote { key id: Int, suspect: Int, reason: Text, placed_at: Moment, ending: Ending? }

// How a hold came to cover the plate no longer. `finding` is blank if there's none for this plate.
pub data Ending { way: Way, at: Moment, finding: Text }

// A confirmed hold has `condemned` the plate, unless another hold had done so already.
pub type Way = lifted | cleared | condemned | confirmed

// Who borrowed or grew a plate, as far as the viewer may know. Only the keeper is sent an id.
pub type Party = secret | you | member(id: Text)

pub data Record {
  plate: Entry,
  strain_id: Int,
  strain: Strain,
  source: Source,
  ancestors: List<Int>,
  descendant_count: Int,
  repaid_with: List<Int>,
  family: List<Entry>,  // its ancestors, its sisters, itself and its descendants
  stamps: List<Stamp>,
  holds: List<HoldNote>,
  borrower: Party?,
  grower: Party?,  // none if the library grew it
  has_reported: Bool,
  loan: Loan?,          // only for its borrower and the keeper
  obstacle: Obstacle?,  // to this member's reserving it
}

export query record(user: User, db: State, now: Now, number: Int) -> Record {
  viewer = as_member(user)
  plate = db.plate(number)
  family = db.plates_of(plate.strain_id).filter(other => is_close_family(other, plate))
  stamps = db.stamps_on(viewer, number)
  Record {
    plate: entry(db, plate),
    strain_id: plate.strain_id,
    strain: db.strain(plate.strain_id),
    source: plate.source,
    ancestors: plate.ancestors,
    descendant_count: family.count(other => other.ancestors.has(number)),
    repaid_with: plate.repaid_with,
    family: family.map(other => entry(db, other)),
    stamps: stamps.map(as_shown),
    holds: holds_on(db, plate, stamps),
    borrower: if plate.status.has_borrower() {
      who(viewer, db.borrower(viewer, number))
    } else {
      none
    },
    grower: if plate.source is :repayment { who(viewer, db.grower(viewer, plate)) } else { none },
    has_reported: reports.has_reported(user, db, number),
    loan: loan_of(db, viewer, plate),
    obstacle: db.reserving_obstacle(plate) else db.own_obstacle(viewer, plate.strain_id, now),
  }
}

fn as_shown(stamp: records.Stamp) -> Stamp {
  records.Stamp { mark, at, remark, hold } = stamp
  Stamp { mark, at, remark: if hold is none { remark } else { "" }, hold }
}

// `member_id` is none if the viewer may not know it.
fn who(viewer: Viewer, member_id: Text?) -> Party {
  id = member_id else return :secret
  if id == viewer.id { :you } else { :member(id) }
}

// This leaves out a hold that had ended, or let its branch go, before the plate was registered.
fn holds_on(db: State, plate: Plate, stamps: [records.Stamp]) -> List<HoldNote> {
  (registered_at, spoiled_at) = (db.registered_at(plate.number), db.spoiled_at(plate.number))
  var notes = List<HoldNote>()
  for row in db.holds.all() {
    hold = row.value()
    if not plate.is_in_line_of(hold.suspect) { continue }
    ending = ending_for(row.key(), hold, plate, stamps, spoiled_at)
    if ending is some(ended) and ended.at < registered_at { continue }
    Hold { suspect, reason, placed_at, .. } = hold
    notes.push(HoldNote { id: row.key(), suspect, reason, placed_at, ending })
  }

  notes
}

fn ending_for(
  id: Int,
  hold: Hold,
  plate: Plate,
  stamps: [records.Stamp],
  spoiled_at: Moment?,
) -> Ending? {
  if hold.clearings.first_where(it => plate.is_in_line_of(it.branch)) is some(clearing) {
    // A clearing's finding is saved only in its stamps, and a spoiled plate gets none.
    finding = stamps.first_where(it => it.hold == id)?.remark else ""
    return Ending { way: :cleared, at: clearing.at, finding }
  }

  if hold.confirmation is some(confirmation) {
    way = if plate.condemned_by == id { Way.condemned } else { Way.confirmed }
    return Ending { way, at: confirmation.at, finding: confirmation.finding }
  }

  // What the keeper found says nothing of a plate that was spoiled by then.
  lifting = try hold.lifting
  was_spoiled = spoiled_at is some(at) and at <= lifting.at
  Ending { way: :lifted, at: lifting.at, finding: if was_spoiled { "" } else { lifting.remark } }
}

fn is_close_family(other: Plate, plate: Plate) -> Bool {
  is_sister = plate.parent() is not none and other.parent() == plate.parent()
  is_sister or other.is_in_line_of(plate.number) or plate.is_in_line_of(other.number)
}

pub data Line { strain: Text, species: Text, plate: Entry }

export query list(_user: User, db: State) -> List<Line> {
  db.plates.all().values().map(plate => {
    strain = db.strain(plate.strain_id)
    Line { strain: strain.name, species: strain.species, plate: entry(db, plate) }
  })
}
