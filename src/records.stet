// The rows that the library saves.
import time
import server/store
import ../share/plate { Mark, Medium, Reason, Remark, Source, Status }
import ../share/terms
import ../share/topic { Topic }

// Every member may see all of a plate's row, so it names nobody.
pub data Plate {
  number: Int,
  strain_id: Int,
  ancestors: List<Int>,  // from the original down to its parent
  source: Source,
  medium: Medium,
  plated_on: time.Date,
  status: Status,
  deadline: Moment? = none,     // for collecting it, or for repaying it
  repaid_with: List<Int> = [],  // the daughters that settled its loan
  condemned_by: Int? = none,    // the hold whose confirmation condemned it
} where condemned_by is none or status is :rejected | :discarded | :repaid | :written_off

pub fn Plate.is_condemned(self) -> Bool { @condemned_by is not none }

// Nothing may call such a plate clear, since someone may still have it at home.
pub fn Plate.is_spoiled(self) -> Bool { @status is :rejected | :discarded or @is_condemned() }

pub fn Plate.parent(self) -> Int? { @ancestors.last() }

pub fn Plate.transfers(self) -> Int { @ancestors.size }

// Whether this is the plate with that number, or one of its descendants.
pub fn Plate.is_in_line_of(self, number: Int) -> Bool {
  @number == number or @ancestors.has(number)
}

pub fn Plate.has_lapsed(self, now: Moment) -> Bool {
  // The rule about promises calls this too.
  claim result == (@status is :reserved and @deadline is some(last_day) and now - last_day >= 24h)

  @status is :reserved and @deadline is some(deadline) and terms.has_passed(deadline, now)
}

// What's settled for good when a plate is registered.
pub data Pedigree { number: Int, strain_id: Int, ancestors: List<Int>, source: Source }

pub fn Plate.pedigree(self) -> Pedigree {
  Pedigree { number: @number, strain_id: @strain_id, ancestors: @ancestors, source: @source }
}

pub data PlateIndexes {
  strain: store.Index<Int>,
  in_library: store.Index<Int>,  // by strain
  parent: store.Index<Int>,
  status: store.Index<Int>,
  lapses: store.Due,
}

pub PlateIndexes is store.Indexes<Int, Plate> {
  fn add_keys(edit self, _number: Int, plate: Plate) {
    @strain.add(plate.strain_id)
    @status.add(Int(plate.status))
    if plate.status.is_in_library() { @in_library.add(plate.strain_id) }
    if plate.parent() is some(parent) { @parent.add(parent) }
    if plate.status is :reserved and plate.deadline is some(day) { @lapses.add(day + terms.grace) }
  }
}

pub data BorrowerIndexes { member: store.Index<Text> }

pub BorrowerIndexes is store.Indexes<Int, Text> {
  fn add_keys(edit self, _number: Int, member_id: Text) { @member.add(member_id) }
}

pub data ReminderIndexes { due: store.Due }

pub ReminderIndexes is store.Indexes<Int, Moment> {
  fn add_keys(edit self, _number: Int, at: Moment) { @due.add(at) }
}

// One event in a plate's history. Every member may read it, apart from a write-off's remark.
// If it has a hold's number, its remark is the keeper's finding about that hold.
pub data Stamp { mark: Mark, at: Moment, remark: Remark, hold: Int? = none }

// A hold names only its earliest suspect and the branches that have been cleared, and what it
// covers is worked out from the lineage. So that takes in daughters that are registered later, and
// nothing that becomes of it can disturb another hold.
pub data Hold {
  suspect: Int,
  reason: Reason,
  placed_at: Moment,
  clearings: List<Clearing> = [],  // from the first to the latest
  lifting: Lifting? = none,
  confirmation: Confirmation? = none,
}

// `branch` is the plate that left the hold, with all its descendants.
pub data Clearing { branch: Int, at: Moment }

pub data Lifting { at: Moment, remark: Remark }

pub data Confirmation { at: Moment, finding: Reason }

pub fn Hold.is_standing(self) -> Bool { @lifting is none and @confirmation is none }

// Whether the hold covers the plate, for as long as it stands.
pub fn Hold.covers(self, plate: Plate) -> Bool { @covers_line(plate.number, plate.ancestors) }

pub fn Hold.covers_line(self, number: Int, ancestors: [Int]) -> Bool {
  // The rules about condemning call this too.
  claim result
    == ((@suspect == number or ancestors.has(@suspect)) and every clearing in @clearings {
      clearing.branch != number and not ancestors.has(clearing.branch)
    })

  (@suspect == number or ancestors.has(@suspect))
    and @clearings.all(it => it.branch != number and not ancestors.has(it.branch))
}

pub type Holds = store.Table<Int, Hold, store.InMemory, HoldIndexes>

pub data HoldIndexes { is_standing: store.Index<Bool> }

pub HoldIndexes is store.Indexes<Int, Hold> {
  fn add_keys(edit self, _id: Int, hold: Hold) { @is_standing.add(hold.is_standing()) }
}

pub data Notice { topic: Topic, plate: Int, text: Text, at: Moment, is_read: Bool = false }

pub data Report { plate: Int, observation: Reason, at: Moment }
