// A member reports contamination, and the keeper answers with a hold or a reply. A report is kept
// only until it's answered.
import calls
import server/backend { Staff, Tx, User }
import server/private_rows { Private }
import ../share/plate { code, Reason }
import ../share/terms
import ./entries { Entry, entry }
import ./records { Report }
import ./state { as_member, for_keeper, own, State }

export mutation send(user: User, edit db: State, edit tx: Tx, number: Int, observation: Reason) {
  _ = db.plate(number)
  if has_reported(user, db, number) {
    fail calls.invalid("You've already reported this plate, and the keeper will answer soon.")
  }

  open_count = db.reports.all().values().count(stored => stored.owner == user.id)
  if open_count >= terms.most_open_reports {
    fail calls.invalid(
      "The keeper has yet to answer {open_count} of your reports. Keep this plate sealed, and tell them in person."
    )
  }

  db.reports.insert(
    tx.new_id(),
    Private(tx.user_id, Report { plate: number, observation, at: tx.now }),
  )
}

pub fn has_reported(user: User, db: State, number: Int) -> Bool {
  db.reports.all().values().any(stored => own(as_member(user), stored)?.plate == number)
}

pub data OpenReport {
  key id: Text,
  plate: Entry,
  strain_id: Int,
  strain: Text,
  reporter_id: Text,
  observation: Text,
  at: Moment,
}

// The oldest comes first.
pub fn open_reports(keeper: Staff, db: State) -> List<OpenReport> {
  db.reports.all().to_list().map(((id, stored)) => {
    report = for_keeper(keeper, stored)
    plate = db.plate(report.plate)
    OpenReport {
      id,
      plate: entry(db, plate),
      strain_id: plate.strain_id,
      strain: db.strain(plate.strain_id).name,
      reporter_id: stored.owner,
      observation: report.observation,
      at: report.at,
    }
  })
}

// Answers a report without placing a hold.
export mutation close(keeper: Staff, edit db: State, edit tx: Tx, id: Text, reply: Reason) {
  _ = answer(keeper, edit db, edit tx, id, reply)
}

// Returns the number of the plate that was reported.
pub fn answer(keeper: Staff, edit db: State, edit tx: Tx, id: Str, reply: Str) -> Int {
  stored = db.reports.get(id) else fail calls.invalid("That report has already been answered.")
  number = for_keeper(keeper, stored).plate
  db.reports.remove(id)
  db.notify(edit tx, stored.owner, :report, number, "About {code(number)}: {reply}")
  number
}
