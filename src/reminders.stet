// Reminds a borrower a week before their loan is due, which is time enough to grow a plate.
import server/backend { Tx }
import server/jobs
import ../share/plate { code }
import ../share/terms
import ./state { database, State }

// This replaces any reminder that the loan already has.
pub fn schedule(edit db: State, number: Int, due: Moment) {
  db.reminders.put(number, due - 24h * terms.days_of_warning)
}

// Runs until the server stops.
pub fn send_when_due() {
  jobs.when_due(database, db => db.reminders.times(it => it.due), remind)
}

fn remind(edit db: State, edit tx: Tx, number: Int) {
  db.reminders.remove(number)
  plate = db.find_plate(number) else panic("a plate is never deleted")
  step = db.next_step(plate) else return
  missing = step.count_to_register()
  if missing == 0 { return }
  news = "{code(number)} is nearly due. Please register {missing.with_noun("more daughter", "more daughters")}."
  db.notify_holder(edit tx, plate, :loan, news)
}
