// Joining and leaving a strain's waiting list.
import calls
import server/backend { Tx, User }
import ../share/terms
import ./notices
import ./state { State }

// If a plate has come free since the screen was drawn, this reserves it at once.
export mutation join(user: User, edit db: State, edit tx: Tx, strain_id: Int) {
  if notices.recent_turn_count(user, db, tx.now) >= terms.most_turns_a_day {
    fail calls.invalid("You've had {terms.most_turns_a_day} turns in a day. Try again tomorrow.")
  }

  db.join_queue(edit tx, strain_id)
}

export mutation leave(_user: User, edit db: State, edit tx: Tx, strain_id: Int) {
  db.leave_queue(tx.user_id, strain_id)
}
