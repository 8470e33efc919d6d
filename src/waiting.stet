// Joining and leaving a strain's waiting list.
import server/backend { Tx, User }
import ./state { State }

// If a plate has come free since the screen was drawn, this reserves it at once.
export mutation join(_user: User, edit db: State, edit tx: Tx, strain_id: Int) {
  db.join_queue(edit tx, strain_id)
}

export mutation leave(_user: User, edit db: State, edit tx: Tx, strain_id: Int) {
  db.leave_queue(tx.user_id, strain_id)
}
