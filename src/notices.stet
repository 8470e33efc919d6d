// A member's own notices.
import server/backend { Tx, User }
import server/private_rows { Private }
import ../share/topic { Topic }
import ./records
import ./state { as_member, own, State }

pub data Notice { key id: Int, topic: Topic, plate: Int, text: Text, at: Moment, is_read: Bool }

// The newest comes first.
export query mine(user: User, db: State) -> List<Notice> {
  db.notices.all().under(user.id).reversed().to_list().filter_map((((_, id), stored)) => {
    records.Notice { topic, plate, text, at, is_read } = try own(as_member(user), stored)
    some(Notice { id, topic, plate, text, at, is_read })
  })
}

pub fn unread_count(user: User, db: State) -> Int {
  stored = db.notices.all().under(user.id).values()
  stored.count(row => own(as_member(user), row)?.is_read == false)
}

// How many plates the waiting lists have reserved for them in the last 24 hours.
pub fn recent_turn_count(user: User, db: State, now: Moment) -> Int {
  stored = db.notices.all().under(user.id).values()
  stored.count(row => {
    own(as_member(user), row) is some(notice) and notice.topic is :turn and now - notice.at < 24h
  })
}

// `newest_id` is the newest that they were shown, so one that has come since stays unread.
export mutation mark_read(user: User, edit db: State, edit tx: Tx, newest_id: Int) {
  for (key, stored) in db.notices.all().under(user.id).to_list() {
    if stored.owner != tx.user_id { continue }  // The rules know the caller only by `tx`.
    notice = own(as_member(user), stored) else continue
    if key.1 > newest_id or notice.is_read { continue }
    db.notices.put(key, Private(user.id, records.Notice { ..notice, is_read: true }))
  }
}
