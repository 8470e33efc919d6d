// What the server saves. Rows are held in memory, and each change is synced to a log on disk before
// the reply is sent. rules.stet has what every change must obey.
part access, collection, condemning, debts, lending, notifying, privacy, queues, rules
part rules/hold_rules, rules/lending_rules, rules/lineage_rules

import calls
import server/backend { Staff, User }
import server/members
import server/private_rows { Private }
import server/saved_state
import server/store
import ../share/next_step { NextStep, refusal_for }
import ../share/plate { code, codes, Mark, Reason, Remark, Status }
import ../share/strain { Strain }
import ../share/terms { Obstacle }
import ../share/topic { Topic }
import ./notice_mail { Letter, Letters }
import ./records {
  BorrowerIndexes, Hold, Holds, Notice, Pedigree, Plate, PlateIndexes, ReminderIndexes, Report,
  Stamp,
}
import ./roles { Role }

// A form shows the message that follows each `where`.
pub type UserName = Text
  where not it.is_blank() and it.char_count() <= 100, "Enter a name of up to 100 characters."

pub type State {
  pub names: store.Table<Text, UserName> = store.Table(),  // by member id
  pub inviters: store.Table<Text, Text> = store.Table(),  // who last invited each invitee, by id
  pub strains: store.Table<Int, Strain> = store.Table(),  // by id, counting from 1
  pub plates: store.Table<Int, Plate, store.InMemory, PlateIndexes> = store.Table(),  // by number
  pub masters: store.Table<Int, Int> = store.Table(),  // a plate's number, by its strain's id
  stamps: store.Table<(Int, Int), Stamp> = store.Table(),  // by plate, in order
  pub holds: Holds = store.Table(),  // by number
  pub notices: store.Table<(Text, Int), Private<Notice>> = store.Table(),  // by member, in order
  pub reports: store.Table<Text, Private<Report>> = store.Table(),  // by id
  // by plate
  pub reminders: store.Table<Int, Moment, store.InMemory, ReminderIndexes> = store.Table(),

  // The member that each plate is promised or was lent to. A plate only ever goes out once, so its
  // number is the key, and there's no way to save two borrowers. This is the library's one secret.
  // It isn't `pub`, which hides more than a `Private` row would, since any code can read its owner.
  borrowers: store.Table<Int, Text, store.InMemory, BorrowerIndexes> = store.Table(),

  // By strain and member. Each has a ticket, and the one that sorts first is served first.
  waiting: store.Table<(Int, Text), Text> = store.Table(),
}

pub State is store.Tables

pub const database = saved_state.Database<State>.new()

// Users sign in with an email address that they've shown is theirs. Their session is in a cookie.
pub const store_options: saved_state.Options = saved_state.Options {
  members: members.Options {
    token_transport: :cookie,
    names: :confirmed_emails,
    top_role: Role.keeper.rank(),  // so that a keeper who leaves can be removed by the next one
  },
}
