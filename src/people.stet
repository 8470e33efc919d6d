// What a keeper does to other people's accounts. Keepers can demote or disable each other, but
// nobody can change their own account, so a keeper is always left.
//
// Nothing here sets a password or an address, since whoever can do that can sign in as anyone, and
// read what's private to them. People choose their own passwords, by a link that's mailed to them.
import server/backend { After, Staff, Tx }
import server/members
import server/password_reset
import ./account { UserName }
import ./account_mail
import ./roles { Role }
import ./state { database, State }

// If the role went to whoever joined first, a stranger could take over a new server. If no keeper
// can sign in, a new ADMIN_EMAIL adds another, who can then disable the old ones.
pub fn add_first_keeper() {
  members.add_admin_from_env_with(
    "ADMIN_EMAIL",
    "ADMIN_PASSWORD",
    database,
    Role.keeper.rank(),
    (draft, keeper) => { draft.state.names.insert(keeper.id, "Keeper") },
  )
}

pub data Person {
  key id: Text,
  name: Text,
  email: Text,
  role: Role,
  is_invited: Bool,
  is_disabled: Bool,
  may_change: Bool,
}

export query list(staff: Staff) -> List<Person> {
  database.members().list().items.map(member => Person {
    id: member.id,
    name: account.name_of(database.state(), member.id),
    email: member.name,
    role: roles.with_rank(member.role),
    is_invited: member.invited,
    is_disabled: member.disabled,
    may_change: member.id != staff.id,
  })
}

// Adds a member, and mails them a link. Until they've used it, inviting them again sends a new one.
// Checking the mail settings needs a port, which a transaction can't use. So this returns `After`,
// and Invitation's `save` is the transaction.
export mutation invite(_: Staff, name: UserName, email: Text, role: Role) -> After<Invitation, ()> {
  account_mail.check_can_send()
  After(Invitation { name, email, role })
}

data Invitation { name: UserName, email: Text, role: Role }

Invitation is backend.Change {
  fn save(self, staff: Staff, edit db: State, edit tx: Tx) {
    member = password_reset.invite(edit tx, @email, members.as_staff(staff), database)
    members.set_role(edit tx, member.id, @role.rank(), members.as_staff(staff), database)
    db.names.put(member.id, @name)
    db.inviters.put(member.id, tx.user_id)
  }
}

// Removes someone who hasn't accepted, which ends their link and frees their address.
export mutation withdraw(staff: Staff, edit db: State, edit tx: Tx, id: Text) {
  members.withdraw_invitation(edit tx, id, members.as_staff(staff), database)
  db.names.remove(id)
  db.inviters.remove(id)
}

// Call this before disabling or demoting someone, so that a keeper can't come back by a link of
// their own. An invitation that an earlier release saved has no known sender, so it may be theirs.
fn withdraw_sent_by(staff: Staff, edit db: State, edit tx: Tx, id: Str) {
  sender = tx.members.get(id) else return
  if sender.invited or not roles.is_keeper(sender.role) { return }
  for invitee in tx.members.list().items.filter(it => it.invited) {
    inviter = db.inviters.get(invitee.id)
    if inviter is none or inviter == id { withdraw(staff, edit db, edit tx, invitee.id) }
  }
}

export mutation set_role(staff: Staff, edit db: State, edit tx: Tx, id: Text, role: Role) {
  if role is not :keeper { withdraw_sent_by(staff, edit db, edit tx, id) }
  members.set_role(edit tx, id, role.rank(), members.as_staff(staff), database)
}

// For someone who has left. They're signed out and can't sign in, and lose their reservations and
// their places on the lists. Their loans stand.
export mutation set_disabled(
  staff: Staff,
  edit db: State,
  edit tx: Tx,
  id: Text,
  is_disabled: Bool,
) {
  claim if succeeds and is_disabled { db.has_nothing_coming(id) }

  if is_disabled {
    withdraw_sent_by(staff, edit db, edit tx, id)
    members.disable(edit tx, id, members.as_staff(staff), database)
    db.leave_all_queues(id)
    db.release_all(edit tx, id)
  } else {
    members.enable(edit tx, id, members.as_staff(staff), database)
  }
}
