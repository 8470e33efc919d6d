// Who may see who has a plate, or why its loan was written off. `State.borrowers` and
// `State.stamps` can't be read outside this module, so queries and mutations have to come through
// here, and say who is asking.
part of state

// Only this module can make one, so a query can't ask as someone else.
pub check Viewer { pub readonly id: Text, pub readonly is_keeper: Bool }

pub fn as_member(user: User) -> Viewer {
  Viewer { id: user.id, is_keeper: roles.is_keeper(user.role) }
}

pub fn as_keeper(keeper: Staff) -> Viewer { Viewer { id: keeper.id, is_keeper: true } }

fn is_disabled(tx: saved_state.Tx, member_id: Str) -> Bool {
  tx.members.get(member_id)?.disabled == true
}

fn is_active_keeper(tx: saved_state.Tx, member_id: Str) -> Bool {
  tx.members.get(member_id) is some(member) and roles.is_keeper(member.role) and not member.disabled
}

// The id of whoever reserved or borrowed the plate, if the viewer may know it.
pub fn State.borrower(self, viewer: Viewer, number: Int) -> Text? {
  claim if result is some(id) { viewer.is_keeper or id == viewer.id }

  id = try @borrowers.get(number)
  if viewer.is_keeper or id == viewer.id { id } else { none }
}

// A borrower's daughter is grown by whoever borrowed its parent, so that's just as secret.
pub fn State.grower(self, viewer: Viewer, plate: Plate) -> Text? {
  claim if result is some(id) { viewer.is_keeper or id == viewer.id }

  if plate.source is :repayment { @borrower(viewer, try plate.parent()) } else { none }
}

// The id of whoever has the plate or its reservation. It's none if no member does.
pub fn State.holder_for_keeper(self, _keeper: Staff, plate: Plate) -> Text? { @holder(plate) }

// A write-off's reason can give the borrower away, so it's blank for anyone who may not know them.
pub fn State.stamps_on(self, viewer: Viewer, number: Int) -> List<Stamp> {
  stamps = @stamps.all().under(number).values()
  if @borrower(viewer, number) is none { stamps.map(for_outsider) } else { stamps }
}

fn for_outsider(stamp: Stamp) -> Stamp {
  Stamp { ..stamp, remark: if stamp.mark.has_private_remark() { "" } else { stamp.remark } }
}

// The plates that the viewer has reserved or ever borrowed.
pub fn State.own_loans(self, viewer: Viewer) -> List<Plate> { @borrowed_by(viewer.id) }

pub fn State.own_obstacle(self, viewer: Viewer, strain_id: Int, now: Moment) -> Obstacle? {
  @borrowing_obstacle(viewer.id, strain_id, now)
}

// Returns none if the row is someone else's, even for the keeper.
pub fn own<T>(viewer: Viewer, stored: Private<T>) -> read T? {
  from stored

  claim if result is not none { stored.owner == viewer.id }

  stored.read(private_rows.read_as(viewer.id))
}

// Only a keeper's request has a `Staff` to pass.
pub fn for_keeper(_keeper: Staff, stored: Private<Report>) -> Report {
  stored.read(private_rows.read_as(stored.owner)) else panic("that reader is its owner's")
}
