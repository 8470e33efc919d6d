// The waiting list for each strain. Whoever is first gets the next plate, so who is waiting is as
// secret as who is borrowing.
part of state

// The ids of the members who are waiting, from the first to the last.
fn State.queue(self, strain_id: Int) -> List<Text> {
  @waiting.all()
    .under(strain_id)
    .to_list()
    .sorted_by(((_, ticket)) => ticket)
    .map(((key, _)) => key.1)
}

pub fn State.queue_for_keeper(self, _keeper: Staff, strain_id: Int) -> List<Text> {
  @queue(strain_id)
}

pub fn State.queue_length(self, strain_id: Int) -> Int { @waiting.count_under(strain_id) }

// The first place is 1. It's none if the viewer isn't waiting.
pub fn State.place_in_queue(self, viewer: Viewer, strain_id: Int) -> Int? {
  @queue(strain_id).find(viewer.id).map(index => index + 1)
}

// Someone who is already waiting keeps their place.
pub fn State.join_queue(edit self, edit tx: saved_state.Tx, strain_id: Int) {
  _ = @strain(strain_id)
  if @borrowing_obstacle(tx.user_id, strain_id, tx.now) == :has_strain {
    fail calls.invalid(Obstacle.has_strain.message)
  }

  key = (strain_id, tx.user_id)
  if not @waiting.has(key) { @waiting.insert(key, tx.new_id()) }
}

// Ends a reservation whose plate couldn't be collected, and keeps that member's turn. `cause`
// begins their notice.
pub fn State.release_keeping_turn(edit self, edit tx: saved_state.Tx, plate: Plate, cause: Str) {
  member_id = @borrowers.get(plate.number) else panic("a reserved plate has a borrower")
  @keep_turn(edit tx, plate.strain_id, member_id)
  @notify_holder(edit tx, plate, :reservation, "{cause}{about_turn(tx, member_id)}")
  @release(plate)
}

// An earlier release let a disabled member's reservations stand, but they keep no turn.
fn State.keep_turn(edit self, edit tx: saved_state.Tx, strain_id: Int, member_id: Str) {
  if not is_disabled(tx, member_id) { @waiting.put((strain_id, member_id), kept_ticket(edit tx)) }
}

// What follows the news that their reservation has ended.
fn about_turn(tx: saved_state.Tx, member_id: Str) -> Text {
  if is_disabled(tx, member_id) { "" } else { " You've kept your turn on the waiting list." }
}

// Any other ticket is a new id, which is in hex and sorts after the earlier ones. The hyphen puts
// this one ahead of all those, and its id puts it behind earlier kept turns.
fn kept_ticket(edit tx: saved_state.Tx) -> Text { "-{tx.new_id()}" }

pub fn State.leave_queue(edit self, member_id: Str, strain_id: Int) {
  @waiting.remove((strain_id, member_id))
}

pub fn State.leave_all_queues(edit self, member_id: Str) {
  claim @has_no_newcomers(old self) and @waiting.has_same_origin((old self).waiting)
  claim @is_on_no_list(member_id)

  for strain_id in @strains.all().keys() {
    invariant @has_no_newcomers(old self)

    @leave_queue(member_id, strain_id)
  }
}

spec fn State.is_on_no_list(self, member_id: Str) -> Bool {
  every strain_id: Int {
    @strains.row(strain_id) is none or @waiting.row((strain_id, member_id)) is none
  }
}

spec fn State.has_no_newcomers(self, earlier: State) -> Bool {
  every key: (Int, Text) {
    @waiting.row(key) is none or earlier.waiting.row(key) is not none
  }
}

// Runs at the end of every change, so a plate is never free while someone could take it in turn.
fn State.serve_queues(edit self, edit tx: saved_state.Tx) {
  claim @has_only_served(old self, tx.now)
  claim @has_served_leavers(old self) and @waiting.has_same_origin((old self).waiting)
  claim @keeps_notices(old self) and @notices.has_same_origin((old self).notices)
  claim @plates.has_same_origin((old self).plates)
    and @borrowers.has_same_origin((old self).borrowers)

  // Serving never frees a plate, so a strain that has run out needn't be searched again.
  var run_out = Set<Int>()
  in_turn = @waiting.all().to_list().sorted_by(((_, ticket)) => ticket)
  for ((strain_id, member_id), _) in in_turn {
    invariant @has_only_served(old self, tx.now)
    invariant @has_no_newcomers(old self)
    invariant @has_served_leavers(old self)
    invariant @keeps_notices(old self)

    if run_out.has(strain_id) or @borrowing_obstacle(member_id, strain_id, tx.now) is not none {
      continue
    }

    if not @offer_plate(edit tx, strain_id, member_id) { run_out.add(strain_id) }
  }
}

// Every change's proof rests on this. Each plate is as it was, or else it was on the shelf, clean,
// and neither the last nor the master, and is now reserved, for the full time, for someone who was
// waiting.
spec fn State.has_only_served(self, earlier: State, now: Moment) -> Bool {
  every number: Int {
    (identical(@plates.row(number), earlier.plates.row(number))
        and identical(@borrowers.row(number), earlier.borrowers.row(number)))
      or (earlier.plates.row(number) is some(was)
        and was.status is :shelved
        and not earlier.is_held(was)
        and earlier.masters.row(was.strain_id) != number
        and earlier.has_another_on_shelf(number, was.strain_id)
        and earlier.borrowers.row(number) is none
        and @plates.row(number) is some(served)
        and identical(served, Plate { ..was, status: :reserved, deadline: served.deadline })
        and served.deadline == now + 24h * terms.days_to_collect
        and @borrowers.row(number) is some(member_id)
        and earlier.waiting.row((was.strain_id, member_id)) is not none)
  }
}

// This is why a turn that's kept for a last clean plate can't just renew its reservation.
spec fn State.has_another_on_shelf(self, number: Int, strain_id: Int) -> Bool {
  any other: Int {
    other != number
      and @plates.row(other) is some(plate)
      and plate.strain_id == strain_id
      and plate.status is :shelved
      and not @is_held(plate)
  }
}

// Each place on a list is as it was, or else that member now has a plate of the strain.
spec fn State.has_served_leavers(self, earlier: State) -> Bool {
  every key: (Int, Text) {
    identical(@waiting.row(key), earlier.waiting.row(key))
      or (@waiting.row(key) is none and @is_promised_a_plate(key.1, key.0))
  }
}

// Returns false if the strain has no plate to lend.
fn State.offer_plate(edit self, edit tx: saved_state.Tx, strain_id: Int, member_id: Str) -> Bool {
  claim @has_only_served(old self, tx.now) and tx.now == (old tx).now
  claim @has_served_leavers(old self) and @keeps_notices(old self)

  if not @waiting.has((strain_id, member_id)) { panic("each place on a list is visited once") }
  plate = @next_to_lend(strain_id) else return false
  @waiting.remove((strain_id, member_id))
  @promise(plate, member_id, tx.now)
  news = "{code(plate.number)} is reserved for you. Collect it within {terms.days_to_collect} days."
  @notify(edit tx, member_id, :turn, plate.number, news)
  true
}

// The newest plate goes, which leaves the library those that are nearer the original.
fn State.next_to_lend(self, strain_id: Int) -> Plate? {
  claim if result is some(plate) {
    @plates.row(plate.number) == plate
      and plate.strain_id == strain_id
      and plate.status is :shelved
      and not @is_held(plate)
      and @masters.row(strain_id) != plate.number
      and @has_another_on_shelf(plate.number, strain_id)
  }

  for number in reverse @plates.all_with_key(it => it.in_library, strain_id).keys() {
    if @find_plate(number) is some(plate) and @reserving_obstacle(plate) is none { return plate }
  }

  none
}
