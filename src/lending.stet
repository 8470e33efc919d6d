// When a plate can be promised or handed over, and who it's promised to.
part of state

// Returns why nobody can reserve this plate, or none if it's free to lend.
pub fn State.reserving_obstacle(self, plate: Plate) -> Obstacle? {
  // The rules would all hold if nothing were ever lent, so this says exactly when a plate is free.
  claim (result is none)
    == (plate.status is :shelved
      and @masters.row(plate.strain_id) != plate.number
      and not @is_held(plate)
      and any number: Int {
        @plates.row(number) is some(other)
          and number != plate.number
          and other.strain_id == plate.strain_id
          and other.status is :shelved
          and not @is_held(other)
      })

  if plate.status is :reserved { return :promised }
  if plate.status is not :shelved { return :off_shelf }
  if @is_master(plate) { return :master }
  if @is_held(plate) { return :held }

  // A plate that's promised is as good as gone, so it can't be the one that stays.
  for number in @plates.all_with_key(it => it.in_library, plate.strain_id).keys() {
    other = @plates.get(number) else continue
    if number != plate.number and other.status is :shelved and not @is_held(other) { return none }
  }

  :last_clean
}

// How many more of the strain's plates could be reserved. One clean plate stays, and that's the
// master unless there's none or it's held.
pub fn State.count_to_lend(self, strain_id: Int) -> Int {
  max(0, @clean_plates(strain_id).count(plate => plate.status is :shelved) - 1)
}

// A hold or a discard may have come since the plate was reserved, so this looks again.
pub fn State.handover_obstacle(self, plate: Plate) -> Obstacle? {
  claim (result is none) == (not @is_held(plate) and @has_other_clean_plate(plate))

  if @is_held(plate) { return :held }
  if @has_other_clean_plate(plate) { none } else { :last_clean }
}

fn State.has_other_clean_plate(self, plate: Plate) -> Bool {
  claim result == any number: Int {
    number != plate.number
      and @plates.row(number) is some(other)
      and other.strain_id == plate.strain_id
      and other.status is :shelved | :reserved
      and not @is_held(other)
  }

  for number in @plates.all_with_key(it => it.in_library, plate.strain_id).keys() {
    if number != plate.number and @plates.get(number) is some(other) and not @is_held(other) {
      return true
    }
  }

  false
}

// Returns why this member can't borrow any plate of the strain just now, or none if they can.
fn State.borrowing_obstacle(self, member_id: Str, strain_id: Int, now: Moment) -> Obstacle? {
  @obstacle_from(@borrowed_by(member_id), strain_id, now)
}

// This looks up no borrower, which lets privacy.stet prove that it goes only by these plates.
fn State.obstacle_from(self, borrowed: [Plate], strain_id: Int, now: Moment) -> Obstacle? {
  open = borrowed.filter(plate => plate.status.is_open_loan())
  if open.any(plate => plate.strain_id == strain_id) { return :has_strain }
  late_steps = open.filter(plate => @is_overdue(plate, now)).filter_map(plate => @next_step(plate))
  if refusal_for(late_steps) is some(refusal) { return refusal }
  if open.size >= terms.most_open_loans { :at_limit } else { none }
}

fn State.borrowed_by(self, member_id: Str) -> List<Plate> {
  @numbers_borrowed_by(member_id).filter_map(number => @plates.get(number))
}

fn State.numbers_borrowed_by(self, member_id: Str) -> List<Int> {
  claim every number: Int { result.has(number) == (@borrowers.row(number) == member_id) }
  claim result.strictly_sorted((a, b) => a < b)

  @borrowers.all_with_key(it => it.member, member_id).keys()
}

// Reserves the plate for whoever is making this change.
pub fn State.reserve(edit self, tx: saved_state.Tx, number: Int) {
  claim if succeeds {
    (old self).borrowers.row(number) is none and @borrowers.row(number) == tx.user_id
  }

  plate = @plate(number)

  // This comes first, since nothing that the member could put right would get them this plate.
  if @is_master(plate) { fail calls.invalid(Obstacle.master.message) }
  obstacle = @borrowing_obstacle(tx.user_id, plate.strain_id, tx.now)
  if obstacle is some(found) { fail calls.invalid(found.message) }
  if @reserving_obstacle(plate) is some(found) { fail calls.invalid(found.message) }
  @promise(plate, tx.user_id, tx.now)
}

fn State.promise(edit self, plate: Plate, member_id: Str, now: Moment) {
  @borrowers.insert(plate.number, member_id)
  deadline = now + 24h * terms.days_to_collect
  @plates.put(plate.number, Plate { ..plate, status: :reserved, deadline })
}

// Ends a reservation, and puts the plate back on the shelf.
pub fn State.release(edit self, plate: Plate) {
  @borrowers.remove(plate.number)
  @plates.put(plate.number, Plate { ..plate, status: :shelved, deadline: none })
}

// For a member who is being disabled, and so keeps no turn.
pub fn State.release_all(edit self, edit tx: saved_state.Tx, member_id: Str) {
  claim @has_only_released(old self, member_id)
  claim every number: Int { not @is_reserved_for(number, member_id) }
  claim @keeps_notices(old self) and @notices.has_same_origin((old self).notices)
  claim @plates.has_same_origin((old self).plates)
    and @borrowers.has_same_origin((old self).borrowers)

  numbers = @numbers_borrowed_by(member_id)
  for done, number in numbers {
    invariant every at in 0..done { not @is_reserved_for(numbers[at], member_id) }
    invariant @has_only_released(old self, member_id)
    invariant @keeps_notices(old self)

    plate = @find_plate(number) else panic("a plate is never deleted")
    if plate.status is not :reserved { continue }
    news = "Your reservation of {code(number)} ended when your account was disabled."
    @notify(edit tx, member_id, :reservation, number, news)
    @release(plate)
  }
}

spec fn State.is_reserved_for(self, number: Int, member_id: Str) -> Bool {
  @borrowers.row(number) == member_id and @plates.row(number)?.status == :reserved
}

// The member has no reservation, and no place on any strain's list.
pub spec fn State.has_nothing_coming(self, member_id: Text) -> Bool {
  (every number: Int { not @is_reserved_for(number, member_id) }) and @is_on_no_list(member_id)
}

// Each plate is as it was, or else it was reserved for this member, and is back on the shelf.
spec fn State.has_only_released(self, earlier: State, member_id: Str) -> Bool {
  every number: Int {
    (identical(@plates.row(number), earlier.plates.row(number))
        and identical(@borrowers.row(number), earlier.borrowers.row(number)))
      or (earlier.plates.row(number) is some(was)
        and was.status is :reserved
        and earlier.borrowers.row(number) == member_id
        and identical(@plates.row(number), some(Plate { ..was, status: :shelved, deadline: none }))
        and @borrowers.row(number) is none)
  }
}
