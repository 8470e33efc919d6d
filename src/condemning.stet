// What confirming a hold does to its plates, and who is told.
part of state

// A loan that stays open, though a daughter that was registered for it is condemned.
pub data Setback { loan: Int, daughter: Int, needs_replacing: Bool }

// Only the suspect can be such a daughter. Any other plate's parent is condemned with it.
pub fn State.setback_from(self, hold: Hold) -> Setback? {
  suspect = try @find_plate(hold.suspect)
  parent = try @find_plate(try suspect.parent())
  if suspect.is_condemned() or not hold.covers(suspect) { return none }
  if suspect.source is not :repayment or parent.status is not :lent { return none }

  usable = @handed_in(parent.number) + @ready_to_bring(parent.number)
  others = usable.count(daughter => daughter != suspect.number)
  Setback {
    loan: parent.number,
    daughter: suspect.number,
    needs_replacing: others < terms.plates_owed,
  }
}

// Each member who'd hear of the hold's confirmation, with their plates that it would condemn. A
// grower who is set back may have none.
fn State.members_to_tell(self, hold: Hold) -> Map<Text, List<Int>> {
  claim if succeeds {
    every number: Int {
      every member_id: Text {
        if @has_undecided(member_id, number, hold) {
          result.get(member_id) is some(theirs) and theirs.size > 0
        }
      }
    }
  }

  var members = @by_holder(@undecided_under(hold))
  if @setback_from(hold) is some(setback) and @borrowers.get(setback.loan) is some(grower_id) {
    _ = members.get_or_insert(grower_id, [])
  }

  members
}

pub fn State.count_to_tell(self, _keeper: Staff, hold: Hold) -> Int { @members_to_tell(hold).size }

// Call this before the plates are condemned, while it's still known who had reserved them.
pub fn State.announce_confirmation(
  edit self,
  edit tx: saved_state.Tx,
  id: Int,
  hold: Hold,
  finding: Str,
) {
  claim if succeeds { @has_told_holders(old self, hold) }

  (members, setback) = (@members_to_tell(hold), @setback_from(hold))
  for member_id, numbers in members {
    invariant @keeps_notices(old self)
    invariant every told, theirs in members {
      _rest.has(told) or theirs.is_empty() or @has_confirmation_for(old self, told)
    }

    var outcomes = numbers.map(number => fate(tx, member_id, @plate(number))).join("")
    if setback is some(theirs) and @borrowers.get(theirs.loan) == member_id {
      if numbers.is_empty() {
        @notify(edit tx, member_id, :loan, theirs.loan, theirs.news())
        continue
      }

      outcomes.add(" {theirs.news()}")
    }

    news = "Hold {id} has been confirmed, which condemns {codes(numbers)}.{outcomes} {destroy_them} The keeper's finding: {finding}"
    @notify(edit tx, member_id, :condemned, numbers[0], news)
  }
}

// Whoever had a plate that the hold condemns, or its reservation, has a notice of that.
pub spec fn State.has_told_holders(self, earlier: State, hold: Hold) -> Bool {
  every number: Int {
    every member_id: Text {
      if earlier.has_undecided(member_id, number, hold) {
        @has_confirmation_for(earlier, member_id)
      }
    }
  }
}

spec fn State.has_undecided(self, member_id: Text, number: Int, hold: Hold) -> Bool {
  @has_in_line(member_id, number, hold.suspect)
    and @is_covered_in_strain(number, hold)
    and not @is_condemned_at(number)
}

spec fn State.has_confirmation_for(self, earlier: State, member_id: Text) -> Bool {
  any index: Int {
    any notice: Notice {
      earlier.notices.row((member_id, index)) is none
        and identical(@notices.row((member_id, index)), some(Private(member_id, notice)))
        and notice.topic is :condemned
        and not notice.is_read
    }
  }
}

const destroy_them =
  "Destroy any of these that you have at home, and anything grown from them that wasn't cleared."

// What becomes of a member's plate. Each sentence begins with a space.
fn fate(tx: saved_state.Tx, member_id: Str, plate: Plate) -> Text {
  lid = code(plate.number)
  match plate.status {
    :reserved => " Your reservation of {lid} has ended.{about_turn(tx, member_id)}"
    :lent => " Your loan of {lid} is written off, so you owe nothing for it."
    :repaid => " Your loan of {lid} stays repaid."
    :written_off => " Your loan of {lid} stays written off."
    :awaiting => " {lid} has been rejected."
    :rejected | :shelved | :discarded => ""
  }
}

fn Setback.news(self) -> Text {
  news = "{code(@daughter)} is condemned, so it can't count towards your loan of {code(@loan)}, which stays open."
  if @needs_replacing { "{news} It has to be replaced." } else { news }
}

// Every reservation lasts as long, so the earliest deadline is the first turn to be kept.
pub fn State.condemn_all(edit self, edit tx: saved_state.Tx, id: Int, hold: Hold, finding: Reason) {
  claim @has_only_condemned(old self, id, hold) and @has_only_kept_turns(old self)
  claim if (old self).has_consistent_masters() { @has_consistent_masters() }
  claim if succeeds {
    every number: Int {
      if (old self).is_covered_in_strain(number, hold) { @is_condemned_at(number) }
    }
  }

  now = tx.now
  in_turn = @undecided_under(hold).sorted_by(it => (it.deadline else now, it.number))
  for done, listed in in_turn {
    invariant @has_only_condemned(old self, id, hold) and @has_only_kept_turns(old self)
    invariant if (old self).has_consistent_masters() { @has_consistent_masters() }
    invariant every at in 0..done { @is_condemned_at(in_turn[at].number) }

    plate = @find_plate(listed.number) else panic("a plate is never deleted")
    if plate.is_condemned() or not hold.covers(plate) { panic("each of its plates is listed once") }
    @condemn(edit tx, id, plate, finding)
  }
}

pub spec fn State.is_condemned_at(self, number: Int) -> Bool {
  @plates.row(number)?.condemned_by is not none
}

// The rules on lineage say that each plate is under its own number, and of its ancestors' strain.
pub spec fn State.is_covered_in_strain(self, number: Int, hold: Hold) -> Bool {
  @plates.row(number) is some(plate)
    and plate.number == number
    and @plates.row(hold.suspect)?.strain_id == plate.strain_id
    and hold.covers(plate)
}

// For the proofs of the rules: each plate is as it was, or else the hold covered it, and it's newly
// condemned. It then keeps its borrower, unless it was only reserved.
spec fn State.has_only_condemned(self, earlier: State, id: Int, hold: Hold) -> Bool {
  every number: Int {
    (identical(@plates.row(number), earlier.plates.row(number))
        and identical(@borrowers.row(number), earlier.borrowers.row(number)))
      or (earlier.plates.row(number) is some(was)
        and was.condemned_by is none
        and hold.covers(was)
        and identical(@plates.row(number), some(condemned(was, id)))
        and if was.status is :reserved {
          @borrowers.row(number) is none
        } else {
          identical(@borrowers.row(number), earlier.borrowers.row(number))
        })
  }
}

// Each place on a list is as it was, or else that member's reserved plate has been condemned.
spec fn State.has_only_kept_turns(self, earlier: State) -> Bool {
  every key: (Int, Text) {
    identical(@waiting.row(key), earlier.waiting.row(key))
      or (@waiting.row(key) is not none and any number: Int {
        earlier.borrowers.row(number) == key.1
          and earlier.plates.row(number) is some(was)
          and was.strain_id == key.0
          and was.status is :reserved
          and @plates.row(number)?.status == :discarded
          and @borrowers.row(number) is none
      })
  }
}

fn State.condemn(edit self, edit tx: saved_state.Tx, id: Int, plate: Plate, finding: Reason) {
  number = plate.number
  if plate.status is :reserved {
    member_id = @borrowers.get(number) else panic("a reserved plate has a borrower")
    @keep_turn(edit tx, plate.strain_id, member_id)
    @borrowers.remove(number)
  }

  if @is_master(plate) { @masters.remove(plate.strain_id) }
  @plates.put(number, condemned(plate, id))
  if closing_mark(plate.status) is some(mark) { @stamp(number, mark, tx.now) }
  @stamp(number, :condemned, tx.now, finding, hold: id)
}

fn condemned(plate: Plate, id: Int) -> Plate {
  Plate { ..plate, status: final_status(plate.status), deadline: none, condemned_by: id }
}

table final_status(status: Status) -> Status {
  :shelved or :reserved or :discarded => :discarded
  :awaiting or :rejected              => :rejected
  :lent or :written_off               => :written_off
  :repaid                             => :repaid
}

table closing_mark(status: Status) -> Mark? {
  :shelved or :reserved => :discarded
  :awaiting             => :rejected
  :lent                 => :written_off
  else                  => none
}
