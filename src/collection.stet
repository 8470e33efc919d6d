// Finding strains and plates. None of this is secret from any member.
part of state

pub fn State.strain(self, id: Int) -> Strain {
  @strains.get(id) else fail calls.not_found("There's no such strain in the catalog.")
}

pub fn State.plate(self, number: Int) -> Plate {
  @find_plate(number) else fail calls.not_found("There's no plate with that number.")
}

pub fn State.find_plate(self, number: Int) -> Plate? {
  plate = try @plates.get(number)
  if plate.number != number { panic("a plate is saved under its own number") }
  plate
}

pub fn State.plates_of(self, strain_id: Int) -> List<Plate> {
  @plates.all_with_key(it => it.strain, strain_id).values()
}

pub fn State.plates_that_are(self, status: Status) -> List<Plate> {
  @plates.all_with_key(it => it.status, Int(status)).values()
}

// The plate and all its descendants, in order of number.
pub fn State.line_of(self, number: Int) -> List<Plate> {
  claim if succeeds {
    every other: Int {
      if @plates.row(other) is some(plate) and @plates.row(number)?.strain_id == plate.strain_id {
        if plate.is_in_line_of(number) { result.has(plate) }
      }
    }
  }

  claim if succeeds {
    every plate in result {
      plate.is_in_line_of(number)
        and @plates.row(number)?.strain_id == plate.strain_id
        and any other: Int { @plates.row(other) == plate }
    }
  }

  @plates_of(@plate(number).strain_id).filter(plate => plate.is_in_line_of(number))
}

pub fn State.standing_hold(self, id: Int) -> Hold {
  hold = @holds.get(id) else fail calls.not_found("There's no such hold.")
  if hold.lifting is not none { fail calls.invalid("That hold has already been lifted.") }
  if hold.confirmation is not none { fail calls.invalid("That hold has already been confirmed.") }
  hold
}

// In order of number. Another hold may have condemned some of them.
pub fn State.covered_by(self, hold: Hold) -> List<Plate> {
  @line_of(hold.suspect).filter(plate => hold.covers(plate))
}

// The plates whose fate the hold has yet to decide.
pub fn State.undecided_under(self, hold: Hold) -> List<Plate> {
  @covered_by(hold).filter(plate => not plate.is_condemned())
}

// The strain's plates that are in the library and not on hold, whether or not they're reserved.
pub fn State.clean_plates(self, strain_id: Int) -> List<Plate> {
  @plates.all_with_key(it => it.in_library, strain_id).values().filter(plate => not @is_held(plate))
}

pub fn State.is_master(self, plate: Plate) -> Bool { @masters.get(plate.strain_id) == plate.number }

// Whether a standing hold covers the plate. That says nothing of whether it's condemned.
pub fn State.is_held(self, plate: Plate) -> Bool {
  is_under_hold(@holds, plate.number, plate.ancestors)
}

fn is_under_hold(holds: Holds, number: Int, ancestors: [Int]) -> Bool {
  claim result == any id: Int {
    holds.row(id) is some(hold)
      and hold.lifting is none
      and hold.confirmation is none
      and (hold.suspect == number or ancestors.has(hold.suspect))
      and every clearing in hold.clearings {
        clearing.branch != number and not ancestors.has(clearing.branch)
      }
  }

  for hold in holds.all_with_key(it => it.is_standing, true).values() {
    if hold.covers_line(number, ancestors) { return true }
  }

  false
}

// The time of the plate's first stamp. access.stet gives out the stamps themselves.
pub fn State.registered_at(self, number: Int) -> Moment {
  @stamps.all().under(number).values()[0].at
}

// When the plate was first rejected, discarded or condemned, if it has been.
pub fn State.spoiled_at(self, number: Int) -> Moment? {
  stamps = @stamps.all().under(number).values()
  stamps.first_where(it => it.mark is :rejected | :discarded | :condemned)?.at
}

pub fn State.stamp(
  edit self,
  number: Int,
  mark: Mark,
  at: Moment,
  remark: Remark = "",
  hold: Int? = none,
) {
  @stamps.insert((number, @stamps.count_under(number)), Stamp { mark, at, remark, hold })
}

// For the proofs of the rules: the only stamps that change are new, and say “Registered”.
pub spec fn State.has_only_registered(self, earlier: State) -> Bool {
  every key: (Int, Int) {
    identical(@stamps.row(key), earlier.stamps.row(key))
      or (earlier.stamps.row(key) is none and @stamps.row(key)?.mark == :registered)
  }
}
