// Finding strains and plates. None of this is secret from any member.
part of state

pub fn State.strain(self, id: Int) -> Strain {
  @strains.get(id) else fail calls.not_found("There's no such strain in the catalog.")
}

pub fn State.plate(self, number: Int) -> Plate {
  plate = @plates.get(number) else fail calls.not_found("There's no plate with that number.")
  if plate.number != number { panic("a plate is saved under its own number") }
  plate
}

pub fn State.plates_of(self, strain_id: Int) -> List<Plate> {
  @plates.all_with_key(it => it.strain, strain_id).values()
}

pub fn State.plates_that_are(self, status: Status) -> List<Plate> {
  @plates.all_with_key(it => it.status, Int(status)).values()
}

// The plate and all its descendants, in order of number.
pub fn State.line_of(self, number: Int) -> List<Plate> {
  @plates_of(@plate(number).strain_id).filter(plate => plate.is_in_line_of(number))
}

// The strain's plates that are in the library and not on hold, whether or not they're reserved.
pub fn State.clean_plates(self, strain_id: Int) -> List<Plate> {
  @plates.all_with_key(it => it.in_library, strain_id).values().filter(plate => not @is_held(plate))
}

pub fn State.is_held(self, plate: Plate) -> Bool {
  @is_suspect(plate.number) or plate.ancestors.any(number => @is_suspect(number))
}

fn State.is_suspect(self, number: Int) -> Bool { @holds.count_by(it => it.standing, number) > 0 }

pub fn State.stamps_on(self, number: Int) -> List<Stamp> { @stamps.all().under(number).values() }

pub fn State.stamp(edit self, number: Int, mark: Mark, at: Moment, remark: Remark = "") {
  @stamps.insert((number, @stamps.count_under(number)), Stamp { mark, at, remark })
}
