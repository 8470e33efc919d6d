// What the rules about the register test. Each looks only at the rows that a change has touched.
part of state

fn keeps_pedigrees(before: State, after: State) -> Bool {
  after.plates.all_changes(
    before.plates,
    (_, was, now) => was is none or was?.pedigree() == now?.pedigree(),
  )
}

fn keeps_platings(before: State, after: State, is_keeper: Bool) -> Bool {
  after.plates.all_changes(before.plates, (_, was, now) => {
    is_keeper or was is none or (was?.plated_on == now?.plated_on and was?.medium == now?.medium)
  })
}

// A hold finds a plate by the number in its row, and everything else by its key.
fn has_own_numbers(before: State, after: State) -> Bool {
  after.plates.all_changes(
    before.plates,
    (number, was, now) => was is not none or now?.number == number,
  )
}

fn plates_are_traceable(before: State, after: State) -> Bool {
  after.plates.all_new_values(
    before.plates,
    plate => plate.pedigree(),
    pedigree => after.is_traceable(pedigree),
  )
}

// A plate is an original, or else its ancestors are its parent and all of its parent's.
pub fn State.is_traceable(self, pedigree: Pedigree) -> Bool {
  Pedigree { strain_id, ancestors, source, .. } = pedigree
  number = ancestors.last() else return source is :original and @strains.has(strain_id)
  parent = @plates.get(number) else return false
  source is not :original
    and parent.strain_id == strain_id
    and ancestors == parent.ancestors + [number]
}

fn moves_in_order(before: State, after: State, is_keeper: Bool) -> Bool {
  after.plates.all_changes(
    before.plates,
    (_, was, now) => may_move(was?.status, now?.status, is_keeper),
  )
}

// The steps that a plate's status can take in one change. None is a plate that isn't registered.
// One that's shelved may be reserved in the same change, for whoever was waiting.
fn may_move(from: Status?, to: Status?, is_keeper: Bool) -> Bool {
  match (from, to) {
    (none, some(:awaiting)) => true
    (some(:shelved), some(:reserved)) | (some(:reserved), some(:shelved)) => true
    (none, some(:shelved | :reserved)) => is_keeper
    (some(:awaiting), some(:shelved | :reserved | :rejected)) => is_keeper
    (some(:shelved | :reserved), some(:discarded)) => is_keeper
    (some(:reserved), some(:lent)) | (some(:lent), some(:repaid | :written_off)) => is_keeper
    else => from == to
  }
}
