// Leaving notices for people. A caller can reach whoever has a plate without learning who that is.
part of state

import server/jobs { Queue }

pub fn State.notify(
  edit self,
  edit tx: saved_state.Tx,
  member_id: Str,
  topic: Topic,
  plate: Int,
  text: Str,
) {
  key = (Text(member_id), @notices.count_under(member_id))
  @notices.insert(key, Private(member_id, Notice { topic, plate, text, at: tx.now }))

  // Someone who has left may still have a contaminated plate, but needn't hear of anything else.
  if not topic.is_about_hold() and is_disabled(tx, member_id) { return }
  Letters {}.add(edit tx, member_id, Letter {
    member_id,
    subject: "{topic.title}: {code(plate)}",
    text,
  })
}

// Nobody needs to be told what they've just done themselves.
pub fn State.notify_holder(
  edit self,
  edit tx: saved_state.Tx,
  plate: Plate,
  topic: Topic,
  text: Str,
) {
  member_id = @holder(plate) else return
  if member_id != tx.user_id { @notify(edit tx, member_id, topic, plate.number, text) }
}

// Leaves one notice for each person who has any of these plates. `text_for` gets the codes of
// theirs.
pub fn State.notify_holders(
  edit self,
  edit tx: saved_state.Tx,
  plates: [Plate],
  topic: Topic,
  text_for: fn(Text) -> Text,
) {
  claim every plate in plates {
    if @holder(plate) is some(member_id) { @has_told(old self, member_id, topic, plates) }
  }

  claim @keeps_notices(old self)

  holders = @by_holder(plates)
  for member_id, numbers in holders {
    invariant @keeps_notices(old self)
    invariant every told, _ in holders {
      _rest.has(told) or @has_told(old self, told, topic, plates)
    }

    @notify(edit tx, member_id, topic, numbers[0], text_for(codes(numbers)))
  }
}

pub spec fn State.keeps_notices(self, earlier: State) -> Bool {
  every key: (Text, Int) {
    earlier.notices.row(key) is none or identical(@notices.row(key), earlier.notices.row(key))
  }
}

// The member has a new, unread notice on this topic, about one of these plates that they have.
pub spec fn State.has_told(
  self,
  earlier: State,
  member_id: Text,
  topic: Topic,
  plates: [Plate],
) -> Bool {
  any index: Int {
    any notice: Notice {
      earlier.notices.row((member_id, index)) is none
        and identical(@notices.row((member_id, index)), some(Private(member_id, notice)))
        and notice.topic == topic
        and not notice.is_read
        and any plate in plates {
          plate.number == notice.plate and earlier.holder(plate) == member_id
        }
    }
  }
}

pub fn State.count_holders(self, _keeper: Staff, plates: [Plate]) -> Int { @by_holder(plates).size }

fn State.by_holder(self, plates: [Plate]) -> Map<Text, List<Int>> {
  claim every plate in plates {
    if @holder(plate) is some(member_id) { result.has(member_id) }
  }

  claim every member_id, theirs in result {
    theirs.size > 0
      and any plate in plates { plate.number == theirs[0] and @holder(plate) == member_id }
  }

  var numbers = Map<Text, List<Int>>()
  for plate in plates {
    if @holder(plate) is some(member_id) { numbers.get_or_insert(member_id, []).push(plate.number) }
  }

  numbers
}

// Whoever has the plate, or has been promised it. A daughter is its grower's until it's shelved.
fn State.holder(self, plate: Plate) -> Text? {
  @borrowers.get(
    if plate.status is :awaiting | :rejected { try plate.parent() } else { plate.number }
  )
}
