// One step of a story, and the people who take it.

// A member is a position in this list, and the last is the keeper, who may borrow too.
pub const names: List<Text> = ["ann", "bo", "cy", "admin"]
pub const the_keeper = 3

pub type Action =
  | reserve
  | cancel
  | hand_over
  | extend
  | write_off
  | register
  | pass
  | reject
  | original
  | transfer
  | discard
  | choose_master
  | make_ordinary
  | hold
  | lift
  | clear
  | confirm
  | wait
  | stop_waiting
  | leave_and_return
  | next_day
  | next_week

// `member` takes the step, unless it's the keeper's to take. One that's about a strain takes the
// plate's. Whatever the step, the plate and its strain are compared afterwards.
pub data Step {
  action: Action,
  member: Int,
  plate: Int,
  hold: Int? = none,  // the one to lift, clear from or confirm
}

pub fn Step.hold_id(self) -> Int { @hold else panic("that step is about a hold") }
