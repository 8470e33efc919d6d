// Plays long random stories on the real server and on the plain model in library.tests, and
// compares them after each step.
import random
import server/scenarios { checkpoint, kill, start, TestClient }
import ../club { add_strain, joined, signed_in, stocked_library, told }
import ../main { play }
import ./comparing { compare, compare_findings, compare_warnings }
import ./drawing { draw_step, Mix }
import ./events { Event }
import ./library { Model }
import ./sending { leave_and_return, pass_days, send }
import ./step { names, Step, the_keeper }

// Strain 1 is as in `stocked_library`, and each other has an original and two daughters.
fn stock(strain_count: Int) -> Model {
  keeper = stocked_library()
  var model = Model {}
  for parent in [none, some(1), some(1), some(2)] { model.add(1, parent, :shelved) }
  for strain in 2..=strain_count {
    expect add_strain(keeper, "Strain {strain}") == strain
    original = model.plates.size + 1
    for parent in [none, some(original), some(original)] { model.add(strain, parent, :shelved) }
  }

  model
}

// The server has to accept just the steps that the model allows.
fn play_step(edit model: Model, edit members: List<TestClient>, step: Step) {
  if step.action is :next_day | :next_week {
    pass_days(edit members, if step.action is :next_day { 1 } else { 7 })
    model.take_step(step)
  } else if step.action is :leave_and_return {
    leave_and_return(edit members, step.member)
    model.take_step(step)
  } else if model.allows(step) {
    (credits, notice_counts) = (model.credits(), members.map(it => told(it).size))
    expect send(model, members, step).status() == 200
    model.take_step(step)
    for borrower in model.set_back_since(credits) {
      expect told(members[borrower]).size > notice_counts[borrower]
    }
  } else {
    expect 400 <= send(model, members, step).status() < 500
    model.note_refusal(step)
  }
}

// Returns the model as the story left it. Only the first `borrower_count` people act as members.
fn play_story(seed: u64, mix: Mix, length: Int, strain_count: Int, borrower_count: Int) -> Model {
  began = Moment.from_ms(checkpoint().at)
  var rng = random.new(seed), model = stock(strain_count)
  for name in names[..the_keeper] { _ = joined(name) }
  var members = names.map(name => signed_in(name))

  for count in 1..=length {
    step = draw_step(model, mix, borrower_count, edit rng)
    play_step(edit model, edit members, step)
    if count % 70 == 0 {
      kill()
      start([])
    }

    compare(model, members, began, step.plate)
  }

  compare_warnings(model, members)
  compare_findings(model, members[0])
  model
}

// A step that moves a loan along comes up more often, so that stories get as far as repayment.
const busy_day = Mix {
  actions: [
    :reserve, :reserve, :cancel, :hand_over, :hand_over, :register, :register, :register, :pass,
    :pass, :pass, :reject, :original, :transfer, :discard, :hold, :lift, :lift, :wait,
  ],
}

test "the server agrees with a plain model, on one strain's busy day" with scenarios {
  set_time_limit(5m)
  seed = u64(each(1..=4))
  play(() => {
    model = play_story(seed, busy_day, 200, strain_count: 1, borrower_count: 3)
    expect model.events.has(:repaid)
  })
}

// Members borrow more than they repay here, so that they reach their limits and fall behind.
const season = Mix {
  actions: [
    :reserve, :reserve, :reserve, :reserve, :reserve, :cancel, :hand_over, :hand_over, :hand_over,
    :extend, :write_off, :register, :register, :register, :register, :pass, :pass, :pass, :reject,
    :original, :transfer, :discard, :hold, :lift, :lift, :wait, :wait, :wait, :wait, :stop_waiting,
    :next_day, :next_day, :next_week, :next_week, :next_week,
  ],
}

test "the server agrees with a plain model, over a season with four strains" with scenarios {
  set_time_limit(5m)

  // About one story in four misses no event. If a change to the steps loses one, find other seeds.
  seed = u64(each(5, 9, 11, 18))
  play(() => {
    model = play_story(seed, season, 300, strain_count: 4, borrower_count: 4)
    expect model.missed(:lending).is_empty()
  })
}

// Plates are lost faster than they're collected here, so kept turns pile up, and members leave.
const bad_year = Mix {
  actions: [
    :reserve, :reserve, :wait, :wait, :wait, :stop_waiting, :cancel, :hand_over, :original,
    :original, :transfer, :discard, :discard, :discard, :hold, :hold, :lift, :next_week, :next_week,
    :leave_and_return,
  ],
}

test "the server agrees with a plain model, when plates are lost and members leave" with scenarios {
  set_time_limit(5m)
  seed = u64(each(1..=3))
  play(() => {
    model = play_story(seed, bad_year, 200, strain_count: 2, borrower_count: 3)
    expect model.events.has(:kept_turn)
  })
}

// Holds are cleared and confirmed here, and new plates come fast enough to replace those lost.
const outbreak = Mix {
  actions: [
    :reserve, :reserve, :reserve, :reserve, :reserve, :hand_over, :hand_over, :register, :register,
    :register, :pass, :pass, :pass, :reject, :original, :transfer, :transfer, :transfer, :hold,
    :hold, :hold, :clear, :clear, :clear, :confirm, :confirm, :lift, :wait, :wait, :next_day,
    :next_week,
  ],
  suspects: :near_a_loan,
}

test "the server agrees with a plain model, when holds are cleared and confirmed" with scenarios {
  set_time_limit(5m)

  // Each of these stories misses just one event.
  (seed, missed) = each((2, Event.recovered), (3, :turns_kept_together), (5, :turns_kept_together))
  play(() => {
    model = play_story(u64(seed), outbreak, 300, strain_count: 1, borrower_count: 4)
    expect model.missed(:holds) == [missed]
  })
}

// The keeper often changes masters here, and loses some, while members wait for the other plates.
const kept_back = Mix {
  actions: [
    :choose_master, :choose_master, :choose_master, :make_ordinary, :reserve, :reserve, :reserve,
    :wait, :wait, :wait, :cancel, :cancel, :hand_over, :write_off, :register, :pass, :original,
    :transfer, :transfer, :discard, :discard, :hold, :hold, :clear, :confirm, :lift, :next_week,
  ],
}

test "the server agrees with a plain model, when strains have masters" with scenarios {
  set_time_limit(5m)

  // Each of these stories misses just one event.
  (seed, missed) =
    each((3, Event.master_discarded), (5, :master_held_with_others), (8, :master_condemned))
  play(() => {
    model = play_story(u64(seed), kept_back, 250, strain_count: 2, borrower_count: 4)
    expect model.missed(:masters) == [missed]
  })
}

// Daughters are held more often than they're inspected here, while their growers' loans run out.
const sealed_at_home = Mix {
  actions: [
    :reserve, :reserve, :hand_over, :hand_over, :register, :register, :register, :register, :pass,
    :reject, :original, :transfer, :hold, :hold, :lift, :confirm, :next_day, :next_week, :next_week,
  ],
  suspects: :awaiting_inspection,
}

test "the server agrees with a plain model, when daughters are held before inspection"
    with scenarios {
  set_time_limit(5m)

  // Each of these stories comes to every refusal.
  seed = u64(each(3..=6))
  play(() => {
    model = play_story(seed, sealed_at_home, 250, strain_count: 4, borrower_count: 3)
    expect model.missed(:advice).is_empty()
  })
}

// `stet test --for 5m` keeps giving this one new seeds.
test "the server agrees with a plain model, in any short story" (seed: u64) with scenarios {
  set_time_limit(5m)
  play(() => {
    _ = play_story(seed, each(season, outbreak, kept_back), 50, strain_count: 4, borrower_count: 2)
  })
}
