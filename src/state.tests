// These tests break each rule on purpose. The mutations never do, so nothing else would notice if
// a rule were weakened or removed.
import time
import ./club { oyster }

const notice = Notice { topic: :hold, plate: 5, text: "LC-0005, LC-0007", at: Moment.epoch() }
const report = Report { plate: 5, observation: "Green", at: Moment.epoch() }
const hold = Hold { suspect: 3, reason: "Mold", placed_at: Moment.epoch() }
const lifted = Hold { ..hold, lifting: records.Lifting { at: Moment.epoch(), remark: "" } }

fn plate(number: Int, ancestors: List<Int>, status: Status = :shelved) -> Plate {
  Plate {
    number,
    strain_id: 1,
    ancestors,
    source: if ancestors.is_empty() { :original } else { :transfer },
    medium: :malt,
    plated_on: time.date(Moment.epoch()),
    status,
    deadline: if status is :reserved {
      some(day(7))
    } else if status is :lent {
      day(28)
    } else {
      none
    },
  }
}

// The sample's plates were reserved and lent on day 0.
fn day(count: Int) -> Moment { Moment.epoch() + 24h * count }

fn daughter(number: Int, status: Status) -> Plate {
  Plate { ..plate(number, [1, 5], status), source: :repayment }
}

fn put(edit db: State, plate: Plate) { db.plates.put(plate.number, plate) }

fn promise(edit db: State, plate: Plate, member_id: Str) {
  put(edit db, plate)
  db.borrowers.put(plate.number, member_id)
}

// Plates 2 to 5 are daughters of 1. Plate 3 is under two holds, and Ann has reserved 4. Bo has
// borrowed 5, and of its daughters, 6 has passed and 7 is waiting for inspection.
fn sample_state() -> State {
  var sample = State {}
  sample.strains.insert(1, oyster)
  put(edit sample, plate(1, []))
  put(edit sample, plate(2, [1]))
  put(edit sample, plate(3, [1]))
  promise(edit sample, plate(4, [1], :reserved), "ann")
  promise(edit sample, plate(5, [1], :lent), "bo")
  put(edit sample, daughter(6, :shelved))
  put(edit sample, daughter(7, :awaiting))
  for id in [1, 2] { sample.holds.put(id, hold) }
  sample.notices.put(("bo", 0), Private("bo", notice))
  sample.reports.put("1", Private("bo", report))
  sample.waiting.put((1, "cy"), "1")
  sample.stamp(1, :accessioned, Moment.epoch())
  sample
}

// Returns the name of a rule that this edit of the sample breaks, or "" if it's allowed.
fn broken_by(user_id: Str, make_edit: fn(edit State)) -> Text {
  broken_at(day(0), user_id, make_edit)
}

fn broken_at(now: Moment, user_id: Str, make_edit: fn(edit State)) -> Text {
  broken_from(sample_state(), now, user_id, make_edit)
}

fn broken_from(before: State, now: Moment, user_id: Str, make_edit: fn(edit State)) -> Text {
  role = if user_id == "keeper" { Role.keeper } else { Role.member }
  var after = copy before, tx = saved_state.fake_tx(user_id, now, role.rank())
  make_edit(edit after)
  saved_state.run_rules(before, after, edit tx)
  if tx.broken_rule is some(broken) { "{broken.text()}" } else { "" }
}

test "only the keeper can set someone else's name" {
  expect broken_by(each("ann", "keeper"), db => db.names.put("ann", "Ann")) == ""
  expect broken_by("bo", db => db.names.put("ann", "Ann")).contains("someone else's name")
}

test "an invitation is in its sender's name" {
  expect broken_by("keeper", db => db.inviters.put("xi", "kay")).contains("its sender's name")
}

test "an invitation lasts only while its sender is a keeper" {
  var before = sample_state(), tx = saved_state.fake_tx("keeper", day(0), Role.keeper.rank())
  (role, is_disabled) = (each(Role.member, :keeper), each(false, true))
  kay = members.add_account(edit tx, "kay", members.no_password(), database).id
  members.set_role(edit tx, kay, role.rank(), members.allowed_by_app(), database)
  if is_disabled {
    members.disable(edit tx, kay, members.allowed_by_app(), database)
  }

  before.inviters.put("xi", kay)

  var after = copy before
  saved_state.run_rules(before, after, edit tx)
  expect (tx.broken_rule is some(broken) and "{broken.text()}".contains("its sender is a keeper"))
    == (role is :member or is_disabled)
}

test "only the keeper edits strains, and none is deleted" {
  expect broken_by("keeper", db => db.strains.put(2, oyster)) == ""
  expect broken_by("ann", db => db.strains.put(2, oyster)).contains("edits strains")
  expect broken_by("keeper", db => db.strains.remove(1)).contains("none is deleted")
}

test "a plate's ancestry is never rewritten, and nor are its stamps" {
  expect broken_by("keeper", db => put(edit db, plate(2, []))).contains("ancestry")
  expect broken_by("keeper", db => db.plates.remove(2)).contains("ancestry")
  expect broken_by("keeper", db => db.stamps.remove((1, 0))).contains("stamp")
}

test "only the keeper could correct a plate's date or medium" {
  for rewritten in [
    Plate { ..plate(2, [1]), medium: :water },
    Plate { ..plate(2, [1]), plated_on: time.date(day(1)) },
  ] {
    expect broken_by("keeper", db => put(edit db, rewritten)) == ""
    expect broken_by("ann", db => put(edit db, rewritten)).contains("date or medium")
  }
}

test "a plate is saved under its own number" {
  expect broken_by("bo", db => db.plates.put(9, daughter(7, :awaiting))).contains("its own number")
}

test "a member's only stamp is the one for registering a daughter" {
  expect broken_by("bo", db => db.stamp(7, :registered, day(0))) == ""
  for mark in Mark.all.filter(it => it is not :registered) {
    expect broken_by("keeper", db => db.stamp(7, mark, day(0))) == ""
    expect broken_by("bo", db => db.stamp(7, mark, day(0))).contains("only the keeper stamps")
  }
}

test "every plate can be traced to an original of its own strain" {
  expect broken_by("keeper", db => put(edit db, plate(9, [1, 2]))) == ""
  orphan = each(
    plate(9, [2]),
    plate(9, [1, 8]),
    Plate { ..plate(9, [1]), strain_id: 2 },
    Plate { ..plate(9, [1]), source: :original },
  )
  expect broken_by("keeper", db => put(edit db, orphan)).contains("traced")
}

test "only the keeper shelves or discards a plate" {
  expect broken_by("keeper", db => put(edit db, plate(2, [1], :discarded))) == ""
  changed = each(plate(9, [1]), plate(2, [1], :discarded))
  expect broken_by("ann", db => put(edit db, changed)).contains("in order")
}

test "only the keeper places or lifts a hold, one at a time" {
  expect broken_by("keeper", db => db.holds.put(1, lifted)) == ""
  expect broken_by("ann", db => db.holds.put(1, lifted)).contains("only the keeper")
  expect broken_by("ann", db => db.holds.put(3, hold)).contains("only the keeper")
  expect broken_by("keeper", db => db.holds.remove(1)).contains("none is edited")
  expect broken_by("keeper", db => db.holds.put(1, Hold { ..hold, suspect: 2 }))
    .contains("none is edited")
  expect broken_by("keeper", db => {
    for id in [1, 2] { db.holds.put(id, lifted) }
  }).contains("leaves the others")
}

fn cleared(from: Hold, branches: [Int]) -> Hold {
  Hold { ..from, clearings: branches.map(branch => records.Clearing { branch, at: day(0) }) }
}

// Like `broken_by`, where hold 1 is `was`, and is then changed to `now`.
fn broken_by_deciding(user_id: Str, was: Hold, now: Hold) -> Text {
  var before = sample_state()
  before.holds.put(1, was)
  broken_from(before, day(0), user_id, db => db.holds.put(1, now))
}

test "only the keeper clears a branch, of a standing hold, and that's never undone" {
  wide = Hold { ..hold, suspect: 1 }
  expect broken_by_deciding("keeper", cleared(wide, [2]), cleared(wide, [2, 6])) == ""
  for broken in [
    broken_by_deciding("ann", wide, cleared(wide, [2])),
    broken_by_deciding("keeper", wide, cleared(wide, [1])),
    broken_by_deciding("keeper", wide, cleared(wide, [2, 6])),
    broken_by_deciding("keeper", cleared(wide, [2]), cleared(wide, [6])),
    broken_by_deciding("keeper", cleared(wide, [2]), wide),
    broken_by_deciding("keeper", lifted, cleared(lifted, [2])),
    broken_by_deciding("keeper", lifted, hold),
    broken_by("keeper", db => db.holds.put(3, cleared(hold, [2]))),
  ] {
    expect broken.contains("none is edited")
  }
}

const confirmed = Hold {
  ..hold,
  confirmation: records.Confirmation { at: day(0), finding: "Mold" },
}

fn doomed(number: Int, by: Int) -> Plate {
  Plate { ..plate(number, [1], :discarded), condemned_by: by }
}

fn confirm_first(edit db: State) {
  db.holds.put(1, confirmed)
  put(edit db, doomed(3, 1))
}

test "confirming one hold condemns exactly what it covers" {
  expect broken_by("keeper", db => confirm_first(edit db)) == ""
  expect broken_by("keeper", db => db.holds.put(1, confirmed)).contains("condemns all")
  expect broken_by("keeper", db => put(edit db, doomed(3, 1))).contains("only by confirming")
  stray = each(doomed(2, 1), doomed(3, 2))
  expect broken_by("keeper", db => {
    confirm_first(edit db)
    put(edit db, stray)
  }).contains("only by confirming")

  expect broken_by("keeper", db => {
    confirm_first(edit db)
    db.holds.put(2, confirmed)
  }).contains("leaves the others")
}

test "a condemned daughter settles no debt, even where she has passed and is under no hold" {
  var before = sample_state()
  promise(
    edit before,
    Plate { ..daughter(6, :written_off), condemned_by: each(none, some(9)) },
    "cy",
  )
  broken = broken_from(before, day(0), "keeper", db => pass_and_settle(edit db))
  expect if before.plate(6).is_condemned() { broken.contains("a debt") } else { broken == "" }
}

test "a confirmed hold and a condemned plate never change" {
  var before = sample_state()
  confirm_first(edit before)
  for hold_now in [
    hold,
    lifted,
    cleared(confirmed, [2]),
    Hold { ..confirmed, lifting: lifted.lifting },
  ] {
    expect broken_from(before, day(0), "keeper", db => db.holds.put(1, hold_now))
      .contains("none is edited")
  }

  revived = each(plate(3, [1], :discarded), doomed(3, 2))
  expect broken_from(before, day(0), "keeper", db => put(edit db, revived))
    .contains("never changes")
}

test "no rejected, discarded or condemned plate is stamped as cleared" {
  var before = sample_state()
  put(edit before, each(daughter(7, :rejected), daughter(7, :discarded), Plate {
    ..daughter(7, :repaid),
    condemned_by: 9,
  }))

  expect broken_from(before, day(0), "keeper", db => db.stamp(6, :cleared, day(0))) == ""
  expect broken_from(before, day(0), "keeper", db => db.stamp(7, :cleared, day(0)))
    .contains("stamped as cleared")
}

test "a plate is promised to one person, who asked for it" {
  expect broken_by("bo", db => promise(edit db, plate(2, [1], :reserved), "bo")) == ""
  expect broken_by("bo", db => promise(edit db, plate(4, [1], :reserved), "bo"))
    .contains("promise stands")
  expect broken_by("bo", db => db.release(plate(4, [1]))).contains("promise stands")
  expect broken_by(each("ann", "keeper"), db => db.release(plate(4, [1]))) == ""
  expect broken_by("keeper", db => promise(edit db, plate(2, [1], :reserved), "bo"))
    .contains("unless they asked")
  expect broken_by("ann", db => put(edit db, plate(4, [1]))).contains("has a borrower")
}

test "a plate isn't reserved for nobody, or left with a deadline that it doesn't need" {
  expect broken_by("bo", db => put(edit db, plate(2, [1], :reserved))).contains("has a borrower")
  expect broken_by("ann", db => db.borrowers.remove(4)).contains("has a borrower")
  expect broken_by("keeper", db => put(edit db, plate(4, [1], :discarded)))
    .contains("has a borrower")

  expect broken_by("keeper", db => put(edit db, plate(5, [1], :written_off))) == ""
  stale = each(dated(5, :written_off, 28), dated(2, :shelved, 7))
  expect broken_by("keeper", db => put(edit db, stale)).contains("has a deadline")
}

test "a job ends a promise only when its day of grace is over" {
  expect broken_at(day(8) - 1ms, "", db => db.release(plate(4, [1]))).contains("promise stands")
  expect broken_at(day(8), "", db => db.release(plate(4, [1]))) == ""
}

fn dated(number: Int, status: Status, last_day: Int) -> Plate {
  Plate { ..plate(number, [1], status), deadline: day(last_day) }
}

test "a new promise gets a week, even if it follows someone else's" {
  expect broken_at(day(3), "bo", db => promise(edit db, dated(2, :reserved, 10), "bo")) == ""
  expect broken_at(day(3), "bo", db => promise(edit db, dated(2, :reserved, each(9, 11)), "bo"))
    .contains("full time")
  expect broken_at(day(3), "ann", db => promise(edit db, dated(4, :reserved, 10), "cy")) == ""
  expect broken_at(day(3), "ann", db => promise(edit db, dated(4, :reserved, 7), "cy"))
    .contains("full time")
}

test "nobody moves or renews a reservation's deadline" {
  (user_id, moved) = (each("ann", "bo", "keeper", ""), dated(4, :reserved, each(1, 10, 21)))
  expect broken_at(day(3), user_id, db => put(edit db, moved)).contains("a deadline")
}

test "a loan lasts 28 days from the handover" {
  expect broken_at(day(3), "keeper", db => put(edit db, dated(4, :lent, 31))) == ""
  expect broken_at(day(3), "keeper", db => put(edit db, dated(4, :lent, each(7, 28, 32))))
    .contains("a deadline")
}

test "only the keeper extends a loan, by 14 days, which count from today if it's late" {
  (today, due, wrong_day) = each((3, 42, 17), (3, 42, 56), (28, 42, 27), (40, 54, 42))
  extended = dated(5, :lent, due)
  expect broken_at(day(today), "keeper", db => put(edit db, extended)) == ""
  expect broken_at(day(today), each("bo", "ann", ""), db => put(edit db, extended))
    .contains("a deadline")
  for wrong in [dated(5, :lent, wrong_day), Plate { ..extended, deadline: none }] {
    expect broken_at(day(today), "keeper", db => put(edit db, wrong)).contains("a deadline")
  }
}

// Like `broken_by`, where Bo's loan of 5 is held. The keeper lifts that hold, and moves the loan's
// due date.
fn broken_by_freeing(today: Int, due: Int, has_other_hold: Bool = false) -> Text {
  var before = sample_state()
  before.holds.put(3, Hold { ..hold, suspect: 5 })
  if has_other_hold { before.holds.put(4, Hold { ..hold, suspect: 5 }) }
  broken_from(before, day(today), "keeper", db => {
    db.holds.put(3, Hold { ..lifted, suspect: 5 })
    put(edit db, dated(5, :lent, due))
  })
}

test "a loan gets time to recover only when it's freed, and never loses any by it" {
  expect broken_by_freeing(20, 34) == ""
  for broken in [
    broken_by_freeing(20, 35),
    broken_by_freeing(10, 24),
    broken_by_freeing(20, 34, has_other_hold: true),
    broken_at(day(20), "keeper", db => put(edit db, dated(5, :lent, 34))),
  ] {
    expect broken.contains("a deadline")
  }
}

test "only the keeper hands a plate over, and not a held one or the last clean one" {
  lent = plate(4, [1], :lent)
  expect broken_by("keeper", db => put(edit db, lent)) == ""
  expect broken_by("ann", db => put(edit db, lent)).contains("in order")
  expect broken_by("bo", db => promise(edit db, plate(3, [1], :reserved), "bo"))
    .contains("a held plate")
  expect broken_by("keeper", db => {
    put(edit db, lent)
    db.holds.put(3, Hold { ..hold, suspect: 4 })
  }).contains("a held plate")

  expect broken_by("keeper", db => {
    put(edit db, lent)
    for gone in [plate(1, [], :discarded), plate(2, [1], :discarded), daughter(6, :discarded)] {
      put(edit db, gone)
    }
  }).contains("last clean plate")
}

// Like `broken_by`, where plate 2 is the master.
fn broken_with_master(user_id: Str, make_edit: fn(edit State)) -> Text {
  var before = sample_state()
  before.masters.put(1, 2)
  broken_from(before, day(0), user_id, make_edit)
}

test "only the keeper chooses a master, or makes it ordinary" {
  user_id = each("keeper", "ann", "")
  for broken in [
    broken_by(user_id, db => db.masters.put(1, 2)),
    broken_with_master(user_id, db => db.masters.put(1, 1)),
    broken_with_master(user_id, db => db.masters.remove(1)),
  ] {
    expect if user_id == "keeper" { broken == "" } else { broken.contains("keeper chooses") }
  }
}

test "a master is a plate of its own strain, and stays on the shelf" {
  for broken in [
    broken_by("keeper", db => db.masters.put(1, each(4, 5, 7, 9))),
    broken_by("keeper", db => db.masters.put(2, 2)),
    broken_with_master("bo", db => promise(edit db, plate(2, [1], :reserved), "bo")),
    broken_with_master("keeper", db => put(edit db, plate(2, [1], :discarded))),
  ] {
    expect broken.contains("own strain's shelf")
  }
}

test "only a plate's borrower offers its daughters, and only the keeper passes them" {
  expect broken_by("bo", db => put(edit db, daughter(9, :awaiting))) == ""
  expect broken_by("ann", db => put(edit db, daughter(9, :awaiting))).contains("borrower offers")
  expect broken_by("keeper", db => put(edit db, daughter(9, :shelved))).contains("for inspection")
  expect broken_by("bo", db => put(edit db, daughter(7, :shelved))).contains("in order")
  for unearned in [
    plate(9, [], :awaiting),
    plate(9, [1], :awaiting),
    Plate { ..daughter(9, :awaiting), ancestors: [1, 4] },  // Ann has only reserved plate 4.
  ] {
    expect broken_by("ann", db => put(edit db, unearned)).contains("borrower offers")
  }

  expect broken_by("keeper", db => {
    put(edit db, daughter(7, :shelved))
    db.holds.put(3, Hold { ..hold, suspect: 5 })
  }).contains("a held plate")
}

fn pass_and_settle(edit db: State) {
  put(edit db, daughter(7, :shelved))
  put(edit db, repaid([6, 7]))
}

fn repaid(repaid_with: List<Int>) -> Plate { Plate { ..plate(5, [1], :repaid), repaid_with } }

test "a debt is settled only by two clean, inspected daughters" {
  expect broken_by("keeper", db => pass_and_settle(edit db)) == ""
  too_few = each(repaid([6]), repaid([6, 6]), repaid([6, 7]), repaid([6, 2]))
  expect broken_by("keeper", db => put(edit db, too_few)).contains("a debt")
  expect broken_by("keeper", db => {
    pass_and_settle(edit db)
    db.holds.put(3, Hold { ..hold, suspect: 6 })
  }).contains("a debt")
}

test "the record of what repaid a loan can't be changed to what didn't" {
  var before = sample_state(), tx = saved_state.fake_tx("keeper", day(0), Role.keeper.rank())
  pass_and_settle(edit before)
  var after = copy before
  put(edit after, repaid([6, 2]))
  saved_state.run_rules(before, after, edit tx)
  expect tx.broken_rule is some(broken) and "{broken.text()}".contains("a debt")
}

test "a plate that has gone out never comes back" {
  expect broken_by("keeper", db => db.release(plate(5, [1]))).contains("in order")
}

fn warning(number: Int, text: Str) -> Notice { Notice { ..notice, plate: number, text } }

// Places a hold, and leaves each of these members a notice.
fn broken_by_hold(suspect: Int, notices: [(Str, Notice)]) -> Text {
  broken_by("keeper", db => {
    db.holds.put(3, Hold { ..hold, suspect })
    for index, (member_id, left) in notices {
      db.notices.put((Text(member_id), index + 1), Private(member_id, copy left))
    }
  })
}

test "whoever has reserved, borrowed or grown a plate that goes on hold gets a notice" {
  (to_ann, to_bo) = (warning(4, "LC-0004"), warning(5, "LC-0005, LC-0007"))
  expect broken_by_hold(each(1, 4, 5, 7), []).contains("gets a notice")
  expect broken_by_hold(each(2, 6), []) == ""
  expect broken_by_hold(7, [("bo", warning(7, "LC-0007"))]) == ""
  expect broken_by_hold(1, [("ann", to_ann), ("bo", to_bo)]) == ""
  expect broken_by_hold(1, [("ann", to_ann)]).contains("gets a notice")
  expect broken_by_hold(1, [("bo", to_bo)]).contains("gets a notice")
  expect broken_by_hold(1, [("bo", to_ann), ("ann", to_bo)]).contains("gets a notice")
}

test "only a new, unread warning that names each of their held plates counts as that notice" {
  right = warning(5, "LC-0005, LC-0007")
  expect broken_by_hold(5, [("bo", right)]) == ""
  for wrong in [
    Notice { ..right, topic: :report },
    Notice { ..right, topic: :hold_lifted },
    Notice { ..right, plate: 2 },
    Notice { ..right, text: "LC-0005" },
    Notice { ..right, text: "LC-0007" },
    Notice { ..right, is_read: true },
  ] {
    expect broken_by_hold(5, [("bo", wrong)]).contains("gets a notice")
  }

  // Bo is shown the notices that are both under his id and his own.
  (filed_under, owner) = each(("bo", "ann"), ("ann", "bo"))
  expect broken_by("keeper", db => {
    db.holds.put(3, Hold { ..hold, suspect: 5 })
    db.notices.put((Text(filed_under), 1), Private(owner, copy right))
  }).contains("gets a notice")
}

test "nobody changes another person's notices" {
  expect broken_by("keeper", db => db.notices.remove(("bo", 0))).contains("another person's")
}

test "a report is in its sender's name, and only the keeper closes it" {
  expect broken_by("bo", db => db.reports.put("2", Private("bo", report))) == ""
  expect broken_by("ann", db => db.reports.put("2", Private("bo", report)))
    .contains("sender's name")
  expect broken_by("keeper", db => db.reports.remove("1")) == ""
  expect broken_by("ann", db => db.reports.remove("1")).contains("closes it")
}

test "nobody takes or gives up another member's place on a list" {
  expect broken_by("bo", db => db.waiting.put((1, "bo"), "2")) == ""
  expect broken_by("keeper", db => db.waiting.put((1, "bo"), "2")).contains("place on a list")
  expect broken_by("bo", db => db.waiting.remove((1, "cy"))).contains("place on a list")
  expect broken_by("ann", db => {
    db.waiting.remove((1, "cy"))
    promise(edit db, plate(4, [1], :reserved), "cy")
  }) == ""
}

type Trouble = nothing | held | last_clean

// Like `broken_by`, where this trouble has come to plate 4, and the edit follows the end of Ann's
// reservation of it on day 8. The spare plates are gone, or whoever got a place would be served.
fn broken_on_release(trouble: Trouble, user_id: Str, make_edit: fn(edit State)) -> Text {
  var before = sample_state()
  for spare in [plate(2, [1], :discarded), daughter(6, :discarded)] { put(edit before, spare) }
  if trouble is :held { before.holds.put(3, Hold { ..hold, suspect: 4 }) }
  if trouble is :last_clean { put(edit before, plate(1, [], :discarded)) }
  broken_from(before, day(8), user_id, db => {
    db.release(plate(4, [1]))
    make_edit(edit db)
  })
}

test "a turn is kept only for a member who couldn't collect, on that strain's list" {
  (trouble, user_id) = (each(Trouble.held, :last_clean), each("keeper", ""))
  expect broken_on_release(trouble, user_id, db => db.waiting.put((1, "ann"), "-2")) == ""
  for broken in [
    broken_on_release(:nothing, user_id, db => db.waiting.put((1, "ann"), "2")),
    broken_on_release(trouble, user_id, db => db.waiting.put((2, "ann"), "-2")),
    broken_on_release(trouble, user_id, db => db.waiting.put((1, "bo"), "-2")),
    broken_on_release(trouble, user_id, db => db.waiting.put((1, "cy"), "2")),
    broken_by(user_id, db => db.waiting.put((1, "ann"), "-2")),
  ] {
    expect broken.contains("place on a list")
  }
}

test "a reservation counts as asking for another plate only if its turn is kept" {
  other = Plate { ..plate(1, [], :reserved), deadline: day(15) }
  expect broken_on_release(:held, "keeper", db => promise(edit db, other, "ann")) == ""
  expect broken_on_release(:nothing, "keeper", db => promise(edit db, other, "ann"))
    .contains("unless they asked")
  expect broken_on_release(:nothing, "keeper", db => {
    put(edit db, plate(4, [1], :discarded))
    promise(edit db, other, "ann")
  }) == ""
}

test "no disabled member gains a reservation or a place" {
  var before = sample_state(), tx = saved_state.fake_tx("keeper", day(0), Role.keeper.rank())
  leaver = members.add_account(edit tx, "di", members.no_password(), database).id
  members.disable(edit tx, leaver, members.allowed_by_app(), database)
  before.borrowers.put(4, leaver)

  // With the whole strain on hold they're left waiting, and otherwise they're served.
  before.holds.put(3, Hold { ..hold, suspect: each(1, 4) })
  var after = copy before
  after.release(plate(4, [1]))
  after.waiting.put((1, leaver), "-2")
  saved_state.run_rules(before, after, edit tx)
  expect tx.broken_rule is some(broken) and "{broken.text()}".contains("no disabled member")
}

// A library with 100 standing holds, whose strains each have an original and 300 daughters. The
// daughters descend from one plate, which is on hold, so the original is the last clean plate.
fn stricken_library(strain_count: Int) -> State {
  var db = State {}
  for id in 1..=100 { db.holds.put(id, Hold { ..hold, suspect: -id }) }
  for strain_id in 1..=strain_count {
    (original, suspect) = (strain_id * 1_000, strain_id * 1_000 + 1)
    db.strains.put(strain_id, oyster)
    db.holds.put(100 + strain_id, Hold { ..hold, suspect })
    put(edit db, Plate { ..plate(original, []), strain_id })
    put(edit db, Plate { ..plate(suspect, [original]), strain_id })
    for number in suspect + 1..suspect + 300 {
      put(edit db, Plate { ..plate(number, [original, suspect]), strain_id })
    }
  }

  db
}

// Every change ends by serving the lists, and no other change can run meanwhile. This takes well
// under a second, and minutes if a strain's plates are searched for each person who is waiting.
test "a long list for a strain that's on hold is served quickly" {
  set_time_limit(10s)
  var db = stricken_library(1), tx = saved_state.fake_tx("ann", day(0), Role.member.rank())
  for member in 0..20_000 { db.waiting.put((1, "{member}"), member.zero_pad(5)) }
  db.serve_queues(edit tx)
  expect db.waiting.size() == 20_000
}

test "long lists are served quickly and in turn, however many strains and spare plates there are" {
  set_time_limit(10s)
  (strain_count, spare_count) = (each(1, 5), each(0, 2))
  var db = stricken_library(strain_count)
  var tx = saved_state.fake_tx("ann", day(0), Role.member.rank())
  for member in 0..20_000 {
    db.waiting.put((1 + member % strain_count, "{member}"), member.zero_pad(5))
  }

  // Only the last strain has spares. The others' lists, which come between, have nothing to give.
  original = strain_count * 1_000
  for spare in 0..spare_count {
    put(edit db, Plate { ..plate(original + 500 + spare, [original]), strain_id: strain_count })
  }

  db.serve_queues(edit tx)
  expect db.borrowers.all().values().reversed()
    == List.filled_by(spare_count, turn => Text("{(turn + 1) * strain_count - 1}"))
}
