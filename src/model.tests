// Plays long random stories on the real server and on a plain model, and compares them after each
// step. The model is written from NOTES.md, and shares no code or constant with the server. It
// follows parent links, where the server keeps a list of ancestors, and counts time in whole days.
import calls { Seen }
import random
import server/scenarios { checkpoint, kill, move_clock, Reply, start, TestClient, wait }
import ../share/next_step { NextStep }
import ../share/plate { Status }
import ./accession { Specimen }
import ./bench
import ./catalog
import ./club {
  add_strain, batch, day, forecast_counts, id_of, joined, signed_in, stocked_library, told,
}
import ./confirmation
import ./holds
import ./loans { Loan }
import ./main { play }
import ./masters
import ./people
import ./register
import ./repayments
import ./waiting

type Action =
  | reserve
  | cancel
  | hand_over
  | extend
  | write_off
  | register
  | pass
  | reject
  | original
  | transfer
  | discard
  | choose_master
  | make_ordinary
  | hold
  | lift
  | clear
  | confirm
  | wait
  | stop_waiting
  | leave_and_return
  | next_day
  | next_week

// `member` takes the step, unless it's the keeper's to take. One that's about a strain takes the
// plate's. Whatever the step, the plate and its strain are compared afterwards.
data Step {
  action: Action,
  member: Int,
  plate: Int,
  hold: Int? = none,  // the one to lift, clear from or confirm
}

fn Step.hold_id(self) -> Int { @hold else panic("that step is about a hold") }

type Subject = lending | holds | masters | advice

// What a story may come upon. The tests expect these, so that they can't quietly stop being tried.
table Event               | subject: Subject {
  repaid                  | :lending
  warned                  | :lending
  refused_at_limit        | :lending
  refused_as_overdue      | :lending
  lapsed                  | :lending
  served_after_lapse      | :lending
  extended_early          | :lending
  extended_late           | :lending
  passed_over             | :lending
  overtaken               | :lending
  kept_turn               | :lending
  not_brought_in          | :lending
  cleared_but_held        | :holds
  recovered               | :holds
  turns_kept_together     | :holds
  condemned_twice         | :holds
  grower_set_back         | :holds
  master_replaced         | :masters
  master_refused          | :masters
  master_skipped          | :masters
  master_held_with_others | :masters
  master_discarded        | :masters
  master_condemned        | :masters
  told_to_replace         | :advice
  told_to_register        | :advice
  told_to_bring_unheld    | :advice
  told_to_bring           | :advice
}

// What a borrower can be asked to do. A refusal gives the first that fits any overdue loan.
table Advice   | event: Event          | words: Str {
  replace      | :told_to_replace      | "Register a replacement"
  register     | :told_to_register     | "Register its daughters"
  bring_unheld | :told_to_bring_unheld | "Bring in only its daughters that aren't on hold"
  bring        | :told_to_bring        | "Bring its daughters in"
}

data ModelHold { suspect: Int, cleared: List<Int> = [] }

data ModelPlate {
  strain: Int,
  parent: Int?,
  status: Status,
  is_repayment: Bool = false,
  is_condemned: Bool = false,
  is_master: Bool = false,
  clean_in: List<Int> = [],  // the holds whose clearing or lifting found it clean
  borrower: Int? = none,
  last_day: Int? = none,
  promised_in: Int = 0,  // which change reserved it, since the oldest reservation lapses first
}

data Place { strain: Int, member: Int }

// A member is a position in this list, and the last is the keeper, who may borrow too.
const names: List<Text> = ["ann", "bo", "cy", "admin"]
const the_keeper = 3

// Plates and holds are under their numbers.
data Model {
  plates: Map<Int, ModelPlate> = Map(),
  holds: Map<Int, ModelHold> = Map(),
  holds_placed: Int = 0,
  queue: List<Place> = [],
  kept: List<Place> = [],            // the places in the queue that are kept turns
  warnings: List<(Int, Text)> = [],  // to whom, and how each begins
  today: Int = 0,
  changes: Int = 0,
  events: Set<Event> = Set(),  // those that the story has come upon
}

fn Model.missed(self, subject: Subject) -> List<Event> {
  Event.all.filter(event => event.subject == subject and not @events.has(event))
}

fn Model.at(self, number: Int) -> ModelPlate { @plates.get(number) else panic("no such plate") }

fn Model.set(edit self, number: Int, status: Status, borrower: Int?, last_day: Int? = none) {
  is_master = @at(number).is_master and status is :shelved | :reserved
  @plates[number] = ModelPlate { ..@at(number), status, borrower, last_day, is_master }
}

fn Model.promise(edit self, number: Int, member: Int) {
  @set(number, :reserved, member, last_day: @today + 7)
  @plates[number] = ModelPlate { ..@at(number), promised_in: @changes }
}

fn Model.add(edit self, strain: Int, parent: Int?, status: Status) {
  is_repayment = status is :awaiting
  @plates[@plates.size + 1] = ModelPlate { strain, parent, status, is_repayment }
}

fn Model.descends_from(self, number: Int, suspect: Int) -> Bool {
  number == suspect or (@at(number).parent is some(parent) and @descends_from(parent, suspect))
}

fn Model.is_held(self, number: Int) -> Bool {
  not @at(number).is_condemned and @holds.keys().any(id => @covers(id, number))
}

// Going up from the plate, the suspect comes before any plate that was cleared.
fn Model.covers(self, id: Int, number: Int) -> Bool {
  hold = @holds.get(id) else return false
  if hold.cleared.has(number) { return false }
  number == hold.suspect or (@at(number).parent is some(parent) and @covers(id, parent))
}

fn Model.clean(self, strain: Int, status: Status) -> List<Int> {
  @plates.keys()
    .filter(it => @at(it).strain == strain and @at(it).status == status and not @is_held(it))
}

fn Model.open_loans(self, member: Int) -> List<Int> {
  @plates.keys().filter(it => @at(it).borrower == member and @at(it).status is :reserved | :lent)
}

fn Model.daughters(self, number: Int) -> List<Int> {
  @plates.keys().filter(it => @at(it).is_repayment and @at(it).parent == number)
}

// The last day is good to its end.
fn Model.is_late(self, number: Int) -> Bool {
  @at(number).last_day is some(last_day) and @today > last_day
}

fn Model.is_overdue(self, number: Int) -> Bool {
  @at(number).status is :lent
    and @is_late(number)
    and not @is_held(number)
    and @daughters(number).count(it => @counts(it) or @puts_off(it, number)) < 2
}

fn Model.counts(self, daughter: Int) -> Bool {
  @at(daughter).status is not :awaiting | :rejected | :discarded
    and not @is_held(daughter)
    and not @at(daughter).is_condemned
}

fn Model.puts_off(self, daughter: Int, lent: Int) -> Bool {
  match @at(daughter).status {
    :shelved | :reserved => true
    :awaiting => @at(lent).last_day is some(due) and @today <= due + 14
    else => false
  }
}

// The daughters that the borrower needn't do anything more about.
fn Model.handed_in(self, lent: Int) -> Int {
  @daughters(lent).count(it => @counts(it) or @at(it).status is :shelved | :reserved)
}

fn Model.at_home(self, lent: Int, is_held: Bool) -> Int {
  @daughters(lent).count(it => @at(it).status is :awaiting and @is_held(it) == is_held)
}

fn Model.missing(self, lent: Int) -> Int {
  max(0, 2 - @handed_in(lent) - @at_home(lent, is_held: false))
}

fn Model.advice(self, lent: Int) -> Advice? {
  if @at(lent).status is not :lent or @is_held(lent) or @handed_in(lent) >= 2 { return none }
  match (@missing(lent) > 0, @at_home(lent, is_held: true) > 0) {
    (true, true) => :replace
    (true, false) => :register
    (false, true) => :bring_unheld
    (false, false) => :bring
  }
}

fn Model.refusal(self, member: Int) -> Advice? {
  overdue = @open_loans(member).filter(it => @is_overdue(it))
  Advice.all.first_where(advice => overdue.any(it => @advice(it) == advice))
}

// How many daughters count towards each loan that's out.
fn Model.credits(self) -> Map<Int, Int> {
  lent = @plates.keys().filter(it => @at(it).status is :lent)
  Map.of(lent, number => (number, @daughters(number).count(it => @counts(it))))
}

// The borrowers who now owe more than they did, and so have to be told. That leaves out the keeper,
// whose own doing it was.
fn Model.set_back_since(self, earlier: Map<Int, Int>) -> List<Int> {
  set_back = @credits().keys().filter(it => (@credits().get(it) else 0) < (earlier.get(it) else 0))
  set_back.filter_map(it => @at(it).borrower).filter(it => it != the_keeper)
}

fn Model.has_strain(self, member: Int, strain: Int) -> Bool {
  @open_loans(member).any(it => @at(it).strain == strain)
}

fn Model.may_borrow(self, member: Int, strain: Int) -> Bool {
  open = @open_loans(member)
  open.size < 3 and not @has_strain(member, strain) and not open.any(it => @is_overdue(it))
}

fn Model.master(self, strain: Int) -> Int? {
  @plates.keys().first_where(it => @at(it).strain == strain and @at(it).is_master)
}

fn Model.others(self, strain: Int) -> List<Int> {
  @clean(strain, :shelved).filter(it => not @at(it).is_master)
}

// Without a clean master, one of the other plates has to stay.
fn Model.to_lend(self, strain: Int) -> Int {
  count = @others(strain).size
  if @master(strain) is some(number) and not @is_held(number) { count } else { max(0, count - 1) }
}

fn Model.free(self, strain: Int) -> List<Int> {
  if @to_lend(strain) > 0 { @others(strain) } else { [] }
}

fn Model.can_go_out(self, number: Int) -> Bool {
  strain = @at(number).strain
  not @is_held(number) and @clean(strain, :reserved).size + @clean(strain, :shelved).size > 1
}

fn Model.allows(self, step: Step) -> Bool {
  (member, number) = (step.member, step.plate)
  plate = @at(number)
  strain = plate.strain
  match step.action {
    :reserve =>
      plate.status is :shelved and @may_borrow(member, strain) and @free(strain).has(number)
    :cancel => plate.status is :reserved and (plate.borrower == member or member == the_keeper)
    :hand_over => plate.status is :reserved and @can_go_out(number)
    :extend | :write_off => plate.status is :lent
    :register => plate.status is :lent
      and plate.borrower == member
      and @daughters(number).count(it => @at(it).status is :awaiting) < 6
    :pass => plate.status is :awaiting and not @is_held(number)
    :reject => plate.status is :awaiting
    :transfer | :discard => plate.status is :shelved | :reserved
    :choose_master => plate.status is :shelved
    :make_ordinary => plate.is_master
    :lift | :confirm => @holds.has(step.hold_id())
    :clear => not plate.is_condemned
      and @covers(step.hold_id(), number)
      and @holds.get(step.hold_id())?.suspect != number
    :wait => not @has_strain(member, strain)
    :leave_and_return => member != the_keeper
    :original | :hold | :stop_waiting | :next_day | :next_week => true
  }
}

fn Model.take_step(edit self, step: Step) {
  (member, number) = (step.member, step.plate)
  plate = @at(number)
  place = Place { strain: plate.strain, member }
  were_held = @plates.keys().filter(it => @is_held(it))
  match step.action {
    :reserve => @promise(number, member)
    :cancel => {
      if plate.borrower != member and not @can_go_out(number) { @keep_turn(number) }
      @set(number, :shelved, none)
    }
    :pass => @set(number, :shelved, none)
    :hand_over => @set(number, :lent, plate.borrower, last_day: @today + 28)
    :extend => {
      @events.add(if @is_late(number) { :extended_late } else { :extended_early })
      due = plate.last_day else panic("a loan has a last day")
      @set(number, :lent, plate.borrower, last_day: max(due, @today) + 14)
    }
    :write_off => @set(number, :written_off, plate.borrower)
    :register => @add(plate.strain, number, :awaiting)
    :reject => @set(number, :rejected, none)
    :original => @add(plate.strain, none, :shelved)
    :transfer => @add(plate.strain, number, :shelved)
    :discard => {
      if plate.status is :reserved { @keep_turn(number) }
      if plate.is_master { @events.add(:master_discarded) }
      @set(number, :discarded, none)
    }
    :choose_master => {
      if @master(plate.strain) is some(earlier) and earlier != number {
        @plates[earlier] = ModelPlate { ..@at(earlier), is_master: false }
        @events.add(:master_replaced)
      }

      @plates[number] = ModelPlate { ..plate, is_master: true }
    }
    :make_ordinary => @plates[number] = ModelPlate { ..plate, is_master: false }
    :hold => @place_hold(number)
    :lift => @lift(step.hold_id())
    :clear => @clear(step.hold_id(), number)
    :confirm => @confirm(step.hold_id())
    :wait => if not @queue.has(place) { @queue.push(place) }
    :stop_waiting => @queue.retain(other => other != place)
    :leave_and_return => {
      @queue.retain(other => other.member != member)
      for theirs in @open_loans(member).filter(it => @at(it).status is :reserved) {
        @set(theirs, :shelved, none)
      }
    }
    :next_day => @pass_days(1)
    :next_week => @pass_days(7)
  }

  @settle_debts()
  for freed in were_held.filter(it => not @is_held(it)) { @give_time(freed) }
  @serve()
  if @refusal(member) is some(advice) { @events.add(advice.event) }
}

fn Model.give_time(edit self, number: Int) {
  plate = @at(number)
  if plate.status is :lent and plate.last_day is some(due) and due < @today + 14 {
    @set(number, :lent, plate.borrower, last_day: @today + 14)
    @events.add(:recovered)
  }
}

fn Model.clear(edit self, id: Int, number: Int) {
  hold = @holds.get(id) else panic("it's standing")
  branch = @plates.keys().filter(it => @covers(id, it) and @descends_from(it, number))
  @holds[id] = ModelHold { ..hold, cleared: hold.cleared + [number] }
  @find_clean(id, branch, "The keeper has taken a branch out of hold {id}")
  if @is_held(number) { @events.add(:cleared_but_held) }
}

fn Model.lift(edit self, id: Int) {
  covered = @plates.keys().filter(it => @covers(id, it))
  _ = @holds.swap_remove(id)
  @find_clean(id, covered, "Hold {id} has been lifted")
}

// These plates have just left the hold.
fn Model.find_clean(edit self, id: Int, plates: [Int], cause: Str) {
  clean =
    plates.filter(it => @at(it).status is not :rejected | :discarded and not @at(it).is_condemned)
  for number in clean {
    @plates[number] = ModelPlate { ..@at(number), clean_in: @at(number).clean_in + [id] }
  }

  @warn(clean.filter(it => not @is_held(it)), "{cause}, which clears")
  @warn(clean.filter(it => @is_held(it)), "{cause}, but another hold still covers")
}

fn Model.doomed(self, id: Int) -> List<Int> {
  @plates.keys().filter(it => @covers(id, it) and not @at(it).is_condemned)
}

// The loans that would stay open, and lose a daughter.
fn Model.bereaved(self, id: Int) -> List<Int> {
  doomed = @doomed(id)
  @plates.keys().filter(it => {
    @at(it).status is :lent
      and not doomed.has(it)
      and @daughters(it).any(daughter => doomed.has(daughter))
  })
}

// The numbers that the keeper is shown before confirming.
fn Model.forecast(self, id: Int) -> List<Int> {
  doomed = @doomed(id)
  statuses = doomed.map(it => @at(it).status)
  strain = @at(@holds.get(id)?.suspect else panic("it's standing")).strain
  [
    statuses.count(it => it is :shelved | :reserved),
    statuses.count(it => it is :awaiting),
    statuses.count(it => it is :lent),
    [0, 1, 2, 3].count(member => (doomed + @bereaved(id)).any(it => @has(member, it))),
    @clean(strain, :shelved).size + @clean(strain, :reserved).size,
  ]
}

fn Model.confirm(edit self, id: Int) {
  (doomed, bereaved) = (@doomed(id), @bereaved(id))
  if @plates.any((it, plate) => plate.is_condemned and @covers(id, it)) {
    @events.add(:condemned_twice)
  }

  @warn(doomed, "Hold {id} has been confirmed, which condemns")
  reserved = doomed.filter(it => @at(it).status is :reserved)
  for number in reserved.sorted_by(it => (@at(it).promised_in, it)) { @keep_turn(number) }
  if reserved.size > 1 { @events.add(:turns_kept_together) }

  for number in doomed {
    if @at(number).is_master { @events.add(:master_condemned) }
    match @at(number).status {
      :shelved | :reserved => @set(number, :discarded, none)
      :awaiting => @set(number, :rejected, none)
      :lent => @set(number, :written_off, @at(number).borrower)
      else => {}
    }

    @plates[number] = ModelPlate { ..@at(number), is_condemned: true }
  }

  for number in bereaved {
    @give_time(number)
    @events.add(:grower_set_back)
  }

  _ = @holds.swap_remove(id)
}

fn Model.keep_turn(edit self, number: Int) {
  plate = @at(number)
  place = Place { strain: plate.strain, member: plate.borrower else panic("it's reserved") }
  @queue.insert(@kept.size, place)
  @kept.push(place)
  @events.add(:kept_turn)
}

fn Model.place_hold(edit self, suspect: Int) {
  @holds_placed += 1
  @holds[@holds_placed] = ModelHold { suspect }
  @warn(@plates.keys().filter(it => @descends_from(it, suspect)), "Hold {@holds_placed} covers")
}

fn Model.warn(edit self, plates: [Int], beginning: Str) {
  for member in 0..names.size {
    theirs = plates.filter(it => @has(member, it))
    if theirs.is_empty() { continue }
    lids = theirs.map(it => "LC-{it.zero_pad(4)}").join(", ")
    @warnings.push((member, "{beginning} {lids}"))
    @events.add(:warned)
  }
}

fn Model.has(self, member: Int, number: Int) -> Bool {
  plate = @at(number)
  plate.borrower == member
    or (plate.status is :awaiting | :rejected
      and plate.parent is some(parent)
      and @at(parent).borrower == member)
}

fn Model.pass_days(edit self, days: Int) {
  @today += days
  for number in @plates.keys().filter(it => @is_overdue(it)) {
    registered = @daughters(number).count(it => @counts(it) or @at(it).status is :awaiting)
    if registered >= 2 { @events.add(:not_brought_in) }
  }

  lapsed = @plates.keys().filter(it => @at(it).status is :reserved and @is_late(it))
  for number in lapsed.sorted_by(it => @at(it).promised_in) {
    if not @can_go_out(number) { @keep_turn(number) }
    @set(number, :shelved, none)
    waited = @queue.size
    @serve()
    @events.add(if @queue.size < waited { :served_after_lapse } else { :lapsed })
  }
}

fn Model.settle_debts(edit self) {
  for lent in @plates.keys().filter(it => @at(it).status is :lent) {
    if @daughters(lent).count(it => @counts(it)) >= 2 {
      @set(lent, :repaid, @at(lent).borrower)
      @events.add(:repaid)
    }
  }
}

// This ends each change.
fn Model.serve(edit self) {
  var still_waiting = List<Place>()
  for place in copy @queue {
    newest = @free(place.strain).max()
    if newest is some(number) and @may_borrow(place.member, place.strain) {
      @promise(number, place.member)
      if @master(place.strain) is some(master) {
        if @is_held(master) {
          @events.add(:master_held_with_others)
        } else if master > number {
          @events.add(:master_skipped)
        }
      }

      if still_waiting.any(ahead => ahead.strain == place.strain) { @events.add(:overtaken) }
    } else {
      if newest is not none { @events.add(:passed_over) }
      still_waiting.push(place)
    }
  }

  @kept.retain(place => still_waiting.has(place))
  @queue = still_waiting
  @changes += 1
}

fn Model.note_refusal(edit self, step: Step) {
  (member, number) = (step.member, step.plate)
  strain = @at(number).strain
  if step.action is not :reserve { return }
  if @at(number).is_master { @events.add(:master_refused) }
  if not @free(strain).has(number) or @has_strain(member, strain) { return }
  is_overdue = @open_loans(member).any(it => @is_overdue(it))
  is_full = @open_loans(member).size == 3
  if is_overdue != is_full {
    @events.add(if is_full { :refused_at_limit } else { :refused_as_overdue })
  }
}

fn send(model: Model, members: [TestClient], step: Step) -> Reply {
  (keeper, member, number) = (members[the_keeper], members[step.member], step.plate)
  record = keeper.send(Server.register.record(number))
  (status, strain) = (record.plate.status, record.strain_id)
  loan = Seen.of(record.loan else Loan { number, status, borrower_id: "", deadline: none })
  match step.action {
    :reserve => member.post_call(Server.loans.reserve(number))
    :cancel => member.post_call(Server.loans.cancel(loan))
    :hand_over => keeper.post_call(Server.loans.hand_over(loan))
    :extend => keeper.post_call(Server.loans.extend(loan))
    :write_off => keeper.post_call(Server.loans.write_off(loan, "Lost"))
    :register => member.post_call(Server.repayments.register(number, batch(1)))
    :pass => keeper.post_call(Server.repayments.pass(number))
    :reject => keeper.post_call(Server.repayments.reject(number, "Wet"))
    :original =>
      keeper.post_call(Server.accession.add_original(strain, :malt, day("2027-01-01"), ""))
    :transfer => keeper.post_call(Server.accession.transfer(number, batch(1)))
    :discard =>
      keeper.post_call(Server.accession.discard(Seen.of(Specimen { number, status }), "Dry"))
    :choose_master => keeper.post_call(Server.masters.choose(number))
    :make_ordinary => keeper.post_call(Server.masters.make_ordinary(number))
    :hold => keeper.post_call(Server.holds.place(number, "Mold"))
    :lift => keeper.post_call(Server.holds.lift(step.hold_id(), "Clean"))
    :clear => keeper.post_call(Server.holds.clear(step.hold_id(), number, "Clean"))
    :confirm => {
      id = step.hold_id()
      if not model.holds.has(id) { return keeper.post_call(Server.holds.review(id)) }
      expect forecast_counts(keeper, id) == model.forecast(id)
      seen = Seen.of(keeper.send(Server.holds.review(id)).forecast)
      keeper.post_call(Server.confirmation.confirm(seen, "Mold"))
    }
    :wait => member.post_call(Server.waiting.join(strain))
    :stop_waiting => member.post_call(Server.waiting.leave(strain))
    :leave_and_return | :next_day | :next_week => panic("that isn't one call")
  }
}

// Compares what each member is shown of their own affairs, and of this plate and its strain.
fn compare(model: Model, members: [TestClient], began: Moment, number: Int) {
  listed = members[0].send(Server.register.list()).map(line => line.plate)
  expect listed.map(plate => (plate.parent, plate.status, plate.reads_on_hold))
    == model.plates.map((each, plate) => (plate.parent, plate.status, model.is_held(each)))
  expect listed.map(plate => plate.is_condemned)
    == model.plates.map((_, plate) => plate.is_condemned)
  expect listed.map(plate => plate.is_master) == model.plates.map((_, plate) => plate.is_master)

  for index, member in members {
    compare_strain(model, member, index, model.at(number).strain)
    compare_bench(model, member, index, began)

    borrower = model.at(number).borrower
    may_know = borrower is not none and (borrower == index or index == the_keeper)
    expect (member.send(Server.register.record(number)).loan is not none) == may_know
  }
}

fn compare_strain(model: Model, member: TestClient, index: Int, strain: Int) {
  page = member.send(Server.catalog.strain(strain))
  expect page.plates.map(plate => (plate.parent, plate.status, plate.reads_on_hold))
    == model.plates.keys()
      .filter(it => model.at(it).strain == strain)
      .map(it => (model.at(it).parent, model.at(it).status, model.is_held(it)))
  expect page.reservable == if model.may_borrow(index, strain) { model.free(strain) } else { [] }
  expect page.to_lend == model.to_lend(strain)
  if not model.has_strain(index, strain) and model.refusal(index) is some(advice) {
    expect page.obstacle?.message.contains(advice.words) == true
  }

  queue = model.queue.filter(place => place.strain == strain).map(place => place.member)
  expect page.place_in_queue == queue.find(index).map(place => place + 1)
  expect page.queue_length == queue.size
}

fn compare_bench(model: Model, member: TestClient, index: Int, began: Moment) {
  bench = member.send(Server.bench.mine())
  shown = bench.loans.sorted_by(it => it.number).map(it => {
    (it.number, it.loan.deadline.map(deadline => (deadline - began).ms() / 24h.ms()), it.is_overdue)
  })

  borrowed = model.plates.keys().filter(it => model.at(it).borrower == index)
  expect shown == borrowed.map(it => (it, model.at(it).last_day, model.is_overdue(it)))
  for listed in bench.loans {
    missing = model.missing(listed.number)
    expect listed.next_step == model.advice(listed.number).map(advice => match advice {
      :replace => NextStep.replace(missing)
      :register => :register(missing)
      :bring_unheld => :bring_unheld
      :bring => :bring_all
    })

    held_at_home = listed.daughters.count(it => it.status is :awaiting and it.reads_on_hold)
    expect held_at_home == model.at_home(listed.number, is_held: true)
  }

  expect bench.waits.map(it => it.strain_id)
    == model.queue.filter(it => it.member == index).map(it => it.strain).sorted()
}

fn compare_warnings(model: Model, members: [TestClient]) {
  for index, member in members {
    beginnings = told(member).map(text => Text(text.cut('.').0))
    expect beginnings.filter(it => it.starts_with("Hold") or it.contains("out of hold"))
      == model.warnings.filter(it => it.0 == index).map(it => it.1)
  }
}

// Compares the holds that each record says it was found clean in. Each clearing leaves one stamp.
fn compare_findings(model: Model, member: TestClient) {
  for number, plate in model.plates {
    record = member.send(Server.register.record(number))
    stamped = record.stamps.filter(it => it.mark is :cleared).filter_map(it => it.hold)
    remarked = record.holds.filter(it => it.ending?.finding == "Clean")
    expect remarked.map(it => it.id) == plate.clean_in.sorted()
    expect stamped.sorted() == remarked.filter(it => it.ending?.way == :cleared).map(it => it.id)
  }
}

// Strain 1 is as in `stocked_library`, and each other has an original and two daughters.
fn stock(strain_count: Int) -> Model {
  keeper = stocked_library()
  var model = Model {}
  for parent in [none, some(1), some(1), some(2)] { model.add(1, parent, :shelved) }
  for strain in 2..=strain_count {
    expect add_strain(keeper, "Strain {strain}") == strain
    original = model.plates.size + 1
    for parent in [none, some(original), some(original)] { model.add(strain, parent, :shelved) }
  }

  model
}

// Which plates a story's holds are mostly placed on.
type Suspects = any_plate | near_a_loan | awaiting_inspection

// What a story's steps are drawn from. An action that's listed twice comes up twice as often.
data Mix { actions: List<Action>, suspects: Suspects = :any_plate }

fn draw_step(model: Model, mix: Mix, borrower_count: Int, edit rng: random.Rng) -> Step {
  (action, member) = (mix.actions[rng.below(mix.actions.size)], rng.below(borrower_count))
  all = candidates(model, action, member)
  fitting = all.filter(step => {
    if action is :hold { is_suspect(model, mix.suspects, step.plate) } else { model.allows(step) }
  })

  // One step in four needn't fit, so that refusals are tried too.
  choices = if fitting.is_empty() {
    near_misses(model, all)
  } else if rng.below(4) == 0 {
    all
  } else {
    fitting
  }

  choices[rng.below(choices.size)]
}

// Each way to try the action, whether or not it would be allowed.
fn candidates(model: Model, action: Action, member: Int) -> List<Step> {
  match action {
    // With as many numbers as there are plates, some are of holds that have ended or are to come.
    :lift | :confirm => List.filled_by(model.plates.size, index => {
      hold = index + 1
      Step { action, member, plate: model.holds.get(hold)?.suspect else 1, hold }
    })
    :clear => model.plates.keys().map(plate => {
      oldest = model.holds.keys().filter(id => model.covers(id, plate)).min()
      Step { action, member, plate, hold: oldest else 1 }
    })
    else => model.plates.keys().map(plate => Step { action, member, plate })
  }
}

fn is_suspect(model: Model, suspects: Suspects, number: Int) -> Bool {
  match suspects {
    :any_plate => true
    :near_a_loan => is_near_loan(model, number)
    :awaiting_inspection => model.at(number).status is :awaiting
  }
}

// Whether it's an ancestor of a plate that's reserved or on loan, such a plate, or its daughter.
fn is_near_loan(model: Model, number: Int) -> Bool {
  model.plates.any((it, plate) => {
    plate.status is :reserved | :lent
      and (model.descends_from(it, number) or model.at(number).parent == it)
  })
}

// A member who may not borrow asks for a plate that's free, so that their own limits are what
// refuses them. For any other refusal, one step is as good as another.
fn near_misses(model: Model, steps: [Step]) -> List<Step> {
  near = steps.filter(step => {
    strain = model.at(step.plate).strain
    step.action is :reserve
      and model.free(strain).has(step.plate)
      and not model.has_strain(step.member, strain)
  })

  if near.is_empty() { steps } else { near }
}

// Returns the model as the story left it. Only the first `borrower_count` people act as members.
fn play_story(seed: u64, mix: Mix, length: Int, strain_count: Int, borrower_count: Int) -> Model {
  began = Moment.from_ms(checkpoint().at)
  var rng = random.new(seed), model = stock(strain_count)
  for name in names[..the_keeper] { _ = joined(name) }
  var members = names.map(name => signed_in(name))

  for count in 1..=length {
    step = draw_step(model, mix, borrower_count, edit rng)
    if step.action is :next_day | :next_week {
      move_clock(if step.action is :next_day { 24h } else { 24h * 7 })
      wait(5s)                                      // for the jobs that are now due
      members = names.map(name => signed_in(name))  // A session lasts only 30 days.
      model.take_step(step)
    } else if step.action is :leave_and_return {
      keeper = copy members[the_keeper]
      for is_disabled in [true, false] {
        keeper.send(Server.people.set_disabled(id_of(keeper, names[step.member]), is_disabled))
      }

      members[step.member] = signed_in(names[step.member])
      model.take_step(step)
    } else if model.allows(step) {
      (credits, notice_counts) = (model.credits(), members.map(it => told(it).size))
      expect send(model, members, step).status() == 200
      model.take_step(step)
      for borrower in model.set_back_since(credits) {
        expect told(members[borrower]).size > notice_counts[borrower]
      }
    } else {
      expect 400 <= send(model, members, step).status() < 500
      model.note_refusal(step)
    }

    if count % 70 == 0 {
      kill()
      start([])
    }

    compare(model, members, began, step.plate)
  }

  compare_warnings(model, members)
  compare_findings(model, members[0])
  model
}

// A step that moves a loan along comes up more often, so that stories get as far as repayment.
const busy_day = Mix {
  actions: [
    :reserve, :reserve, :cancel, :hand_over, :hand_over, :register, :register, :register, :pass,
    :pass, :pass, :reject, :original, :transfer, :discard, :hold, :lift, :lift, :wait,
  ],
}

test "the server agrees with a plain model, on one strain's busy day" with scenarios {
  set_time_limit(5m)
  seed = u64(each(1..=4))
  play(() => {
    model = play_story(seed, busy_day, 200, strain_count: 1, borrower_count: 3)
    expect model.events.has(:repaid)
  })
}

// Members borrow more than they repay here, so that they reach their limits and fall behind.
const season = Mix {
  actions: [
    :reserve, :reserve, :reserve, :reserve, :reserve, :cancel, :hand_over, :hand_over, :hand_over,
    :extend, :write_off, :register, :register, :register, :register, :pass, :pass, :pass, :reject,
    :original, :transfer, :discard, :hold, :lift, :lift, :wait, :wait, :wait, :wait, :stop_waiting,
    :next_day, :next_day, :next_week, :next_week, :next_week,
  ],
}

test "the server agrees with a plain model, over a season with four strains" with scenarios {
  set_time_limit(5m)

  // About one story in four misses no event. If a change to the steps loses one, find other seeds.
  seed = u64(each(5, 9, 11, 18))
  play(() => {
    model = play_story(seed, season, 300, strain_count: 4, borrower_count: 4)
    expect model.missed(:lending).is_empty()
  })
}

// Plates are lost faster than they're collected here, so kept turns pile up, and members leave.
const bad_year = Mix {
  actions: [
    :reserve, :reserve, :wait, :wait, :wait, :stop_waiting, :cancel, :hand_over, :original,
    :original, :transfer, :discard, :discard, :discard, :hold, :hold, :lift, :next_week, :next_week,
    :leave_and_return,
  ],
}

test "the server agrees with a plain model, when plates are lost and members leave" with scenarios {
  set_time_limit(5m)
  seed = u64(each(1..=3))
  play(() => {
    model = play_story(seed, bad_year, 200, strain_count: 2, borrower_count: 3)
    expect model.events.has(:kept_turn)
  })
}

// Holds are cleared and confirmed here, and new plates come fast enough to replace those lost.
const outbreak = Mix {
  actions: [
    :reserve, :reserve, :reserve, :reserve, :reserve, :hand_over, :hand_over, :register, :register,
    :register, :pass, :pass, :pass, :reject, :original, :transfer, :transfer, :transfer, :hold,
    :hold, :hold, :clear, :clear, :clear, :confirm, :confirm, :lift, :wait, :wait, :next_day,
    :next_week,
  ],
  suspects: :near_a_loan,
}

test "the server agrees with a plain model, when holds are cleared and confirmed" with scenarios {
  set_time_limit(5m)

  // Each of these stories misses just one event.
  (seed, missed) = each((2, Event.recovered), (3, :turns_kept_together), (5, :turns_kept_together))
  play(() => {
    model = play_story(u64(seed), outbreak, 300, strain_count: 1, borrower_count: 4)
    expect model.missed(:holds) == [missed]
  })
}

// The keeper often changes masters here, and loses some, while members wait for the other plates.
const kept_back = Mix {
  actions: [
    :choose_master, :choose_master, :choose_master, :make_ordinary, :reserve, :reserve, :reserve,
    :wait, :wait, :wait, :cancel, :cancel, :hand_over, :write_off, :register, :pass, :original,
    :transfer, :transfer, :discard, :discard, :hold, :hold, :clear, :confirm, :lift, :next_week,
  ],
}

test "the server agrees with a plain model, when strains have masters" with scenarios {
  set_time_limit(5m)

  // Each of these stories misses just one event.
  (seed, missed) =
    each((3, Event.master_discarded), (5, :master_held_with_others), (8, :master_condemned))
  play(() => {
    model = play_story(u64(seed), kept_back, 250, strain_count: 2, borrower_count: 4)
    expect model.missed(:masters) == [missed]
  })
}

// Daughters are held more often than they're inspected here, while their growers' loans run out.
const sealed_at_home = Mix {
  actions: [
    :reserve, :reserve, :hand_over, :hand_over, :register, :register, :register, :register, :pass,
    :reject, :original, :transfer, :hold, :hold, :lift, :confirm, :next_day, :next_week, :next_week,
  ],
  suspects: :awaiting_inspection,
}

test "the server agrees with a plain model, when daughters are held before inspection"
    with scenarios {
  set_time_limit(5m)

  // Each of these stories comes to every refusal.
  seed = u64(each(3..=6))
  play(() => {
    model = play_story(seed, sealed_at_home, 250, strain_count: 4, borrower_count: 3)
    expect model.missed(:advice).is_empty()
  })
}

// `stet test --for 5m` keeps giving this one new seeds.
test "the server agrees with a plain model, in any short story" (seed: u64) with scenarios {
  set_time_limit(5m)
  play(() => {
    _ = play_story(seed, each(season, outbreak, kept_back), 50, strain_count: 4, borrower_count: 2)
  })
}
