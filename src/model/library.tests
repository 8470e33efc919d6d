// A plain model of the library. It's written from NOTES.md, and must share no code or constant with
// the server, apart from the names of the statuses. It follows parent links, where the server keeps
// a list of ancestors, and counts time in whole days.
import ../../share/plate { Status }
import ./events { Event, Subject }
import ./step { names, Step, the_keeper }

// What a borrower can be asked to do. A refusal gives the first that fits any overdue loan.
pub table Advice | event: Event          | words: Str {
  replace        | :told_to_replace      | "Register a replacement"
  register       | :told_to_register     | "Register its daughters"
  bring_unheld   | :told_to_bring_unheld | "Bring in only its daughters that aren't on hold"
  bring          | :told_to_bring        | "Bring its daughters in"
}

pub data ModelHold { suspect: Int, cleared: List<Int> = [] }

pub data ModelPlate {
  strain: Int,
  parent: Int?,
  status: Status,
  is_repayment: Bool = false,
  is_condemned: Bool = false,
  is_master: Bool = false,
  clean_in: List<Int> = [],  // the holds whose clearing or lifting found it clean
  borrower: Int? = none,
  last_day: Int? = none,
  promised_in: Int = 0,  // which change reserved it, since the oldest reservation lapses first
}

pub data Place { strain: Int, member: Int }

// Plates and holds are under their numbers.
pub data Model {
  plates: Map<Int, ModelPlate> = Map(),
  holds: Map<Int, ModelHold> = Map(),
  holds_placed: Int = 0,
  queue: List<Place> = [],
  kept: List<Place> = [],            // the places in the queue that are kept turns
  warnings: List<(Int, Text)> = [],  // to whom, and how each begins
  today: Int = 0,
  changes: Int = 0,
  events: Set<Event> = Set(),  // those that the story has come upon
}

pub fn Model.missed(self, subject: Subject) -> List<Event> {
  Event.all.filter(event => event.subject == subject and not @events.has(event))
}

pub fn Model.at(self, number: Int) -> ModelPlate { @plates.get(number) else panic("no such plate") }

fn Model.set(edit self, number: Int, status: Status, borrower: Int?, last_day: Int? = none) {
  is_master = @at(number).is_master and status is :shelved | :reserved
  @plates[number] = ModelPlate { ..@at(number), status, borrower, last_day, is_master }
}

fn Model.promise(edit self, number: Int, member: Int) {
  @set(number, :reserved, member, last_day: @today + 7)
  @plates[number] = ModelPlate { ..@at(number), promised_in: @changes }
}

pub fn Model.add(edit self, strain: Int, parent: Int?, status: Status) {
  is_repayment = status is :awaiting
  @plates[@plates.size + 1] = ModelPlate { strain, parent, status, is_repayment }
}

// ## What follows from the plates and the holds

pub fn Model.descends_from(self, number: Int, suspect: Int) -> Bool {
  number == suspect or (@at(number).parent is some(parent) and @descends_from(parent, suspect))
}

pub fn Model.is_held(self, number: Int) -> Bool {
  not @at(number).is_condemned and @holds.keys().any(id => @covers(id, number))
}

// Going up from the plate, the suspect comes before any plate that was cleared.
pub fn Model.covers(self, id: Int, number: Int) -> Bool {
  hold = @holds.get(id) else return false
  if hold.cleared.has(number) { return false }
  number == hold.suspect or (@at(number).parent is some(parent) and @covers(id, parent))
}

fn Model.clean(self, strain: Int, status: Status) -> List<Int> {
  @plates.keys()
    .filter(it => @at(it).strain == strain and @at(it).status == status and not @is_held(it))
}

fn Model.open_loans(self, member: Int) -> List<Int> {
  @plates.keys().filter(it => @at(it).borrower == member and @at(it).status is :reserved | :lent)
}

fn Model.daughters(self, number: Int) -> List<Int> {
  @plates.keys().filter(it => @at(it).is_repayment and @at(it).parent == number)
}

// The last day is good to its end.
fn Model.is_late(self, number: Int) -> Bool {
  @at(number).last_day is some(last_day) and @today > last_day
}

pub fn Model.is_overdue(self, number: Int) -> Bool {
  @at(number).status is :lent
    and @is_late(number)
    and not @is_held(number)
    and @daughters(number).count(it => @counts(it) or @puts_off(it, number)) < 2
}

fn Model.counts(self, daughter: Int) -> Bool {
  @at(daughter).status is not :awaiting | :rejected | :discarded
    and not @is_held(daughter)
    and not @at(daughter).is_condemned
}

fn Model.puts_off(self, daughter: Int, lent: Int) -> Bool {
  match @at(daughter).status {
    :shelved | :reserved => true
    :awaiting => @at(lent).last_day is some(due) and @today <= due + 14
    else => false
  }
}

// The daughters that the borrower needn't do anything more about.
fn Model.handed_in(self, lent: Int) -> Int {
  @daughters(lent).count(it => @counts(it) or @at(it).status is :shelved | :reserved)
}

pub fn Model.at_home(self, lent: Int, is_held: Bool) -> Int {
  @daughters(lent).count(it => @at(it).status is :awaiting and @is_held(it) == is_held)
}

pub fn Model.missing(self, lent: Int) -> Int {
  max(0, 2 - @handed_in(lent) - @at_home(lent, is_held: false))
}

pub fn Model.advice(self, lent: Int) -> Advice? {
  if @at(lent).status is not :lent or @is_held(lent) or @handed_in(lent) >= 2 { return none }
  match (@missing(lent) > 0, @at_home(lent, is_held: true) > 0) {
    (true, true) => :replace
    (true, false) => :register
    (false, true) => :bring_unheld
    (false, false) => :bring
  }
}

pub fn Model.refusal(self, member: Int) -> Advice? {
  overdue = @open_loans(member).filter(it => @is_overdue(it))
  Advice.all.first_where(advice => overdue.any(it => @advice(it) == advice))
}

// How many daughters count towards each loan that's out.
pub fn Model.credits(self) -> Map<Int, Int> {
  lent = @plates.keys().filter(it => @at(it).status is :lent)
  Map.of(lent, number => (number, @daughters(number).count(it => @counts(it))))
}

// The borrowers who now owe more than they did, and so have to be told. That leaves out the keeper,
// whose own doing it was.
pub fn Model.set_back_since(self, earlier: Map<Int, Int>) -> List<Int> {
  set_back = @credits().keys().filter(it => (@credits().get(it) else 0) < (earlier.get(it) else 0))
  set_back.filter_map(it => @at(it).borrower).filter(it => it != the_keeper)
}

pub fn Model.has_strain(self, member: Int, strain: Int) -> Bool {
  @open_loans(member).any(it => @at(it).strain == strain)
}

pub fn Model.may_borrow(self, member: Int, strain: Int) -> Bool {
  open = @open_loans(member)
  open.size < 3 and not @has_strain(member, strain) and not open.any(it => @is_overdue(it))
}

fn Model.master(self, strain: Int) -> Int? {
  @plates.keys().first_where(it => @at(it).strain == strain and @at(it).is_master)
}

fn Model.others(self, strain: Int) -> List<Int> {
  @clean(strain, :shelved).filter(it => not @at(it).is_master)
}

// Without a clean master, one of the other plates has to stay.
pub fn Model.to_lend(self, strain: Int) -> Int {
  count = @others(strain).size
  if @master(strain) is some(number) and not @is_held(number) { count } else { max(0, count - 1) }
}

pub fn Model.free(self, strain: Int) -> List<Int> {
  if @to_lend(strain) > 0 { @others(strain) } else { [] }
}

fn Model.can_go_out(self, number: Int) -> Bool {
  strain = @at(number).strain
  not @is_held(number) and @clean(strain, :reserved).size + @clean(strain, :shelved).size > 1
}

// ## Which steps are allowed, and what each does

pub fn Model.allows(self, step: Step) -> Bool {
  (member, number) = (step.member, step.plate)
  plate = @at(number)
  strain = plate.strain
  match step.action {
    :reserve =>
      plate.status is :shelved and @may_borrow(member, strain) and @free(strain).has(number)
    :cancel => plate.status is :reserved and (plate.borrower == member or member == the_keeper)
    :hand_over => plate.status is :reserved and @can_go_out(number)
    :extend | :write_off => plate.status is :lent
    :register => plate.status is :lent
      and plate.borrower == member
      and @daughters(number).count(it => @at(it).status is :awaiting) < 6
    :pass => plate.status is :awaiting and not @is_held(number)
    :reject => plate.status is :awaiting
    :transfer | :discard => plate.status is :shelved | :reserved
    :choose_master => plate.status is :shelved
    :make_ordinary => plate.is_master
    :lift | :confirm => @holds.has(step.hold_id())
    :clear => not plate.is_condemned
      and @covers(step.hold_id(), number)
      and @holds.get(step.hold_id())?.suspect != number
    :wait => not @has_strain(member, strain)
    :leave_and_return => member != the_keeper
    :original | :hold | :stop_waiting | :next_day | :next_week => true
  }
}

pub fn Model.take_step(edit self, step: Step) {
  (member, number) = (step.member, step.plate)
  plate = @at(number)
  place = Place { strain: plate.strain, member }
  were_held = @plates.keys().filter(it => @is_held(it))
  match step.action {
    :reserve => @promise(number, member)
    :cancel => {
      if plate.borrower != member and not @can_go_out(number) { @keep_turn(number) }
      @set(number, :shelved, none)
    }
    :pass => @set(number, :shelved, none)
    :hand_over => @set(number, :lent, plate.borrower, last_day: @today + 28)
    :extend => {
      @events.add(if @is_late(number) { :extended_late } else { :extended_early })
      due = plate.last_day else panic("a loan has a last day")
      @set(number, :lent, plate.borrower, last_day: max(due, @today) + 14)
    }
    :write_off => @set(number, :written_off, plate.borrower)
    :register => @add(plate.strain, number, :awaiting)
    :reject => @set(number, :rejected, none)
    :original => @add(plate.strain, none, :shelved)
    :transfer => @add(plate.strain, number, :shelved)
    :discard => {
      if plate.status is :reserved { @keep_turn(number) }
      if plate.is_master { @events.add(:master_discarded) }
      @set(number, :discarded, none)
    }
    :choose_master => {
      if @master(plate.strain) is some(earlier) and earlier != number {
        @plates[earlier] = ModelPlate { ..@at(earlier), is_master: false }
        @events.add(:master_replaced)
      }

      @plates[number] = ModelPlate { ..plate, is_master: true }
    }
    :make_ordinary => @plates[number] = ModelPlate { ..plate, is_master: false }
    :hold => @place_hold(number)
    :lift => @lift(step.hold_id())
    :clear => @clear(step.hold_id(), number)
    :confirm => @confirm(step.hold_id())
    :wait => if not @queue.has(place) { @queue.push(place) }
    :stop_waiting => @queue.retain(other => other != place)
    :leave_and_return => {
      @queue.retain(other => other.member != member)
      for theirs in @open_loans(member).filter(it => @at(it).status is :reserved) {
        @set(theirs, :shelved, none)
      }
    }
    :next_day => @pass_days(1)
    :next_week => @pass_days(7)
  }

  @settle_debts()
  for freed in were_held.filter(it => not @is_held(it)) { @give_time(freed) }
  @serve()
  if @refusal(member) is some(advice) { @events.add(advice.event) }
}

fn Model.give_time(edit self, number: Int) {
  plate = @at(number)
  if plate.status is :lent and plate.last_day is some(due) and due < @today + 14 {
    @set(number, :lent, plate.borrower, last_day: @today + 14)
    @events.add(:recovered)
  }
}

fn Model.clear(edit self, id: Int, number: Int) {
  hold = @holds.get(id) else panic("it's standing")
  branch = @plates.keys().filter(it => @covers(id, it) and @descends_from(it, number))
  @holds[id] = ModelHold { ..hold, cleared: hold.cleared + [number] }
  @find_clean(id, branch, "The keeper has taken a branch out of hold {id}")
  if @is_held(number) { @events.add(:cleared_but_held) }
}

fn Model.lift(edit self, id: Int) {
  covered = @plates.keys().filter(it => @covers(id, it))
  _ = @holds.swap_remove(id)
  @find_clean(id, covered, "Hold {id} has been lifted")
}

// These plates have just left the hold.
fn Model.find_clean(edit self, id: Int, plates: [Int], cause: Str) {
  clean =
    plates.filter(it => @at(it).status is not :rejected | :discarded and not @at(it).is_condemned)
  for number in clean {
    @plates[number] = ModelPlate { ..@at(number), clean_in: @at(number).clean_in + [id] }
  }

  @warn(clean.filter(it => not @is_held(it)), "{cause}, which clears")
  @warn(clean.filter(it => @is_held(it)), "{cause}, but another hold still covers")
}

fn Model.doomed(self, id: Int) -> List<Int> {
  @plates.keys().filter(it => @covers(id, it) and not @at(it).is_condemned)
}

// The loans that would stay open, and lose a daughter.
fn Model.bereaved(self, id: Int) -> List<Int> {
  doomed = @doomed(id)
  @plates.keys().filter(it => {
    @at(it).status is :lent
      and not doomed.has(it)
      and @daughters(it).any(daughter => doomed.has(daughter))
  })
}

// The numbers that the keeper is shown before confirming.
pub fn Model.forecast(self, id: Int) -> List<Int> {
  doomed = @doomed(id)
  statuses = doomed.map(it => @at(it).status)
  strain = @at(@holds.get(id)?.suspect else panic("it's standing")).strain
  [
    statuses.count(it => it is :shelved | :reserved),
    statuses.count(it => it is :awaiting),
    statuses.count(it => it is :lent),
    [0, 1, 2, 3].count(member => (doomed + @bereaved(id)).any(it => @has(member, it))),
    @clean(strain, :shelved).size + @clean(strain, :reserved).size,
  ]
}

fn Model.confirm(edit self, id: Int) {
  (doomed, bereaved) = (@doomed(id), @bereaved(id))
  if @plates.any((it, plate) => plate.is_condemned and @covers(id, it)) {
    @events.add(:condemned_twice)
  }

  @warn(doomed, "Hold {id} has been confirmed, which condemns")
  reserved = doomed.filter(it => @at(it).status is :reserved)
  for number in reserved.sorted_by(it => (@at(it).promised_in, it)) { @keep_turn(number) }
  if reserved.size > 1 { @events.add(:turns_kept_together) }

  for number in doomed {
    if @at(number).is_master { @events.add(:master_condemned) }
    match @at(number).status {
      :shelved | :reserved => @set(number, :discarded, none)
      :awaiting => @set(number, :rejected, none)
      :lent => @set(number, :written_off, @at(number).borrower)
      else => {}
    }

    @plates[number] = ModelPlate { ..@at(number), is_condemned: true }
  }

  for number in bereaved {
    @give_time(number)
    @events.add(:grower_set_back)
  }

  _ = @holds.swap_remove(id)
}

fn Model.keep_turn(edit self, number: Int) {
  plate = @at(number)
  place = Place { strain: plate.strain, member: plate.borrower else panic("it's reserved") }
  @queue.insert(@kept.size, place)
  @kept.push(place)
  @events.add(:kept_turn)
}

fn Model.place_hold(edit self, suspect: Int) {
  @holds_placed += 1
  @holds[@holds_placed] = ModelHold { suspect }
  @warn(@plates.keys().filter(it => @descends_from(it, suspect)), "Hold {@holds_placed} covers")
}

fn Model.warn(edit self, plates: [Int], beginning: Str) {
  for member in 0..names.size {
    theirs = plates.filter(it => @has(member, it))
    if theirs.is_empty() { continue }
    lids = theirs.map(it => "LC-{it.zero_pad(4)}").join(", ")
    @warnings.push((member, "{beginning} {lids}"))
    @events.add(:warned)
  }
}

fn Model.has(self, member: Int, number: Int) -> Bool {
  plate = @at(number)
  plate.borrower == member
    or (plate.status is :awaiting | :rejected
      and plate.parent is some(parent)
      and @at(parent).borrower == member)
}

fn Model.pass_days(edit self, days: Int) {
  @today += days
  for number in @plates.keys().filter(it => @is_overdue(it)) {
    registered = @daughters(number).count(it => @counts(it) or @at(it).status is :awaiting)
    if registered >= 2 { @events.add(:not_brought_in) }
  }

  lapsed = @plates.keys().filter(it => @at(it).status is :reserved and @is_late(it))
  for number in lapsed.sorted_by(it => @at(it).promised_in) {
    if not @can_go_out(number) { @keep_turn(number) }
    @set(number, :shelved, none)
    waited = @queue.size
    @serve()
    @events.add(if @queue.size < waited { :served_after_lapse } else { :lapsed })
  }
}

fn Model.settle_debts(edit self) {
  for lent in @plates.keys().filter(it => @at(it).status is :lent) {
    if @daughters(lent).count(it => @counts(it)) >= 2 {
      @set(lent, :repaid, @at(lent).borrower)
      @events.add(:repaid)
    }
  }
}

// This ends each change.
fn Model.serve(edit self) {
  var still_waiting = List<Place>()
  for place in copy @queue {
    newest = @free(place.strain).max()
    if newest is some(number) and @may_borrow(place.member, place.strain) {
      @promise(number, place.member)
      if @master(place.strain) is some(master) {
        if @is_held(master) {
          @events.add(:master_held_with_others)
        } else if master > number {
          @events.add(:master_skipped)
        }
      }

      if still_waiting.any(ahead => ahead.strain == place.strain) { @events.add(:overtaken) }
    } else {
      if newest is not none { @events.add(:passed_over) }
      still_waiting.push(place)
    }
  }

  @kept.retain(place => still_waiting.has(place))
  @queue = still_waiting
  @changes += 1
}

pub fn Model.note_refusal(edit self, step: Step) {
  (member, number) = (step.member, step.plate)
  strain = @at(number).strain
  if step.action is not :reserve { return }
  if @at(number).is_master { @events.add(:master_refused) }
  if not @free(strain).has(number) or @has_strain(member, strain) { return }
  is_overdue = @open_loans(member).any(it => @is_overdue(it))
  is_full = @open_loans(member).size == 3
  if is_overdue != is_full {
    @events.add(if is_full { :refused_at_limit } else { :refused_as_overdue })
  }
}
