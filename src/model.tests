// Plays long random stories on the real server and on a plain model, and compares them after each
// step. The model is written from NOTES.md, and shares no code with the server. It follows parent
// links, where the server keeps a list of ancestors.
import calls { Seen }
import random
import server/scenarios { kill, Reply, start, TestClient }
import ../share/plate { Status }
import ./accession { Specimen }
import ./account { joined }
import ./bench
import ./catalog
import ./club { batch, day, stocked_library }
import ./holds
import ./loans { Loan }
import ./main { play }
import ./register
import ./repayments
import ./waiting

type Step =
  | reserve
  | cancel
  | hand_over
  | register
  | pass
  | reject
  | original
  | transfer
  | discard
  | hold
  | lift
  | wait

data ModelPlate { parent: Int?, status: Status, is_repayment: Bool = false, borrower: Int? = none }

// Plates and holds are under their numbers, and members are 0, 1 and 2. There's only one strain.
data Model {
  plates: Map<Int, ModelPlate> = Map(),
  holds: Map<Int, Int> = Map(),
  holds_placed: Int = 0,
  queue: List<Int> = [],
}

fn Model.at(self, number: Int) -> ModelPlate { @plates.get(number) else panic("no such plate") }

fn Model.set(edit self, number: Int, status: Status, borrower: Int?) {
  @plates[number] = ModelPlate { ..@at(number), status, borrower }
}

fn Model.add(edit self, parent: Int?, status: Status) {
  @plates[@plates.size + 1] = ModelPlate { parent, status, is_repayment: status is :awaiting }
}

fn Model.is_held(self, number: Int) -> Bool {
  @holds.values().has(number) or (@at(number).parent is some(parent) and @is_held(parent))
}

fn Model.clean(self, status: Status) -> List<Int> {
  @plates.keys().filter(number => @at(number).status == status and not @is_held(number))
}

fn Model.open_loans(self, member: Int) -> List<Int> {
  @plates.keys().filter(it => @at(it).borrower == member and @at(it).status is :reserved | :lent)
}

fn Model.daughters(self, number: Int) -> List<Int> {
  @plates.keys().filter(it => @at(it).is_repayment and @at(it).parent == number)
}

fn Model.allows(self, step: Step, member: Int, number: Int) -> Bool {
  plate = @at(number)
  match step {
    :reserve =>
      @open_loans(member).is_empty() and @clean(:shelved).has(number) and @clean(:shelved).size > 1
    :cancel => plate.status is :reserved and plate.borrower == member
    :hand_over =>
      @clean(:reserved).has(number) and @clean(:reserved).size + @clean(:shelved).size > 1
    :register => plate.status is :lent
      and plate.borrower == member
      and @daughters(number).count(it => @at(it).status is :awaiting) < 6
    :pass => @clean(:awaiting).has(number)
    :reject => plate.status is :awaiting
    :transfer | :discard => plate.status is :shelved | :reserved
    :original | :hold => true
    :lift => @holds.has(number)
    :wait => @open_loans(member).is_empty()
  }
}

fn Model.take_step(edit self, step: Step, member: Int, number: Int) {
  match step {
    :reserve => @set(number, :reserved, member)
    :cancel | :pass => @set(number, :shelved, none)
    :hand_over => @set(number, :lent, @at(number).borrower)
    :register => @add(number, :awaiting)
    :reject => @set(number, :rejected, none)
    :original => @add(none, :shelved)
    :transfer => @add(number, :shelved)
    :discard => @set(number, :discarded, none)
    :hold => {
      @holds_placed += 1
      @holds[@holds_placed] = number
    }
    :lift => _ = @holds.swap_remove(number)
    :wait => if not @queue.has(member) { @queue.push(member) }
  }

  for lent in @plates.keys().filter(it => @at(it).status is :lent) {
    good = @daughters(lent).filter(it => @at(it).status is :shelved | :reserved | :lent | :repaid)
    if good.count(it => not @is_held(it)) >= 2 { @set(lent, :repaid, @at(lent).borrower) }
  }

  while not @queue.is_empty() and @clean(:shelved).size > 1 {
    first = @queue.remove(0)
    @set(@clean(:shelved).max() else panic("there are two"), :reserved, first)
  }
}

fn send(keeper: TestClient, member: TestClient, step: Step, number: Int) -> Reply {
  record = keeper.send(Server.register.record(number))
  status = record.plate.status
  loan = Seen.of(record.loan else Loan { number, status, borrower_id: "", deadline: none })
  match step {
    :reserve => member.post_call(Server.loans.reserve(number))
    :cancel => member.post_call(Server.loans.cancel(loan))
    :hand_over => keeper.post_call(Server.loans.hand_over(loan))
    :register => member.post_call(Server.repayments.register(number, batch(1)))
    :pass => keeper.post_call(Server.repayments.pass(number))
    :reject => keeper.post_call(Server.repayments.reject(number, "Wet"))
    :original => keeper.post_call(Server.accession.add_original(1, :malt, day("2027-01-01"), ""))
    :transfer => keeper.post_call(Server.accession.transfer(number, batch(1)))
    :discard =>
      keeper.post_call(Server.accession.discard(Seen.of(Specimen { number, status }), "Dry"))
    :hold => keeper.post_call(Server.holds.place(number, "Mold"))
    :lift => keeper.post_call(Server.holds.lift(number, ""))
    :wait => member.post_call(Server.waiting.join(1))
  }
}

fn compare(model: Model, members: [TestClient]) {
  for index, member in members {
    page = member.send(Server.catalog.strain(1))
    expected =
      model.plates.map((number, plate) => (plate.parent, plate.status, model.is_held(number)))
    expect page.plates.map(plate => (plate.parent, plate.status, plate.is_held)) == expected
    expect page.reservable
      == model.plates.keys().filter(number => model.allows(:reserve, index, number))
    expect page.place_in_queue == model.queue.find(index).map(place => place + 1)

    borrowed = member.send(Server.bench.mine()).loans.map(listed => listed.number).sorted()
    expect borrowed == model.plates.keys().filter(number => model.at(number).borrower == index)
  }
}

// A step that moves a loan along comes up more often, so that stories get as far as repayment.
const steps: List<Step> = [
  :reserve, :reserve, :cancel, :hand_over, :hand_over, :register, :register, :register, :pass,
  :pass, :pass, :reject, :original, :transfer, :discard, :hold, :lift, :lift, :wait,
]

test "the server agrees with a plain model" with scenarios {
  set_time_limit(5m)
  var rng = random.new(u64(each(1..=4)))
  play(() => {
    (keeper, members) = (stocked_library(), ["ann", "bo", "cy"].map(name => joined(name)))
    var model = Model {}
    for parent in [none, some(1), some(1), some(2)] { model.add(parent, :shelved) }

    for count in 1..=200 {
      (step, member) = (steps[rng.below(steps.size)], rng.below(3))
      fitting = model.plates.keys().filter(it => model.allows(step, member, it))
      choices = if fitting.is_empty() or rng.below(4) == 0 { model.plates.keys() } else { fitting }
      number = choices[rng.below(choices.size)]

      reply = send(keeper, members[member], step, number)
      if model.allows(step, member, number) {
        expect reply.status() == 200
        model.take_step(step, member, number)
      } else {
        expect 400 <= reply.status() < 500
      }

      if count % 70 == 0 {
        kill()
        start([])
      }

      compare(model, members)
    }

    expect model.plates.values().map(it => it.status).has(:repaid)
  })
}
