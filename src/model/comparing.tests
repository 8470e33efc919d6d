// Compares what the real server sends people with what the model says.
import server/scenarios { TestClient }
import ../../share/next_step { NextStep }
import ../bench
import ../catalog
import ../club { told }
import ../register
import ./library { Model }
import ./step { the_keeper }

// Compares what each member is shown of their own affairs, and of this plate and its strain.
pub fn compare(model: Model, members: [TestClient], began: Moment, number: Int) {
  listed = members[0].send(Server.register.list()).map(line => line.plate)
  expect listed.map(plate => (plate.parent, plate.status, plate.reads_on_hold))
    == model.plates.map((each, plate) => (plate.parent, plate.status, model.is_held(each)))
  expect listed.map(plate => plate.is_condemned)
    == model.plates.map((_, plate) => plate.is_condemned)
  expect listed.map(plate => plate.is_master) == model.plates.map((_, plate) => plate.is_master)

  for index, member in members {
    compare_strain(model, member, index, model.at(number).strain)
    compare_bench(model, member, index, began)

    borrower = model.at(number).borrower
    may_know = borrower is not none and (borrower == index or index == the_keeper)
    expect (member.send(Server.register.record(number)).loan is not none) == may_know
  }
}

fn compare_strain(model: Model, member: TestClient, index: Int, strain: Int) {
  page = member.send(Server.catalog.strain(strain))
  expect page.plates.map(plate => (plate.parent, plate.status, plate.reads_on_hold))
    == model.plates.keys()
      .filter(it => model.at(it).strain == strain)
      .map(it => (model.at(it).parent, model.at(it).status, model.is_held(it)))
  expect page.reservable == if model.may_borrow(index, strain) { model.free(strain) } else { [] }
  expect page.to_lend == model.to_lend(strain)
  if not model.has_strain(index, strain) and model.refusal(index) is some(advice) {
    expect page.obstacle?.message.contains(advice.words) == true
  }

  queue = model.queue.filter(place => place.strain == strain).map(place => place.member)
  expect page.place_in_queue == queue.find(index).map(place => place + 1)
  expect page.queue_length == queue.size
}

fn compare_bench(model: Model, member: TestClient, index: Int, began: Moment) {
  bench = member.send(Server.bench.mine())
  shown = bench.loans.sorted_by(it => it.number).map(it => {
    (it.number, it.loan.deadline.map(deadline => (deadline - began).ms() / 24h.ms()), it.is_overdue)
  })

  borrowed = model.plates.keys().filter(it => model.at(it).borrower == index)
  expect shown == borrowed.map(it => (it, model.at(it).last_day, model.is_overdue(it)))
  for listed in bench.loans {
    missing = model.missing(listed.number)
    expect listed.next_step == model.advice(listed.number).map(advice => match advice {
      :replace => NextStep.replace(missing)
      :register => :register(missing)
      :bring_unheld => :bring_unheld
      :bring => :bring_all
    })

    held_at_home = listed.daughters.count(it => it.status is :awaiting and it.reads_on_hold)
    expect held_at_home == model.at_home(listed.number, is_held: true)
  }

  expect bench.waits.map(it => it.strain_id)
    == model.queue.filter(it => it.member == index).map(it => it.strain).sorted()
}

pub fn compare_warnings(model: Model, members: [TestClient]) {
  for index, member in members {
    beginnings = told(member).map(text => Text(text.cut('.').0))
    expect beginnings.filter(it => it.starts_with("Hold") or it.contains("out of hold"))
      == model.warnings.filter(it => it.0 == index).map(it => it.1)
  }
}

// Compares the holds that each record says it was found clean in. Each clearing leaves one stamp.
pub fn compare_findings(model: Model, member: TestClient) {
  for number, plate in model.plates {
    record = member.send(Server.register.record(number))
    stamped = record.stamps.filter(it => it.mark is :cleared).filter_map(it => it.hold)
    remarked = record.holds.filter(it => it.ending?.finding == "Clean")
    expect remarked.map(it => it.id) == plate.clean_in.sorted()
    expect stamped.sorted() == remarked.filter(it => it.ending?.way == :cleared).map(it => it.id)
  }
}
