// These tests break each rule on purpose. The mutations never do, so nothing else would notice if
// a rule were weakened or removed.

const oyster = Strain { name: "Harbor Blue", species: "Oyster", fruits_from: 10, fruits_to: 18 }

fn sample_state() -> State {
  var sample = State {}
  sample.strains.insert(1, oyster)
  sample
}

// Returns the name of a rule that this edit of the sample breaks, or "" if it's allowed.
fn broken_by(user_id: Str, make_edit: fn(edit State)) -> Text {
  before = sample_state()
  role = if user_id == "keeper" { Role.keeper } else { Role.member }
  var after = copy before, tx = saved_state.fake_tx(user_id, Moment.epoch(), role.rank())
  make_edit(edit after)
  saved_state.run_rules(before, after, edit tx)
  if tx.broken_rule is some(broken) { "{broken.text()}" } else { "" }
}

test "only the keeper can set someone else's name" {
  expect broken_by(each("ann", "keeper"), db => db.names.put("ann", "Ann")) == ""
  expect broken_by("bo", db => db.names.put("ann", "Ann")).contains("someone else's name")
}

test "only the keeper edits strains, and none is deleted" {
  expect broken_by("keeper", db => db.strains.put(2, oyster)) == ""
  expect broken_by("ann", db => db.strains.put(2, oyster)).contains("edits strains")
  expect broken_by("keeper", db => db.strains.remove(1)).contains("none is deleted")
}
