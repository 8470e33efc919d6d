// Every helper that more than one file of scenes uses is here, apart from `play` in main.tests and
// the larger family in moldy_line.tests. No file that has tests of its own shares a helper.
//
// `Server.FILE.NAME(…)` makes the call that the page would. A client's `send` sends it and returns
// the result, or fails as it would on the page. `post_call` returns the whole reply.
import calls { Edit, Seen }
import test_tabs { BrowserTab, css }
import time
import server/scenarios {
  anonymous, as_user, becomes_true, Checkpoint, checkpoint, last_as_reply, TestClient, wait,
}
import ../share/plate { Status }
import ../share/strain { Strain }
import ./accession { Batch, Specimen }
import ./account
import ./bench
import ./catalog
import ./confirmation
import ./holds
import ./loans { Loan }
import ./notices
import ./people
import ./register
import ./repayments
import ./reports
import ./reset
import ./roles { Role }
import ./samples
import ./strains
import ./waiting

// ## People

// The settings in `play` add a keeper, who is `signed_in("admin")`.
pub fn signed_in(name: Str) -> TestClient {
  signing_in = Server.account.sign_in("{name}@example.com", "a-password")
  as_user(name).with_login(anonymous().post_call(signing_in))
}

// A new member, who has accepted an invitation and signed in.
pub fn joined(name: Str) -> TestClient { joined_as(name, name) }

// `name` makes their address, and `shown` is what they call themselves.
pub fn joined_as(name: Str, shown: Str) -> TestClient { invited(name, shown: shown).0 }

// Returns someone whom the keeper has invited, and their account's id.
pub fn invited(name: Str, role: Role = :member, shown: Str? = none) -> (TestClient, Text) {
  (admin, since) = (signed_in("admin"), checkpoint())
  admin.send(Server.people.invite(shown else name, "{name}@example.com", role))
  anonymous().send(Server.reset.set_password(mailed_code(name, since), "a-password"))
  (signed_in(name), id_of(admin, name))
}

// Returns the code in their link.
pub fn invite(keeper: TestClient, name: Str, role: Role = :member) -> Text {
  since = checkpoint()
  keeper.send(Server.people.invite(name, "{name}@example.com", role))
  mailed_code(name, since)
}

// Returns whether the link worked.
pub fn accept(code: Str) -> Bool {
  anonymous().send(Server.reset.set_password(code, "a-password")) catch e {
    expect e.code == "bad-link"
    return false
  }

  true
}

// Returns the code at the end of the link that starts the newest mail to them.
pub fn mailed_code(name: Str, since: Checkpoint) -> Text {
  to_them: Text = "MAIL {name.lower_ascii()}@example.com"
  expect becomes_true(20s, () => not since.outgoing_calls(to_them).is_empty())
  line = copy last_as_reply(since.outgoing_calls(to_them)).body.lines()[0]
  Text(line.cut('#').1 else panic("that isn't a link"))
}

pub fn sign_in_by_form(tab: BrowserTab, name: Str, password: Str) {
  tab.type("Email", "{name}@example.com")
  tab.type("Password", password)
  tab.click("Sign in")
}

// Lets that time pass, and signs the keeper and Ann in again, since a session lasts only 30 days.
pub fn signed_in_after(time: Duration) -> (TestClient, TestClient) {
  wait(time)
  (signed_in("admin"), signed_in("ann"))
}

pub fn id_of(keeper: TestClient, name: Str) -> Text {
  everyone = keeper.send(Server.people.list())
  copy (everyone.first_where(it => it.email == "{name}@example.com") else panic("not listed")).id
}

pub fn set_disabled(keeper: TestClient, name: Str, is_disabled: Bool) {
  keeper.send(Server.people.set_disabled(id_of(keeper, name), is_disabled))
}

pub type Removal = disabled | demoted

pub fn remove(keeper: TestClient, name: Str, removal: Removal) {
  match removal {
    :disabled => set_disabled(keeper, name, true)
    :demoted => keeper.send(Server.people.set_role(id_of(keeper, name), :member))
  }
}

// ## Libraries to start from

pub const oyster = Strain { name: "Harbor Blue", species: "Oyster", fruits_from: 10, fruits_to: 18 }

// A scene starts on March 1, 2027.
pub fn day(text: Str) -> time.Date { time.Date.parse(text) else panic("not a date") }

pub fn batch(count: Int) -> Batch { Batch { count, medium: :malt, plated_on: day("2027-03-01") } }

// Adds a strain with an original and its daughters, and returns the strain's id.
pub fn add_strain(keeper: TestClient, name: Str, daughters: Int = 2) -> Int {
  id = keeper.send(Server.strains.add(Strain { ..oyster, name }))
  original = keeper.send(Server.accession.add_original(id, :malt, day("2027-01-01"), ""))
  if daughters > 0 {
    _ = keeper.send(Server.accession.transfer(original, batch(daughters)))
  }

  id
}

// Returns the keeper of a library whose strain 1 has this family, all on the shelf:
//
//     1 ─┬─ 2 ─── 4
//        └─ 3
pub fn stocked_library() -> TestClient {
  keeper = signed_in("admin")
  id = keeper.send(Server.strains.add(oyster))
  _ = keeper.send(Server.accession.add_original(id, :potato, day("2027-01-10"), "Wild, on alder"))
  _ = keeper.send(Server.accession.transfer(1, batch(2)))
  _ = keeper.send(Server.accession.transfer(2, batch(1)))
  keeper
}

// Returns the keeper, Ann and Bo. Strain 1 has only its original, 1, and a transfer, 2. Ann has
// just reserved 2, and Bo is on the waiting list.
pub fn one_spare_plate() -> (TestClient, TestClient, TestClient) {
  (keeper, ann, bo) = (signed_in("admin"), joined("ann"), joined("bo"))
  id = add_strain(keeper, "Scarce", daughters: 1)
  ann.send(Server.loans.reserve(2))
  bo.send(Server.waiting.join(id))
  (keeper, ann, bo)
}

// Returns the keeper and Ann, who has just borrowed 2. Its daughters await inspection, and a
// second strain has plates to lend.
//
//     1 ─┬─ 2 ─── 4, 5        6 ─┬─ 7
//        └─ 3                    └─ 8
pub fn loan_with_daughters() -> (TestClient, TestClient) {
  (keeper, ann) = (signed_in("admin"), joined("ann"))
  _ = add_strain(keeper, "Harbor Blue")
  lend(keeper, ann, 2)
  expect ann.send(Server.repayments.register(2, batch(2))) == [4, 5]
  _ = add_strain(keeper, "Other")
  (keeper, ann)
}

// ## What people do

pub fn lend(keeper: TestClient, member: TestClient, number: Int) {
  member.send(Server.loans.reserve(number))
  keeper.send(Server.loans.hand_over(loan(keeper, number)))
}

pub fn discard(keeper: TestClient, number: Int) {
  seen = Seen.of(Specimen { number, status: status_of(keeper, number) })
  keeper.send(Server.accession.discard(seen, "Dry"))
}

pub fn confirm(keeper: TestClient, id: Int) {
  seen = Seen.of(keeper.send(Server.holds.review(id)).forecast)
  keeper.send(Server.confirmation.confirm(seen, "Trichoderma"))
}

// These are the calls that `two_worlds` can't make up arguments for.
pub fn try_keepers_calls(outsider: TestClient) {
  for reply in [
    outsider.post_call(Server.strains.add(oyster)),
    outsider.post_call(Server.strains.update(1, Edit.of(oyster, oyster))),
    outsider.post_call(Server.samples.load()),
    outsider.post_call(
      Server.accession.discard(Seen.of(Specimen { number: 4, status: :reserved }), "Dry")
    ),
    outsider.post_call(Server.repayments.reject(6, "Wet")),
    outsider.post_call(Server.holds.clear(1, 4, "Clean")),
    outsider.post_call(Server.reports.close("1", "No")),
    outsider.post_call(Server.reset.set_password("a-guess", "a-password")),
  ] {
    expect 400 <= reply.status() < 500
  }
}

// ## What the server sends them

// What they've been told, oldest first.
pub fn told(member: TestClient) -> List<Text> {
  member.send(Server.notices.mine()).reversed().map(notice => notice.text)
}

pub fn status_of(viewer: TestClient, number: Int) -> Status {
  viewer.send(Server.register.record(number)).plate.status
}

// The plate's loan, as this person's screen would show it now.
pub fn loan(viewer: TestClient, number: Int) -> Seen<Loan> {
  Seen.of(viewer.send(Server.register.record(number)).loan else panic("they can't see a loan"))
}

// Each plate that they've reserved, and how long they have to collect it, to the nearest hour.
pub fn reservations(member: TestClient) -> List<(Int, Duration)> {
  now = Moment.from_ms(checkpoint().at)
  member.send(Server.bench.mine()).loans.filter(it => it.loan.status is :reserved).map(listed => {
    left = (listed.loan.deadline else panic("a reservation has a deadline")) - now
    (listed.number, 1h * ((left + 30m).ms() / 1h.ms()))
  })
}

// Their place on strain 1's waiting list.
pub fn place_of(member: TestClient) -> Int? { member.send(Server.catalog.strain(1)).place_in_queue }

// Whether the first loan on their bench is.
pub fn is_overdue(member: TestClient) -> Bool {
  member.send(Server.bench.mine()).loans[0].is_overdue
}

// Strain 1's plates that read “On hold”.
pub fn held(member: TestClient) -> List<Int> {
  member.send(Server.catalog.strain(1)).plates.filter(it => it.reads_on_hold).map(it => it.number)
}

pub fn condemned(viewer: TestClient) -> List<Int> {
  viewer.send(Server.register.list()).filter(it => it.plate.is_condemned).map(it => it.plate.number)
}

pub fn stamped_cleared(viewer: TestClient) -> List<Int> {
  viewer.send(Server.catalog.strain(1)).plates.map(it => it.number).filter(number => {
    viewer.send(Server.register.record(number)).stamps.any(it => it.mark is :cleared)
  })
}

// The masters of all the strains.
pub fn masters_shown(viewer: TestClient) -> List<Int> {
  viewer.send(Server.register.list()).filter(it => it.plate.is_master).map(it => it.plate.number)
}

// How many plates would be discarded and rejected, loans written off, members told and plates left.
pub fn forecast_counts(keeper: TestClient, id: Int) -> List<Int> {
  it = keeper.send(Server.holds.review(id)).forecast
  [it.discard_count, it.reject_count, it.write_off_count, it.told_count, it.clean_left]
}

pub fn saved_strain(keeper: TestClient, id: Int) -> Strain {
  keeper.send(Server.catalog.strain(id)).strain
}

// The names under People.
pub fn people_listed(keeper: TestClient) -> List<Text> {
  keeper.send(Server.people.list()).map(it => it.name)
}

// ## What the page shows them

// The alerts on their bench.
pub fn advice(member: TestClient) -> List<Text> {
  tab = member.open_tab("/bench")
  alerts = tab.texts(css(".loan-card .alert"))
  tab.close()
  alerts
}

pub fn replace_her(more: Str) -> Text {
  "A daughter is on hold, and needs a replacement. Keep it sealed and apart, and register {more}."
}

// Returns what's typed in one box of the accession form.
pub fn box(tab: BrowserTab, label: Str) -> Text {
  tab.texts(css(".box[aria-label=\"{label}\"] dd")).join("")
}

pub fn printed(viewer: TestClient, number: Int) -> Text {
  tab = viewer.open_tab("/plates/{number}")
  tab.set_printing(true)
  paper = tab.screen()
  tab.close()
  paper
}

// The plates whose records have these words, which are the same on the screen and in print.
pub fn records_with(viewer: TestClient, words: Str) -> List<Int> {
  viewer.send(Server.catalog.strain(1)).plates.map(it => it.number).filter(number => {
    tab = viewer.open_tab("/plates/{number}")
    is_shown = tab.screen().contains(words)
    tab.close()
    expect printed(viewer, number).contains(words) == is_shown
    is_shown
  })
}

// Each of the catalog's buttons for a species with "mane" in it, and the strains that it shows.
pub fn manes(viewer: TestClient) -> List<Text> {
  tab = viewer.open_tab("/")
  var found = List<Text>()
  for index, label in tab.texts(css(".species button")) {
    if not label.contains("mane") { continue }
    tab.click(css(".species button:nth-of-type({index + 1})"))
    found.push("{label}: {tab.texts(css(".strain-card h2")).join(", ")}")
  }

  tab.close()
  found
}
