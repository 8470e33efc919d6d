// Proves that what a member is sent doesn't depend on who has someone else's plate. Each proof
// asks, gives any such plate to any other person, and asks again. Nothing calls this code.
//
// Give each new query that a member can call a proof here. Until then, only the tests cover it. In
// a query that looks up a borrower, a `filter` that uses the State has to be in a helper that
// doesn't.
part of state

import server/backend { Now, Tx }
import ./accession { Batch }
import ./account
import ./bench
import ./catalog
import ./loans { Loan }
import ./notices
import ./register
import ./repayments
import ./waiting

// A plate, and who is to have it in the second run.
pub data Swap { number: Int, member_id: Text }

// This doesn't ask access.stet, or a mistake there would change the rule along with the code.
fn State.is_secret_from(self, user: User, swap: Swap) -> Bool {
  user.role < Role.keeper.rank()
    and swap.member_id != user.id
    and @borrowers.get(swap.number) is some(member_id)
    and member_id != user.id
}

fn State.make_swap(edit self, user: User, swap: Swap) {
  require @is_secret_from(user, swap)
  claim identical(@borrowed_by(user.id), (old self).borrowed_by(user.id))

  viewer = as_member(user)
  own_before = @numbers_borrowed_by(viewer.id)
  loans_before = @borrowed_by(viewer.id)
  @borrowers.put(swap.number, swap.member_id)
  own_after = @numbers_borrowed_by(viewer.id)

  // The prover can't see by itself that the index still gives the user the same plates.
  proof same_members_sorted(own_before, own_after, (a, b) => a < b)
  loans_after = @borrowed_by(viewer.id)
  prove identical(loans_before, loans_after)
}

// A refusal could give the secret away too.
type Outcome<T, E> = replied(T) | refused(E)

fn outcome<T, E>(call: fn() -> T fails E) -> Outcome<T, E> {
  :replied(call() catch refusal { return :refused(refusal) })
}

pub fn record_keeps_secret(
  edit db: State,
  user: User,
  swap: Swap,
  now: Now,
  number: Int,
) -> ProofOnly<Bool> fails nothing {
  claim result

  if not db.is_secret_from(user, swap) { return proof_only(true) }
  strain_id = db.plates.get(number)?.strain_id else 0
  before = outcome(() => register.record(user, db, now, number))
  obstacle = db.own_obstacle(as_member(user), strain_id, now)
  spec earlier = db
  db.make_swap(user, swap)
  obstacle_after = db.own_obstacle(as_member(user), strain_id, now)
  prove identical(obstacle, obstacle_after)
  viewer = as_member(user)
  prove every asked: Int {
    identical(db.borrower(viewer, asked), earlier.borrower(viewer, asked))
  }

  prove every plate: Plate {
    identical(db.grower(viewer, plate), earlier.grower(viewer, plate))
  }

  prove every plate: Plate {
    identical(loans.loan_of(db, viewer, plate), loans.loan_of(earlier, viewer, plate))
  }

  after = outcome(() => register.record(user, db, now, number))
  proof_only(identical(before, after))
}

// A write-off's reason could give the borrower away too. Only this query sends any stamps.
pub fn record_hides_write_off_reason(
  db: State,
  user: User,
  now: Now,
  number: Int,
) -> ProofOnly<Bool> fails nothing {
  claim result

  if user.role >= Role.keeper.rank() or db.borrowers.get(number) == user.id {
    return proof_only(true)
  }

  record = register.record(user, db, now, number) catch _ { return proof_only(true) }
  proof_only(record.stamps.all(stamp => stamp.mark is not :written_off or stamp.remark == ""))
}

pub fn register_keeps_secret(edit db: State, user: User, swap: Swap) -> ProofOnly<Bool>
    fails nothing {
  claim result

  if not db.is_secret_from(user, swap) { return proof_only(true) }
  before = outcome(() => register.list(user, db))
  db.make_swap(user, swap)
  after = outcome(() => register.list(user, db))
  proof_only(identical(before, after))
}

pub fn catalog_keeps_secret(edit db: State, user: User, swap: Swap) -> ProofOnly<Bool>
    fails nothing {
  claim result

  if not db.is_secret_from(user, swap) { return proof_only(true) }
  before = outcome(() => catalog.list(user, db))
  db.make_swap(user, swap)
  after = outcome(() => catalog.list(user, db))
  proof_only(identical(before, after))
}

pub fn strain_keeps_secret(
  edit db: State,
  user: User,
  swap: Swap,
  now: Now,
  id: Int,
) -> ProofOnly<Bool> fails nothing {
  claim result

  if not db.is_secret_from(user, swap) { return proof_only(true) }
  before = outcome(() => catalog.strain(user, db, now, id))
  obstacle = db.own_obstacle(as_member(user), id, now)
  db.make_swap(user, swap)
  obstacle_after = db.own_obstacle(as_member(user), id, now)
  prove identical(obstacle, obstacle_after)
  after = outcome(() => catalog.strain(user, db, now, id))
  proof_only(identical(before, after))
}

pub fn bench_keeps_secret(edit db: State, user: User, swap: Swap, now: Now) -> ProofOnly<Bool>
    fails nothing {
  claim result

  if not db.is_secret_from(user, swap) { return proof_only(true) }
  before = outcome(() => bench.mine(user, db, now))
  viewer = as_member(user)
  mine = db.own_loans(viewer)
  spec earlier = db
  listed = outcome(() => bench.list_loans(db, viewer, mine, now))
  db.make_swap(user, swap)
  mine_after = db.own_loans(viewer)
  prove identical(mine, mine_after)
  prove every number: Int {
    identical(db.borrower(viewer, number), earlier.borrower(viewer, number))
  }

  prove every plate: Plate {
    identical(loans.loan_of(db, viewer, plate), loans.loan_of(earlier, viewer, plate))
  }

  listed_after = outcome(() => bench.list_loans(db, viewer, mine, now))
  prove identical(listed, listed_after)
  after = outcome(() => bench.mine(user, db, now))
  proof_only(identical(before, after))
}

pub fn notices_keep_secret(edit db: State, user: User, swap: Swap) -> ProofOnly<Bool>
    fails nothing {
  claim result

  if not db.is_secret_from(user, swap) { return proof_only(true) }
  before = outcome(() => notices.mine(user, db))
  db.make_swap(user, swap)
  after = outcome(() => notices.mine(user, db))
  proof_only(identical(before, after))
}

pub fn header_keeps_secret(edit db: State, user: User, swap: Swap) -> ProofOnly<Bool>
    fails nothing {
  claim result

  if not db.is_secret_from(user, swap) { return proof_only(true) }
  before = outcome(() => account.me(user, db))
  db.make_swap(user, swap)
  after = outcome(() => account.me(user, db))
  proof_only(identical(before, after))
}

// These compare whether a mutation is refused, and how. What it goes on to save is only tested.

pub fn canceling_keeps_secret(
  edit db: State,
  edit tx: Tx,
  user: User,
  swap: Swap,
  seen: calls.Seen<Loan>,
) -> ProofOnly<Bool> fails nothing {
  claim result

  if tx.user_id != user.id or not db.is_secret_from(user, swap) { return proof_only(true) }
  var first_db = copy db, first_tx = copy tx

  // allow(lost-edit): only the outcome is compared
  before = outcome(() => loans.cancel(user, edit first_db, edit first_tx, seen))
  db.make_swap(user, swap)
  after = outcome(() => loans.cancel(user, edit db, edit tx, seen))
  proof_only(identical(before, after))
}

pub fn reserving_keeps_secret(
  edit db: State,
  edit tx: Tx,
  user: User,
  swap: Swap,
  number: Int,
) -> ProofOnly<Bool> fails nothing {
  claim result

  if tx.user_id != user.id or not db.is_secret_from(user, swap) { return proof_only(true) }
  var first_db = copy db, first_tx = copy tx

  // allow(lost-edit): only the outcome is compared
  before = outcome(() => loans.reserve(user, edit first_db, edit first_tx, number))
  db.make_swap(user, swap)
  after = outcome(() => loans.reserve(user, edit db, edit tx, number))
  proof_only(identical(before, after))
}

pub fn waiting_keeps_secret(
  edit db: State,
  edit tx: Tx,
  user: User,
  swap: Swap,
  strain_id: Int,
) -> ProofOnly<Bool> fails nothing {
  claim result

  if tx.user_id != user.id or not db.is_secret_from(user, swap) { return proof_only(true) }
  var first_db = copy db, first_tx = copy tx

  // allow(lost-edit): only the outcome is compared
  before = outcome(() => waiting.join(user, edit first_db, edit first_tx, strain_id))
  db.make_swap(user, swap)
  after = outcome(() => waiting.join(user, edit db, edit tx, strain_id))
  proof_only(identical(before, after))
}

pub fn registering_keeps_secret(
  edit db: State,
  edit tx: Tx,
  user: User,
  swap: Swap,
  number: Int,
  batch: Batch,
) -> ProofOnly<Bool> fails nothing {
  claim result

  if tx.user_id != user.id or not db.is_secret_from(user, swap) { return proof_only(true) }
  var first_db = copy db, first_tx = copy tx

  // allow(lost-edit): only the outcome is compared
  before = outcome(() => repayments.register(user, edit first_db, edit first_tx, number, batch))
  db.make_swap(user, swap)
  after = outcome(() => repayments.register(user, edit db, edit tx, number, batch))
  proof_only(identical(before, after))
}
