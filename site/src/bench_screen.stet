// A member's bench: what they've reserved, what they owe, and what they've borrowed before.
import ../../share/next_step { NextStep }
import ../../share/terms
import ../../src/bench { ListedLoan, Wait }
import ../../src/waiting
import ./layout { Shell }
import ./loan_parts { CancelButton, Deadline }
import ./mushroom { Mushroom }
import ./parts { PlateLink, StatusBadge }
import ./repayment { Repayment }

view BenchScreen() at "/bench" in Shell {
  live bench = await Server.bench.mine()
  live open = @bench.loans.filter(listed => listed.loan.status.is_open_loan())
  live past = @bench.loans.filter(listed => not listed.loan.status.is_open_loan()).reversed()

  <title>"My bench"</title>
  <hgroup>
    <h1>"My bench"</h1>
    <p>"You have {@open.size} of {terms.most_open_loans} plates reserved or on loan."</p>
  </hgroup>
  if @open.is_empty() { <HowItWorks/> }
  for listed in @open {
    <LoanCard listed={listed} has_reported={@bench.reported.has(listed.number)}/>
  }
  if not @bench.waits.is_empty() {
    <section aria-label="Waiting lists">
      <h2>"Waiting lists"</h2>
      <ul class="list">
        for wait in @bench.waits { <WaitRow wait={wait}/> }
      </ul>
    </section>
  }
  if not @past.is_empty() {
    <section aria-label="Past loans">
      <h2>"Past loans"</h2>
      <ul class="list">
        for listed in @past {
          <li>
            <div><p><PlateLink number={listed.number}/> " {listed.strain.name}"</p></div>
            <StatusBadge plate={listed.plate}/>
          </li>
        }
      </ul>
    </section>
  }
}

view WaitRow(wait: Wait) {
  <li>
    <div>
      <p><a href="/strains/{wait.strain_id}">{wait.strain}</a></p>
      <small>"You're number {wait.place} in line."</small>
    </div>
    <button
      class="ghost"
      aria-label="Stop waiting for {wait.strain}"
      on.click={await Server.waiting.leave(wait.strain_id)}
    >
      "Stop waiting"
    </button>
  </li>
}

view HowItWorks() {
  <div class="card stack">
    <ol class="steps">
      <li>
        <h2>"Reserve a plate"</h2>
        "Collect it from the keeper within {terms.days_to_collect} days."
      </li>
      <li><h2>"Cut it up"</h2> "It's yours to grow from, and it never goes back."</li>
      <li>
        <h2>"Repay with daughters"</h2>
        "Bring the keeper {terms.plates_owed} fresh plates from it within {terms.days_on_loan} days."
      </li>
    </ol>
    <p><a class="button primary" href="/">"Browse the catalog"</a></p>
  </div>
}

view LoanCard(listed: ListedLoan, has_reported: Bool) {
  <article class="card stack loan-card">
    <header class="row">
      <Mushroom habit={listed.strain.habit} tint={listed.strain.tint}/>
      <div>
        <h2><a href="/strains/{listed.strain_id}">{listed.strain.name}</a></h2>
        <p><PlateLink number={listed.number}/> " · " <Deadline listed={listed}/></p>
      </div>
      <StatusBadge plate={listed.plate}/>
      if listed.loan.status is :reserved { <CancelButton loan={listed.loan}/> }
    </header>
    if listed.obstacle is some(obstacle) {
      <p class="alert warning">"You can't collect it just now. {obstacle.message}"</p>
    } else if listed.plate.reads_on_hold {
      <p class="alert danger">
        "This plate is on hold. Keep it and its held daughters sealed and apart. Those can't repay the loan until the keeper clears them or lifts the hold."
      </p>
    } else if listed.next_step is some(step) {
      <Advice step={step} is_overdue={listed.is_overdue}/>
    }
    if listed.loan.status is :lent { <Repayment listed={listed} has_reported={has_reported}/> }
  </article>
}

view Advice(step: NextStep, is_overdue: Bool) {
  match step {
    :replace(count) => <p class="alert warning">
      "A daughter is on hold, and needs a replacement. Keep it sealed and apart, and register {count.with_noun("more daughter", "more daughters")}."
    </p>
    :register(_) => {}  // The card's button says that already.
    :bring_unheld => <p class="alert" class.warning={is_overdue}>
      "Bring in only the daughters that aren't on hold, for the keeper to inspect. There's no need to register more."
    </p>
    :bring_all => <p class="alert" class.warning={is_overdue}>
      "Bring this plate's daughters in for the keeper to inspect. There's no need to register more."
    </p>
  }
}
