// The rows in the trays on the keeper's desk.
import calls
import locale
import widgets/dialog
import widgets/toasts
import ../../share/plate { code }
import ../../src/bench { ListedLoan }
import ../../src/desk { Inspection, Shortage, StandingHold }
import ../../src/holds
import ../../src/loans
import ../../src/people { Person }
import ../../src/repayments
import ../../src/reports { OpenReport }
import ./loan_parts { CancelButton, Deadline }
import ./parts { FormButton, PlateLink, PublicRemark, TroubleBadge }
import ./roster

pub view ReportRow(report: OpenReport, people: [Person]) {
  live number = report.plate.number
  live reporter = roster.label(people, report.reporter_id)
  var is_closing = false

  <li>
    <div>
      <p>
        <PlateLink number={@number}/>
        " {report.strain} "
        <TroubleBadge plate={report.plate}/>
      </p>
      <p class="prose">"“{report.observation}”"</p>
      <small>"From {@reporter} · {locale.moment_date(report.at)}"</small>
    </div>
    // allow(unchecked-edit): the field starts empty, and a report that has been answered is refused
    <FormButton
      label="Close"
      title="Close the report on {code(@number)}"
      accept="Send the reply"
      is_open={edit @is_closing}
      on.submit={await Server.reports.close(report.id, form)}
    >
      <p class="muted">"This places no hold. Only {@reporter} sees your reply."</p>
      <div><label>"Your reply" <textarea name="reply" required></textarea></label></div>
    </FormButton>
    <a
      class="button primary"
      aria-label="Trace {code(@number)}"
      href="/plates/{@number}/hold?report={report.id}"
    >
      "Trace"
    </a>
  </li>
}

pub view PickupRow(listed: ListedLoan, is_reported: Bool, people: [Person]) {
  live borrower = roster.label(people, listed.loan.borrower_id)
  live decision = calls.deciding_on(listed.loan)

  <li>
    <div>
      <p><PlateLink number={listed.number}/> " {listed.strain.name}"</p>
      <small>"For {@borrower} · " <Deadline listed={listed}/></small>
      if listed.obstacle is some(obstacle) { <p class="danger">{obstacle.message}</p> }
      if is_reported {
        <p class="warning">"This strain has an open report. Look at that first."</p>
      }
    </div>
    <CancelButton loan={listed.loan}/>
    if listed.obstacle is none {
      <button
        aria-label="Hand over {code(listed.number)}"
        on.click={
          question = "Hand {code(listed.number)} to {@borrower}?"
          if await dialog.confirm(
            question,
            detail: "A plate that goes out never comes back.",
            accept: "Lend it",
          ) {
            await Server.loans.hand_over(@decision.seen)
          }
        }
      >
        "Hand over"
      </button>
    }
  </li>
}

pub view InspectionRow(inspection: Inspection, people: [Person]) {
  live plate = inspection.plate
  live grower = roster.label(people, inspection.grower_id)
  var is_rejecting = false

  <li>
    <div>
      <p><PlateLink number={@plate.number}/> " {inspection.strain}"</p>
      <small>"Grown by {@grower} · {@plate.medium.label} · {locale.date(@plate.plated_on)}"</small>
      if @plate.reads_on_hold {
        <p class="danger">"This plate is on hold, so it can't pass."</p>
      }
    </div>
    // allow(unchecked-edit): the field starts empty, and a plate that has been inspected is refused
    <FormButton
      label="Reject"
      title="Reject {code(@plate.number)}"
      accept="Reject it"
      is_open={edit @is_rejecting}
      on.submit={await Server.repayments.reject(@plate.number, form)}
    >
      <p class="muted">"It won't be shelved, and won't count towards the loan."</p>
      <PublicRemark label="Reason" name="reason" required/>
    </FormButton>
    if not @plate.reads_on_hold {
      <button
        aria-label="Pass {code(@plate.number)}"
        on.click={
          await Server.repayments.pass(@plate.number)
          toasts.show("{code(@plate.number)} has passed.", kind: :success)
        }
      >
        "Pass"
      </button>
    }
  </li>
}

pub view ShortageRow(shortage: Shortage, people: [Person]) {
  live waiting = shortage.waiting_ids.map(id => roster.label(people, id))

  <li>
    <div>
      <p><a href="/strains/{shortage.strain_id}">{shortage.strain}</a></p>
      if not @waiting.is_empty() { <small>"Waiting: {@waiting.join(", ")}"</small> }
    </div>
    <span class="badge" class.danger={shortage.clean_count == 0}>
      {shortage.clean_count.with_noun("clean plate", "clean plates")}
    </span>
  </li>
}

pub view HoldRow(hold: StandingHold) {
  <li>
    <div>
      <p>"Hold {hold.id} from " <PlateLink number={hold.suspect}/> " {hold.strain}"</p>
      <p class="prose">{hold.reason}</p>
      <small>
        "{hold.plate_count.with_noun("plate", "plates")} · since {locale.moment_date(hold.placed_at)}"
      </small>
    </div>
    <LiftButton id={hold.id}/>
    <a class="button primary" aria-label="Review hold {hold.id}" href="/holds/{hold.id}">
      "Review"
    </a>
  </li>
}

view LiftButton(id: Int) {
  var is_open = false

  // allow(unchecked-edit): the field starts empty, and a hold that has been lifted is refused
  <FormButton
    label="Lift"
    title="Lift hold {id}"
    accept="Lift the hold"
    is_open={edit @is_open}
    on.submit={await Server.holds.lift(id, form)}
  >
    <p class="muted">
      "This tells the growers that their plates are clear, so if the contamination is real, review the hold and confirm it instead. A plate that's under another hold as well stays on hold."
    </p>
    <PublicRemark label="What you found" name="remark"/>
  </FormButton>
}
