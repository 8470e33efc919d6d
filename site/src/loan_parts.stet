// The pieces of a loan that several screens draw.
import calls
import locale
import router
import widgets/dialog
import widgets/toasts
import ../../share/plate { code }
import ../../share/terms
import ../../src/bench { ListedLoan }
import ../../src/loans { Loan }

pub view ReserveButton(number: Int, ...button) {
  <button
    aria-label="Reserve {code(number)}"
    on.click={
      await Server.loans.reserve(number)
      toasts.show(
        "{code(number)} is yours. Collect it within {terms.days_to_collect} days.",
        kind: :success,
      )
      router.push("/bench")
    }
    ...
  >
    "Reserve"
  </button>
}

pub view CancelButton(loan: Loan) {
  live decision = calls.deciding_on(loan)

  <button
    class="ghost"
    aria-label="Cancel the reservation of {code(loan.number)}"
    on.click={
      question = "Put {code(loan.number)} back on the shelf?"
      if await dialog.confirm(question, accept: "Put it back", decline: "Keep it reserved") {
        await Server.loans.cancel(@decision.seen)
      }
    }
  >
    "Cancel"
  </button>
}

// When the plate has to be collected or repaid, or else how the loan ended.
pub view Deadline(listed: ListedLoan) {
  <span class="deadline" class.danger={listed.is_overdue}>
    if listed.loan.deadline is some(deadline) {
      day = locale.moment_date(deadline)
      if listed.loan.status is :reserved {
        "Collect by {day}"
      } else if listed.is_overdue {
        "Overdue since {day}"
      } else {
        "Due {day}"
      }
    } else {
      "{listed.loan.status.label}"
    }
  </span>
}
