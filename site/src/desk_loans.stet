// The keeper's table of plates that are out on loan.
import calls
import fields
import extra/data_table { DataTable }
import widgets/toasts
import ../../share/plate { code }
import ../../share/terms
import ../../src/bench { ListedLoan }
import ../../src/loans { Loan }
import ../../src/people { Person }
import ./loan_parts { Deadline }
import ./parts { FormButton, PlateLink }
import ./repayment { Credits }
import ./roster

data Row { number: Int, code: Text, strain: Text, borrower: Text, due: Moment?, credits: Int }

Row is fields.Fields

pub view LoanTable(loans: [ListedLoan], people: [Person]) {
  live rows = loans.map(listed => Row {
    number: listed.number,
    code: code(listed.number),
    strain: listed.strain.name,
    borrower: roster.label(people, listed.loan.borrower_id),
    due: listed.loan.deadline,
    credits: listed.credits,
  })

  live columns = [
    data_table.column("code", "Plate"),
    data_table.column("strain", "Strain"),
    data_table.column("borrower", "Borrower"),
    data_table.column("due", "Due", searchable: false),
    data_table.column("credits", "Repaid", searchable: false),
    data_table.actions_column("Extend or write off", width: 180),
  ]
  live table = data_table.table(@rows, row => row.code, @columns)

  <DataTable table={@table} label="Loans" empty="No plates are out on loan.">
    view cell(row, field) {
      listed = loans.first_where(it => it.number == row.number) else return
      match field {
        "code" => {
          <PlateLink number={row.number}/>
          if listed.plate.reads_on_hold { " " <span class="badge danger">"On hold"</span> }
        }
        "due" => <Deadline listed={listed}/>
        "credits" => <Credits count={row.credits}/>
        "actions" => <LoanButtons loan={listed.loan}/>
        else => "{@table.cell_text(row, field)}"
      }
    }
  </DataTable>
}

view LoanButtons(loan: Loan) {
  live decision = calls.deciding_on(loan)
  var is_writing_off = false

  <div class="row table-buttons">
    <button
      aria-label="Extend {code(loan.number)}"
      on.click={
        await Server.loans.extend(@decision.seen)
        toasts.show("{code(loan.number)} has {terms.days_per_extension} more days.", kind: :success)
      }
    >
      "Extend"
    </button>
    <FormButton
      label="Write off"
      title="Write off {code(loan.number)}"
      accept="Forgive the debt"
      is_open={edit @is_writing_off}
      on.submit={await Server.loans.write_off(@decision.seen, form)}
    >
      <p class="muted">
        "The borrower will owe nothing more for this plate. This can't be undone."
      </p>
      <div>
        <label>
          "Reason"
          <textarea aria-label="Reason" name="reason" required></textarea>
          <small>"Only the borrower and the keeper can read this, and it's never printed."</small>
        </label>
      </div>
    </FormButton>
  </div>
}
