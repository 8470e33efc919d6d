// How far a loan has been repaid, and the form that registers daughters.
import widgets/toasts
import ../../share/plate { code, codes }
import ../../share/terms
import ../../src/bench { ListedLoan }
import ../../src/repayments
import ./parts { BatchFields, FormButton, PlateLink, StatusBadge }
import ./report_button { ReportButton }

pub view Repayment(listed: ListedLoan, has_reported: Bool) {
  <div class="row repayment">
    <Credits count={listed.credits}/>
    <div class="row end">
      <ReportButton number={listed.number} has_reported={has_reported}/>
      <RegisterButton number={listed.number}/>
    </div>
  </div>
  if not listed.daughters.is_empty() {
    <ul class="list daughters" aria-label="Daughters of {code(listed.number)}">
      for daughter in listed.daughters {
        <li><div><PlateLink number={daughter.number}/></div> <StatusBadge plate={daughter}/></li>
      }
    </ul>
  }
}

pub view Credits(count: Int) {
  <span class="credits">
    for slot in 0..terms.plates_owed { <i class.filled={slot < count}></i> }
    "{count} of {terms.plates_owed} repaid"
  </span>
}

view RegisterButton(number: Int) {
  var is_open = false

  // allow(unchecked-edit): this only adds plates, and its fields start from suggestions
  <FormButton
    label="Register daughters"
    title="Register daughters of {code(number)}"
    accept="Register them"
    is_open={edit @is_open}
    on.submit={
      numbers = await Server.repayments.register(number, form)
      toasts.show("Write {codes(numbers)} on the lids.", kind: :success, duration: 15s)
      @is_open = false
    }
  >
    <p class="muted">
      "Each gets a number for its lid. Then take them to the keeper, who inspects them."
    </p>
    <BatchFields count={terms.plates_owed}/>
  </FormButton>
}
