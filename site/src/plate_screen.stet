// One plate's record, and what this person can do with the plate.
import calls
import icons { Icon }
import widgets/toasts
import ../../share/plate { code, codes }
import ../../src/accession { Specimen }
import ../../src/account
import ../../src/entries { Entry }
import ../../src/masters
import ../../src/register
import ./accession_form { AccessionForm }
import ./layout { Shell }
import ./loan_parts { ReserveButton }
import ./parts { BatchFields, FormButton, PublicRemark }
import ./report_button { ReportButton }

view PlateScreen(number: Int) at "/plates/{number}" in Shell {
  live me = await Server.account.me()
  live record = await Server.register.record(number)

  <title>"{code(number)}, {@record.strain.name}"</title>
  <div class="record-screen">
    <div class="row toolbar">
      <a href="/strains/{@record.strain_id}">"← {@record.strain.name}"</a>
      <button class="ghost end" on.click={Window.print()}>
        <Icon name={icons.printer}/>"Print"
      </button>
      if @me.is_keeper and @record.plate.status.is_in_library() {
        <TransferButton number={number}/>
        <MasterButton plate={@record.plate}/>
        <DiscardButton plate={@record.plate}/>
      }
      if @me.is_keeper {
        <a class="button" href="/plates/{number}/hold">"Place a hold"</a>
      } else {
        <ReportButton number={number} has_reported={@record.has_reported}/>
      }
      if @record.obstacle is none { <ReserveButton number={number} class="primary"/> }
    </div>
    if @record.plate.status is :shelved and @record.obstacle is some(obstacle) {
      <p class="alert toolbar">{obstacle.message}</p>
    }
    <AccessionForm record={@record}/>
  </div>
}

view TransferButton(number: Int) {
  var is_open = false

  // allow(unchecked-edit): this only adds plates, and its fields start from suggestions
  <FormButton
    label="Make transfers"
    title="Make transfers from {code(number)}"
    accept="Shelve them"
    is_open={edit @is_open}
    on.submit={
      numbers = await Server.accession.transfer(number, form)
      toasts.show("Shelved {codes(numbers)}.", kind: :success)
      @is_open = false
    }
  >
    <p class="muted">"The daughters go straight to the shelf, and this plate stays there."</p>
    <BatchFields count={2}/>
  </FormButton>
}

view MasterButton(plate: Entry) {
  if plate.is_master {
    <button on.click={await Server.masters.make_ordinary(plate.number)}>"Make ordinary"</button>
  } else {
    <button on.click={await Server.masters.choose(plate.number)}>"Make master"</button>
  }
}

view DiscardButton(plate: Entry) {
  live decision = calls.deciding_on(Specimen { number: plate.number, status: plate.status })
  var is_open = false

  <FormButton
    label="Discard"
    title="Discard {code(plate.number)}"
    accept="Discard it"
    is_open={edit @is_open}
    on.submit={await Server.accession.discard(@decision.seen, form)}
  >
    <p class="muted">"Its record stays in the register. This can't be undone."</p>
    <PublicRemark label="Reason" name="reason" required/>
  </FormButton>
}
