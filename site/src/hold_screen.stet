// A standing hold's page, where the keeper sees it through.
import calls
import fields
import locale
import router
import extra/data_table { DataTable }
import widgets/toasts
import ../../share/plate { code, Reason }
import ../../src/confirmation { Forecast }
import ../../src/holds { CoveredPlate, Review }
import ../../src/people { Person }
import ./layout { Shell }
import ./parts { FormButton, PlateLink, PublicRemark, StatusBadge }
import ./roster

view HoldScreen(id: Int) at "/holds/{id}" in Shell {
  live review = await Server.holds.review(id)
  live people = await Server.people.list()

  <title>"Hold {id}"</title>
  <hgroup>
    <h1>"Hold {id}"</h1>
    <p>
      "From " <PlateLink number={@review.suspect}/>
      " {@review.strain} · since {locale.moment_date(@review.placed_at)}"
    </p>
  </hgroup>
  <blockquote class="prose report-quote">{@review.reason}</blockquote>
  <section>
    <h2>"It covers {@review.covered.size.with_noun("plate", "plates")}"</h2>
    <CoveredTable id={id} review={@review} people={@people}/>
  </section>
  <section>
    <h2>"Confirm the contamination"</h2>
    <ConfirmForm forecast={@review.forecast}/>
  </section>
}

view ConfirmForm(forecast: Forecast) {
  live decision = calls.deciding_on(forecast)

  action confirm(finding: Reason) {
    skip if running

    await Server.confirmation.confirm(@decision.seen, finding)
    toasts.show("Hold {forecast.hold} is confirmed.", kind: :success)
    router.push("/desk")
  }

  <p>
    "This condemns {forecast.plates.size.with_noun("plate", "plates")}, and can't be undone. Clear any healthy branch first."
  </p>
  <dl class="stats">
    <div><dt>"To discard"</dt><dd>"{forecast.discard_count}"</dd></div>
    <div><dt>"To reject"</dt><dd>"{forecast.reject_count}"</dd></div>
    <div><dt>"Loans to write off"</dt><dd>"{forecast.write_off_count}"</dd></div>
    <div><dt>"Members to tell"</dt><dd>"{forecast.told_count}"</dd></div>
    <div>
      <dt>"Clean plates left"</dt>
      <dd class.danger={forecast.clean_left == 0}>"{forecast.clean_left}"</dd>
    </div>
  </dl>
  <form class="card long-form" on.submit={confirm(form)}>
    if forecast.clean_left == 0 {
      <p class="alert warning" role="status">
        "This leaves the strain with no clean plate in the library."
      </p>
    }
    <PublicRemark label="Your finding" name="finding" required/>
    <footer><button class="danger">"Confirm and condemn"</button></footer>
  </form>
}

data Row { number: Int, code: Text, parent: Text, status: Text, holder: Text }

Row is fields.Fields

view CoveredTable(id: Int, review: Review, people: [Person]) {
  live plates = Map.of(review.covered, it => (it.plate.number, it.plate))
  live rows = review.covered.map(it => Row {
    number: it.plate.number,
    code: code(it.plate.number),
    parent: it.plate.parent.map(code) else "None",
    status: it.plate.status.label,
    holder: who_has(it, people),
  })

  live columns = [
    data_table.column("code", "Plate"),
    data_table.column("parent", "Parent"),
    data_table.column("status", "Status"),
    data_table.column("holder", "Who has it"),
    data_table.actions_column("Clear", width: 100),
  ]
  live table = data_table.table(@rows, row => row.code, @columns)

  <DataTable table={@table} label="Covered plates">
    view cell(row, field) {
      plate = @plates.get(row.number) else return
      match field {
        "code" => <PlateLink number={row.number}/>
        "status" => <StatusBadge plate={plate}/>
        "actions" => if row.number != review.suspect and not plate.is_condemned {
          <ClearButton id={id} number={row.number}/>
        }
        else => "{@table.cell_text(row, field)}"
      }
    }
  </DataTable>
}

view ClearButton(id: Int, number: Int) {
  var is_open = false

  <div class="row table-buttons">
    // allow(unchecked-edit): the field starts empty, and a plate that has left the hold is refused
    <FormButton
      label="Clear"
      title="Clear {code(number)} and its descendants"
      accept="Clear the branch"
      is_open={edit @is_open}
      on.submit={
        await Server.holds.clear(id, number, form)
        toasts.show("The branch from {code(number)} has left hold {id}.", kind: :success)
      }
    >
      <p class="muted">
        "They leave hold {id}, and so do later ones. A plate that's under another hold as well stays on hold."
      </p>
      <PublicRemark label="What you found" name="finding" required/>
    </FormButton>
  </div>
}

fn who_has(covered: CoveredPlate, people: [Person]) -> Text {
  if covered.holder_id is some(id) { return roster.label(people, id) }
  if covered.plate.status.is_in_library() { "The library" } else { "Nobody" }
}
