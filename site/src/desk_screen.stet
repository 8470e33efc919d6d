// The keeper's desk, with a tray for each kind of job.
import ../../src/desk { Desk }
import ../../src/people
import ./desk_loans { LoanTable }
import ./desk_rows { HoldRow, InspectionRow, PickupRow, ReportRow, ShortageRow }
import ./layout { Shell }

view DeskScreen() at "/desk" in Shell {
  live desk = await Server.desk.overview()
  live people = await Server.people.list()

  <title>"Keeper's desk"</title>
  <header>
    <h1>"Keeper's desk"</h1>
    <a class="button" href="/people">"People"</a>
  </header>
  <Figures desk={@desk}/>
  <div class="trays">
    <Tray title="Reports" count={@desk.reports.size} empty="No contamination has been reported.">
      for report in @desk.reports { <ReportRow report={report} people={@people}/> }
    </Tray>
    <Tray title="Standing holds" count={@desk.holds.size} empty="Nothing is on hold.">
      for hold in @desk.holds { <HoldRow hold={hold}/> }
    </Tray>
    <Tray title="To hand over" count={@desk.pickups.size} empty="No plates are reserved.">
      for listed in @desk.pickups {
        <PickupRow
          listed={listed}
          is_reported={@desk.reports.any(it => it.strain_id == listed.strain_id)}
          people={@people}
        />
      }
    </Tray>
    <Tray title="To inspect" count={@desk.inspections.size} empty="No daughters are waiting.">
      for inspection in @desk.inspections key inspection.plate.number {
        <InspectionRow inspection={inspection} people={@people}/>
      }
    </Tray>
    <Tray
      title="Running low"
      count={@desk.shortages.size}
      empty="Every strain has a plate to lend."
    >
      for shortage in @desk.shortages { <ShortageRow shortage={shortage} people={@people}/> }
    </Tray>
  </div>
  <section>
    <h2>"Out on loan"</h2>
    <LoanTable loans={@desk.loans} people={@people}/>
  </section>
}

view Figures(desk: Desk) {
  live overdue = desk.loans.count(listed => listed.is_overdue)

  <dl class="stats">
    <div><dt>"Clean plates"</dt><dd>"{desk.clean_count}"</dd></div>
    <div><dt>"On loan"</dt><dd>"{desk.loans.size}"</dd></div>
    <div><dt>"Overdue"</dt><dd class.danger={@overdue > 0}>"{@overdue}"</dd></div>
    <div><dt>"Plates on hold"</dt><dd>"{desk.held_count}"</dd></div>
  </dl>
}

view Tray(title: Str, count: Int, empty: Str, children: view()) {
  <section class="card tray" aria-label={title}>
    <h2>
      "{title} " if count > 0 { <span class="badge">"{count}"</span> }
    </h2>
    if count == 0 { <p class="muted">{empty}</p> } else { <ul class="list">children()</ul> }
  </section>
}
