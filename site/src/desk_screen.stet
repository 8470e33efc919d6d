// The keeper's desk.
import locale
import ../../src/desk { StandingHold }
import ../../src/holds
import ./layout { Shell }
import ./parts { FormButton, PlateLink, PublicRemark }

view DeskScreen() at "/desk" in Shell {
  live desk = await Server.desk.overview()

  <title>"Keeper's desk"</title>
  <header>
    <h1>"Keeper's desk"</h1>
    <a class="button" href="/people">"People"</a>
  </header>
  <Tray title="Standing holds" count={@desk.holds.size} empty="Nothing is on hold.">
    for hold in @desk.holds { <HoldRow hold={hold}/> }
  </Tray>
}

view Tray(title: Str, count: Int, empty: Str, children: view()) {
  <section aria-label={title}>
    <h2>
      "{title} " if count > 0 { <span class="badge">"{count}"</span> }
    </h2>
    if count == 0 { <p class="muted">{empty}</p> } else { <ul class="list">children()</ul> }
  </section>
}

view HoldRow(hold: StandingHold) {
  <li>
    <div>
      <p>"Hold {hold.id} from " <PlateLink number={hold.suspect}/> " {hold.strain}"</p>
      <p class="prose">{hold.reason}</p>
      <small>
        "{hold.plate_count.with_noun("plate", "plates")} · since {locale.moment_date(hold.placed_at)}"
      </small>
    </div>
    <LiftButton id={hold.id}/>
  </li>
}

view LiftButton(id: Int) {
  var is_open = false

  // allow(unchecked-edit): the field starts empty, and a hold that has been lifted is refused
  <FormButton
    label="Lift"
    title="Lift hold {id}"
    accept="Lift the hold"
    is_open={edit @is_open}
    on.submit={await Server.holds.lift(id, form)}
  >
    <p class="muted">"A plate that's under another hold as well stays on hold."</p>
    <PublicRemark label="What you found" name="remark"/>
  </FormButton>
}
