// One strain: how it grows, the plates that are in the library, and its family tree.
import ../../share/strain { Strain }
import ../../share/terms
import ../../src/accession
import ../../src/account
import ../../src/catalog { StrainPage }
import ../../src/waiting
import ./family_tree { FamilyTree }
import ./layout { Shell }
import ./mushroom { Mushroom }
import ./parts { Availability, FormButton, PlatingFields, PublicRemark }
import ./shelf { Shelf }

view StrainScreen(id: Int) at "/strains/{id}" in Shell {
  live me = await Server.account.me()
  live page = await Server.catalog.strain(id)

  <title>{@page.strain.name}</title>
  <header class="strain-heading">
    <Mushroom habit={@page.strain.habit} tint={@page.strain.tint}/>
    <hgroup>
      <h1>{@page.strain.name}</h1>
      <p>"{@page.strain.species} " <i>{@page.strain.latin_name}</i></p>
    </hgroup>
    if @me.is_keeper {
      <div class="row">
        <a class="button" href="/strains/{id}/edit">"Edit"</a>
        <OriginalButton strain_id={id}/>
      </div>
    }
  </header>
  <div class="columns">
    <GrowingNotes strain={@page.strain}/>
    <Lending id={id} page={@page}/>
  </div>
  <section>
    <h2>"In the library"</h2>
    <Shelf
      plates={@page.plates.filter(plate => plate.status.is_in_library())}
      reservable={@page.reservable}
    />
  </section>
  if not @page.plates.is_empty() {
    <section>
      <h2>"Family tree"</h2>
      <FamilyTree plates={@page.plates}/>
    </section>
  }
}

view Lending(id: Int, page: StrainPage) {
  <aside class="card stack lending">
    <strong><Availability to_lend={page.to_lend}/></strong>
    <p class="muted">
      if page.obstacle is some(obstacle) {
        "{obstacle.message}"
      } else if page.to_lend == 0 {
        "The library always keeps one clean plate of a strain, and has none to spare just now."
      } else {
        "Pick one below. You'll owe {terms.plates_owed} fresh plates from it, {terms.days_on_loan} days after you collect it."
      }
    </p>
    if page.place_in_queue is some(place) {
      <p>
        "You're number {place} of {page.queue_length} in line. When it's your turn, a plate is reserved for you."
      </p>
      <button on.click={await Server.waiting.leave(id)}>"Stop waiting"</button>
    } else if page.to_lend == 0 and page.obstacle != :has_strain {
      if page.queue_length > 0 {
        <p>"{page.queue_length.with_noun("member is", "members are")} waiting."</p>
      }
      <button class="primary" on.click={await Server.waiting.join(id)}>
        "Join the waiting list"
      </button>
    }
  </aside>
}

view OriginalButton(strain_id: Int) {
  var is_open = false

  <FormButton
    label="Add an original"
    title="Add an original"
    accept="Accession it"
    is_open={edit @is_open}
    on.submit={
      _ = await Server.accession.add_original(strain_id, form)
      @is_open = false
    }
  >
    <p class="muted">"An original begins a family. Transfers are counted from it."</p>
    <PlatingFields/>
    <PublicRemark label="Where it came from" name="provenance"/>
  </FormButton>
}

view GrowingNotes(strain: Strain) {
  <div class="stack wide">
    if not strain.notes.is_blank() { <p class="prose">{strain.notes}</p> }
    <dl class="facts">
      <div><dt>"Fruits at"</dt><dd>"{strain.fruits_from}–{strain.fruits_to} °C"</dd></div>
      if not strain.substrate.is_blank() {
        <div><dt>"Grows on"</dt><dd>{strain.substrate}</dd></div>
      }
    </dl>
  </div>
}
