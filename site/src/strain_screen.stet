// One strain.
import ../../share/strain { Strain }
import ../../src/account
import ../../src/catalog
import ./layout { Shell }
import ./mushroom { Mushroom }

view StrainScreen(id: Int) at "/strains/{id}" in Shell {
  live me = await Server.account.me()
  live page = await Server.catalog.strain(id)

  <title>{@page.strain.name}</title>
  <header class="strain-heading">
    <Mushroom habit={@page.strain.habit} tint={@page.strain.tint}/>
    <hgroup>
      <h1>{@page.strain.name}</h1>
      <p>"{@page.strain.species} " <i>{@page.strain.latin_name}</i></p>
    </hgroup>
    if @me.is_keeper { <a class="button" href="/strains/{id}/edit">"Edit"</a> }
  </header>
  <GrowingNotes strain={@page.strain}/>
}

view GrowingNotes(strain: Strain) {
  <div class="stack">
    if not strain.notes.is_blank() { <p class="prose">{strain.notes}</p> }
    <dl class="facts">
      <div><dt>"Fruits at"</dt><dd>"{strain.fruits_from}–{strain.fruits_to} °C"</dd></div>
      if not strain.substrate.is_blank() {
        <div><dt>"Grows on"</dt><dd>{strain.substrate}</dd></div>
      }
    </dl>
  </div>
}
