// The catalog, to browse by species and by fruiting temperature.
import icons { Icon }
import text_search
import widgets/range_slider { Range }
import ../../share/strain { coldest, Strain, warmest }
import ../../src/account
import ../../src/catalog { Listing }
import ../../src/samples
import ./layout { Shell }
import ./mushroom { Mushroom }
import ./parts { Availability }

const any_temperature = Range { low: coldest, high: warmest }

// A member's fruiting room is the same from one screen to the next, so this outlasts the view.
var room = any_temperature

view CatalogScreen(edit search: Text = "", edit species: Text = "") at "/" in Shell {
  live me = await Server.account.me()
  live listings = await Server.catalog.list()
  live shown = in_order(@listings.filter(listing => {
    (@species.is_empty() or listing.species == @species)
      and can_fruit(listing.strain, @room)
      and is_found(listing.strain, @search)
  }))

  <title>"Strain catalog"</title>
  <header>
    <hgroup>
      <h1>"Strain catalog"</h1>
      <p>"Borrow a plate, grow it out, and bring back two fresh ones."</p>
    </hgroup>
    if @me.is_keeper {
      <a class="button" href="/new-strain"><Icon name={icons.plus}/>"Add a strain"</a>
    }
  </header>
  if @listings.is_empty() {
    <div class="empty">
      <p>"The library has no cultures yet."</p>
      if @me.is_keeper {
        <button class="primary" on.click={await Server.samples.load()}>
          "Load the sample collection"
        </button>
      }
    </div>
  } else {
    <Filters listings={@listings} search={edit @search} species={edit @species}/>
    <p class="muted" role="status">
      "{@shown.size} of {@listings.size.with_noun("strain", "strains")}"
    </p>
    if @shown.is_empty() {
      <div class="empty">
        <p>"No strain fits all of that."</p>
        <button on.click={(@search, @species, @room) = ("", "", any_temperature)}>
          "Show every strain"
        </button>
      </div>
    }
    <ul class="strain-cards">
      for listing in @shown { <StrainCard listing={listing}/> }
    </ul>
  }
}

view Filters(listings: [Listing], edit search: Text, edit species: Text) {
  live all_species = Set.of(in_order(listings).map(listing => listing.species))

  <search class="filters">
    <label>
      "Search"
      <input type="search" placeholder="Name or substrate" value={edit @search}/>
    </label>
    <div class="room">
      <span>
        "Fruiting temperature "
        <output class="muted">
          if @room == any_temperature { "any" } else { "{@room.low}–{@room.high} °C" }
        </output>
      </span>
      <range_slider.Slider
        aria-label="Fruiting temperature"
        low_label="Coolest"
        high_label="Warmest"
        min={coldest}
        max={warmest}
        value={edit @room}
      />
    </div>
    <div class="species" role="group" aria-label="Species">
      <button class="small" aria-pressed={@species.is_empty()} on.click={@species = ""}>
        "All species"
      </button>
      for name in @all_species {
        <button class="small" aria-pressed={@species == name} on.click={@species = name}>
          {name}
        </button>
      }
    </div>
  </search>
}

view StrainCard(listing: Listing) {
  live strain = listing.strain

  <li class="card strain-card">
    <Mushroom habit={@strain.habit} tint={@strain.tint}/>
    <div>
      <h2><a href="/strains/{listing.id}">{@strain.name}</a></h2>
      <p>{@strain.species}</p>
      <p class="muted"><i>{@strain.latin_name}</i></p>
      <p class="availability"><Availability to_lend={listing.to_lend}/></p>
    </div>
    <Thermometer from={@strain.fruits_from} to={@strain.fruits_to}/>
  </li>
}

view Thermometer(from: Int, to: Int) {
  <div class="thermometer">
    <span class="scale" aria-hidden="true">
      <span style.left="{percent(from)}%" style.right="{100.0 - percent(to)}%"></span>
    </span>
    "{from}–{to} °C"
  </div>
}

fn percent(celsius: Int) -> F64 { F64(celsius - coldest) * 100.0 / F64(warmest - coldest) }

// Whether the strain fruits at some temperature that the room can be kept at.
fn can_fruit(strain: Strain, range: Range) -> Bool {
  strain.fruits_from <= range.high and range.low <= strain.fruits_to
}

fn is_found(strain: Strain, search: Str) -> Bool {
  text = "{strain.name} {strain.species} {strain.latin_name} {strain.substrate}"
  text_search.fold(search).words().list().all(word => text_search.contains(text, word))
}

fn in_order(listings: [Listing]) -> List<Listing> {
  listings.sorted_by(it => (text_search.fold(it.species), text_search.fold(it.strain.name)))
}
