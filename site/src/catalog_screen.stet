// The catalog of strains.
import ../../src/account
import ../../src/catalog
import ./layout { Shell }

view CatalogScreen() at "/" in Shell {
  live me = await Server.account.me()
  live listings = await Server.catalog.list()

  <header>
    <h1>"Strain catalog"</h1>
    if @me.is_keeper { <a class="button" href="/new-strain">"Add a strain"</a> }
  </header>
  if @listings.is_empty() { <p class="empty">"The library has no cultures yet."</p> }
  <ul>
    for listing in @listings {
      <li><a href="/strains/{listing.id}">{listing.strain.name}</a></li>
    }
  </ul>
}
