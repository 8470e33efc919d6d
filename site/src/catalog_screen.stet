// The catalog of strains.
import ../../src/catalog
import ./layout { Shell }

view CatalogScreen() at "/" in Shell {
  live listings = await Server.catalog.list()

  <h1>"Strain catalog"</h1>
  if @listings.is_empty() { <p class="empty">"The library has no cultures yet."</p> }
  <ul>
    for listing in @listings { <li>{listing.strain.name}</li> }
  </ul>
}
