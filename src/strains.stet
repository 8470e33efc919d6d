// How the keeper adds strains to the catalog, and corrects them.
import calls { Edit }
import unicode
import server/backend { Staff }
import ../share/strain { Name, Strain }
import ./state { State }

// allow(mass-assignment): every field of a strain is the keeper's to set
export mutation add(_keeper: Staff, edit db: State, strain: Strain) -> Int {
  id = db.strains.size() + 1
  db.strains.insert(id, fit_into_catalog(db, id, strain))
  id
}

// allow(mass-assignment): every field of a strain is the keeper's to set
export mutation update(_keeper: Staff, edit db: State, id: Int, change: Edit<Strain>) -> Strain {
  saved = db.strain(id)
  typed = change.over(saved)
  if typed.species != saved.species and is_same(typed.species, saved.species) {
    respell(edit db, typed.species)
  }

  strain = fit_into_catalog(db, id, typed)
  db.strains.put(id, strain)
  strain
}

// Gives every strain of the species this spelling of it.
fn respell(edit db: State, species: Name) {
  for (id, strain) in db.strains.all().to_list() {
    invariant every kept: Int {
      (old db).strains.row(kept) is none or db.strains.row(kept) is not none
    }

    if is_same(strain.species, species) { db.strains.put(id, Strain { ..strain, species }) }
  }
}

// Refuses a second entry for the same strain. Members browse by species, so one that's already in
// the catalog keeps the spelling that it has there.
fn fit_into_catalog(db: State, id: Int, strain: Strain) -> Strain {
  var fitted = copy strain
  for row in db.strains.all() {
    other = row.value()
    if row.key() == id or not is_same(other.species, strain.species) { continue }
    if is_same(other.name, strain.name) {
      fail calls.invalid("The catalog already has that strain.", field: "name")
    }

    fitted.species = other.species
  }

  fitted
}

fn is_same(first: Name, second: Name) -> Bool {
  unicode.name_key(first) == unicode.name_key(second)
}
