// How the keeper adds strains to the catalog, and corrects them.
import calls { Edit }
import unicode
import server/backend { Staff }
import ../share/strain { Name, Strain }
import ./state { State }

// allow(mass-assignment): every field of a strain is the keeper's to set
export mutation add(_keeper: Staff, edit db: State, strain: Strain) -> Int {
  id = db.strains.size() + 1
  check_has_no_twin(db, id, strain)
  db.strains.insert(id, with_catalogs_spelling(db, strain))
  id
}

// allow(mass-assignment): every field of a strain is the keeper's to set
export mutation update(_keeper: Staff, edit db: State, id: Int, change: Edit<Strain>) -> Strain {
  saved = db.strain(id)
  typed = change.over(saved)
  keeps_species = is_same(typed.species, saved.species)

  // An earlier release could save twins, which mustn't stop either from being edited.
  if typed.name != saved.name or not keeps_species { check_has_no_twin(db, id, typed) }
  if keeps_species and typed.species != saved.species { respell(edit db, typed.species) }

  strain = if keeps_species { typed } else { with_catalogs_spelling(db, typed) }
  db.strains.put(id, strain)
  strain
}

// Gives every strain of the species this spelling of it.
fn respell(edit db: State, species: Name) {
  for (id, strain) in db.strains.all().to_list() {
    invariant every kept: Int {
      (old db).strains.row(kept) is none or db.strains.row(kept) is not none
    }

    if is_same(strain.species, species) { db.strains.put(id, Strain { ..strain, species }) }
  }
}

// Refuses a second entry for the same strain.
fn check_has_no_twin(db: State, id: Int, strain: Strain) {
  for row in db.strains.all() {
    other = row.value()
    if row.key() == id or not is_same(other.species, strain.species) { continue }
    if is_same(other.name, strain.name) {
      fail calls.invalid("The catalog already has that strain.", field: "name")
    }
  }
}

// Members browse by species, so one that's already in the catalog keeps the spelling that it has
// there.
fn with_catalogs_spelling(db: State, strain: Strain) -> Strain {
  Strain { ..strain, species: Spellings(db).of(strain.species) }
}

pub type Spellings { by_key: Map<Text, Name> }

// An earlier release could save a species in several spellings. Its oldest strain's is the one
// that counts.
pub fn Spellings.new(db: State) -> Spellings {
  var by_key = Map<Text, Name>()
  for strain in db.strains.all().values() {
    _ = by_key.get_or_insert(key_of(strain.species), strain.species)
  }

  Spellings { by_key }
}

pub fn Spellings.of(self, species: Name) -> Name { @by_key.get(key_of(species)) else species }

fn is_same(first: Name, second: Name) -> Bool { key_of(first) == key_of(second) }

// Capitals, the kind of apostrophe and the spacing depend on the keyboard, so they don't count.
fn key_of(name: Name) -> Text {
  spaced = unicode.words(name).join(" ")
  unicode.name_key(spaced).replace("‘", "'").replace("’", "'").replace("ʼ", "'")
}
