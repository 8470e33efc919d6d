// The strains, as any member may browse them.
import server/backend { User }
import ../share/strain { Strain }
import ./entries { Entry, entry }
import ./state { State }

pub data Listing { key id: Int, strain: Strain }

export query list(_user: User, db: State) -> List<Listing> {
  db.strains.all().map(row => Listing { id: row.key(), strain: row.value() })
}

// `plates` has all that the strain has ever had, in order of number.
pub data StrainPage { strain: Strain, plates: List<Entry> }

export query strain(_user: User, db: State, id: Int) -> StrainPage {
  StrainPage { strain: db.strain(id), plates: db.plates_of(id).map(plate => entry(db, plate)) }
}
