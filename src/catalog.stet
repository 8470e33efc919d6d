// The strains, as any member may browse them.
import server/backend { User }
import ../share/strain { Strain }
import ./state { State }

pub data Listing { key id: Int, strain: Strain }

export query list(_user: User, db: State) -> List<Listing> {
  db.strains.all().map(row => Listing { id: row.key(), strain: row.value() })
}

export query strain(_user: User, db: State, id: Int) -> Listing {
  Listing { id, strain: db.strain(id) }
}
