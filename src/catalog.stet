// The strains, as any member may browse them.
import server/backend { Now, User }
import ../share/strain { Strain }
import ../share/terms { Obstacle }
import ./entries { Entry, entry }
import ./state { as_member, State }
import ./strains { Spellings }

// `species` is spelled the same for all of its strains, even if they were saved otherwise.
pub data Listing { key id: Int, strain: Strain, species: Text, to_lend: Int }

export query list(_user: User, db: State) -> List<Listing> {
  spellings = Spellings(db)
  db.strains.all().map(row => Listing {
    id: row.key(),
    strain: row.value(),
    species: spellings.of(row.value().species),
    to_lend: db.count_to_lend(row.key()),
  })
}

pub data StrainPage {
  strain: Strain,
  plates: List<Entry>,  // all that it has ever had, in order of number
  to_lend: Int,
  obstacle: Obstacle?,  // to this member's borrowing any of them
  reservable: List<Int>,
  queue_length: Int,
  place_in_queue: Int?,
}

export query strain(user: User, db: State, now: Now, id: Int) -> StrainPage {
  obstacle = db.own_obstacle(as_member(user), id, now)
  StrainPage {
    strain: db.strain(id),
    plates: db.plates_of(id).map(plate => entry(db, plate)),
    to_lend: db.count_to_lend(id),
    obstacle,
    reservable: if obstacle is none { free_plates(db, id) } else { [] },
    queue_length: db.queue_length(id),
    place_in_queue: db.place_in_queue(as_member(user), id),
  }
}

fn free_plates(db: State, strain_id: Int) -> List<Int> {
  free = db.clean_plates(strain_id).filter(plate => db.reserving_obstacle(plate) is none)
  free.map(plate => plate.number)
}
