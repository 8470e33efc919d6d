// What needs the keeper's attention.
import server/backend { Staff }
import ./state { State }

pub data StandingHold {
  key id: Int,
  suspect: Int,
  strain: Text,
  reason: Text,
  placed_at: Moment,
  plate_count: Int,
}

pub data Desk { holds: List<StandingHold> }

export query overview(_keeper: Staff, db: State) -> Desk { Desk { holds: standing_holds(db) } }

fn standing_holds(db: State) -> List<StandingHold> {
  db.holds.all_by(it => it.standing).to_list().map(((id, hold)) => {
    StandingHold {
      id,
      suspect: hold.suspect,
      strain: db.strain(db.plate(hold.suspect).strain_id).name,
      reason: hold.reason,
      placed_at: hold.placed_at,
      plate_count: db.line_of(hold.suspect).size,
    }
  })
}
