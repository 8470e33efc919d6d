// The record of each plate, and the register that lists them all.
import server/backend { User }
import ../share/plate { Mark, Source }
import ../share/strain { Strain }
import ./entries { Entry, entry }
import ./records { Plate }
import ./state { State }

pub data Stamp { mark: Mark, at: Moment, remark: Text }

pub data Record {
  plate: Entry,
  strain_id: Int,
  strain: Strain,
  source: Source,
  ancestors: List<Int>,
  descendant_count: Int,
  family: List<Entry>,  // its ancestors, its sisters, itself and its descendants
  stamps: List<Stamp>,
}

export query record(_user: User, db: State, number: Int) -> Record {
  plate = db.plate(number)
  family = db.plates_of(plate.strain_id).filter(other => is_close_family(other, plate))
  Record {
    plate: entry(db, plate),
    strain_id: plate.strain_id,
    strain: db.strain(plate.strain_id),
    source: plate.source,
    ancestors: plate.ancestors,
    descendant_count: family.count(other => other.ancestors.has(number)),
    family: family.map(other => entry(db, other)),
    stamps: db.stamps_on(number).map(it => Stamp { mark: it.mark, at: it.at, remark: it.remark }),
  }
}

fn is_close_family(other: Plate, plate: Plate) -> Bool {
  is_sister = plate.parent() is not none and other.parent() == plate.parent()
  is_sister or other.is_in_line_of(plate.number) or plate.is_in_line_of(other.number)
}

pub data Line { strain: Text, species: Text, plate: Entry }

export query list(_user: User, db: State) -> List<Line> {
  db.plates.all().values().map(plate => {
    strain = db.strain(plate.strain_id)
    Line { strain: strain.name, species: strain.species, plate: entry(db, plate) }
  })
}
