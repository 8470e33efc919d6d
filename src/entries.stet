// A plate as it's shown in a list or a family tree.
import time
import ../share/plate { Medium, Status }
import ./records { Plate }
import ./state { State }

pub data Entry {
  key number: Int,
  parent: Int?,
  transfers: Int,
  medium: Medium,
  plated_on: time.Date,
  status: Status,
  reads_on_hold: Bool,
  is_condemned: Bool,
  is_master: Bool,
}

pub fn entry(db: State, plate: Plate) -> Entry {
  Entry {
    number: plate.number,
    parent: plate.parent(),
    transfers: plate.transfers(),
    medium: plate.medium,
    plated_on: plate.plated_on,
    status: plate.status,
    reads_on_hold: reads_on_hold(db, plate),
    is_condemned: plate.is_condemned(),
    is_master: db.is_master(plate),
  }
}

// A hold can still cover a condemned plate, but that one reads “Condemned” instead.
pub fn reads_on_hold(db: State, plate: Plate) -> Bool {
  not plate.is_condemned() and db.is_held(plate)
}
