// A plate as it's shown in a list or a family tree.
import time
import ../share/plate { Medium, Status }
import ./records { Plate }
import ./state { State }

pub data Entry {
  key number: Int,
  parent: Int?,
  transfers: Int,
  medium: Medium,
  plated_on: time.Date,
  status: Status,
  is_held: Bool,  // false once it's condemned
  is_condemned: Bool,
  is_master: Bool,
}

pub fn entry(db: State, plate: Plate) -> Entry {
  Entry {
    number: plate.number,
    parent: plate.parent(),
    transfers: plate.transfers(),
    medium: plate.medium,
    plated_on: plate.plated_on,
    status: plate.status,
    is_held: not plate.is_condemned() and db.is_held(plate),
    is_condemned: plate.is_condemned(),
    is_master: db.is_master(plate),
  }
}
