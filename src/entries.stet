// A plate as it's shown in a list or a family tree.
import time
import ../share/plate { Medium, Status }
import ./records { Plate }
import ./state { State }

pub data Entry {
  key number: Int,
  parent: Int?,
  transfers: Int,
  medium: Medium,
  plated_on: time.Date,
  status: Status,
  is_held: Bool,
}

pub fn entry(db: State, plate: Plate) -> Entry {
  Entry {
    number: plate.number,
    parent: plate.parent(),
    transfers: plate.transfers(),
    medium: plate.medium,
    plated_on: plate.plated_on,
    status: plate.status,
    is_held: db.is_held(plate),
  }
}
