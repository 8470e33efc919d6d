// The plates of one strain that are in the library now.
import fields
import locale
import time
import extra/data_table
import ../../share/plate { code }
import ../../src/entries { Entry }
import ./loan_parts { ReserveButton }
import ./parts { MasterBadge, PlateLink, StatusBadge }

data Row { number: Int, code: Text, transfers: Int, medium: Text, plated_on: time.Date }

Row is fields.Fields

pub view Shelf(plates: [Entry], reservable: [Int]) {
  live rows = plates.map(plate => Row {
    number: plate.number,
    code: code(plate.number),
    transfers: plate.transfers,
    medium: plate.medium.label,
    plated_on: plate.plated_on,
  })

  live columns = [
    data_table.column("code", "Plate"),
    data_table.column("transfers", "Transfers"),
    data_table.column("medium", "Medium"),
    data_table.column("plated_on", "Plated"),
    data_table.column("status", "Status", has_data: false),
    data_table.actions_column("Reserve", width: 110),
  ]
  live table = data_table.table(@rows, row => "{row.number}", @columns, is_paged: false)

  <data_table.Table
    table={@table}
    label="Plates in the library"
    empty="No plates are in the library."
  >
    view cell(row, field) {
      plate = plates.first_where(it => it.number == row.number) else return
      match field {
        "code" => {
          <PlateLink number={row.number}/>
          <MasterBadge plate={plate}/>
        }
        "status" => <StatusBadge plate={plate}/>
        "plated_on" => "{locale.date(row.plated_on)}"
        "actions" => if reservable.has(row.number) {
          <ReserveButton number={row.number} class="small"/>
        }
        else => "{@table.cell_text(row, field)}"
      }
    }
  </data_table.Table>
}
