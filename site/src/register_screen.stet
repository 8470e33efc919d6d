// Every plate that the library has ever had.
import fields
import locale
import time
import extra/data_table { DataTable }
import ../../share/plate { code }
import ../../src/register
import ./layout { Shell }
import ./parts { MasterBadge, PlateLink, StatusBadge, trouble }

data Row {
  number: Int,
  code: Text,
  strain: Text,
  species: Text,
  transfers: Int,
  plated_on: time.Date,
  status: Text,
  hold: Text,
}

Row is fields.Fields

view RegisterScreen() at "/plates" in Shell {
  live lines = await Server.register.list()
  live plates = Map.of(@lines, line => (line.plate.number, line.plate))
  live rows = @lines.reversed().map(line => Row {
    number: line.plate.number,
    code: code(line.plate.number),
    strain: line.strain,
    species: line.species,
    transfers: line.plate.transfers,
    plated_on: line.plate.plated_on,
    status: line.plate.status.label,
    hold: trouble(line.plate) else "Not on hold",
  })

  live columns = [
    data_table.column("code", "Plate"),
    data_table.column("strain", "Strain"),
    data_table.column("species", "Species", filter: true),
    data_table.column("transfers", "Transfers", searchable: false),
    data_table.column("plated_on", "Plated", searchable: false),
    data_table.column("status", "Status", filter: true),
    data_table.column("hold", "Hold", filter: true, hidden: true, searchable: false),
  ]
  live table = data_table.table(@rows, row => row.code, @columns)

  <title>"Accession register"</title>
  <hgroup>
    <h1>"Accession register"</h1>
    <p>"Every plate that the library has ever had. Search by the number on the lid."</p>
  </hgroup>
  <DataTable table={@table} label="Plates" empty="No plates have been registered yet.">
    view cell(row, field) {
      plate = @plates.get(row.number) else return
      match field {
        "code" => {
          <PlateLink number={row.number}/>
          <MasterBadge plate={plate}/>
        }
        "plated_on" => "{locale.date(row.plated_on)}"
        "status" => <StatusBadge plate={plate}/>
        else => "{@table.cell_text(row, field)}"
      }
    }
  </DataTable>
}
