// The families that a member of staff works with, and where each one's money stands.
import fields
import locale
import time
import extra/data_table { DataTable }
import ../../share/money { Money }
import ../../src/sheets { Summary }
import ./parts { dollars }

data Row {
  id: Text,
  name: Text,
  arrived: time.Date,
  caseworker: Text,
  missing: Int,
  held_back: Money,
  free: Money,
}

Row is fields.Fields

fn Row.new(family: Summary) -> Row {
  Summary { id, name, arrived, caseworker, missing, figures, .. } = family
  Row { id, name, arrived, caseworker, missing, held_back: figures.held_back, free: figures.free }
}

pub view FamilyTable(families: List<Summary>) {
  live columns = [
    data_table.column("name", "Family"),
    data_table.column("arrived", "Arrival"),
    data_table.column("caseworker", "Caseworker", filter: true),
    data_table.column("missing", "Items missing"),
    data_table.column("held_back", "Held back"),
    data_table.column("free", "Free"),
  ]
  live table = data_table.table(
    families.map(family => Row(family)),
    row => row.id,
    @columns,
    default_sort: "-arrived",
  )

  <DataTable table={@table} label="Families">
    view cell(row, field) {
      match field {
        "name" => <a class="row-link" href="/families/{row.id}">{row.name}</a>
        "arrived" => "{locale.date(row.arrived)}"
        "held_back" => "{dollars(row.held_back)}"
        "free" => <b>{dollars(row.free)}</b>
        else => "{@table.cell_text(row, field)}"
      }
    }
  </DataTable>
}
