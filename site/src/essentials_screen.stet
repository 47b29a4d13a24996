// The agency's list of essentials.
import fields
import locale
import extra/data_table
import ../../share/money { Money, currency }
import ../../src/essentials { Listed }
import ./layout { Shell }

data Row { id: Text, name: Text, needed: Text, list_price: Money }
Row is fields.Fields

fn Row.new(listed: Listed) -> Row {
  essential = listed.essential
  Row {
    id: listed.id,
    name: essential.name,
    needed: "{essential.quantity} for {essential.basis.label}",
    list_price: essential.list_price,
  }
}

view EssentialsScreen() at "/essentials" in Shell {
  live list = await Server.essentials.list()
  live columns = [
    data_table.column("name", "Essential"),
    data_table.column("needed", "How many"),
    data_table.column("list_price", "List price"),
  ]
  live table = data_table.table(@list.map(listed => Row(listed)), row => row.id, @columns)

  <title>"Essentials"</title>
  <h1>"Essentials"</h1>
  <data_table.Table table={@table} label="Essentials" empty="The list is empty.">
    view cell(row, field) {
      match field {
        "list_price" => "{locale.money(row.list_price, currency)}"
        else => "{@table.cell_text(row, field)}"
      }
    }
  </data_table.Table>
}
