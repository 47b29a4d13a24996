// The agency's list of essentials.
import fields
import icons { Icon }
import extra/data_table
import ../../share/money { Money }
import ../../src/essentials
import ./essential_forms { EssentialButtons, NewEssential }
import ./layout { Shell }
import ./parts { PictureIcon, dollars }
import ../../share/needs { Need }
import ../../src/account

data Row { id: Text, name: Text, needed: Text, list_price: Money }
Row is fields.Fields

fn Row.new(listed: Need) -> Row {
  essential = listed.essential
  Row {
    id: listed.id,
    name: essential.name,
    needed: "{essential.quantity} for {essential.basis.label}",
    list_price: essential.list_price,
  }
}

view EssentialsScreen() at "/essentials" in Shell {
  live list = await Server.essentials.list()
  live me = await Server.account.me()
  live may_edit = @me.duties.has(:supervise)
  var is_adding = false

  <title>"Essentials"</title>
  <header>
    <hgroup>
      <h1>"Essentials"</h1>
      <p>"What every home should have. While one is missing, its list price is held back."</p>
    </hgroup>
    if @may_edit {
      <button class="primary" on.click={@is_adding = true}>
        <Icon name={icons.plus}/>"Add an essential"
      </button>
    }
  </header>
  if @list.is_empty() {
    <div class="empty">
      <p>"The list is empty."</p>
      if @may_edit {
        <button on.click={await Server.essentials.add_standard_list()}>
          "Start from a standard list"
        </button>
      }
    </div>
  } else {
    <EssentialsTable list={@list} may_edit={@may_edit}/>
  }
  if @is_adding { <NewEssential on.close={@is_adding = false}/> }
}

view EssentialsTable(list: List<Need>, may_edit: Bool) {
  live columns = [
    data_table.column("name", "Essential"),
    data_table.column("needed", "How many"),
    data_table.column("list_price", "List price"),
    data_table.actions_column("Changes", width: 110),
  ]
  live table =
    data_table.table(list.map(listed => Row(listed)), row => row.id, @columns, is_paged: false)

  <data_table.Table table={@table} label="Essentials">
    view cell(row, field) {
      listed = list.first_where(it => it.id == row.id) else return
      match field {
        "name" => <span class="pictured">
          <PictureIcon picture={listed.essential.picture}/><bdi>{row.name}</bdi>
        </span>
        "needed" => "{row.needed}"
        "list_price" => "{dollars(row.list_price)}"
        else => if may_edit { <EssentialButtons listed={listed}/> }
      }
    }
  </data_table.Table>
}
