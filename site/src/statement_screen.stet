// A sheet laid out for paper, for the family to keep or the agency to file.
import fields
import icons { Icon }
import locale
import time
import extra/data_table
import ../../share/money { Money }
import ../../src/sheets
import ../../src/shown_lines { ShownLine }
import ./bill_card { BillCard, ShortNotice }
import ./layout { Shell }
import ./line_words
import ./money_views { MoneySum }
import ./need_views { Essentials }
import ./parts { Counted }
import ./sheet_screen { SheetHeading }
import ./words { say }

view StatementScreen(id: Text) at "/families/{id}/statement" in Shell {
  live sheet = await Server.sheets.get(id)
  var opened_at = Clock.now()

  <title>"{say(:statement)}: {@sheet.details.name}"</title>
  <header>
    <SheetHeading sheet={@sheet}/>
    <div class="row screen-only">
      <a class="button" href="/families/{id}">{say(:back)}</a>
      <button class="primary" on.click={Window.print()}>
        <Icon name={icons.printer}/>{say(:print)}
      </button>
    </div>
  </header>
  <h2>"{say(:statement)} · " <bdi>{locale.moment_date(@opened_at)}</bdi></h2>
  <LineTable lines={@sheet.lines.filter(line => line.stage is not :withdrawn | :moved)}/>
  if @sheet.figures.has_bills {
    <section class="stack statement-bills">
      <h2>{say(:bills)}</h2>
      <ShortNotice short_by={@sheet.short_by}/>
      <ul class="lines">
        for bill in @sheet.bills { <BillCard bill={bill}/> }
      </ul>
    </section>
  }
  <div class="with-sum">
    <Essentials sheet={@sheet}/>
    <MoneySum figures={@sheet.figures}/>
  </div>
}

data Row {
  id: Text,
  date: time.Date,
  item: Text,
  name: Text,
  count: Int?,
  stage: Text,
  cost: Money,
  price: Text,
}

Row is fields.Fields

fn Row.new(line: ShownLine) -> Row {
  Row {
    id: line.version.id,
    date: line.entry.date(),
    item: line_words.title(line.entry),
    name: line_words.name(line.entry),
    count: line_words.count(line.entry),
    stage: say(line_words.stage(line.stage)),
    cost: line.entry.cost(),
    price: line_words.price(line.entry),
  }
}

view LineTable(lines: List<ShownLine>) {
  live columns = [
    data_table.column("item", say(:item), cell_class: "wrap"),
    data_table.column("date", say(:date)),
    data_table.column("stage", say(:status)),
    data_table.column("cost", say(:amount), cell_class: "card-top"),
  ]
  live table = data_table.table(
    lines.map(line => Row(line)),
    row => row.id,
    @columns,
    default_sort: "date",
    is_paged: false,
  )

  <data_table.Table table={@table} label={say(:statement)} empty={say(:no_lines)}>
    view cell(row, field) {
      match field {
        "item" => <Counted name={row.name} count={row.count}/>
        "date" => <bdi>{locale.date(row.date)}</bdi>
        "stage" => "{row.stage}"
        else => <bdi>{row.price}</bdi>
      }
    }
  </data_table.Table>
}
