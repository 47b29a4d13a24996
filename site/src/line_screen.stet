// One line with its history open, which is where a moved line's links lead.
import ../../src/sheets
import ./layout { Shell }
import ./line_card { LineCards }
import ./sheet_screen { SheetHeading }

view LineScreen(id: Text, line_id: Text) at "/families/{id}/lines/{line_id}" in Shell {
  live sheet = await Server.sheets.get(id)

  <title>{@sheet.details.name}</title>
  <header>
    <SheetHeading sheet={@sheet}/>
    <a class="button" href="/families/{id}">"Open the whole sheet"</a>
  </header>
  if @sheet.lines.first_where(it => it.version.id == line_id) is some(line) {
    <LineCards sheet={@sheet} lines={[copy line]} shows_history={true}/>
  } else {
    <p class="empty">"That line isn't on the sheet."</p>
  }
}
