// One family's sheet.
import locale
import ../../src/sheets { ShownSheet }
import ./layout { Shell }
import ./money_views { MoneyBanner, MoneySum }
import ./need_views { Essentials }
import ./words { say }

view SheetScreen(id: Text) at "/families/{id}" in Shell {
  live sheet = await Server.sheets.get(id)

  <title>{@sheet.details.name}</title>
  <header><SheetHeading sheet={@sheet}/></header>
  <MoneyBanner figures={@sheet.figures}/>
  <div class="with-sum">
    <Essentials sheet={@sheet}/>
    <aside><MoneySum figures={@sheet.figures}/></aside>
  </div>
}

pub view SheetHeading(sheet: ShownSheet) {
  live household = sheet.details.household

  <hgroup>
    <h1>{sheet.details.name}</h1>
    <p>
      "{say(:household(@household.adults, @household.children))} · "
      "{say(:arrival(locale.date(sheet.details.arrived)))} · {say(:caseworker(sheet.caseworker))}"
    </p>
  </hgroup>
}
