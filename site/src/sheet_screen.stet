// One family's sheet.
import calls
import icons { Icon }
import locale
import ../../src/families
import ../../src/sheets { NewerList, ShownSheet }
import ./bill_card { ShortNotice }
import ./caseworker_views { CheckedCaseworker }
import ./entry_forms { EntryButtons }
import ./family_forms { FamilyEditor }
import ./layout { Shell }
import ./money_views { MoneyBanner, MoneySum }
import ./parts { Dollars, Said }
import ./sheet_tabs { SheetTabs }
import ./sign_in_list { SignInList }
import ./words { say }

view SheetScreen(id: Text) at "/families/{id}" in Shell {
  live sheet = await Server.sheets.get(id)

  <SheetPage sheet={@sheet}/>
}

pub view SheetPage(sheet: ShownSheet) {
  var is_editing = false

  <title>{sheet.details.name}</title>
  <header>
    <SheetHeading sheet={sheet}/>
    <div class="row">
      <a class="button ghost" href="/families/{sheet.id}/statement">
        <Icon name={icons.file_text}/>{say(:statement)}
      </a>
      if sheet.part is :caseworker { <EntryButtons sheet={sheet}/> }
      if sheet.part is :supervisor {
        <button on.click={@is_editing = true}><Icon name={icons.pencil}/>"Edit details"</button>
      }
    </div>
  </header>
  if @is_editing {
    <FamilyEditor sheet={sheet} on.close={@is_editing = false}/>
  }
  if sheet.newer_list is some(newer) { <NewerListNotice family_id={sheet.id} newer={newer}/> }
  <MoneyBanner figures={sheet.figures}/>
  <ShortNotice short_by={sheet.short_by}/>
  <div class="with-sum">
    <SheetTabs sheet={sheet}/>
    <aside class="stack">
      <MoneySum figures={sheet.figures}/>
      <SignInList family_id={sheet.id} may_change={sheet.part is :supervisor}/>
    </aside>
  </div>
}

pub view SheetHeading(sheet: ShownSheet) {
  live household = sheet.details.household

  <hgroup>
    <h1><bdi>{sheet.details.name}</bdi></h1>
    <p>
      "{say(:household(@household.adults, @household.children))} · "
      <Said message={:arrival(locale.date(sheet.details.arrived))}/>
      if sheet.part is :supervisor {
        " · " <CheckedCaseworker sheet={sheet}/>
      } else if sheet.caseworker != "" {
        " · " <Said message={:caseworker(sheet.caseworker)}/>
      }
    </p>
  </hgroup>
}

view NewerListNotice(family_id: Str, newer: NewerList) {
  live decision = calls.deciding_on(newer.needs)

  <div class="alert notice">
    <p>
      "The agency's list has changed. With today's list, "
      <Dollars amount={newer.held_back}/> " would be held back."
    </p>
    <button on.click={await Server.families.renew_list(family_id, @decision.seen)}>
      "Use today's list"
    </button>
  </div>
}
