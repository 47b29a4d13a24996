// The first screen. A family sees their own sheet, and the staff see their families.
import icons { Icon }
import ../../src/account
import ../../src/sheets { Summary }
import ./family_forms { NewFamily }
import ./family_table { FamilyTable, SupervisorsTable }
import ./layout { Shell }
import ./sheet_screen { SheetPage }

view Home() at "/" in Shell {
  live me = await Server.account.me()
  live families = await Server.sheets.list()
  live own = await Server.sheets.own()

  if @own is some(sheet) {
    <SheetPage sheet={sheet}/>
  } else {
    <Families families={@families} may_open={@me.duties.has(:supervise)}/>
  }
}

view Families(families: List<Summary>, may_open: Bool) {
  var is_opening = false

  <title>"Families"</title>
  <header>
    <h1>"Families"</h1>
    if may_open {
      <button class="primary" on.click={@is_opening = true}>
        <Icon name={icons.plus}/>"Open a sheet"
      </button>
    }
  </header>
  if not families.is_empty() {
    if may_open {
      <SupervisorsTable summaries={families}/>
    } else {
      <FamilyTable summaries={families}/>
    }
  } else if may_open {
    <FirstSteps/>
  } else {
    <p class="empty">
      "You have no families yet. They'll be listed here when a supervisor gives you one."
    </p>
  }
  if @is_opening { <NewFamily on.close={@is_opening = false}/> }
}

view FirstSteps() {
  <div class="card stack">
    <h2>"Getting ready for the first family"</h2>
    <ol>
      <li>
        "Write the agency's " <a href="/essentials">"list of essentials"</a> ", with their prices."
      </li>
      <li>"Invite a caseworker and a second supervisor, which an admin does under Staff."</li>
      <li>"Open a sheet for the family, with their allowance."</li>
      <li>"Give the family their own sign-in, so that they can confirm what reaches them."</li>
    </ol>
  </div>
}
