// The families that a member of staff works with, and where each one's money stands.
import fields
import locale
import time
import extra/data_table { DataTable }
import ../../share/money { Money }
import ../../src/families { Caseworker }
import ../../src/sheets { Summary }
import ./calendar { has_passed }
import ./caseworker_views { has_gone, needs_a_caseworker }
import ./parts { Dollars }

data Row {
  id: Text,
  name: Text,
  arrived: time.Date,
  caseworker: Text,
  is_unattended: Bool,
  has_sign_in: Bool,
  has_overdue_bill: Bool,
  lines_for_me: Int,
  lines_for_family: Int,
  questions: Int,
  missing: Int,
  held_back: Money,
  kept_for_bills: Money?,
  free: Money,
}

Row is fields.Fields

fn Row.new(family: Summary, working: read List<Caseworker>?) -> Row {
  is_unattended = has_gone(family.caseworker_id, working)
  Row {
    id: family.id,
    name: family.name,
    arrived: family.arrived,
    caseworker: if is_unattended { needs_a_caseworker } else { family.caseworker },
    is_unattended,
    has_sign_in: family.has_sign_in,
    has_overdue_bill: family.first_unpaid is some(due) and has_passed(due),
    lines_for_me: family.lines_for_me,
    lines_for_family: family.lines_for_family,
    questions: family.questions,
    missing: family.missing,
    held_back: family.figures.held_back,
    kept_for_bills: if family.figures.has_bills { family.figures.kept_for_bills } else { none },
    free: family.figures.free,
  }
}

pub view SupervisorsTable(summaries: List<Summary>) {
  live working = Server.families.caseworkers()

  <FamilyTable summaries={summaries} working={@working}/>
}

pub view FamilyTable(summaries: List<Summary>, working: List<Caseworker>? = none) {
  live has_bills = summaries.any(family => family.figures.has_bills)
  live columns = [
    data_table.column("name", "Family", cell_class: "wrap"),
    data_table.column("arrived", "Arrival"),
    data_table.column("caseworker", "Caseworker", filter: true, cell_class: "wrap"),
    data_table.column("waiting", "Waiting", cell_class: "wrap", has_data: false),
    data_table.column("questions", "Open questions"),
    data_table.column("missing", "Items missing"),
    data_table.column("held_back", "Held back"),
    data_table.column("kept_for_bills", "Kept for bills"),
    data_table.column("free", "Free"),
  ].filter(column => @has_bills or column.field != "kept_for_bills")
  live table = data_table.table(
    summaries.map(family => Row(family, working)),
    row => row.id,
    @columns,
    default_sort: "-arrived",
  )

  <DataTable table={@table} label="Families" class="families">
    view cell(row, field) {
      match field {
        "name" => <a class="row-link" href="/families/{row.id}"><bdi>{row.name}</bdi></a>
        "arrived" => <bdi>{locale.date(row.arrived)}</bdi>
        "caseworker" if row.is_unattended => <span class="badge danger">{row.caseworker}</span>
        "caseworker" => <bdi>{row.caseworker}</bdi>
        "waiting" => <Waiting row={row}/>
        "questions" => <span class.danger={row.questions > 0}>"{row.questions}"</span>
        "held_back" => <Dollars amount={row.held_back}/>
        "kept_for_bills" => if row.kept_for_bills is some(kept) { <Dollars amount={kept}/> }
        "free" => <b><Dollars amount={row.free}/></b>
        else => "{@table.cell_text(row, field)}"
      }
    }
  </DataTable>
}

view Waiting(row: Row) {
  <span>
    if row.has_overdue_bill { <span class="badge danger">"Overdue bill"</span> " " }
    if row.lines_for_me > 0 {
      <span class="badge warning">"{row.lines_for_me} for you"</span> " "
    }
    if not row.has_sign_in {
      <span class="badge danger">"No sign-in yet"</span>
    } else if row.lines_for_family > 0 {
      <span class="badge">"{row.lines_for_family} for the family"</span>
    }
  </span>
}
