// Telling a supervisor that a family's caseworker has been disabled, promoted or removed.
import ../../src/families { Caseworker }
import ../../src/sheets { ShownSheet }
import ./parts { Said }

pub const needs_a_caseworker = "Needs a caseworker"

// `working` is none until it has come, and for anyone who isn't a supervisor.
pub fn has_gone(caseworker_id: Str, working: read List<Caseworker>?) -> Bool {
  working is some(caseworkers) and not caseworkers.any(it => it.id == caseworker_id)
}

// Only a supervisor may ask who is working, so draw this for nobody else.
pub view CheckedCaseworker(sheet: ShownSheet) {
  live working = Server.families.caseworkers()

  if has_gone(sheet.details.caseworker_id, @working) {
    <span class="badge danger">{needs_a_caseworker}</span>
  } else {
    <Said message={:caseworker(sheet.caseworker)}/>
  }
}
