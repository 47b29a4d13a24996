// The forms with which a supervisor opens a family's sheet, and changes what it's based on.
import editing { Draft }
import router
import ../../src/families { Details }
import ../../src/sheets { ShownSheet }
import ./caseworker_views { needs_a_caseworker }
import ./form_parts { Field, FormButtons, FormDialog }

pub view NewFamily(on.close) {
  var draft = Draft<Details>.blank()

  <FormDialog title="Open a sheet" on.close={on.close()}>
    <form
      edits={edit @draft}
      key={1}
      on.submit={
        id = await Server.families.open(form)
        router.push("/families/{id}")
      }
    >
      <FamilyFields details={edit @draft}/>
      <FormButtons submit="Open the sheet" on.cancel={on.close()}/>
    </form>
  </FormDialog>
}

pub view FamilyEditor(sheet: ShownSheet, on.close) {
  var draft = Draft.of(sheet.details)

  <FormDialog title="Edit the family's details" on.close={on.close()}>
    <form
      edits={edit @draft}
      key={sheet.id}
      on.submit={
        await Server.families.update(sheet.id, form)
        on.close()
      }
    >
      <FamilyFields details={edit @draft} saved={copy sheet}/>
      <FormButtons submit="Save" on.cancel={on.close()}/>
    </form>
  </FormDialog>
}

view FamilyFields(edit details: Draft<Details>, saved: ShownSheet? = none) {
  live loaded = Server.families.caseworkers()
  live caseworkers = @loaded else []
  live is_fixed = saved?.lines.is_empty() == false

  <Field label="Family's name" value={edit @details.name} placeholder="Haddad family" required/>
  <div class="field-row">
    <Field label="Adults" inputmode="numeric" value={edit @details.household.adults} required/>
    <Field label="Children" inputmode="numeric" value={edit @details.household.children} required/>
    <Field label="Arrival date" type="date" value={edit @details.arrived} required/>
  </div>
  <label>
    "Their caseworker"
    <select value={edit @details.caseworker_id} required>
      <option value="">"Choose…"</option>
      for caseworker in @caseworkers { <option value={caseworker.id}>{caseworker.name}</option> }

      // Their present caseworker may have left since.
      if saved is some(sheet) and not @caseworkers.any(it => it.id == sheet.details.caseworker_id) {
        <option value={sheet.details.caseworker_id}>
          if sheet.caseworker == "" { {needs_a_caseworker} } else { {sheet.caseworker} }
        </option>
      }
    </select>
    if @loaded?.is_empty() == true {
      <small>"There are no caseworkers yet. An admin invites them under Staff."</small>
    }
  </label>
  <Field
    label="Allowance ($)"
    inputmode="decimal"
    value={edit @details.allowance}
    disabled={@is_fixed}
    required
  />
  <p class="muted">"The allowance is fixed once the sheet has a line."</p>
}
