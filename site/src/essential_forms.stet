// The forms that add an essential to the agency's list, and change or remove one.
import calls
import editing { Draft }
import icons { Icon }
import widgets/dialog
import ../../share/needs { Basis, Essential, Need, Picture }
import ../../src/essentials
import ./form_parts { Field, FormButtons, FormDialog }
import ./parts { PictureIcon }

pub view NewEssential(on.close) {
  var draft = Draft<Essential>.blank()

  <FormDialog title="Add an essential" on.close={on.close()}>
    <form
      edits={edit @draft}
      key={1}
      on.submit={
        _ = await Server.essentials.add(form)
        on.close()
      }
    >
      <EssentialFields essential={edit @draft}/>
      <FormButtons submit="Add to the list" on.cancel={on.close()}/>
    </form>
  </FormDialog>
}

pub view EssentialButtons(listed: Need) {
  live name = listed.essential.name
  live decision = calls.deciding_on(listed)
  var is_editing = false

  action remove() {
    skip if running

    detail = "Open sheets keep it until they're brought up to date."
    if await dialog.confirm(
      "Take “{@name}” off the list?",
      detail: detail,
      accept: "Remove",
      is_destructive: true,
    ) {
      await Server.essentials.remove(@decision.seen)
    }
  }

  <span class="row-buttons">
    <button class="ghost icon" aria-label="Edit {@name}" on.click={@is_editing = true}>
      <Icon name={icons.pencil}/>
    </button>
    <button class="ghost icon" aria-label="Remove {@name}" on.click={remove()}>
      <Icon name={icons.trash}/>
    </button>
  </span>
  if @is_editing {
    <EssentialEditor listed={listed} on.close={@is_editing = false}/>
  }
}

view EssentialEditor(listed: Need, on.close) {
  var draft = Draft.of(listed.essential)

  <FormDialog title="Edit an essential" on.close={on.close()}>
    <form
      edits={edit @draft}
      key={listed.id}
      on.submit={
        await Server.essentials.update(listed.id, form)
        on.close()
      }
    >
      <EssentialFields essential={edit @draft}/>
      <FormButtons submit="Save" on.cancel={on.close()}/>
    </form>
  </FormDialog>
}

view EssentialFields(edit essential: Draft<Essential>) {
  <Field label="Name" value={edit @essential.name} required/>
  <div class="field-row">
    <Field label="Quantity" inputmode="numeric" value={edit @essential.quantity} required/>
    <label>
      "Needed for"
      <select value={edit @essential.basis}>
        for basis in Basis.all { <option value={basis.name}>{basis.label}</option> }
      </select>
    </label>
    <Field
      label="Price of one ($)"
      inputmode="decimal"
      value={edit @essential.list_price}
      required
    />
  </div>
  <fieldset class="pictures">
    <legend>"Picture"</legend>
    for picture in Picture.all {
      <label>
        <input
          type="radio"
          class="sr-only"
          aria-label={picture.name}
          value={picture.name}
          checked={edit @essential.picture}
        />
        <PictureIcon picture={picture}/>
      </label>
    }
  </fieldset>
}
