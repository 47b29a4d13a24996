// How a caseworker moves a line to another of their families.
import locale
import widgets/toasts
import ../../src/sheets { Summary }
import ./form_parts { FormButtons, FormDialog }

// Shows nothing if they have no other family. `on.move` is given the id of the one that they pick.
pub view MoveButton(family_id: Str, about: Str, on.move: Text) {
  live mine = Server.sheets.list()
  var is_moving = false

  if @mine is some(mine) and mine.any(family => family.id != family_id) {
    <button class="small" aria-label="Move {about}" on.click={@is_moving = true}>"Move"</button>
  }
  if @is_moving and @mine is some(mine) {
    <MoveForm
      about={about}
      families={mine.filter(family => family.id != family_id)}
      on.move={await on.move(value)}
      on.close={@is_moving = false}
    />
  }
}

view MoveForm(about: Str, families: List<Summary>, on.move: Text, on.close) {
  fn move(to_family_id: Text) {
    await on.move(to_family_id)
    toasts.show("Moved. The other family can confirm it now.", kind: :success)
  }

  <FormDialog title="Move: {about}" on.close={on.close()}>
    // A family that was picked for one line mustn't come back already picked for another.
    <form
      data-never-store=""
      on.submit={
        await move(form)
        await on.close()
      }
    >
      <label>
        "Whose is it?"
        <select name="to_family_id" required>
          <option value="">"Choose a family"</option>
          // Two families can have the same name.
          for family in families.sorted_by(it => it.name[..]) {
            <option value={family.id}>
              "{family.name} (arrived {locale.date(family.arrived)})"
            </option>
          }
        </select>
      </label>
      <p class="muted">"That family will be asked to confirm it, and can open any receipt."</p>
      <FormButtons submit="Move the line" on.cancel={on.close()}/>
    </form>
  </FormDialog>
}
