// Who can sign in as a family, and answer for them.
import icons { Icon }
import widgets/dialog
import widgets/menus
import widgets/toasts
import ../../src/account { UserName }
import ../../src/sign_ins { FamilyMember }
import ./form_parts { Field, FormButtons, FormDialog }
import ./words { say }

const giver_warning = "You won't be able to accept a line that this sign-in confirms, so another supervisor will have to. The same goes for anyone who sends it a new link."

pub view SignInList(family_id: Str, may_change: Bool) {
  live members = Server.sign_ins.list(family_id)
  var is_inviting = false

  <div class="card stack sign-ins">
    <h2>{say(:who_can_confirm)}</h2>
    <p class="muted">{say(:only_the_family)}</p>
    if @members is some(members) {
      if members.is_empty() {
        <p class="alert warning">
          "Nothing can be confirmed until a supervisor gives the family a sign-in."
        </p>
      } else {
        <ul class="list">
          for member in members {
            <li>
              <div><bdi>{member.name}</bdi> <small><bdi>{member.email}</bdi></small></div>
              if member.is_invited { <span class="badge warning">{say(:invited)}</span> }
              if may_change { <MemberMenu family_id={family_id} member={member}/> }
            </li>
          }
        </ul>
      }
    }
    if may_change {
      <button on.click={@is_inviting = true}><Icon name={icons.user_plus}/>"Give a sign-in"</button>
    }
  </div>
  if @is_inviting {
    <InviteForm family_id={family_id} on.close={@is_inviting = false}/>
  }
}

view MemberMenu(family_id: Str, member: FamilyMember) {
  action invite_again() {
    skip if running

    name = UserName.of(member.name) else return
    question = "Send {member.name} a new link?"
    if await dialog.confirm(question, detail: giver_warning, accept: "Send the link") {
      await Server.sign_ins.invite(family_id, name, member.email)
      toasts.show("A new link is on its way.", kind: :success)
    }
  }

  action remove() {
    skip if running

    detail = "They'll be signed out. What they've confirmed stays on the sheet."
    if await dialog.confirm(
      "Remove {member.name}'s sign-in?",
      detail: detail,
      accept: "Remove",
      is_destructive: true,
    ) {
      await Server.sign_ins.remove(member.id)
    }
  }

  <menus.Menu class="ghost icon" aria-label="Change {member.email}">
    view label() { <Icon name={icons.ellipsis}/> }
    if member.is_invited {
      <menus.MenuItem on.click={invite_again()}>"Send a new link"</menus.MenuItem>
    }
    <menus.MenuItem on.click={remove()}>"Remove this sign-in"</menus.MenuItem>
  </menus.Menu>
}

view InviteForm(family_id: Str, on.close) {
  <FormDialog title="Give the family a sign-in" on.close={on.close()}>
    <form
      on.submit={
        await Server.sign_ins.invite(family_id, form)
        on.close()
      }
    >
      <p class="muted">
        "Get the address from the family yourself. Whoever reads its mail can confirm lines for them."
      </p>
      <div class="alert warning">{giver_warning}</div>
      <Field label="Their name" name="name" required autocomplete="off"/>
      <Field label="Their email" name="email" type="email" required autocomplete="off"/>
      <FormButtons submit="Send the invitation" on.cancel={on.close()}/>
    </form>
  </FormDialog>
}
