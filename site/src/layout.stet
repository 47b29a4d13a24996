// What the screens share.
import avatar { Avatar }
import icons { Icon }
import router
import widgets/dialog
import widgets/menus
import widgets/toasts
import ../../src/account { Me }
import ../../src/to_do
import ./calendar
import ./languages { LanguageLinks, LanguageMenu }
import ./receipt_views { FailedReceipts }
import ./sign_in { SignInAgain }
import ./words { say }

// Goes around every screen.
pub view Layout(children: view()) {
  <title>"Settling-In Money"</title>
  if Server.session_ended { <SignInAgain/> }

  // An invisible screen keeps its typing and its scroll position.
  <div class.signed-out={Server.session_ended}>children()</div>

  // The last title wins, and the screen's may be private.
  if Server.session_ended { <title>{say(:sign_in_again)}</title> }
}

// Goes around the screens that a visitor can reach.
pub view Doorway(children: view()) {
  <main class="flow narrow doorway"><Brand/> children() <LanguageLinks/></main>
}

// Goes around the screens that need an account.
pub view Shell(children: view()) in Layout {
  live me = await Server.account.me()

  task live { await Server.follow_changes() }

  <div class="shell">
    <header>
      <Brand/>
      if @me.role is not :family { <StaffNav me={@me}/> }
      <div class="row screen-only">
        <LanguageMenu/>
        <menus.Menu class="plain" aria-label={say(:your_account)}>
          view label() { <Avatar name={@me.name}/> }
          <menus.MenuLink href="/account">{say(:change_password)}</menus.MenuLink>
          <menus.MenuItem on.click={Server.sign_out("/")}>{say(:sign_out)}</menus.MenuItem>
        </menus.Menu>
      </div>
    </header>
    <main class="flow">children()</main>
  </div>
  <dialog.ConfirmDialog/>
  <toasts.ToastList/>
  <FailedReceipts/>
}

view StaffNav(me: Me) {
  live section = Text(router.segments().first() else "")
  live waiting = Server.to_do.count(calendar.date)

  <nav>
    <a href="/" aria-current={if @section is "" | "families" { "page" }}>
      <Icon name={icons.users}/>"Families"
    </a>
    <a href="/to-do" aria-current={if @section == "to-do" { "page" }}>
      <Icon name={icons.list_checks}/>"To do"
      if @waiting is some(count) and count > 0 { <span class="badge warning">"{count}"</span> }
    </a>
    <a href="/essentials" aria-current={if @section == "essentials" { "page" }}>
      <Icon name={icons.bed_double}/>"Essentials"
    </a>
    if me.duties.has(:manage_staff) {
      <a href="/people" aria-current={if @section == "people" { "page" }}>
        <Icon name={icons.id_card}/>"Staff"
      </a>
    }
  </nav>
}

view Brand() {
  <a class="brand" href="/"><Icon name={icons.house_heart}/>"Settling-In Money"</a>
}
