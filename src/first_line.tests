// The example in README.md, press by press. Change the two together.
import test_tabs { BrowserTab, css, open_tab }
import server/scenarios { Checkpoint, checkpoint }
import ./main { play }
import ./helpers/accounts { mailed_code }
import ./helpers/screens { shown_sum, sign_in_by_form }

with scenarios, test_tabs

fn choose_password(tab: BrowserTab, name: Str, since: Checkpoint) {
  tab.visit("/reset#{mailed_code(name, since)}")
  tab.type("Password", "a-password")
  tab.click("Set password")
  tab.click("Sign in with it")
  sign_in_by_form(tab, name, "a-password")
}

fn invite(tab: BrowserTab, name: Str, role: Str) {
  tab.type("Their name", name)
  tab.type("Their email", "{name.lower_ascii()}@example.com")
  tab.type("Their role", role)
  tab.click("Invite")
}

fn open_the_haddads_sheet(tab: BrowserTab) {
  tab.click("Families")
  tab.click("Open a sheet")
  tab.type("Family's name", "Haddad")
  tab.type("Adults", "1")
  tab.type("Children", "0")
  tab.type("Arrival date", "2027-03-01")
  tab.type("Their caseworker", "Cam")
  tab.type("Allowance ($)", "2000")
  tab.click("Open the sheet")
}

test "from a fresh start, a bed is entered, ticked and accepted" {
  play(() => {
    (tab, since) = (open_tab("/"), checkpoint())
    sign_in_by_form(tab, "admin", "a-password")
    tab.click("Essentials")
    tab.click("Start from a standard list")
    tab.click("Staff")
    invite(tab, "Cam", "Caseworker")
    invite(tab, "Sue", "Supervisor")
    open_the_haddads_sheet(tab)
    expect shown_sum(tab)
      == "$2,000.00 | − $0.00 | − $0.00 | − $0.00 | $2,000.00 | − $810.00 | $1,190.00"
    tab.click("Give a sign-in")
    tab.type("Their name", "Amal")
    tab.type("Their email", "amal@example.com")
    tab.click("Send the invitation")

    choose_password(tab, "cam", since)
    tab.click("Haddad")
    tab.click("Add an item")
    tab.type("Essential", "Bed (1 to find)")
    tab.click("Bought")
    expect tab.is_visible("At the list price, that would be $140.00.")
    tab.type("Total cost ($)", "120")
    tab.click("Add to the sheet")
    expect shown_sum(tab)
      == "$2,000.00 | − $0.00 | − $0.00 | − $120.00 | $1,880.00 | − $810.00 | $1,070.00"

    choose_password(tab, "amal", since)
    tab.click("Yes, we got it: Bed × 1")
    expect shown_sum(tab)
      == "$2,000.00 | − $0.00 | − $0.00 | − $120.00 | $1,880.00 | − $670.00 | $1,210.00"

    choose_password(tab, "sue", since)
    tab.click("Haddad")
    tab.click("Accept Bed × 1")
    expect shown_sum(tab)
      == "$2,000.00 | − $120.00 | − $0.00 | − $0.00 | $1,880.00 | − $670.00 | $1,210.00"
  })
}
