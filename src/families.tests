import test_tabs { css }
import server/scenarios { anonymous, becomes_true, wait }
import ./account { UserName }
import ./main { play }
import ./people
import ./sheets
import ./helpers/accounts { id_of, invited, signed_in }
import ./helpers/agency { Agency }
import ./helpers/samples { bed, details_for, handover }
import ./helpers/screens { open_sheet }

with scenarios

test "a sheet is seen by its own caseworker, and follows the family to a new one" {
  play(() => {
    (agency, (dee, dee_id)) = (Agency(), invited("dee", :caseworker))
    reading = Server.sheets.get(agency.family_id)
    expect agency.caseworker.send(reading).figures.free == 640
    expect dee.send(reading) fails e and e.kind is :not_found
    expect dee.send(Server.sheets.list()).is_empty()
    expect anonymous().send(reading) fails e and e.kind is :signed_out

    handing_on = Edit.of(agency.sheet().details, details_for("Haddad", dee_id))
    _ = agency.supervisor.send(Server.families.update(agency.family_id, handing_on))
    expect dee.send(reading).caseworker == "dee"
    expect agency.caseworker.send(reading) fails e and e.kind is :not_found
  })
}

test "a caseworker can't open a sheet, or change an allowance" {
  play(() => {
    agency = Agency()
    richer = details_for("Haddad", agency.caseworker_id, allowance: 9_000)
    raising = Server.families.update(agency.family_id, Edit.of(agency.sheet().details, richer))
    expect agency.caseworker.send(Server.families.open(richer)) fails e and e.kind is :forbidden
    expect agency.caseworker.send(raising) fails e and e.message == "Only a supervisor can do that."
  })
}

test "a family is only given to someone who is working as a caseworker" {
  play(() => {
    (agency, admin) = (Agency(), signed_in("admin"))
    admin.send(Server.people.set_disabled(agency.caseworker_id, true))
    expect agency.supervisor.send(Server.families.caseworkers()).is_empty()
    for id in [copy agency.caseworker_id, id_of(admin, "sue"), "nobody"] {
      expect agency.supervisor.send(Server.families.open(details_for("Okoro", id))) fails e
        and e.message == "Choose someone who is working as a caseworker."
    }
  })
}

test "a sheet isn't opened before there's a list of essentials" {
  play(() => {
    opening = Server.families.open(details_for("Okoro", invited("cam", :caseworker).1))
    expect signed_in("admin").send(opening) fails e
      and e.message == "Write the list of essentials first."
  })
}

// ## Through the page

test "a supervisor opens a sheet, and finds it in the list of families" with test_tabs {
  play(() => {
    tab = Agency().supervisor.open_tab("/")
    tab.click("Open a sheet")
    tab.type("Family's name", "Okoro")
    tab.type("Adults", "1")
    tab.type("Children", "4")
    tab.type("Arrival date", "2027-03-09")
    tab.type("Their caseworker", "cam")
    tab.type("Allowance ($)", "2000")
    tab.click("Open the sheet")
    expect tab.texts(css(".headline strong")) == ["$1,440.00"]

    tab.visit("/")
    expect tab.texts(css("tbody td")) == [
      "Okoro", "Mar 9, 2027", "cam", "No sign-in yet", "0", "6", "$560.00", "$1,440.00",
      "Haddad", "Mar 1, 2027", "cam", "", "0", "4", "$360.00", "$640.00",
    ]
  })
}

test "a new child needs a bed too, though the allowance stays fixed" with test_tabs {
  play(() => {
    agency = Agency()
    _ = agency.enter(agency.beds(1, :donated))
    tab = open_sheet(agency, :supervisor)
    tab.click("Edit details")
    expect tab.is_disabled("Allowance ($)")
    tab.type("Children", "2")
    tab.click("Save")
    expect tab.is_visible("4 × $100.00 = $400.00")
  })
}

test "a new list price only reaches a sheet when a supervisor says so" with test_tabs {
  play(() => {
    agency = Agency()
    dearer = needs.Essential { ..bed, list_price: 150 }
    _ = agency.supervisor.send(Server.essentials.update(agency.bed_id, Edit.of(bed, dearer)))
    renewing = Server.families.renew_list(
      agency.family_id,
      Seen.of(agency.caseworker.send(Server.essentials.list())),
    )
    expect agency.caseworker.send(renewing) fails e and e.kind is :forbidden
    expect agency.sheet().figures.held_back == 360

    tab = open_sheet(agency, :supervisor)
    expect tab.has_text(css("main"), "With today's list, $510.00 would be held back.")
    tab.click("Use today's list")
    expect agency.sheet().figures.held_back == 510 and not tab.is_visible("Use today's list")
  })
}

// ## A caseworker who has gone

const needs_one = "Needs a caseworker"

// Returns the id of a caseworker who hasn't accepted their invitation.
fn only_invited(name: UserName) -> Text {
  admin = signed_in("admin")
  admin.send(Server.people.invite(name, "{name}@example.com", :caseworker))
  id_of(admin, name)
}

test "a supervisor sees that a family needs a caseworker, until they have a working one"
    with test_tabs {
  play(() => {
    (agency, admin) = (Agency.with_standard_list(), signed_in("admin"))
    tabs = [agency.supervisor.open_tab("/"), open_sheet(agency, :supervisor)]
    admin.send(Server.people.set_disabled(agency.caseworker_id, true))
    expect becomes_true(15s, () => tabs.all(tab => tab.is_visible(needs_one)))
    admin.send(Server.people.set_disabled(agency.caseworker_id, false))
    expect becomes_true(15s, () => not tabs.any(tab => tab.is_visible(needs_one)))

    dee_id = only_invited("dee")
    agency.give_to(dee_id)
    admin.send(Server.people.withdraw(dee_id))
    expect becomes_true(15s, () => tabs.all(tab => tab.is_visible(needs_one)))
    expect agency.family.open_tab("/").is_visible("1 adult · Arrival: Mar 1, 2027")

    tabs[1].click("Edit details")
    expect tabs[1].texts(css("option")) == ["Choose…", "cam", needs_one]
    tabs[1].type("Their caseworker", "cam")
    tabs[1].click("Save")
    expect becomes_true(15s, () => not tabs.any(tab => tab.is_visible(needs_one)))
  })
}

type StaffChange = disable | enable | promote | demote | withdraw | give_to_someone_new

test "after any changes to the staff, each screen names a working caseworker or asks for one" (
  changes: [StaffChange; 10],
) with test_tabs {
  set_time_limit(2m)
  play(() => {
    (agency, admin) = (Agency(), signed_in("admin"))
    _ = agency.confirmed(handover(5))
    tabs =
      ["/", "/to-do", "/families/{agency.family_id}"].map(path => agency.supervisor.open_tab(path))
    var id = copy agency.caseworker_id, name = "cam"
    var is_disabled = false, is_promoted = false, is_withdrawn = false
    for number, change in changes {
      match change {
        :give_to_someone_new => {
          name = "new-{number}"
          id = only_invited(UserName.of(name) else panic("that's a name"))
          agency.give_to(id)
          (is_disabled, is_promoted, is_withdrawn) = (false, false, false)
        }
        _ if is_withdrawn => continue
        :disable | :enable => {
          is_disabled = change is :disable
          admin.send(Server.people.set_disabled(id, is_disabled))
        }
        :promote | :demote => {
          is_promoted = change is :promote
          admin.send(
            Server.people.set_role(id, if is_promoted { :supervisor } else { :caseworker })
          )
        }
        :withdraw => {
          if id == agency.caseworker_id { continue }
          admin.send(Server.people.withdraw(id))
          is_withdrawn = true
        }
      }

      wait(5s)  // The open screens follow the change.
      has_gone = is_disabled or is_promoted or is_withdrawn
      for tab in tabs {
        expect tab.is_visible(needs_one) == has_gone
        expect tab.has_text(css("main"), name) != has_gone
      }
    }
  })
}
