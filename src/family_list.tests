// The list of families has to fit a laptop's window.
import test_tabs { BrowserTab, css }
import server/scenarios
import ../share/needs { Essential }
import ./account { UserName }
import ./essentials
import ./families
import ./main { play }
import ./people
import ./helpers/accounts { id_of, invited, signed_in }
import ./helpers/agency { Agency }
import ./helpers/samples { details_for, handover, terms_of }

with scenarios, test_tabs

fn check_all_in_sight(office: BrowserTab) {
  for width in [1_280, 1_440, 2_560] {
    office.resize(width, 900)
    expect office.count(css("thead th")) == 9
    expect office.bounding_boxes(css("th, td"))
      .all(box => { box.x >= 0 and box.x + box.width <= F64(width) })

    expect not office.overflows_horizontally(css("html, main, div:has(> table), td"))
  }
}

test "what's free is in sight beside a bill and three badges, and a long name" {
  play(() => {
    agency = Agency.with_standard_list(allowance: 2_000)
    _ = agency.add_bill(terms_of("Rent", 700, "2027-02-20"))
    _ = agency.confirmed(handover(10))
    _ = agency.enter(handover(20))
    office = agency.supervisor.open_tab("/")
    expect office.texts(css("td .badge")) == ["Overdue bill", "1 for you", "1 for the family"]
    expect office.texts(css("tr > :last-child")) == ["Free", "$460.00"]
    check_all_in_sight(office)

    dee_id = invited("dee", :caseworker).1
    _ = agency.supervisor.send(
      Server.families.open(details_for("Abdulrahman Al-Hashimi Okonkwo", dee_id))
    )
    signed_in("admin").send(Server.people.set_disabled(dee_id, true))
    office.reload()
    expect office.is_visible("Needs a caseworker") and office.is_visible("No sign-in yet")
    check_all_in_sight(office)
  })
}

test "every column is in sight with the longest names and the widest amounts, in each language" {
  word = each("W", "Wm Okonkwo")
  set_time_limit(2m)
  play(() => {
    (agency, admin) = (Agency.with_standard_list(allowance: 2_000), signed_in("admin"))
    _ = agency.add_bill(terms_of("Rent", 700, "2027-02-20"))
    _ = agency.confirmed(handover(10))
    _ = agency.enter(handover(20))

    name = UserName.of(word.repeat(100 / word.size)) else panic("that's the longest name")
    admin.send(Server.people.invite(name, "dee@example.com", :caseworker))
    _ = admin.send(Server.essentials.add(Essential {
      name: "House",
      basis: :home,
      list_price: 300_000,
    }))

    family_id = admin.send(
      Server.families.open(details_for(name, agency.caseworker_id, allowance: 1_000_000))
    )
    rich = Agency { ..agency, family_id }
    _ = rich.add_bill(terms_of("Rent", 300_000, "2027-02-20"))
    rich.give_to(id_of(admin, "dee"))
    admin.send(Server.people.set_disabled(agency.caseworker_id, true))

    office = agency.supervisor.open_tab("/")
    for language in ["en", "es", "fr", "uk", "ar"] {
      office.visit("/?lang={language}")
      expect office.count(css("td", text: name)) == 2
      check_all_in_sight(office)
    }
  })
}
