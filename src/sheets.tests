// These read back the figures on a sheet, and compare them with sums that were done by hand.
import calls { Seen }
import test_tabs { BrowserTab, css }
import server/scenarios
import ./families
import ./main { play }
import ./helpers/agency { Agency, busy_agency, listed }
import ./helpers/samples { details_for, goods, handover }
import ./helpers/screens { open_sheet, shown_sum }

with scenarios

test "a new sheet holds back the price of everything on the list" with test_tabs {
  play(() => {
    agency = Agency()
    tab = open_sheet(agency, :caseworker)
    expect tab.is_visible("2 adults, 1 child · Arrival: Mar 1, 2027 · Caseworker: cam")
    expect tab.texts(css(".headline strong")) == ["$640.00"]
    expect shown_sum(tab)
      == "$1,000.00 | − $0.00 | − $0.00 | − $0.00 | $1,000.00 | − $360.00 | $640.00"
    expect tab.texts(css(".need .working")) == ["3 × $100.00 = $300.00", "1 × $60.00 = $60.00"]
  })
}

test "the standard list holds back $810 for one adult" {
  play(() => {
    figures = Agency.with_standard_list().sheet().figures
    expect (figures.held_back, figures.free) == (810, 515)
  })
}

test "if the allowance won't cover the list, the sheet says why nothing is free" with test_tabs {
  play(() => {
    agency = Agency()
    id = agency.supervisor.send(
      Server.families.open(details_for("Okoro", agency.caseworker_id, allowance: 250))
    )
    tab = agency.caseworker.open_tab("/families/{id}")
    expect shown_sum(tab).ends_with("$250.00 | − $250.00 | $0.00")
    expect tab.texts(css(".missing-total")) == ["$360.00"]
    expect tab.is_visible("The missing essentials cost $360.00, so all that remains is held back.")
  })
}

test "the family, the caseworker and the supervisor all see the same figures" with test_tabs {
  play(() => {
    agency = busy_agency()
    tab = open_sheet(agency, each(Part.all))
    expect tab.texts(css(".headline strong")) == ["$560.50"]
    expect shown_sum(tab)
      == "$1,000.00 | − $170.00 | − $50.00 | − $119.50 | $660.50 | − $100.00 | $560.50"
    expect tab.texts(css(".legend li")) == [
      "Spent $170.00",
      "Already handed over $50.00",
      "Being checked $119.50",
      "Held back $100.00",
      "Free to hand over $560.50",
    ]

    widths = ["spent", "handed_over", "being_checked", "held_back", "free"].map(share => {
      tab.attribute(css(".bar .share-{share}"), "style") else ""
    })

    expect widths.join(" ") == "width: 17%; width: 5%; width: 11.95%; width: 10%; width: 56.05%;"

    tab.click(css("[role=tab]:nth-child(2)"))
    expect tab.texts(css(".need :is(h3, p)"))
      == ["Bed", "2 of 3 received", "1 × $100.00 = $100.00", "Not confirmed yet: 1"]
    expect tab.texts(css(".arrived li")) == ["Table × 1"]
  })
}

test "every line is listed, newest first, with its price and where it stands" with test_tabs {
  play(() => {
    tab = busy_agency().family.open_tab("/")
    tab.click("All lines")
    expect tab.texts(css(".line h3"))
      == ["Rug × 1", "Fan × 1", "Beds × 1", "Money handed over", "Oak table × 1", "Beds × 2"]
    expect tab.texts(css(".line .price"))
      == ["$24.50", "$33.00", "$95.00", "$50.00", "Donated", "$170.00"]
    expect tab.texts(css(".line .badge")) == [
      "Waiting for the family",
      "Withdrawn",
      "Questioned by the family",
      "Accepted",
      "Confirmed by the family",
      "Accepted",
    ]
    expect tab.texts(css(".note p")) == ["Wrong family", "We did not get this."]
  })
}

test "a sheet opens on the lines that are waiting for whoever opened it" with test_tabs {
  play(() => {
    agency = busy_agency()
    first_seen =
      Part.all.map(part => { open_sheet(agency, part).texts(css(".line h3")).join(", ") })

    expect first_seen == ["Rug × 1", "Beds × 1", "Oak table × 1"]
  })
}

test "the statement has every line that counts, and the same sum as the sheet" with test_tabs {
  play(() => {
    tab = busy_agency().family.open_tab("/")
    on_sheet = shown_sum(tab)
    tab.click("Statement")
    expect tab.texts(css("tbody td")).chunks(4).map(cells => cells.join(" | ")) == [
      "Beds × 2 | Mar 1, 2027 | Accepted | $170.00",
      "Oak table × 1 | Mar 1, 2027 | Confirmed by the family | Donated",
      "Money handed over | Mar 1, 2027 | Accepted | $50.00",
      "Beds × 1 | Mar 1, 2027 | Questioned by the family | $95.00",
      "Rug × 1 | Mar 1, 2027 | Waiting for the family | $24.50",
    ]
    expect shown_sum(tab) == on_sheet
  })
}

test "the statement lists lines as they were entered, and sorts them by amount or by item"
    with test_tabs {
  play(() => {
    agency = Agency.with_standard_list(allowance: 2_000)
    _ = agency.enter(goods("Rug", 1, :bought(100)))
    _ = agency.enter(goods("Sofa", 1, :donated, listed(agency.supervisor, "Sofa").id))
    _ = agency.enter(goods("Fan", 2, :bought(24.50)))
    tab = agency.family.open_tab("/families/{agency.family_id}/statement")
    items = css("tbody td:first-child")
    expect tab.texts(items) == ["Rug × 1", "Sofa × 1", "Fan × 2"]
    tab.click(css("th button", text: "Amount"))
    expect tab.texts(items) == ["Sofa × 1", "Fan × 2", "Rug × 1"]
    tab.click(css("th button", text: "Item"))
    expect tab.texts(items) == ["Fan × 2", "Rug × 1", "Sofa × 1"]
  })
}

test "the tabs and tiles count what's received, unconfirmed and missing apart" with test_tabs {
  play(() => {
    agency = Agency()
    _ = agency.confirmed(goods("Table", 1, :donated, agency.table_id))
    _ = (agency.confirmed(agency.beds(1, :donated)), agency.enter(agency.beds(1, :donated)))
    _ = (agency.enter(handover(5)), agency.enter(handover(6)))

    home = agency.family.open_tab("/")
    expect home.texts(css("[role=tab] .badge")) == ["3", "1"]
    home.click(css("[role=tab]:nth-child(2)"))
    expect home.texts(css(".need p"))
      == ["1 of 3 received", "2 × $100.00 = $200.00", "Not confirmed yet: 1"]
    expect agency.supervisor.open_tab("/").texts(css("td .badge"))
      == ["2 for you", "3 for the family"]
  })
}

test "a family with no children isn't shown a child's essentials" with test_tabs {
  play(() => {
    agency = Agency()
    _ = agency.supervisor.send(Server.essentials.add(Essential {
      name: "Bag",
      basis: :child,
      list_price: 25,
    }))

    var details = details_for("Okoro", agency.caseworker_id)
    details.household.children = 0
    tab = agency.caseworker.open_tab(
      "/families/{agency.supervisor.send(Server.families.open(details))}"
    )
    expect tab.texts(css(".need h3, .arrived li")) == ["Bed", "Table"]
  })
}
