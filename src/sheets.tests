// These read back the figures on a sheet, and compare them with sums that were done by hand.
import test_tabs { BrowserTab, css }
import server/scenarios
import ./agency { Agency, details_for }
import ./families
import ./main { play }

with scenarios

// The allowance, then what's spent, handed over, being checked, remaining, held back and free.
pub fn shown_sum(tab: BrowserTab) -> Text { tab.texts(css(".sum dd")).join(" | ") }

test "a new sheet holds back the price of everything on the list" with test_tabs {
  play(() => {
    agency = Agency()
    tab = agency.cam.open_tab("/families/{agency.family_id}")
    expect tab.is_visible("2 adults, 1 child · Arrival: Mar 1, 2027 · Caseworker: cam")
    expect tab.texts(css(".headline strong")) == ["$640.00"]
    expect shown_sum(tab)
      == "$1,000.00 | − $0.00 | − $0.00 | − $0.00 | $1,000.00 | − $360.00 | $640.00"
    expect tab.texts(css(".need .working")) == ["3 × $100.00 = $300.00", "1 × $60.00 = $60.00"]
  })
}

test "if the allowance won't cover the list, the sheet says why nothing is free" with test_tabs {
  play(() => {
    agency = Agency()
    id = agency.sue.send(Server.families.open(details_for("Okoro", agency.cam_id, allowance: 250)))
    tab = agency.cam.open_tab("/families/{id}")
    expect shown_sum(tab).ends_with("$250.00 | − $250.00 | $0.00")
    expect tab.texts(css(".missing-total")) == ["$360.00"]
    expect tab.is_visible("The missing essentials cost $360.00, so all that remains is held back.")
  })
}
