// What each person does to a line, through the page.
import test_tabs { BrowserTab, css }
import server/scenarios { wait }
import ./access { Part }
import ./agency { Agency }
import ./main { play }

with scenarios, test_tabs

fn open_sheet(agency: Agency, part: Part) -> BrowserTab {
  agency.acting_as(part).open_tab("/families/{agency.family_id}")
}

fn free(tab: BrowserTab) -> Text { tab.texts(css(".headline strong")).join("") }

fn start_on_beds(tab: BrowserTab) {
  tab.click("Add an item")
  tab.type("Essential", "Bed (3 to find)")
  tab.click("Bought")
}

// ## Entering

test "a caseworker enters a purchase, starting from what's missing" {
  play(() => {
    tab = open_sheet(Agency(), :caseworker)
    start_on_beds(tab)
    expect tab.value("Description") == "Bed" and tab.value("How many") == "3"
    tab.type("How many", "2")
    expect tab.is_visible("At the list price, that would be $200.00.")
    tab.type("Total cost ($)", "170")
    tab.type("Shop", "Sleep Well")
    tab.click("Add to the sheet")
    expect free(tab) == "$470.00"

    tab.click("All lines")
    expect tab.texts(css(".line .top :is(h3, p, b)"))
      == ["Bed × 2", "Mar 1, 2027 · Sleep Well · On the list as: Bed", "$170.00"]
    tab.click("Add an item")
    tab.type("Essential", "Bed (1 to find)")
  })
}

test "a cost that was typed isn't charged once the item is marked as donated" {
  play(() => {
    agency = Agency()
    tab = open_sheet(agency, :caseworker)
    start_on_beds(tab)
    tab.type("Total cost ($)", "170")
    tab.click("Donated")
    tab.click("Add to the sheet")
    expect agency.sheet().lines[0].entry.is_donation() and free(tab) == "$640.00"
  })
}

test "a caseworker is told when they hand over too much, and what they typed stays" {
  play(() => {
    tab = open_sheet(Agency(), :caseworker)
    tab.click("Hand over money")
    expect tab.is_visible("$640.00 is free, and $360.00 is held back for essentials.")
    tab.type("Amount ($)", "700")
    tab.click("Add to the sheet")
    expect tab.is_visible("That's more than the $640.00 that's free to hand over.")
    expect tab.value("Amount ($)") == "700"
    tab.type("Amount ($)", "600")
    tab.click("Add to the sheet")
    expect free(tab) == "$40.00"
  })
}

test "a line is entered once, whatever the network does" {
  play(() => {
    agency = Agency()
    tab = open_sheet(agency, :caseworker)
    tab.click("Hand over money")
    tab.type("Amount ($)", "100")
    tab.set_network(each(:lost_request(1), :lost_reply(1), :repeat(5s)))
    tab.click("Add to the sheet")
    wait(45s)
    expect agency.sheet().lines.size == 1 and free(tab) == "$540.00"
  })
}
