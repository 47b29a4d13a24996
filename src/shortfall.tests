// What's still to find, and the warning that a line uses the money for it.
import test_tabs { css }
import server/scenarios
import ./agency { Agency }
import ./lines { attempt }
import ./main { play }

with scenarios, test_tabs

// What the caseworker's picker says about beds.
fn bed_option(agency: Agency) -> Text {
  desk = agency.cam.open_tab("/families/{agency.family_id}")
  desk.click("Add an item")
  desk.texts(css("option[value='{agency.bed_id}']")).join("")
}

test "a bed is covered while the family is being asked, but not once they say that it never came" {
  play(() => {
    agency = Agency.with_standard_list()
    id = agency.enter(agency.beds(1, :bought(140)))
    expect bed_option(agency) == "Bed (covered)"
    attempt(agency, agency.amal, id, :question)
    expect bed_option(agency) == "Bed (1 to find, 1 questioned)"
    attempt(agency, agency.cam, id, :reply)
    expect bed_option(agency) == "Bed (covered)"
  })
}

test "the picker counts confirmed, waiting and questioned goods apart" {
  play(() => {
    agency = Agency()
    _ = agency.confirmed(agency.beds(1, :donated))
    attempt(agency, agency.sue, agency.enter(agency.beds(1, :donated)), :send_back)
    attempt(agency, agency.amal, agency.enter(agency.beds(4, :donated)), :question)
    expect bed_option(agency) == "Bed (1 to find, 4 questioned)"
    _ = agency.enter(agency.beds(2, :donated))
    expect bed_option(agency) == "Bed (covered, 4 questioned)"
  })
}
