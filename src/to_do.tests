import test_tabs { css }
import server/scenarios { wait }
import ./account { signed_in }
import ./agency { Agency, details_for }
import ./families
import ./line { goods }
import ./main { play }
import ./people { invited }
import ./sheets { busy_agency }
import ./sign_ins { family_member }

with scenarios, test_tabs

test "a supervisor's list starts with the longest wait, and shrinks as they accept" {
  play(() => {
    haddads = Agency()
    family_id = haddads.sue.send(Server.families.open(details_for("Okoro", haddads.cam_id)))
    ada = family_member(signed_in("admin"), family_id, "ada")
    okoros = Agency { ..haddads, family_id, amal: ada }
    _ = okoros.confirmed(goods("Rug", 1, :bought(40)))
    wait(1h)
    _ = (haddads.confirmed(haddads.beds(2, :donated)), haddads.enter(haddads.beds(1, :donated)))

    tab = haddads.sue.open_tab("/to-do")
    expect tab.texts(css("main :is(h2, h3)")) == ["Okoro", "Rug × 1", "Haddad", "Beds × 2"]
    expect tab.is_visible("$960.00 of $1,000.00 remains") and tab.texts(css("nav .badge")) == ["2"]
    tab.click("Accept Rug × 1")
    expect tab.texts(css("main h3")) == ["Beds × 2"] and tab.texts(css("nav .badge")) == ["1"]
  })
}

test "a question is only on the list of the family's own caseworker" {
  play(() => {
    tab = busy_agency().cam.open_tab("/to-do")
    expect tab.texts(css("main h3")) == ["Beds × 1"]
    tab.visit("/")
    expect tab.texts(css("tbody td")) == [
      "Haddad",
      "Mar 1, 2027",
      "cam",
      "1 for you 1 for the family",
      "1",
      "1",
      "$100.00",
      "$560.50",
    ]
    expect invited("dee", :caseworker).0
      .open_tab("/to-do")
      .is_visible("Nothing is waiting for you.")
  })
}
