// Moving a line through the page. Each family starts with $810 held back and $1,190 free.
import test_tabs { BrowserTab, css }
import server/scenarios { becomes_true, wait }
import ./access { Part }
import ./agency { Agency, details_for }
import ./families
import ./line { handover }
import ./main { play }
import ./moves { take_steps, two_families }
import ./people { invited }

with scenarios, test_tabs

fn open_lines(agency: Agency, part: Part) -> BrowserTab {
  tab = agency.acting_as(part).open_tab("/families/{agency.family_id}")
  tab.click("All lines")
  tab
}

fn free(agency: Agency) -> Text {
  agency.amal.open_tab("/").texts(css(".headline strong")).join("")
}

fn pick_the_okafors(desk: BrowserTab) {
  desk.click("Move Money handed over")
  desk.type("Whose is it?", "Okafor (arrived Mar 1, 2027)")
}

test "a caseworker picks another of their own families, and the line goes there" {
  play(() => {
    (haddads, okafors) = two_families()
    _ = haddads.open_another("Melnyk")
    _ = haddads.sue.send(Server.families.open(details_for("Okoro", invited("dee", :caseworker).1)))
    _ = haddads.enter(handover(250))
    desk = open_lines(haddads, :caseworker)
    desk.click("Move Money handed over")
    expect desk.texts(css("dialog option"))
      == ["Choose a family", "Melnyk (arrived Mar 1, 2027)", "Okafor (arrived Mar 1, 2027)"]
    desk.click("Move the line")
    expect free(haddads) == "$940.00"

    desk.type("Whose is it?", "Okafor (arrived Mar 1, 2027)")
    desk.click("Move the line")
    expect desk.is_visible("Moved. The other family can confirm it now.")
    expect desk.count(css("dialog")) == 0 and desk.count(css(".line button")) == 0
    expect desk.texts(css(".line .badge")) == ["Moved to another sheet"]
    expect free(haddads) == "$1,190.00" and free(okafors) == "$940.00"
    expect okafors.amal.open_tab("/").is_visible("Yes, we got it: Money handed over")
    expect haddads.amal.open_tab("/families/{haddads.family_id}/statement")
      .is_visible("Nothing has been entered yet.")
  })
}

test "only a caseworker who has another family has the button, on a line that they could withdraw" {
  play(() => {
    haddads = Agency.for_bills()
    _ = haddads.sue.send(Server.families.open(details_for("Okoro", invited("dee", :caseworker).1)))
    id = haddads.enter(handover(250))
    desk = open_lines(haddads, :caseworker)
    expect desk.texts(css(".line button")) == ["Correct", "Add receipt", "Withdraw"]

    _ = haddads.okafors()
    expect becomes_true(15s, () => desk.is_visible("Move Money handed over"))
    expect not open_lines(haddads, each(:family, :supervisor)).is_visible("Move Money handed over")
    take_steps(haddads, id, [:confirm])
    expect becomes_true(15s, () => desk.texts(css(".line button")) == ["Add receipt"])
  })
}

test "a questioned line is moved from the to-do list, and leaves it" {
  play(() => {
    (haddads, okafors) = two_families()
    take_steps(haddads, haddads.enter(handover(250)), [:question])
    desk = haddads.cam.open_tab("/to-do")
    pick_the_okafors(desk)
    desk.click("Move the line")
    expect desk.is_visible("Nothing is waiting for you.") and free(okafors) == "$940.00"
  })
}

test "a caseworker is told when the other family hasn't enough that's free" {
  play(() => {
    (haddads, okafors) = two_families()
    _ = (haddads.enter(handover(250)), okafors.enter(handover(1_000)))
    desk = open_lines(haddads, :caseworker)
    pick_the_okafors(desk)
    desk.click("Move the line")
    expect desk.is_visible("That's more than the $190.00 that's free to hand over.")
  })
}

test "a line is moved once, by a double click and whatever the network does" {
  play(() => {
    (haddads, okafors) = two_families()
    _ = haddads.enter(handover(250))
    desk = open_lines(haddads, :caseworker)
    pick_the_okafors(desk)
    desk.set_network(each(:ok, :lost_request(1), :lost_reply(1), :repeat(5s)))
    desk.double_click("Move the line")
    wait(45s)
    expect okafors.sheet().lines.size == 1
    expect free(haddads) == "$1,190.00" and free(okafors) == "$940.00"
  })
}
