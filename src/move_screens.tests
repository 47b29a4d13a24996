// Moving a line through the page. Each family starts with $810 held back and $1,190 free.
import test_tabs { BrowserTab, css }
import server/scenarios { TestClient, becomes_true, wait }
import ../share/steps { Question }
import ./lines
import ./main { play }
import ./sheets
import ./helpers/accounts { invited }
import ./helpers/agency { Agency, listed, take_steps, two_families }
import ./helpers/samples { goods, handover }
import ./helpers/screens { open_lines, shown_free }

with scenarios, test_tabs

fn free_at_home(agency: Agency) -> Text { shown_free(agency.family.open_tab("/")) }

fn pick_the_okafors(desk: BrowserTab) {
  desk.click("Move Money handed over")
  desk.type("Whose is it?", "Okafor (arrived Mar 1, 2027)")
}

test "a caseworker picks another of their own families, and the line goes there" {
  play(() => {
    (haddads, okafors) = two_families()
    _ = haddads.open_another("Melnyk")
    _ = haddads.open_for_okoros(invited("dee", :caseworker).1)
    _ = haddads.enter(handover(250))
    desk = open_lines(haddads, :caseworker)
    desk.click("Move Money handed over")
    expect desk.texts(css("dialog option"))
      == ["Choose a family", "Melnyk (arrived Mar 1, 2027)", "Okafor (arrived Mar 1, 2027)"]
    desk.click("Move the line")
    expect free_at_home(haddads) == "$940.00"

    desk.type("Whose is it?", "Okafor (arrived Mar 1, 2027)")
    desk.click("Move the line")
    expect desk.is_visible("Moved. The other family can confirm it now.")
    expect desk.count(css("dialog")) == 0 and desk.count(css(".line button")) == 0
    expect desk.texts(css(".line .badge")) == ["Moved to another sheet"]
    expect free_at_home(haddads) == "$1,190.00" and free_at_home(okafors) == "$940.00"
    expect okafors.family.open_tab("/").is_visible("Yes, we got it: Money handed over")
    expect haddads.family.open_tab("/families/{haddads.family_id}/statement")
      .is_visible("Nothing has been entered yet.")
  })
}

test "only a caseworker who has another family has the button, on a line that they could withdraw" {
  play(() => {
    haddads = Agency.with_standard_list(allowance: 2_000)
    _ = haddads.open_for_okoros(invited("dee", :caseworker).1)
    id = haddads.enter(handover(250))
    desk = open_lines(haddads, :caseworker)
    expect desk.texts(css(".line button")) == ["Correct", "Add receipt", "Withdraw"]

    _ = haddads.add_okafors()
    expect becomes_true(15s, () => desk.is_visible("Move Money handed over"))
    expect not open_lines(haddads, each(:family, :supervisor)).is_visible("Move Money handed over")
    take_steps(haddads, id, [:confirm])
    expect becomes_true(15s, () => desk.texts(css(".line button")) == ["Add receipt"])
  })
}

test "a questioned line is moved from the to-do list, and leaves it" {
  play(() => {
    (haddads, okafors) = two_families()
    take_steps(haddads, haddads.enter(handover(250)), [:question])
    desk = haddads.caseworker.open_tab("/to-do")
    pick_the_okafors(desk)
    desk.click("Move the line")
    expect desk.is_visible("Nothing is waiting for you.") and free_at_home(okafors) == "$940.00"
  })
}

test "a caseworker is told when the other family hasn't enough that's free" {
  play(() => {
    (haddads, okafors) = two_families()
    _ = (haddads.enter(handover(250)), okafors.enter(handover(1_000)))
    desk = open_lines(haddads, :caseworker)
    pick_the_okafors(desk)
    desk.click("Move the line")
    expect desk.is_visible("That's more than the $190.00 that's free to hand over.")
  })
}

test "a line is moved once, by a double click and whatever the network does" {
  play(() => {
    (haddads, okafors) = two_families()
    _ = haddads.enter(handover(250))
    desk = open_lines(haddads, :caseworker)
    pick_the_okafors(desk)
    desk.set_network(each(:ok, :lost_request(1), :lost_reply(1), :repeat(5s)))
    desk.double_click("Move the line")
    wait(45s)
    expect okafors.sheet().lines.size == 1
    expect free_at_home(haddads) == "$1,190.00" and free_at_home(okafors) == "$940.00"
  })
}

test "a school bag that's moved to a family with no children can still be corrected" {
  play(() => {
    (haddads, okafors) = two_families()
    bag_id = listed(haddads.supervisor, "School bag").id
    moved = haddads.move(haddads.enter(goods("Bag", 1, :bought(25), bag_id)), okafors)
    desk = open_lines(okafors, :caseworker)
    desk.click("Correct Bag × 1")
    expect desk.texts(css("dialog option")).has("School bag (none needed)")
    desk.type("Total cost ($)", "20")
    desk.click("Save the correction")
    expect okafors.line(moved).entry == goods("Bag", 1, :bought(20), bag_id)
  })
}

// ## Tracing a move

// The Haddads question a sofa, and two hours later it's moved. Returns its id for the Okafors.
fn move_a_sofa(haddads: Agency, okafors: Agency) -> Text {
  id = haddads.enter(goods("Sofa", 1, :donated, listed(haddads.supervisor, "Sofa").id))
  asked = Question { concern: :not_received, remark: "We were at the clinic." }
  haddads.family.send(Server.lines.question(haddads.seen(id), asked))
  wait(2h)
  haddads.move(id, okafors)
}

fn history(tab: BrowserTab) -> List<Text> { tab.texts(css(".history :is(b, p)")) }

test "a supervisor reads where a sofa went and came from, and finds what was said about it" {
  play(() => {
    (haddads, okafors) = two_families()
    moved = move_a_sofa(haddads, okafors)
    first = open_lines(haddads, :supervisor)
    expect first.texts(css(".note")) is [note]
      and note.starts_with("Moved to Okafor by cam · Mar 1, 2027, 11:00")
    first.click("Went to Okafor")
    expect first.texts(css("h1")) == ["Okafor"]
    expect history(first) == ["Moved here from Haddad by cam", "Sofa × 1 · Donated · Mar 1, 2027"]

    second = open_lines(okafors, :supervisor)
    second.click("Came from Haddad")
    expect second.texts(css("h1")) == ["Haddad"]
    expect history(second) == [
      "Entered by cam",
      "Sofa × 1 · Donated · Mar 1, 2027",
      "Question from amal",
      "We did not get this. We were at the clinic.",
      "Moved to Okafor by cam",
    ]

    take_steps(okafors, moved, [:confirm, :accept])
    expect okafors.sheet().figures.held_back == 630 and free_at_home(okafors) == "$1,370.00"
    expect haddads.sheet().needs.any(it => it.essential.name == "Sofa" and it.missing == 1)
    expect open_lines(okafors, :supervisor).is_visible("Came from Haddad")
  })
}

test "a line that was corrected and moved on is traced back, one sheet at a time" {
  play(() => {
    (haddads, okafors) = two_families()
    moved = move_a_sofa(haddads, okafors)
    okafors.correct(moved, goods("Couch", 1, :donated))
    melnyks = Agency { ..haddads, family_id: haddads.open_another("Melnyk") }
    _ = okafors.move(moved, melnyks)
    office = open_lines(melnyks, :supervisor)
    office.click("Came from Okafor")
    expect office.is_visible("Went to Melnyk") and office.is_visible("Corrected by cam")
    office.click("Came from Haddad")
    expect office.is_visible("We did not get this. We were at the clinic.")

    office.visit("/families/{haddads.family_id}/lines/{moved}")
    expect office.is_visible("That line isn't on the sheet.")
  })
}

// Whether any of these is in what the person is sent of the sheet.
fn is_sent_any(person: TestClient, agency: Agency, secrets: List<Text>) -> Bool {
  reply = person.post_call(Server.sheets.get(agency.family_id))
  expect reply.contains("Sofa")
  secrets.any(secret => reply.contains(secret))
}

test "each family reads who moved a line, and nothing of the other family" {
  play(() => {
    (haddads, okafors) = two_families()
    moved = move_a_sofa(haddads, okafors)
    take_steps(okafors, moved, [:question])
    (first, second) = (open_lines(haddads, :family), open_lines(okafors, :family))
    expect first.texts(css(".note b")) == ["Moved to another family's sheet by cam"]
    second.click(css("summary"))
    expect second.texts(css(".history b"))
      == ["Moved here from another family's sheet by cam", "Question from ada"]

    expect not is_sent_any(haddads.family, haddads, ["Okafor", "ada@", okafors.family_id, moved])
    expect not is_sent_any(okafors.family, okafors, ["Haddad", "amal", "clinic", haddads.family_id])
  })
}

test "a caseworker is only told of the other family while that's theirs too" {
  play(() => {
    ((haddads, okafors), (dee, dee_id)) = (two_families(), invited("dee", :caseworker))
    _ = move_a_sofa(haddads, okafors)
    expect is_sent_any(haddads.caseworker, haddads, ["Okafor"])
    okafors.give_to(dee_id)
    expect not is_sent_any(haddads.caseworker, haddads, ["Okafor", okafors.family_id])
    expect not is_sent_any(dee, okafors, ["Haddad", "amal", "clinic", haddads.family_id])
  })
}
