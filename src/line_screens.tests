// What each person does to a line, through the page.
import test_tabs { BrowserTab, css, open_blank_tab }
import time
import server/scenarios { becomes_true, wait }
import ../share/steps { Action, Question, Reason }
import ./access { Part }
import ./lines
import ./main { play }
import ./sheets
import ./helpers/agency { Agency, attempt, can_take }
import ./helpers/samples { handover, not_received, possible_after }
import ./helpers/screens { open_lines, open_sheet, shown_free, shown_sum, sign_in_by_form }

with scenarios, test_tabs

fn start_on_beds(tab: BrowserTab) {
  tab.click("Add an item")
  tab.type("Essential", "Bed (3 to find)")
  tab.click("Bought")
}

// ## Entering

test "a caseworker enters a purchase, starting from what's missing" {
  play(() => {
    tab = open_sheet(Agency(), :caseworker)
    start_on_beds(tab)
    expect tab.value("Description") == "Bed" and tab.value("How many") == "3"
    tab.type("How many", "2")
    expect tab.is_visible("At the list price, that would be $200.00.")
    tab.type("Total cost ($)", "170")
    tab.type("Shop", "Sleep Well")
    tab.click("Add to the sheet")
    expect shown_free(tab) == "$470.00"

    tab.click("All lines")
    expect tab.texts(css(".line .top :is(h3, p, b)"))
      == ["Bed × 2", "$170.00", "Mar 1, 2027 · Sleep Well · On the list: Bed, $100.00 each"]
    tab.click("Add an item")
    tab.type("Essential", "Bed (1 to find)")
  })
}

test "a cost that was typed isn't charged once the item is marked as donated" {
  play(() => {
    agency = Agency()
    tab = open_sheet(agency, :caseworker)
    start_on_beds(tab)
    tab.type("Total cost ($)", "170")
    tab.click("Donated")
    tab.click("Add to the sheet")
    expect agency.sheet().lines[0].entry.is_donation() and shown_free(tab) == "$640.00"
  })
}

test "a caseworker is told when they hand over too much, and what they typed stays" {
  play(() => {
    tab = open_sheet(Agency(), :caseworker)
    tab.click("Hand over money")
    expect tab.is_visible("$640.00 is free, and $360.00 is held back for essentials.")
    tab.type("Amount ($)", "700")
    tab.click("Add to the sheet")
    expect tab.is_visible("That's more than the $640.00 that's free to hand over.")
    expect tab.value("Amount ($)") == "700"
    tab.type("Amount ($)", "600")
    tab.click("Add to the sheet")
    expect shown_free(tab) == "$40.00"
  })
}

test "how a handover was given can be corrected, but a correction has to change something" {
  play(() => {
    desk = open_lines(Agency.with_standard_list(allowance: 2_000), :caseworker)
    desk.click("Hand over money")
    desk.type("Amount ($)", "50")
    desk.type("Given as", "Prepaid card")
    desk.click("Add to the sheet")
    expect desk.texts(css(".line .about")) == ["Mar 1, 2027 · Prepaid card"]

    desk.click("Correct Money handed over")
    desk.click("Save the correction")
    expect desk.is_visible("You haven't changed anything.")
    desk.type("Given as", "Bank transfer")
    desk.click("Save the correction")
    expect desk.texts(css(".line .about")) == ["Mar 1, 2027 · Bank transfer"]
    desk.click(css("summary"))
    expect desk.texts(css(".history p")) == [
      "Money handed over · $50.00 · Mar 1, 2027 · Prepaid card",
      "Money handed over · $50.00 · Mar 1, 2027 · Bank transfer",
    ]
    expect shown_free(desk) == "$1,140.00"
  })
}

test "tomorrow's date is refused in the afternoon, when it has come in other countries" {
  play(() => {
    agency = Agency()
    wait(6h)
    tab = open_sheet(agency, :caseworker)
    tab.click("Hand over money")
    tab.type("Amount ($)", "100")
    tab.type("Date", "2027-03-02")
    tab.click("Add to the sheet")
    expect agency.sheet().lines.is_empty()
  })
}

test "a form that was left open past midnight takes the new day's date" {
  play(() => {
    agency = Agency()
    tab = open_sheet(agency, :caseworker)
    tab.click("Hand over money")
    tab.type("Amount ($)", "100")
    wait(16h)
    tab.type("Date", "2027-03-02")
    tab.click("Add to the sheet")
    expect agency.sheet().lines.map(it => "{it.entry.date()}") == ["2027-03-02"]
  })
}

// None of these changes its clocks.
table Zone   | id: Str              | hours_ahead: Int {
  honolulu   | "Pacific/Honolulu"   | -10
  phoenix    | "America/Phoenix"    | -7
  nairobi    | "Africa/Nairobi"     | 3
  kiritimati | "Pacific/Kiritimati" | 14
}

type Hour = Int where 0 <= it < 24

// Tries tomorrow and then today in the form that's open.
fn saves_only_today(agency: Agency, tab: BrowserTab, today: time.Date, button: Str) {
  before = agency.sheet().lines
  tab.type("Date", "{today.plus_days(1) else panic("that is a date")}")
  tab.click(button)
  expect agency.sheet().lines == before

  tab.type("Date", "{today}")
  tab.click(button)
  after = agency.sheet().lines
  expect after != before and after.last()?.entry.date() == today
}

test "at any hour and in any zone, each form takes the caseworker's today but not their tomorrow" (
  zone: Zone,
  hours_later: Hour,
) {
  set_time_limit(2m)
  play(() => {
    (agency, tab) = (Agency(), open_blank_tab())
    wait(1h * hours_later)
    today = time.date(Clock.now() + 1h * zone.hours_ahead)
    tab.set_time_zone(zone.id)
    tab.visit("/families/{agency.family_id}")
    sign_in_by_form(tab, "cam", "a-password")

    tab.click("Hand over money")
    tab.type("Amount ($)", "100")
    saves_only_today(agency, tab, today, "Add to the sheet")

    start_on_beds(tab)
    tab.type("Total cost ($)", "170")
    saves_only_today(agency, tab, today, "Add to the sheet")

    tab.click("All lines")
    tab.click("Correct Bed × 3")
    tab.type("Total cost ($)", "160")
    saves_only_today(agency, tab, today, "Save the correction")
  })
}

test "a line is entered once, whatever the network does" {
  play(() => {
    agency = Agency()
    tab = open_sheet(agency, :caseworker)
    tab.click("Hand over money")
    tab.type("Amount ($)", "100")
    tab.set_network(each(:lost_request(1), :lost_reply(1), :repeat(5s)))
    tab.click("Add to the sheet")
    wait(45s)
    expect agency.sheet().lines.size == 1 and shown_free(tab) == "$540.00"
  })
}

// ## Answering and deciding

test "the family's tick frees what was held back, and lets the supervisor accept" {
  play(() => {
    agency = Agency()
    id = agency.enter(agency.beds(3, :bought(270)))
    (home, office) = (agency.family.open_tab("/"), open_sheet(agency, :supervisor))
    office.click("All lines")
    expect shown_free(home) == "$370.00" and office.texts(css(".line button")) == ["Return"]

    home.click("Yes, we got it: Beds × 3")
    expect shown_free(home) == "$670.00" and home.is_disabled("Yes, we got it: Beds × 3")
    expect home.is_visible("Nothing is waiting for you.")

    expect becomes_true(15s, () => office.is_visible("Accept Beds × 3"))
    office.click("Accept Beds × 3")
    expect agency.line(id).stage is :accepted and shown_free(office) == "$670.00"
  })
}

test "a question reaches the caseworker, whose correction goes back to the family" {
  play(() => {
    agency = Agency()
    _ = agency.enter(agency.beds(3, :bought(270)))
    home = agency.family.open_tab("/")
    home.click("Something is wrong: Beds × 3")
    home.click("We got a different number or amount.")
    home.type("Tell us more if you wish, in any language", "Only two came.")
    home.click("Send the question")

    desk = open_sheet(agency, :caseworker)
    expect desk.texts(css(".note p")) == ["We got a different number or amount. Only two came."]
    desk.click("Correct Beds × 3")
    desk.type("How many", "2")
    desk.type("Total cost ($)", "180")
    desk.click("Save the correction")

    home.reload()
    home.click("Yes, we got it: Beds × 2")
    expect shown_free(home) == "$660.00"
    home.click(css("summary"))
    expect home.texts(css(".history b"))
      == ["Entered by cam", "Question from amal", "Corrected by cam", "Confirmed by amal"]
    expect home.texts(css(".history p"))[0] == "Beds × 3 · $270.00 · Mar 1, 2027"
  })
}

test "a supervisor returns a line, and the caseworker replies or withdraws it" {
  play(() => {
    agency = Agency()
    id = agency.confirmed(handover(100))
    office = open_sheet(agency, :supervisor)
    office.click("Return Money handed over")
    office.type("What should the caseworker look at?", "Is this entered twice?")
    office.click("Return the line")

    desk = open_sheet(agency, :caseworker)
    expect desk.texts(css(".note p")) == ["Is this entered twice?"]
    if each(true, false) {
      desk.click("Reply Money handed over")
      desk.type("Your reply", "No, there were two.")
      desk.click("Send the reply")
      expect agency.line(id).stage is :confirmed and shown_free(desk) == "$540.00"
    } else {
      desk.click("Withdraw Money handed over")
      desk.type("Why shouldn't it count?", "Yes, sorry.")
      desk.click("Withdraw the line")
      expect agency.line(id).stage is :withdrawn and shown_free(desk) == "$640.00"
    }
  })
}

test "a family questions an accepted line, which then needs a new tick and a new acceptance" {
  play(() => {
    agency = Agency.with_standard_list()
    id = agency.accepted(agency.beds(1, :bought(140)))
    home = agency.family.open_tab("/")
    settled = "$1,325.00 | − $140.00 | − $0.00 | − $0.00 | $1,185.00 | − $670.00 | $515.00"
    expect shown_sum(home) == settled

    home.click("All lines")
    home.click("Something is wrong: Beds × 1")
    home.click("It is broken or we cannot use it.")
    home.click("Send the question")
    expect shown_sum(home)
      == "$1,325.00 | − $0.00 | − $0.00 | − $140.00 | $1,185.00 | − $810.00 | $375.00"
    expect agency.supervisor.send(Server.sheets.list())[0].questions == 1
    expect agency.caseworker.open_tab("/to-do").texts(css(".note p"))
      == ["It is broken or we cannot use it."]
    expect attempt(agency, agency.supervisor, id, :accept) fails e and e.kind is :invalid

    attempt(agency, agency.caseworker, id, :reply)
    expect attempt(agency, agency.supervisor, id, :accept) fails e and e.kind is :invalid
    attempt(agency, agency.family, id, :confirm)
    attempt(agency, agency.supervisor, id, :accept)
    home.reload()
    expect shown_sum(home) == settled
    expect agency.line(id).history.count(event => event.step is :accepted) == 2
  })
}

test "a tick is stopped once if the amount changed while the family was looking away" {
  play(() => {
    agency = Agency()
    id = agency.enter(handover(50))
    home = agency.family.open_tab("/")
    agency.correct(id, handover(500))
    expect becomes_true(15s, () => home.texts(css(".price")) == ["$500.00"])

    home.click("Yes, we got it: Money handed over")
    expect home.has_text(css("body"), "has changed since") and agency.line(id).stage is :waiting
    home.click("Yes, we got it: Money handed over")
    expect agency.line(id).stage is :confirmed
  })
}

// ## Notes that are waiting for an answer

test "a question and a return on one line are both shown, and the question is counted" {
  is_questioned_first = each(true, false)
  play(() => {
    agency = Agency()
    id = agency.enter(agency.beds(3, :bought(270)))
    if is_questioned_first {
      agency.family.send(Server.lines.question(agency.seen(id), not_received))
    }

    agency.supervisor.send(Server.lines.send_back(agency.seen(id), "Add the receipt."))
    if not is_questioned_first {
      agency.family.send(Server.lines.question(agency.seen(id), not_received))
    }

    notes = agency.caseworker.open_tab("/to-do").texts(css(".note p")).sorted()
    questions = agency.supervisor.send(Server.sheets.list())[0].questions
    expect notes == ["Add the receipt.", "We did not get this."] and questions == 1
  })
}

// Takes the step, and returns what the card should say if it's a question or a return.
fn take_with_note(agency: Agency, id: Str, action: Action, number: Int) -> Text? {
  note = Reason.of("Note {number}") else panic("that's short enough")
  match action {
    :question => {
      asked = Question { concern: :not_received, remark: Text(note) }
      agency.family.send(Server.lines.question(agency.seen(id), asked))
      return "We did not get this. {note}"
    }
    :send_back => {
      agency.supervisor.send(Server.lines.send_back(agency.seen(id), note))
      return Text(note)
    }
    :correct => agency.correct(id, agency.beds(3, :bought(agency.line(id).entry.cost() + 1)))
    else => attempt(agency, agency.acting_as(access.part_for(action)), id, action)
  }

  none
}

test "after any steps, no question or return is out of sight until it's been dealt with" (
  actions: [Action; 60],
) {
  set_time_limit(2m)
  play(() => {
    agency = Agency()
    var id = agency.enter(agency.beds(3, :bought(270)))
    desk = open_lines(agency, :caseworker)
    var unanswered: List<Text> = [], is_asking = false
    for number, action in actions {
      if agency.line(id).stage is :withdrawn | :moved {
        id = agency.enter(agency.beds(3, :bought(270)))
      }

      if not can_take(agency, id, action) { continue }
      if take_with_note(agency, id, action, number) is some(note) { unanswered.push(note) }
      if action is :reply | :correct | :withdraw | :move | :accept { unanswered.clear() }
      if action is :reply | :correct | :withdraw | :move | :confirm { is_asking = false }
      if action is :question { is_asking = true }

      wait(15s)  // The open sheet follows the change.
      expect desk.texts(css(".note p")).filter(it => it.contains("Note ")) == unanswered
      expect agency.supervisor.send(Server.sheets.list())[0].questions
        == if is_asking { 1 } else { 0 }
    }
  })
}

// ## Too many steps in a row

const must_wait = "That is too many changes in a row. Someone else has to answer first."

test "when a family's buttons go after 20 questions, the card says why" {
  play(() => {
    agency = Agency()
    id = agency.enter(agency.beds(3, :bought(270)))
    for _ in 0..20 { attempt(agency, agency.family, id, :question) }
    home = agency.family.open_tab("/")
    home.click("All lines")
    expect home.count(css(".line button")) == 0 and home.is_visible(must_wait)

    attempt(agency, agency.caseworker, id, :reply)
    expect becomes_true(15s, () => home.count(css(".line button")) == 2)
    expect not home.is_visible(must_wait)
  })
}

test "in any long run of steps, a card says to wait just when it leaves out a step" (
  before: [Action; 3],
  part: Part,
  choices: [u8; 22],
) {
  set_time_limit(2m)
  play(() => {
    agency = Agency()
    id = agency.enter(agency.beds(3, :bought(270)))
    for action in before {
      if action is not :withdraw | :move and can_take(agency, id, action) {
        _ = take_with_note(agency, id, action, 0)
      }
    }

    tab = open_lines(agency, part)
    for choice in choices {
      steps = agency.line(id).history.map(event => event.step)
      possible = possible_after(steps).filter(action => access.part_for(action) == part)
      offered = possible.filter(action => can_take(agency, id, action))
      wait(2s)  // The open sheet follows the change.
      expect tab.is_visible(must_wait) == (offered != possible)

      going_on = offered.filter(action => action is not :withdraw | :move)
      if going_on.is_empty() { return }
      _ = take_with_note(agency, id, going_on[Int(choice) % going_on.size], 0)
    }
  })
}
