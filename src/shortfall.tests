// What's still to find, and the warning that a line uses the money for it.
import test_tabs { BrowserTab, css }
import server/scenarios { becomes_true, wait }
import ../share/money { Amount, Money }
import ./access { Part }
import ./main { play }
import ./helpers/agency { Agency, attempt, listed }
import ./helpers/samples { goods, handover, rent }
import ./helpers/screens { open_lines, open_sheet }

with scenarios, test_tabs

// ## Still to find

// What the caseworker's picker says about beds.
fn bed_option(agency: Agency) -> Text {
  desk = open_sheet(agency, :caseworker)
  desk.click("Add an item")
  desk.texts(css("option[value='{agency.bed_id}']")).join("")
}

test "a bed is covered while the family is being asked, but not once they say that it never came" {
  play(() => {
    agency = Agency.with_standard_list()
    id = agency.enter(agency.beds(1, :bought(140)))
    expect bed_option(agency) == "Bed (covered)"
    attempt(agency, agency.family, id, :question)
    expect bed_option(agency) == "Bed (1 to find, 1 questioned)"
    attempt(agency, agency.caseworker, id, :reply)
    expect bed_option(agency) == "Bed (covered)"
  })
}

test "the picker counts confirmed, waiting and questioned goods apart" {
  play(() => {
    agency = Agency()
    _ = agency.confirmed(agency.beds(1, :donated))
    attempt(agency, agency.supervisor, agency.enter(agency.beds(1, :donated)), :send_back)
    attempt(agency, agency.family, agency.enter(agency.beds(4, :donated)), :question)
    expect bed_option(agency) == "Bed (1 to find, 4 questioned)"
    _ = agency.enter(agency.beds(2, :donated))
    expect bed_option(agency) == "Bed (covered, 4 questioned)"
  })
}

// ## The warning

fn warning_of(amount: Str) -> Text { "This uses {amount} of the money for essentials." }

// Each card's title, newest first, followed by its warning if it has one.
fn cards(tab: BrowserTab) -> List<Text> { tab.texts(css(".line :is(h3, .alert)")) }

test "a gift card that uses the money for essentials warns everyone, until it's accepted" {
  play(() => {
    agency = Agency.with_standard_list()
    desk = open_lines(agency, :caseworker)
    desk.click("Add an item")
    desk.type("Description", "Gift card")
    desk.click("Bought")
    desk.type("Total cost ($)", "1000")
    expect desk.texts(css("dialog .alert")) == [warning_of("$485.00")]
    desk.click("Add to the sheet")

    id = agency.sheet().lines[0].version.id
    warned: List<Text> = ["Gift card × 1", warning_of("$485.00")]
    for part in Part.all { expect cards(open_lines(agency, part)) == warned }

    _ = agency.enter(agency.beds(1, :bought(140)))
    expect cards(open_lines(agency, :family)) == ["Beds × 1"] + warned
    attempt(agency, agency.family, id, :confirm)
    expect cards(agency.supervisor.open_tab("/to-do")) == warned
    attempt(agency, agency.supervisor, id, :accept)
    expect cards(open_lines(agency, :family)) == ["Beds × 1", "Gift card × 1"]
  })
}

test "a sheet's only line warns of just what it takes from the money for essentials" {
  play(() => {
    agency = Agency.with_standard_list()
    for (entry, amount) in [
      (goods("Rent", 1, :bought(515)), ""),
      (goods("Rent", 1, :bought(515.01)), "$0.01"),
      (agency.beds(1, :bought(655)), ""),
      (agency.beds(1, :bought(700)), "$45.00"),
      (agency.beds(1, :donated), ""),
    ] {
      id = agency.enter(entry)
      expected: List<Text> = if amount == "" { [] } else { [warning_of(amount)] }
      expect open_lines(agency, :family).texts(css(".line .alert")) == expected
      attempt(agency, agency.caseworker, id, :withdraw)
    }
  })
}

test "a handover warns once an essential has gone missing, and can still be accepted" {
  play(() => {
    agency = Agency.with_standard_list()
    bed = agency.confirmed(agency.beds(1, :donated))
    cash = agency.enter(handover(655))
    home = open_lines(agency, :family)
    expect cards(home) == ["Money handed over", "Beds × 1"]

    attempt(agency, agency.family, bed, :question)
    warned: List<Text> = ["Money handed over", warning_of("$140.00"), "Beds × 1"]
    expect becomes_true(15s, () => cards(home) == warned)
    attempt(agency, agency.family, cash, :confirm)
    attempt(agency, agency.supervisor, cash, :accept)
  })
}

test "a correction's form warns of the new cost, and not of the old one as well" {
  play(() => {
    agency = Agency.with_standard_list()
    id = agency.enter(agency.beds(1, :bought(700)))
    if each(true, false) { attempt(agency, agency.family, id, :question) }
    desk = open_lines(agency, :caseworker)
    desk.click("Correct Beds × 1")
    expect desk.texts(css("dialog .alert")) == [warning_of("$45.00")]
    desk.type("Total cost ($)", "655")
    expect desk.count(css("dialog .alert")) == 0
    desk.type("Essential", "Something that isn't on the list")
    expect desk.texts(css("dialog .alert")) == [warning_of("$140.00")]
    desk.click("Donated")
    expect desk.count(css("dialog .alert")) == 0
  })
}

test "a spare bed fills no need, so all of its cost can come from the money for essentials" {
  play(() => {
    agency = Agency.with_standard_list()
    _ = (
      agency.accepted(goods("Rent", 1, :bought(655))),
      agency.confirmed(agency.beds(1, :donated)),
    )
    _ = agency.enter(goods("Spare", 1, :bought(100), agency.bed_id))
    desk = open_lines(agency, :caseworker)
    desk.click("Correct Spare × 1")
    expect desk.texts(css("dialog .alert")) == [warning_of("$100.00")]
  })
}

fn bills_warning_of(amount: Str) -> Text { "This uses {amount} of the money for bills." }

test "a gift card warns of the money for bills, and then of both, but a bed warns of neither" {
  play(() => {
    agency = Agency.with_standard_list(allowance: 2_000)
    _ = agency.add_bill(rent())
    desk = open_lines(agency, :caseworker)
    desk.click("Add an item")
    desk.type("Description", "Gift card")
    desk.click("Bought")
    desk.type("Total cost ($)", "600")
    expect desk.texts(css("dialog .alert")) == [bills_warning_of("$110.00")]
    desk.click("Add to the sheet")
    expect cards(desk) == ["Gift card × 1", bills_warning_of("$110.00")]

    both: List<Text> = [warning_of("$110.00"), bills_warning_of("$700.00")]
    desk.click("Correct Gift card × 1")
    desk.type("Total cost ($)", "1300")
    expect desk.texts(css("dialog .alert")) == both
    desk.click("Save the correction")

    id = agency.sheet().lines[0].version.id
    _ = agency.enter(agency.beds(1, :bought(140)))
    for part in Part.all {
      expect cards(open_lines(agency, part)) == ["Beds × 1", "Gift card × 1"] + both
    }

    attempt(agency, agency.family, id, :confirm)
    expect cards(agency.supervisor.open_tab("/to-do")) == ["Gift card × 1"] + both
    attempt(agency, agency.supervisor, id, :accept)
    expect cards(open_lines(agency, :family)) == ["Beds × 1", "Gift card × 1"]
  })
}

test "a correction's form goes by the whole sheet, even where only its own line is shown" {
  play(() => {
    agency = Agency.with_standard_list(allowance: 2_000)
    _ = agency.add_bill(rent())
    _ = agency.confirmed(goods("Sofa", 1, :donated, listed(agency.supervisor, "Sofa").id))
    id = agency.enter(goods("Gift card", 1, :bought(800)))
    attempt(agency, agency.family, id, :question)

    desk = agency.caseworker.open_tab(each("/to-do", "/families/{agency.family_id}/lines/{id}"))
    expect desk.texts(css(".line h3")) == ["Gift card × 1"]
    desk.click("Correct Gift card × 1")
    expect desk.texts(css("dialog option")).has("Sofa (covered)")
    expect desk.texts(css("dialog .alert")) == [bills_warning_of("$130.00")]
    desk.type("Total cost ($)", "670")
    expect desk.count(css("dialog .alert")) == 0
    desk.type("Total cost ($)", "1400")
    expect desk.texts(css("dialog .alert")) == [warning_of("$30.00"), bills_warning_of("$700.00")]
  })
}

// With $650 of rent on the sheet, most of these leave too little for the beds and the table.
type Count = Int where 1 <= it <= 4
type Cost = Int where 1 <= it <= 85
type Reply = nothing | confirm | question | withdraw
data Purchase { is_beds: Bool, count: Count, cost: Cost }

// Types the purchase into the form that's open, and saves it as the newest line.
fn warns_as_its_card_will(agency: Agency, desk: BrowserTab, purchase: Purchase, button: Str) {
  desk.type(
    "Essential",
    if purchase.is_beds { agency.bed_id } else { "Something that isn't on the list" },
  )
  desk.type("Description", "Bargain")
  desk.type("How many", "{purchase.count}")
  desk.click("Bought")
  desk.type("Total cost ($)", "{purchase.cost}")
  in_form = desk.texts(css("dialog .alert"))
  desk.click(button)
  expect desk.count(css("dialog")) == 0
  expect desk.texts(css(".line:first-child .alert")) == in_form
}

test "on any sheet, each form gives the warning that the card then shows" (
  earlier: [(Purchase, Reply); 3],
  first: Purchase,
  second: Purchase,
  is_questioned: Bool,
) {
  set_time_limit(2m)
  play(() => {
    agency = Agency()
    _ = agency.enter(goods("Rent", 1, :bought(650)))
    for (purchase, reply) in earlier {
      cost = Amount.of(Money(purchase.cost)) else panic("that's an amount")
      need_id = if purchase.is_beds { agency.bed_id } else { agency.table_id }
      id = agency.enter(goods("Goods", purchase.count, :bought(cost), need_id))
      match reply {
        :nothing => {}
        :confirm => attempt(agency, agency.family, id, :confirm)
        :question => attempt(agency, agency.family, id, :question)
        :withdraw => attempt(agency, agency.caseworker, id, :withdraw)
      }
    }

    desk = open_lines(agency, :caseworker)
    desk.click("Add an item")
    warns_as_its_card_will(agency, desk, first, "Add to the sheet")
    if is_questioned {
      attempt(agency, agency.family, agency.sheet().lines[4].version.id, :question)
      wait(15s)  // The open sheet follows the change.
    }

    desk.click("Correct Bargain × {first.count}")
    desk.type("Shop", "Sleep Well")
    warns_as_its_card_will(agency, desk, second, "Save the correction")
  })
}
