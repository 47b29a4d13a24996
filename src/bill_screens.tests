// What the screens show of bills. Each scene starts with $810 held back and $1,190 free.
import test_tabs { BrowserTab, css, open_blank_tab }
import server/scenarios { becomes_true, wait }
import ./access { Part }
import ./main { play }
import ./helpers/agency { Agency, attempt, listed }
import ./helpers/samples { goods, handover, payment, rent, terms_of }
import ./helpers/screens {
  open_bills, open_in, open_sheet, shortness, shown_bills, shown_sum, split,
}

with scenarios, test_tabs

test "the rent is kept out of what's free, for everyone to see, and can't be handed over" {
  play(() => {
    agency = Agency.with_standard_list(allowance: 2_000)
    expect not agency.family.open_tab("/").screen().lower_ascii().contains("bills")
    _ = agency.add_bill(rent())
    for part in Part.all {
      tab = open_bills(agency, part)
      expect split(tab) == "− $810.00 | − $700.00 | $490.00" and shortness(tab) == []
      expect tab.texts(css(".legend li"))
        == ["Held back $810.00", "Kept for bills $700.00", "Free to hand over $490.00"]
      expect shown_bills(tab) == ["Rent | Due date: Apr 1, 2027 | Due | Unpaid: $700.00"]
    }

    refusal = "That's more than the $490.00 that's free to hand over."
    expect agency.enter(handover(490.01)) fails e and e.message == refusal
    desk = open_bills(agency, :caseworker)
    desk.click("Hand over money")
    expect desk.is_visible(
      "$490.00 is free, $810.00 is held back for essentials, and $700.00 is kept for bills."
    )
    desk.type("Amount ($)", "490.01")
    desk.click("Add to the sheet")
    expect desk.is_visible(refusal)
    desk.type("Amount ($)", "490")
    desk.click("Add to the sheet")
    desk.click("All lines")
    expect desk.texts(css(".line :is(.price, .alert)")) == ["$490.00"]
  })
}

test "a bill that's added after a handover is short, and the handover can only be lowered" {
  play(() => {
    agency = Agency.with_standard_list(allowance: 2_000)
    id = agency.enter(handover(1_190))
    _ = agency.add_bill(rent())
    home = agency.family.open_tab("/")
    expect split(home) == "− $810.00 | − $0.00 | $0.00"
    expect shortness(home) == ["The bills are short by $700.00."]
    expect home.texts(css(".line .alert")) == ["This uses $700.00 of the money for bills."]

    expect agency.correct(id, handover(1_190.01)) fails e and e.kind is :invalid
    agency.correct(id, handover(1_000))
    home.reload()
    expect split(home) == "− $810.00 | − $190.00 | $0.00"
    expect home.is_visible(
      "The bills need $700.00, so all that remains after the essentials is kept."
    )
    expect home.texts(css(".line .alert")) == ["This uses $510.00 of the money for bills."]

    attempt(agency, agency.family, id, :confirm)
    attempt(agency, agency.supervisor, id, :accept)
    home.reload()
    expect shortness(home) == ["The bills are short by $510.00."]
  })
}

test "the statement has the bills, their payments, and the same sum as the sheet" {
  play(() => {
    agency = Agency.with_standard_list(allowance: 2_000)
    (id, gas) = (agency.add_bill(rent(1_500)), agency.add_bill(terms_of("Gas", 40, "2027-02-28")))
    _ = agency.accepted(payment(id, 300))
    attempt(agency, agency.caseworker, agency.enter(payment(id, 25)), :withdraw)
    agency.cancel_bill(gas)

    tab = agency.family.open_tab("/")
    on_sheet = shown_sum(tab)
    tab.click("Statement")
    expect shown_sum(tab) == on_sheet and shortness(tab) == ["The bills are short by $310.00."]
    expect shown_bills(tab) == [
      "Gas | Due date: Feb 28, 2027 | Cancelled | Unpaid: $0.00",
      "Rent | Due date: Apr 1, 2027 | Due | Unpaid: $1,200.00",
    ]
    expect tab.texts(css(".payments li > span")) == [
      "Payment of $300.00 · Mar 1, 2027",
      "Accepted",
      "Payment of $25.00 · Mar 1, 2027",
      "Withdrawn",
    ]
    expect tab.texts(css(".bill small")).map(it => Text(it.cut_text(", 9:").0)) == [
      "Added by cam · Mar 1, 2027",
      "Cancelled by sue · Mar 1, 2027",
      "Added by cam · Mar 1, 2027",
    ]
    expect tab.texts(css(".bill .note p")) == ["The landlord waived it."]
  })
}

test "a bill turns overdue at the viewer's own midnight, on a page that's left open" {
  play(() => {
    agency = Agency.with_standard_list(allowance: 2_000)
    _ = agency.add_bill(terms_of("Gas", 40, "2027-03-01"))
    tab = open_in("Pacific/Kiritimati", "amal")  // It's just after 11 at night there.
    tab.click("Bills")
    wait(50m)
    expect tab.texts(css(".standing .badge")) == ["Due"]
    wait(12m)
    expect tab.texts(css(".standing .badge")) == ["Overdue"]
  })
}

// ## Adding and cancelling

fn start_a_bill(desk: BrowserTab, amount: Str, due: Str) {
  desk.click("Add a bill")
  desk.type("What it's for", "Rent")
  desk.type("Amount ($)", amount)
  desk.type("Due date", due)
}

test "three months of rent run short, less so after a donation, and less again once one is cancelled" {
  play(() => {
    agency = Agency.with_standard_list(allowance: 2_000)
    desk = open_sheet(agency, :caseworker)
    start_a_bill(desk, "700", "2027-03-31")
    desk.type("Repeat", "Monthly, 3 bills in all")
    desk.click("Add the bill")
    desk.click("Bills")
    expect desk.texts(css(".bill .about"))
      == ["Due date: Mar 31, 2027", "Due date: Apr 30, 2027", "Due date: May 31, 2027"]
    expect split(desk) == "− $810.00 | − $1,190.00 | $0.00"
    expect shortness(desk) == ["The bills are short by $910.00."]

    sofa = agency.enter(goods("Sofa", 1, :donated, listed(agency.supervisor, "Sofa").id))
    desk.reload()
    expect split(desk) == "− $810.00 | − $1,190.00 | $0.00"
    expect shortness(desk) == ["The bills are short by $730.00."]

    attempt(agency, agency.family, sofa, :confirm)
    office = open_bills(agency, :supervisor)
    expect split(office) == "− $630.00 | − $1,370.00 | $0.00"
    expect shortness(office) == ["The bills are short by $730.00."]
    expect not office.is_visible("Add a bill")
    office.click("Cancel Rent, due May 31, 2027")
    office.type("Why is it cancelled?", "They move in May.")
    office.click("Cancel the bill")
    expect office.count(css("dialog")) == 0 and office.count(css(".bill button")) == 2

    home = open_bills(agency, :family)
    expect split(home) == "− $630.00 | − $1,370.00 | $0.00"
    expect shortness(home) == ["The bills are short by $30.00."]
    expect shown_bills(home)[2] == "Rent | Due date: May 31, 2027 | Cancelled | Unpaid: $0.00"
    expect home.texts(css(".bill .note :is(b, p)")) == ["Cancelled by sue", "They move in May."]
    expect home.count(css(".bill button")) == 0 and not home.is_visible("Add a bill")
  })
}

test "the form takes a due date within a year of the caseworker's own date" {
  (zone, too_early, first, last, too_late) = each(
    ("Pacific/Honolulu", "2026-02-27", "2026-02-28", "2028-02-28", "2028-02-29"),
    ("Africa/Nairobi", "2026-02-28", "2026-03-01", "2028-03-01", "2028-03-02"),
  )
  play(() => {
    agency = Agency.with_standard_list(allowance: 2_000)
    desk = open_in(zone, "cam")
    desk.visit("/families/{agency.family_id}")
    for (refused, taken) in [(too_early, first), (too_late, last)] {
      start_a_bill(desk, "10", refused)
      desk.click("Add the bill")
      desk.type("Due date", taken)
      desk.click("Add the bill")
    }

    expect agency.sheet().bills.map(it => "{it.terms.due}") == [Text(first), Text(last)]
  })
}

test "a year of bills is added once, whatever the network does" {
  play(() => {
    agency = Agency.with_standard_list(allowance: 2_000)
    desk = open_sheet(agency, :caseworker)
    start_a_bill(desk, "700", "2027-04-01")
    desk.type("Repeat", "Monthly, 12 bills in all")
    desk.set_network(each(:lost_request(1), :lost_reply(1), :repeat(5s)))
    desk.click("Add the bill")
    wait(1m)
    expect agency.sheet().bills.size == 12 and desk.count(css("dialog")) == 0
  })
}
