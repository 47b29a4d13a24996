// Paying a bill through the page. Each scene starts with $810 held back and $1,190 free.
import test_tabs { BrowserTab, css }
import server/scenarios { becomes_true }
import ../share/entries { Goods }
import ./bills
import ./main { play }
import ./helpers/agency { Agency, attempt }
import ./helpers/samples { goods, payment, rent, terms_of, today }
import ./helpers/screens { asked, open_bills, reasons, shortness, shown_bills, shown_free, split }

with scenarios, test_tabs

const pay_the_rent = "Pay Rent, due Apr 1, 2027"

// What's spent, being checked, kept for bills and free, and then each bill's status.
fn outline(agency: Agency) -> Text {
  home = open_bills(agency, :family)
  amounts = home.texts(css(".sum .amount")).map(it => it.replace("− ", ""))
  ([1, 3, 6, 7].map(at => copy amounts[at]) + home.texts(css(".standing > span"))).join(" | ")
}

fn line_id(agency: Agency, at: Int) -> Text { agency.sheet().lines[at].version.id }

test "the rent is paid in two parts, and what's free never moves" {
  play(() => {
    agency = Agency.with_standard_list(allowance: 2_000)
    _ = agency.add_bill(rent())
    desk = open_bills(agency, :caseworker)
    desk.click(pay_the_rent)
    expect desk.value("Total cost ($)") == "700.00" and desk.value("Description") == "Rent"
    desk.type("Total cost ($)", "300")
    desk.click("Add to the sheet")
    expect outline(agency) == "$0.00 | $300.00 | $400.00 | $490.00 | Due | Unpaid: $400.00"

    desk.click(pay_the_rent)
    expect desk.value("Total cost ($)") == "400.00"
    desk.click("Add to the sheet")
    expect desk.count(css("dialog")) == 0 and not desk.is_visible(pay_the_rent)
    expect outline(agency) == "$0.00 | $700.00 | $0.00 | $490.00 | Being checked | Unpaid: $0.00"

    home = agency.family.open_tab("/")
    expect home.texts(css(".line .about"))
      == List.filled(2, Text("Mar 1, 2027 · For the bill: Rent, due Apr 1, 2027"))
    expect home.texts(css(".line:first-child .answers button"))
      == ["Yes, it was paid", "Something is wrong"]
    for at in 0..2 {
      home.click(css(".line:nth-child({at + 1}) .answers .primary"))
      attempt(agency, agency.supervisor, line_id(agency, at), :accept)
    }

    expect outline(agency) == "$700.00 | $0.00 | $0.00 | $490.00 | Paid | Unpaid: $0.00"
    attempt(agency, agency.family, line_id(agency, 1), :question)
    expect outline(agency) == "$300.00 | $400.00 | $0.00 | $490.00 | Questioned | Unpaid: $0.00"
    attempt(agency, agency.caseworker, line_id(agency, 1), :withdraw)
    expect outline(agency) == "$300.00 | $0.00 | $400.00 | $490.00 | Due | Unpaid: $400.00"
  })
}

test "an overpayment is moved to another bill, and stays when that's cancelled" {
  play(() => {
    agency = Agency.with_standard_list(allowance: 2_000)
    rent_id = agency.add_bill(rent())
    _ = agency.add_bill(terms_of("Electricity", 100, "2027-03-20"))
    desk = open_bills(agency, :caseworker)
    expect desk.texts(css(".bill h3")) == ["Electricity", "Rent"]
    expect split(desk) == "− $810.00 | − $800.00 | $390.00"
    desk.click("Pay Electricity, due Mar 20, 2027")
    desk.type("Total cost ($)", "130")
    desk.click("Add to the sheet")
    expect split(desk) == "− $810.00 | − $700.00 | $360.00"

    desk.click("All lines")
    desk.click("Correct Electricity")
    desk.type("Or a bill", "Rent, due Apr 1, 2027 ($700.00 unpaid)")
    desk.click("Save the correction")
    expect outline(agency)
      == "$0.00 | $130.00 | $670.00 | $390.00 | Due | Unpaid: $100.00 | Due | Unpaid: $570.00"
    desk.click(css("summary"))
    expect desk.texts(css(".history p")) == [
      "Electricity · $130.00 · Mar 1, 2027 · For the bill: Electricity, due Mar 20, 2027",
      "Rent · $130.00 · Mar 1, 2027 · For the bill: Rent, due Apr 1, 2027",
    ]

    agency.cancel_bill(rent_id)
    expect outline(agency)
      == "$0.00 | $130.00 | $100.00 | $960.00 | Due | Unpaid: $100.00 | Cancelled | Unpaid: $0.00"
    attempt(agency, agency.family, line_id(agency, 0), :confirm)
    attempt(agency, agency.supervisor, line_id(agency, 0), :accept)
  })
}

test "a payment may use the money for essentials, but no more than remains" {
  play(() => {
    agency = Agency.with_standard_list(allowance: 2_000)
    _ = agency.add_bill(rent(1_500))
    desk = open_bills(agency, :caseworker)
    expect split(desk) == "− $810.00 | − $1,190.00 | $0.00"
    expect shortness(desk) == ["The bills are short by $310.00."]

    warned: List<Text> = ["This uses $310.00 of the money for essentials."]
    desk.click(pay_the_rent)
    desk.type("Total cost ($)", "2000.01")
    desk.click("Add to the sheet")
    expect desk.is_visible("That's more than the $2,000.00 that remains of the allowance.")
    desk.type("Total cost ($)", "1500")
    expect desk.texts(css("dialog .alert.warning")) == warned
    desk.click("Add to the sheet")
    desk.click("All lines")
    expect desk.texts(css(".line .alert")) == warned
    expect split(desk) == "− $500.00 | − $0.00 | $0.00" and shortness(desk) == []
  })
}

test "the form keeps a bill apart from an essential and from a donation" {
  play(() => {
    agency = Agency.with_standard_list(allowance: 2_000)
    id = agency.add_bill(rent())
    desk = open_bills(agency, :caseworker)
    desk.click("Add an item")
    desk.type("Essential", agency.bed_id)
    desk.click("Donated")
    desk.type("Or a bill", id)
    expect desk.value("Description") == "Rent" and desk.value("Total cost ($)") == "700.00"
    desk.click("Add to the sheet")
    expect agency.sheet().lines[0].entry == payment(id, 700)

    desk.click("All lines")
    desk.click("Correct Rent")
    if each(true, false) { desk.type("Essential", agency.bed_id) } else { desk.click("Donated") }
    desk.click("Save the correction")
    expect agency.sheet().lines[0].entry.bill_id() is none
  })
}

test "a bill that's kept after all is paid to someone, whom its card names as it would a donor" {
  play(() => {
    agency = Agency.with_standard_list(allowance: 2_000)
    _ = agency.add_bill(rent())
    desk = open_bills(agency, :caseworker)
    desk.click("Cancel Rent, due Apr 1, 2027")
    desk.type("Why is it cancelled?", "They may move.")
    desk.click("Keep the bill")
    expect desk.count(css("dialog")) == 0 and shown_free(desk) == "$490.00"
    expect shown_bills(desk) == ["Rent | Due date: Apr 1, 2027 | Due | Unpaid: $700.00"]

    desk.click(pay_the_rent)
    expect not desk.is_visible("Shop")
    desk.type("Paid to", "Oak Lettings")
    desk.click("Add to the sheet")
    desk.click("Add an item")
    desk.type("Essential", "Sofa (1 to find)")
    desk.click("Donated")
    desk.type("Donor", "Food bank")
    desk.click("Add to the sheet")
    desk.click("All lines")
    expect desk.texts(css(".line .about")) == [
      "Mar 1, 2027 · Food bank · On the list: Sofa, $180.00 each",
      "Mar 1, 2027 · Oak Lettings · For the bill: Rent, due Apr 1, 2027",
    ]
  })
}

fn bill_options(desk: BrowserTab) -> List<Text> {
  desk.texts(css("dialog option")).filter(it => it.starts_with("Rent"))
}

test "a cancelled bill is only offered to a payment that it already has" {
  play(() => {
    agency = Agency.with_standard_list(allowance: 2_000)
    id = agency.add_bill(rent())
    _ = agency.enter(payment(id, 100))
    agency.cancel_bill(id)
    desk = open_bills(agency, :caseworker)
    desk.click("Add an item")
    expect bill_options(desk) == []
    desk.click("Cancel")

    desk.click("All lines")
    desk.click("Correct Rent")
    desk.type("Or a bill", "Not toward a bill")
    desk.type("Or a bill", "Rent, due Apr 1, 2027 (cancelled)")
    desk.type("Total cost ($)", "90")
    desk.click("Save the correction")
    expect agency.sheet().lines[0].entry == payment(id, 90)
  })
}

test "a payment that's typed while its bill is cancelled is refused, and says why" {
  play(() => {
    agency = Agency.with_standard_list(allowance: 2_000)
    id = agency.add_bill(rent())
    desk = open_bills(agency, :caseworker)
    desk.click(pay_the_rent)
    desk.type("Total cost ($)", "300")
    agency.cancel_bill(id)
    expect becomes_true(15s, () => bill_options(desk) == ["Rent, due Apr 1, 2027 (cancelled)"])
    desk.click("Add to the sheet")
    expect desk.is_visible("That bill has been cancelled, so it takes no new payments.")
  })
}

test "what was typed toward one bill doesn't turn up in another form" {
  play(() => {
    agency = Agency.with_standard_list(allowance: 2_000)
    _ = agency.caseworker.send(Server.bills.add(agency.family_id, rent(), 2))
    desk = open_bills(agency, :caseworker)
    desk.click(pay_the_rent)
    desk.type("Total cost ($)", "300")
    desk.click(css("dialog button", text: "Cancel"))
    desk.click("Pay Rent, due May 1, 2027")
    expect desk.value("Total cost ($)") == "700.00"
    desk.click(css("dialog button", text: "Cancel"))
    desk.click("Add an item")
    expect desk.value("Description") == ""
  })
}

// With $2,100 of bills, whatever is paid beyond a bill comes out of the other's money.
test "a form warns of just the part of a payment that overpays its bill, as its card then does" {
  play(() => {
    agency = Agency.with_standard_list(allowance: 2_000)
    (id, _) = (agency.add_bill(rent()), agency.add_bill(terms_of("Deposit", 1_400, "2027-04-02")))
    _ = agency.enter(payment(id, 500, "First part"))
    desk = open_bills(agency, :caseworker)
    desk.click(pay_the_rent)
    expect desk.count(css("dialog .alert")) == 0
    desk.type("Total cost ($)", "230")
    warned: List<Text> = ["This uses $30.00 of the money for bills."]
    expect desk.texts(css("dialog .alert")) == warned
    desk.click("Add to the sheet")

    desk.click("All lines")
    expect desk.texts(css(".line .alert")) == warned + warned
    desk.click("Correct Rent")
    expect desk.texts(css("dialog .alert")) == warned
    desk.type("Total cost ($)", "200")
    expect desk.count(css("dialog .alert")) == 0
  })
}

// ## Asking the family

const payment_reasons: List<Text> = [
  "This was not paid.",
  "The amount looks wrong.",
  "We have another question.",
]

test "a family is asked whether their rent was paid, and can say that it wasn't" {
  play(() => {
    agency = Agency.with_standard_list(allowance: 2_000)
    id = agency.enter(payment(agency.add_bill(rent()), 700))
    home = agency.family.open_tab("/")
    expect asked(home) == ["Were these paid?", "Say yes only to what was really paid."]
    expect home.texts(css(".line h3")) == ["Rent"]
    home.click("Something is wrong: Rent")
    expect reasons(home) == payment_reasons
    home.click("This was not paid.")
    home.click("Send the question")
    expect agency.caseworker.open_tab("/to-do").texts(css(".note p")) == ["This was not paid."]

    // The question keeps its words once the line is no longer a payment.
    agency.correct(id, goods("Rug", 1, :bought(70)))
    home.reload()
    home.click(css("summary"))
    expect home.texts(css(".history p"))[1] == "This was not paid."
    expect asked(home) == ["Did these reach you?", "Say yes only to what you really received."]
  })
}

test "with a bed to answer as well, the heading fits both, and each has its own reasons" {
  play(() => {
    agency = Agency.with_standard_list(allowance: 2_000)
    _ = agency.enter(payment(agency.add_bill(rent()), 700))
    _ = agency.enter(agency.beds(1, :bought(150)))
    home = agency.family.open_tab("/")
    expect asked(home) == [
      "Did these reach you, and were the bills paid?",
      "Say yes only to what you really received, or to what was really paid.",
    ]

    home.click("Something is wrong: Rent")
    expect reasons(home) == payment_reasons
    home.click("Cancel")
    home.click("Something is wrong: Beds × 1")
    expect reasons(home) == [
      "We did not get this.",
      "We got a different number or amount.",
      "It is broken or we cannot use it.",
      "The price looks wrong.",
      "We have another question.",
    ]
  })
}

test "a payment for more than one of something still says how many" {
  play(() => {
    agency = Agency.with_standard_list(allowance: 2_000)
    bill_id = agency.add_bill(rent())
    _ = agency.enter(:goods(Goods {
      need_id: none,
      bill_id,
      title: "A week's rent",
      quantity: 2,
      origin: :bought(350),
      date: today(),
    }))

    expect agency.family.open_tab("/").texts(css(".line h3")) == ["A week's rent × 2"]
  })
}
