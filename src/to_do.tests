import test_tabs { BrowserTab, css }
import server/scenarios { becomes_true, wait }
import ./main { play }
import ./helpers/accounts { family_member, invited, signed_in }
import ./helpers/agency { Agency, attempt, busy_agency }
import ./helpers/samples { goods, payment, terms_of }
import ./helpers/screens { open_bills, open_in, shown_bills }

with scenarios, test_tabs

test "a supervisor's list starts with the longest wait, and shrinks as they accept" {
  play(() => {
    haddads = Agency()
    family_id = haddads.open_for_okoros(haddads.caseworker_id)
    ada = family_member(signed_in("admin"), family_id, "ada")
    okoros = Agency { ..haddads, family_id, family: ada }
    _ = okoros.confirmed(goods("Rug", 1, :bought(40)))
    wait(1h)
    _ = (haddads.confirmed(haddads.beds(2, :donated)), haddads.enter(haddads.beds(1, :donated)))

    tab = haddads.supervisor.open_tab("/to-do")
    expect tab.texts(css("main :is(h2, h3)")) == ["Okoro", "Rug × 1", "Haddad", "Beds × 2"]
    expect tab.is_visible("$960.00 of $1,000.00 remains") and tab.texts(css("nav .badge")) == ["2"]
    tab.click("Accept Rug × 1")
    expect tab.texts(css("main h3")) == ["Beds × 2"] and tab.texts(css("nav .badge")) == ["1"]
  })
}

test "a question is only on the list of the family's own caseworker" {
  play(() => {
    tab = busy_agency().caseworker.open_tab("/to-do")
    expect tab.texts(css("main h3")) == ["Beds × 1"]
    tab.visit("/")
    expect tab.texts(css("tbody td")) == [
      "Haddad",
      "Mar 1, 2027",
      "cam",
      "1 for you 1 for the family",
      "1",
      "1",
      "$100.00",
      "$560.50",
    ]
    expect invited("dee", :caseworker).0
      .open_tab("/to-do")
      .is_visible("Nothing is waiting for you.")
  })
}

// ## Bills

// Adds four bills of $10, out of order, and returns the id of the one that's due first.
fn add_four_bills(agency: Agency) -> Text {
  for due in ["2027-03-09", "2027-03-01", "2027-03-08"] {
    _ = agency.add_bill(terms_of("Gas", 10, due))
  }

  agency.add_bill(terms_of("Gas", 10, "2027-02-28"))
}

fn is_marked(tab: BrowserTab) -> Bool {
  tab.visit("/")
  tab.texts(css("td .badge")).has("Overdue bill")
}

test "bills that are late or due within seven days are to do, and a late one marks its family" {
  play(() => {
    agency = Agency.with_standard_list(allowance: 2_000)
    late = add_four_bills(agency)
    expect open_bills(agency, :family).texts(css(".standing .badge"))
      == ["Overdue", "Due", "Due", "Due"]

    desk = agency.caseworker.open_tab("/to-do")
    expect shown_bills(desk) == [
      "Gas | Due date: Feb 28, 2027 | Overdue | Unpaid: $10.00",
      "Gas | Due date: Mar 1, 2027 | Due | Unpaid: $10.00",
      "Gas | Due date: Mar 8, 2027 | Due | Unpaid: $10.00",
    ]
    expect desk.texts(css("nav .badge")) == ["3"]
      and not desk.is_visible("Nothing is waiting for you.")

    office = agency.supervisor.open_tab("/to-do")
    for tab in [copy office, invited("dee", :caseworker).0.open_tab("/to-do")] {
      expect tab.is_visible("Nothing is waiting for you.") and tab.count(css("nav .badge")) == 0
    }

    expect is_marked(desk) and is_marked(office)
    agency.cancel_bill(late)
    expect not is_marked(desk) and not is_marked(office)
  })
}

test "what's late and what's to do go by the viewer's own date" {
  play(() => {
    agency = Agency.with_standard_list(allowance: 2_000)
    _ = add_four_bills(agency)
    desk = open_in("Pacific/Honolulu", "cam")  // It's just after 11 at night on 28 February there.
    expect not is_marked(desk)
    desk.visit("/to-do")
    expect desk.texts(css(".standing .badge")) == ["Due", "Due"]
      and desk.texts(css("nav .badge")) == ["2"]

    wait(62m)
    expect desk.texts(css(".standing .badge")) == ["Overdue", "Due", "Due"]
    expect desk.texts(css("nav .badge")) == ["3"] and is_marked(desk)
  })
}

test "a questioned bill is still late, until the rest is paid from the to-do list" {
  play(() => {
    agency = Agency.with_standard_list(allowance: 2_000)
    id = agency.add_bill(terms_of("Gas", 10, "2027-02-28"))
    attempt(agency, agency.family, agency.enter(payment(id, 4, "Gas")), :question)
    okoro = agency.open_for_okoros(agency.caseworker_id)
    _ = Agency { ..agency, family_id: okoro }.add_bill(terms_of("Water", 5, "2027-03-02"))

    desk = agency.caseworker.open_tab("/")
    expect is_marked(desk)
    desk.visit("/to-do")
    expect desk.texts(css(".bill :is(.standing .badge, a)"))
      == ["Questioned", "Haddad", "Due", "Okoro"]
    desk.click("Pay Gas, due Feb 28, 2027")
    desk.click("Add to the sheet")
    expect agency.sheet().lines[1].entry == payment(id, 6, "Gas")
    expect desk.texts(css(".bill h3")) == ["Water"] and desk.count(css("dialog")) == 0
    expect not is_marked(desk)
  })
}

test "the list of families says what's kept for bills, on the sheets that have one" {
  play(() => {
    agency = Agency.with_standard_list(allowance: 2_000)
    _ = agency.open_for_okoros(agency.caseworker_id)
    tab = agency.caseworker.open_tab("/")
    expect not tab.is_visible("Kept for bills")
    _ = agency.add_bill(terms_of("Rent", 700, "2027-04-01"))
    expect becomes_true(15s, () => tab.is_visible("Kept for bills"))
    expect tab.texts(css("tbody td")).chunks(9).map(cells => cells[6..].join(" | "))
      == ["$810.00 | $700.00 | $490.00", "$1,000.00 |  | $0.00"]
  })
}
