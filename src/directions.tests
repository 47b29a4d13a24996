// Text that runs in both directions. A browser reorders a date, an amount or a name with whatever
// is beside it, unless it has a <bdi> to itself.
import test_tabs { BrowserTab, css }
import server/scenarios
import ../share/entries { Entry, Goods, Source }
import ../share/money { Amount }
import ../share/needs { Essential, Title }
import ../share/steps { Question }
import ./access { Part }
import ./bills
import ./essentials
import ./families
import ./lines
import ./main { play }
import ./helpers/accounts { family_member, invited, signed_in }
import ./helpers/agency { Agency, attempt }
import ./helpers/samples { details_for, handover, payment, rent, terms_of, today }

with scenarios, test_tabs

fn bought(title: Title, cost: Amount, source: Source, need_id: Text? = none) -> Entry {
  :goods(Goods { need_id, title, origin: :bought(cost), source, date: today() })
}

// What's kept in one piece there, without the unseen marks that Arabic dates and amounts have.
fn pieces(tab: BrowserTab, place: Str) -> List<Text> {
  tab.texts(css("{place} bdi")).map(it => it.replace("\u{200f}", "").replace("\u{a0}", " "))
}

fn open_histories(tab: BrowserTab) {
  for number in 1..=tab.count(css(".line")) { tab.click(css(".line:nth-child({number}) summary")) }
}

test "in Arabic, each date, amount and shop is in one piece, on cards, bills and the statement" {
  play(() => {
    agency = Agency.with_standard_list(allowance: 2_000)
    _ = agency.enter(payment(agency.add_bill(rent()), 700))
    _ = agency.enter(handover(200))
    _ = agency.enter(bought("Twin bed", 250, "7-Eleven"))
    _ = agency.enter(bought("Lamp", 20, "99 Cents Only"))
    home = agency.family.open_tab("/?lang=ar")
    open_histories(home)

    // These are in the order that they're read, from the right. So each date is drawn as
    // 2027/03/01.
    (march, april, time): (Text, Text, Text) = ("01/03/2027", "01/04/2027", "01/03/2027، 9:00 ص")
    expect pieces(home, ".about")
      == [march, "Rent", april, march, march, "7-Eleven", march, "99 Cents Only"]
    expect pieces(home, ".history p") == [
      "Rent", "700.00 US$", march, "Rent", april,
      "مال تم تسليمه", "200.00 US$", march,
      "Twin bed", "250.00 US$", march, "7-Eleven",
      "مصباح", "20.00 US$", march, "99 Cents Only",
    ]
    expect pieces(home, ".line:first-child .history small") == ["cam", time]

    bill: List<Text> = ["Rent", "700.00 US$", april, "0.00 US$", "700.00 US$", march, "cam", time]
    home.click("الفواتير")
    expect pieces(home, ".bill") == bill
    home.click("كشف الحساب")
    expect pieces(home, ".bill") == bill
  })
}

test "in English, a shop with an Arabic name leaves the date and the amount beside it whole" {
  play(() => {
    agency = Agency.with_standard_list(allowance: 2_000)
    _ = agency.enter(bought("سرير 2", 250, "سوق 24"))
    home = agency.family.open_tab("/")
    open_histories(home)
    expect pieces(home, ".history p") == ["سرير 2", "$250.00", "Mar 1, 2027", "سوق 24"]

    lefts = home.bounding_boxes(css(".history p bdi")).map(box => box.x)
    expect every i in 1..lefts.size { lefts[i - 1] < lefts[i] }
  })
}

// ## Every screen that shows a sheet

// Everything that's typed in this scene begins with "7-", and is otherwise one word.
fn agency_with_marked_text() -> Agency {
  ((sue, _), (cam, cam_id)) = (invited("7-sue", :supervisor), invited("7-cam", :caseworker))
  bed_id = sue.send(Server.essentials.add(Essential { name: "7-bed", list_price: 100 }))
  table_id =
    sue.send(Server.essentials.add(Essential { name: "7-table", list_price: 1, basis: :home }))
  family_id = sue.send(Server.families.open(details_for("7-haddad", cam_id)))
  amal = family_member(signed_in("admin"), family_id, "7-amal")
  agency = Agency {
    supervisor: sue,
    caseworker: cam,
    family: amal,
    caseworker_id: cam_id,
    family_id,
    bed_id,
    table_id,
  }

  // One line goes through every step that has words, and the rest take each other form.
  id = agency.enter(bought("7-rug", 5, "7-Eleven"))
  agency.correct(id, bought("7-<b>mat</b>", 6, "7-سوق"))
  attempt(agency, cam, id, :attach)
  amal.send(Server.lines.question(agency.seen(id), Question { concern: :other, remark: "7-why" }))
  cam.send(Server.lines.reply(agency.seen(id), "7-because"))
  sue.send(Server.lines.send_back(agency.seen(id), "7-check"))
  cam.send(Server.lines.withdraw(agency.seen(id), "7-slip"))

  _ = agency.accepted(bought("7-desk", 1, "", table_id))
  _ = agency.confirmed(handover(10))
  other = Agency { ..agency, family_id: agency.open_another("7-okafor") }
  _ = other.move(agency.move(agency.enter(bought("7-cot", 50, "", bed_id)), other), agency)

  _ = agency.enter(payment(agency.add_bill(terms_of("7-rent", 700, "2027-03-02")), 20, "7-part"))
  sue.send(
    Server.bills.cancel(family_id, agency.add_bill(terms_of("7-gas", 9, "2027-04-01")), "7-waived")
  )
  attempt(agency, amal, agency.enter(bought("7-car", 900, "")), :question)
  agency
}

fn occurrences(text: Str, part: Str) -> Int {
  (text.size - text.replace(part, "").size) / part.size
}

// How many typed texts, dates and amounts there are in it.
fn values_in(text: Str) -> Int { ["7-", "2027", "$"].sum(sign => occurrences(text, sign)) }

fn check_pieces(tab: BrowserTab) {
  open_histories(tab)
  kept = pieces(tab, "main").filter(it => values_in(it) > 0)
  expect kept.size > 0 and kept.size == values_in(tab.texts(css("main"))[0])
  for piece in kept {
    expect values_in(piece) == 1
    if piece.contains("7-") { expect piece.starts_with("7-") and not piece.contains(" ") }
  }
}

fn check_screens(agency: Agency, part: Part, language: Str) {
  tab = agency.acting_as(part).open_tab("/families/{agency.family_id}?lang={language}")
  for number in 1..=4 {
    tab.click(css("[role=tab]:nth-child({number})"))
    check_pieces(tab)
  }

  tab.visit("/families/{agency.family_id}/statement")
  check_pieces(tab)
  if part is not :family {
    for screen in ["/to-do", "/"] {
      tab.visit(screen)
      check_pieces(tab)
    }
  }

  tab.close()
}

test "on every screen, each date, each amount and all that was typed is in a piece of its own" {
  language = each("ar", "en", "es", "fr", "uk")
  set_time_limit(2m)
  play(() => {
    agency = agency_with_marked_text()
    for part in Part.all { check_screens(agency, part, language) }
  })
}
