// Text that runs in both directions. A browser reorders a date, an amount or a name with whatever
// is beside it, unless it has a <bdi> to itself.
import test_tabs { BrowserTab, css }
import server/scenarios
import ../share/entries { Entry, Goods, Source }
import ../share/money { Amount }
import ../share/needs { Title }
import ./agency { Agency }
import ./bill { rent }
import ./line { handover, payment, today }
import ./main { play }

with scenarios, test_tabs

fn bought(title: Title, cost: Amount, source: Source, need_id: Text? = none) -> Entry {
  :goods(Goods { need_id, title, origin: :bought(cost), source, date: today() })
}

// What's kept in one piece there, without the unseen marks that Arabic dates and amounts have.
fn pieces(tab: BrowserTab, place: Str) -> List<Text> {
  tab.texts(css("{place} bdi")).map(it => it.replace("\u{200f}", "").replace("\u{a0}", " "))
}

fn open_histories(tab: BrowserTab) {
  for number in 1..=tab.count(css(".line")) { tab.click(css(".line:nth-child({number}) summary")) }
}

test "in Arabic, each date, amount and shop is in one piece, on cards, bills and the statement" {
  play(() => {
    agency = Agency.for_bills()
    _ = agency.enter(payment(agency.add_bill(rent()), 700))
    _ = agency.enter(handover(200))
    _ = agency.enter(bought("Twin bed", 250, "7-Eleven"))
    _ = agency.enter(bought("Lamp", 20, "99 Cents Only"))
    home = agency.amal.open_tab("/?lang=ar")
    open_histories(home)

    // These are in the order that they're read, from the right. So each date is drawn as
    // 2027/03/01.
    (march, april, time): (Text, Text, Text) = ("01/03/2027", "01/04/2027", "01/03/2027، 9:00 ص")
    expect pieces(home, ".about")
      == [march, "Rent", april, march, march, "7-Eleven", march, "99 Cents Only"]
    expect pieces(home, ".history p") == [
      "Rent", "700.00 US$", march, "Rent", april,
      "200.00 US$", march,
      "Twin bed", "250.00 US$", march, "7-Eleven",
      "مصباح", "20.00 US$", march, "99 Cents Only",
    ]
    expect pieces(home, ".line:first-child .history small") == ["cam", time]

    bill: List<Text> = ["Rent", "700.00 US$", april, "0.00 US$", "700.00 US$", march, "cam", time]
    home.click("الفواتير")
    expect pieces(home, ".bill") == bill
    home.click("كشف الحساب")
    expect pieces(home, ".bill") == bill
  })
}

test "in English, a shop with an Arabic name leaves the date and the amount beside it whole" {
  play(() => {
    agency = Agency.for_bills()
    _ = agency.enter(bought("سرير 2", 250, "سوق 24"))
    home = agency.amal.open_tab("/")
    open_histories(home)
    expect pieces(home, ".history p") == ["سرير 2", "$250.00", "Mar 1, 2027", "سوق 24"]

    lefts = home.bounding_boxes(css(".history p bdi")).map(box => box.x)
    expect every i in 1..lefts.size { lefts[i - 1] < lefts[i] }
  })
}
