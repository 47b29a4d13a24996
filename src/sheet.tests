import ../share/needs { Essential }
import ./helpers/samples { goods, handover }

const beds = Need { id: "bed", essential: Essential { name: "Bed", list_price: 100 } }

const bags = Need {
  id: "bag",
  essential: Essential { name: "Bag", quantity: 2, basis: :child, list_price: 7.50 },
}

// Five beds and six bags come to $545.
fn sheet_of(lines: List<Line>, allowance: Amount = 1_000) -> Sheet {
  Sheet {
    allowance,
    household: Household { adults: 2, children: 3 },
    needs: [beds, bags],
    lines,
    bills: [],
  }
}

fn accepted(entry: Entry) -> Line { Line { entry, answer: :confirmed, review: :accepted } }

// Returns what remains, what's held back and what's free.
fn split(sheet: Sheet) -> (Money, Money, Money) {
  figures = sheet.figures()
  (figures.remaining, figures.held_back, figures.free)
}

test "an essential is needed for each person, adult, child or home" {
  household = Household { adults: 2, children: 3 }
  towel = Essential { name: "Towel", quantity: 2, list_price: 6 }
  expect needs.Basis.all.map(basis => Essential { ..towel, basis }.needed_by(household))
    == [10, 4, 6, 2]
}

test "a new sheet holds back the price of the whole list, or all that there is" {
  expect split(sheet_of([])) == (1_000, 545, 455)
  expect split(sheet_of([], allowance: 545)) == (545, 545, 0)
  expect split(sheet_of([], allowance: 300)) == (300, 300, 0)
  expect split(Sheet { ..sheet_of([]), needs: [] }) == (1_000, 0, 1_000)
}

test "a purchase is charged what it cost, and releases its list price" {
  expect split(sheet_of([accepted(goods("Beds", 2, :bought(170), "bed"))])) == (830, 345, 485)
}

test "a donation fills a need and costs nothing" {
  expect split(sheet_of([accepted(goods("Beds", 2, :donated, "bed"))])) == (1_000, 345, 655)
}

test "until the family confirms a purchase, it's set aside and still missing" {
  line = Line {
    entry: goods("Beds", 2, :bought(170), "bed"),
    answer: each(:waiting, :questioned),
    review: each(:pending, :returned),
  }

  expect split(sheet_of([line])) == (830, 545, 285)
}

test "a withdrawn line counts for nothing, even if it was confirmed" {
  line = Line {
    entry: goods("Beds", 2, :bought(170), "bed"),
    answer: :confirmed,
    review: :withdrawn,
  }

  expect sheet_of([line]).figures() == sheet_of([]).figures()
}

test "spare beds don't make up for missing bags" {
  expect split(sheet_of([accepted(goods("Beds", 9, :donated, "bed"))])) == (1_000, 45, 955)
}

test "purchases, handovers and unsettled lines are added up apart" {
  lines: List<Line> = [
    accepted(goods("Rent", 1, :bought(400))),
    accepted(handover(50)),
    Line { entry: handover(3) },
    Line { entry: goods("Rug", 1, :bought(20.25)), answer: :confirmed },
  ]
  figures = sheet_of(lines).figures()
  expect (figures.spent, figures.handed_over, figures.being_checked) == (400, 50, 23.25)
  expect (figures.missing_cost, figures.held_back, figures.free) == (545, 526.75, 0)
}
