// A plain model of the Haddads' sheet, written from NOTES.md. The proofs say what the server never
// saves, and this also says what it has to: each call succeeds just when the model allows it.
import calls { Edit, Seen }
import tasks
import server/scenarios { wait }
import ../share/entries { Entry }
import ../share/money { Amount, Money }
import ./access { Part }
import ./line { Answer, Review }
import ./lines
import ./main { play }
import ./sheets { ShownSheet }
import ./shown_lines { ShownLine }
import ./helpers/agency { Agency }
import ./helpers/samples { Delay, goods, handover, not_received, payment, rent }

// ## The model

type Kind = bought_beds | donated_beds | donated_table | rent | cash

// Beds come two at a time. `cost` is 0 for a donation. Rent may go toward the bill at a position.
data Item { kind: Kind, cost: Money, bill: Int? = none }
type Deed = correct(Item) | reply | withdraw | confirm | question | accept | send_back

table Deed.part(self) -> Part {
  :correct(_) or :reply or :withdraw => :caseworker
  :confirm or :question              => :family
  :accept or :send_back              => :supervisor
}

// A step names its line by position, and has the revision that its sender saw.
type Call =
  | enter(Item)
  | step(at: Int, seen: Int, deed: Deed)
  | add_bill(Amount)
  | cancel_bill(at: Int)

// `steps` says whose each step was, oldest first, and `earlier` has those on other sheets.
data Row {
  item: Item,
  answer: Answer = :waiting,
  review: Review = :pending,
  steps: List<Part> = [:caseworker],
  earlier: List<Part> = [],
  is_moved: Bool = false,
}

data Debt { amount: Money, is_cancelled: Bool = false }
data Model { rows: List<Row> = [], bills: List<Debt> = [] }

fn Model.total(self, counts: fn(Row) -> Bool) -> Money {
  @rows.filter(row => row.review is not :withdrawn and counts(row)).sum(row => row.item.cost)
}

fn Model.remaining(self) -> Money { 1_000 - @total(_ => true) }

// Returns how many beds and tables are missing.
fn Model.missing(self) -> (Int, Int) {
  ticked = @rows.filter(row => row.answer is :confirmed and row.review is not :withdrawn)
  beds = 2 * ticked.count(row => row.item.kind is :bought_beds | :donated_beds)
  (max(0, 3 - beds), max(0, 1 - ticked.count(row => row.item.kind is :donated_table)))
}

const bed_price: Money = 100
const table_price: Money = 60

fn Model.held_back(self) -> Money {
  (beds, tables) = @missing()
  min(@remaining(), bed_price * beds + table_price * tables)
}

fn Model.unpaid_on(self, at: Int) -> Money {
  if @bills[at].is_cancelled { return 0 }
  max(0, @bills[at].amount - @total(row => row.item.bill == at))
}

fn Model.unpaid(self) -> Money { List.filled_by(@bills.size, at => @unpaid_on(at)).sum() }

fn Model.free(self) -> Money { max(0, @remaining() - @held_back() - @unpaid()) }

// Returns the shortfall, and how short the bills are.
fn Model.short(self) -> (Money, Money) {
  (beds, tables) = @missing()
  awaited = @rows.filter(row => row.answer is :waiting and row.review is not :withdrawn)
  beds_awaited = 2 * awaited.count(row => row.item.kind is :bought_beds | :donated_beds)
  tables_awaited = awaited.count(row => row.item.kind is :donated_table)
  to_find = bed_price * max(0, beds - beds_awaited) + table_price * max(0, tables - tables_awaited)
  (max(0, to_find - @remaining()), max(0, @unpaid() - max(0, @remaining() - to_find)))
}

fn Model.warning(self, at: Int) -> (Money, Money) {
  if @rows[at].review is :accepted { return (0, 0) }
  var withdrawn = copy self
  withdrawn.rows[at].review = :withdrawn
  (max(0, @short().0 - withdrawn.short().0), max(0, @short().1 - withdrawn.short().1))
}

fn Model.standing(self, at: Int) -> Text {
  payments = @rows.filter(row => row.item.bill == at and row.review is not :withdrawn)
  if @bills[at].is_cancelled { return "cancelled" }
  if payments.any(row => row.answer is :questioned) { return "questioned" }
  if @unpaid_on(at) > 0 { return "due" }
  accepted = payments.filter(row => row.review is :accepted).sum(row => row.item.cost)
  if accepted >= @bills[at].amount { "paid" } else { "being_checked" }
}

fn Model.pays_cancelled(self, item: Item) -> Bool {
  item.bill is some(at) and @bills[at].is_cancelled
}

fn Model.has_room_for(self, item: Item) -> Bool {
  item.cost <= if item.kind is :cash { @free() } else { @remaining() }
}

fn Row.has_full_run(self, part: Part) -> Bool {
  (@earlier + @steps).ends_with(List.filled(20, part))
}

fn Model.allows(self, at: Int, deed: Deed) -> Bool {
  row = @rows[at]
  (is_pending, is_returned) = (row.review is :pending, row.review is :returned)
  can_be_rewritten = is_returned or (is_pending and row.answer is not :confirmed)
  is_way_out = deed is :withdraw or (deed is :question and row.answer is :confirmed)
  if row.has_full_run(deed.part()) and not is_way_out { return false }
  match deed {
    :correct(item) => {
      if @pays_cancelled(item) and item.bill != row.item.bill { return false }
      var others = copy self
      others.rows.remove(at)
      is_no_more_cash = item.kind is :cash and row.item.kind is :cash and item.cost <= row.item.cost
      can_be_rewritten and item != row.item and (is_no_more_cash or others.has_room_for(item))
    }
    :reply => is_returned or (is_pending and row.answer is :questioned)
    :withdraw => can_be_rewritten
    :confirm => (is_pending or is_returned) and row.answer is not :confirmed
    :question => row.review is not :withdrawn
    :accept => is_pending and row.answer is :confirmed
    :send_back => is_pending or row.review is :accepted
  }
}

// Returns whether the call is saved.
fn Model.apply(edit self, call: Call) -> Bool {
  match call {
    :enter(item) if @has_room_for(item) and not @pays_cancelled(item) => @rows.push(Row { item })
    :step(at, seen, deed) if seen == @rows[at].steps.size and @allows(at, deed) =>
      @rows[at].apply(deed)
    :add_bill(amount) => @bills.push(Debt { amount })
    :cancel_bill(at) if not @bills[at].is_cancelled => @bills[at].is_cancelled = true
    else => return false
  }

  true
}

fn Row.apply(edit self, deed: Deed) {
  @steps.push(deed.part())
  match deed {
    :correct(item) => self = Row { item, steps: @steps, earlier: @earlier }
    :reply => {
      @review = :pending
      if @answer is :questioned { @answer = :waiting }
    }
    :withdraw => @review = :withdrawn
    :confirm => @answer = :confirmed
    :question => {
      @answer = :questioned
      if @review is :accepted { @review = :pending }
    }
    :accept => @review = :accepted
    :send_back => @review = :returned
  }
}

// ## What both show

// `money` is what's spent, handed over, being checked, held back, kept for bills and free.
data Shown {
  money: List<Money>,
  missing: (Int, Int),
  lines: List<(Money, Text, Int)>,
  bills: List<(Money, Text)>,
  short_by: Money,
  warnings: List<(Money, Money)>,
}

fn Model.shown(self) -> Shown {
  Shown {
    money: [
      @total(row => row.review is :accepted and row.item.kind is not :cash),
      @total(row => row.review is :accepted and row.item.kind is :cash),
      @total(row => row.review is not :accepted),
      @held_back(),
      @remaining() - @held_back() - @free(),
      @free(),
    ],
    missing: @missing(),
    lines: @rows.map(row => {
      var stage: Text = if row.review is :pending { row.answer.name } else { row.review.name }
      if row.is_moved { stage = "moved" }
      (row.item.cost, stage, row.steps.size)
    }),
    bills: List.filled_by(@bills.size, at => (@unpaid_on(at), @standing(at))),
    short_by: @short().1,
    warnings: List.filled_by(@rows.size, at => @warning(at)),
  }
}

fn shown_by(agency: Agency) -> Shown {
  sheet = agency.family.send(Server.sheets.get(agency.family_id))
  sums = sheet.figures
  Shown {
    money: [
      sums.spent,
      sums.handed_over,
      sums.being_checked,
      sums.held_back,
      sums.kept_for_bills,
      sums.free,
    ],
    missing: (sheet.needs[0].missing, sheet.needs[1].missing),
    lines: sheet.lines.map(it => (it.entry.cost(), "{it.stage.name}", it.version.revision)),
    bills: sheet.bills.map(it => (it.unpaid, "{it.standing.name}")),
    short_by: sheet.short_by,
    warnings: sheet.lines.map(it => (it.warning.essentials, it.warning.bills)),
  }
}

// ## Making the same calls to the server

fn entry_for(agency: Agency, screen: ShownSheet, item: Item) -> Entry {
  amount = Amount.of(max(item.cost, 0.01)) else panic("no cost is that large")
  match item.kind {
    :bought_beds => agency.beds(2, :bought(amount))
    :donated_beds => agency.beds(2, :donated)
    :donated_table => goods("Table", 1, :donated, agency.table_id)
    :rent if item.bill is some(at) => payment(screen.bills[at].id, amount)
    :rent => goods("Rent", 1, :bought(amount))
    :cash => handover(amount)
  }
}

// Returns whether the call is saved. `screen` is the sheet as its sender last saw it.
fn send(agency: Agency, screen: ShownSheet, call: Call) -> Bool {
  {
    match call {
      :enter(item) => _ = agency.enter(entry_for(agency, screen, item))
      :step(at, _, deed) => send_step(agency, screen, screen.lines[at], deed)
      :add_bill(amount) => _ = agency.add_bill(rent(amount))
      :cancel_bill(at) => agency.cancel_bill(screen.bills[at].id)
    }
  } catch refusal {
    expect refusal.kind is :invalid or refusal.code == "changed_elsewhere"
    return false
  }

  true
}

fn send_step(agency: Agency, screen: ShownSheet, line: ShownLine, deed: Deed) {
  seen = Seen.of(line.version)
  match deed {
    :correct(item) => {
      change = Edit.of(line.entry, entry_for(agency, screen, item))
      _ = agency.caseworker.send(Server.lines.correct(seen, change))
    }
    :reply => agency.caseworker.send(Server.lines.reply(seen, "It came today."))
    :withdraw => agency.caseworker.send(Server.lines.withdraw(seen, "A slip"))
    :confirm => agency.family.send(Server.lines.confirm(seen))
    :question => agency.family.send(Server.lines.question(seen, not_received))
    :accept => agency.supervisor.send(Server.lines.accept(seen))
    :send_back => agency.supervisor.send(Server.lines.send_back(seen, "Why?"))
  }
}

// ## Generating calls

// A generated amount would seldom be at a limit, so these are worked out from the model.
type Price = small | large | all_free | over_free | all_remaining | over_remaining
type Verb = enter | correct | reply | withdraw | confirm | question | accept | send_back

// What someone sets out to do, which `call_for` turns into a call on the sheet as it then is.
data Plan { verb: Verb, line: u8, kind: Kind, price: Price }

fn Model.price_of(self, price: Price) -> Money {
  match price {
    :small => 12.34
    :large => 300
    :all_free => max(@free(), 0.01)
    :over_free => @free() + 0.01
    :all_remaining => max(@remaining(), 0.01)
    :over_remaining => @remaining() + 0.01
  }
}

fn Model.call_for(self, plan: Plan) -> Call {
  is_donated = plan.kind is :donated_beds | :donated_table
  item = Item { kind: plan.kind, cost: if is_donated { 0 } else { @price_of(plan.price) } }
  at = Int(plan.line) % @rows.size
  :step(at, @rows[at].steps.size, match plan.verb {
    :enter => return :enter(item)
    :correct => :correct(item)
    :reply => :reply
    :withdraw => :withdraw
    :confirm => :confirm
    :question => :question
    :accept => :accept
    :send_back => :send_back
  })
}

fn call_both(agency: Agency, edit model: Model, call: Call) {
  is_allowed = model.apply(call)
  expect send(agency, agency.sheet(), call) == is_allowed
  expect shown_by(agency) == model.shown()
}

// The sheet starts with confirmed beds, a confirmed table and a handover that's waiting.
fn start_both(agency: Agency) -> Model {
  _ = agency.confirmed(agency.beds(2, :bought(170)))
  _ = agency.confirmed(goods("Table", 1, :donated, agency.table_id))
  _ = agency.enter(handover(500))
  ticked: List<Part> = [:caseworker, :family]
  Model {
    rows: [
      Row { item: Item { kind: :bought_beds, cost: 170 }, answer: :confirmed, steps: ticked },
      Row { item: Item { kind: :donated_table, cost: 0 }, answer: :confirmed, steps: ticked },
      Row { item: Item { kind: :cash, cost: 500 } },
    ],
  }
}

test "the server saves just the calls that the model allows" (plans: [Plan; 32]) with scenarios {
  set_time_limit(2m)
  play(() => {
    agency = Agency()
    var model = start_both(agency)
    for plan in plans { call_both(agency, edit model, model.call_for(plan)) }
  })
}

// Generated calls would seldom repeat for long enough to reach the limit.
test "the model also agrees when one side goes on and on, and the other then answers"
    with scenarios {
  set_time_limit(2m)
  (first, second, answer): (Verb, Verb, Verb) = each(
    (:question, :question, :reply),
    (:question, :confirm, :reply),
    (:confirm, :question, :reply),
    (:correct, :correct, :question),
    (:correct, :correct, :withdraw),
  )
  play(() => {
    agency = Agency()
    var model = start_both(agency)
    for verb in List.filled(12, [first, second]).flat_map(it => copy it) + [answer, first] {
      price: Price = if model.rows[2].item.cost == 300 { :small } else { :large }
      call_both(agency, edit model, model.call_for(Plan { verb, line: 2, kind: :rent, price }))
    }

    expect 21 <= model.rows[2].steps.size <= 24
  })
}

// ## With bills

// A twist replaces a plan, or sends whatever it writes toward a bill.
type Twist = plain | add_bill | cancel_bill | pay | pay_unpaid
data BillPlan { plan: Plan, twist: Twist, bill: u8 }

fn Model.call_with_bills(self, next: BillPlan) -> Call {
  (call, at) = (@call_for(next.plan), Int(next.bill) % @bills.size)
  cost: Money = match next.twist {
    :plain => return call
    :add_bill => return :add_bill(if next.plan.price is :large { 300 } else { 45.67 })
    :cancel_bill => return :cancel_bill(at)
    :pay => @price_of(next.plan.price)
    :pay_unpaid => max(@unpaid_on(at), 0.01)
  }

  item = Item { kind: :rent, cost, bill: at }
  match call {
    :step(line, seen, :correct(_)) => :step(line, seen, :correct(item))
    else => :enter(item)
  }
}

// With $200 of rent, of which $60 is paid, and a smaller handover, $190 is free.
fn start_with_bills(agency: Agency) -> Model {
  var model = start_both(agency)
  calls: List<Call> = [
    :step(2, 1, :correct(Item { kind: :cash, cost: 340 })),
    :add_bill(200),
    :enter(Item { kind: :rent, cost: 60, bill: 0 }),
  ]
  for call in calls { call_both(agency, edit model, call) }

  expect model.free() == 190
  model
}

test "the server agrees with the model on a sheet that has bills" (plans: [BillPlan; 32])
    with scenarios {
  set_time_limit(2m)
  play(() => {
    agency = Agency()
    var model = start_with_bills(agency)
    for plan in plans { call_both(agency, edit model, model.call_with_bills(plan)) }
  })
}

// ## With two families

// Returns whether the line is moved.
fn Model.move_line(edit self, at: Int, edit other: Model) -> Bool {
  row = copy @rows[at]
  if not @allows(at, :withdraw) or row.has_full_run(:caseworker) { return false }
  if not other.has_room_for(row.item) { return false }
  @rows[at].apply(:withdraw)
  @rows[at].is_moved = true
  other.rows.push(Row { item: Item { ..row.item, bill: none }, earlier: row.earlier + row.steps })
  true
}

fn move_both(from: Agency, edit model: Model, at: Int, to: Agency, edit other: Model) {
  id = from.sheet().lines[at].version.id
  if model.move_line(at, edit other) {
    _ = from.move(id, to)
  } else {
    expect from.move(id, to) fails e and e.kind is :invalid
  }

  expect shown_by(from) == model.shown() and shown_by(to) == other.shown()
}

// Each turn may change to the other sheet first.
type Errand = as_usual | move_any | move_newest
data Turn { changes_sheet: Bool, errand: Errand, next: BillPlan }

test "the server agrees with the model as lines are moved between two sheets" (turns: [Turn; 24])
    with scenarios {
  set_time_limit(2m)
  play(() => {
    var here = Agency(), there = here.add_okafors()
    var model = start_with_bills(here), other = start_with_bills(there)
    for turn in turns {
      if turn.changes_sheet { (here, model, there, other) = (there, other, here, model) }
      (newest, chosen) = (model.rows.size - 1, Int(turn.next.plan.line) % model.rows.size)
      match turn.errand {
        :as_usual => call_both(here, edit model, model.call_with_bills(turn.next))
        :move_any => move_both(here, edit model, chosen, there, edit other)
        :move_newest => move_both(here, edit model, newest, there, edit other)
      }
    }
  })
}

test "the model also agrees when a line is moved back and forth, on and on" with scenarios {
  set_time_limit(2m)
  play(() => {
    var here = Agency(), there = here.add_okafors()
    var model = start_both(here), other = start_both(there)
    call_both(here, edit model, :enter(Item { kind: :rent, cost: 10 }))
    for _ in 0..22 {
      move_both(here, edit model, model.rows.size - 1, there, edit other)
      if model.rows[model.rows.size - 1].is_moved {
        (here, model, there, other) = (there, other, here, model)
      }
    }

    expect model.rows.count(row => row.is_moved) + other.rows.count(row => row.is_moved) == 19
  })
}

// ## Calls at the same time

// Returns whether making the calls one at a time, in some order, gives these results.
fn explains(model: Model, results: [(Call, Bool)], end: Shown) -> Bool {
  if results.is_empty() { return model.shown() == end }
  for i, (call, was_saved) in results {
    var next = copy model
    if next.apply(call) == was_saved and explains(next, results[..i] + results[i + 1..], end) {
      return true
    }
  }

  false
}

// Each call is sent from the same screen, after its own delay in milliseconds.
fn race(agency: Agency, model: Model, racing: [Call], delays: [Delay]) {
  screen = agency.sheet()
  results = simulate(only: [], () => tasks.map_index(racing.size, i => {
    wait(1ms * delays[i])
    (copy racing[i], send(agency, screen, racing[i]))
  }))

  expect explains(model, results, shown_by(agency))
}

test "calls at the same time end as if they had come one by one" (
  plans: [Plan; 5],
  delays: [Delay; 5],
) with scenarios {
  set_time_limit(2m)
  play(() => {
    agency = Agency()
    model = start_both(agency)
    race(agency, model, plans.map(plan => model.call_for(plan)), delays)
  })
}

test "bills, payments and handovers at the same time end as if they had come one by one" (
  plans: [BillPlan; 4],
  delays: [Delay; 5],
) with scenarios {
  set_time_limit(2m)
  play(() => {
    agency = Agency()
    model = start_with_bills(agency)
    all_free: Call = :enter(Item { kind: :cash, cost: model.free() })
    race(agency, model, plans.map(plan => model.call_with_bills(plan)) + [all_free], delays)
  })
}
