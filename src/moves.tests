// Moving a line, by direct calls. Each family starts with $810 held back and $1,190 free.
import calls { Seen }
import tasks
import server/scenarios { TestClient, kill, start, wait }
import ../share/entries { Entry, Goods }
import ../share/money { Money }
import ../share/needs { Essential }
import ../share/steps { Action }
import ./access
import ./essentials
import ./families
import ./lines
import ./main { play }
import ./people
import ./sheets
import ./helpers/accounts { invited, signed_in }
import ./helpers/agency { Agency, Totals, attaching, attempt, can_take, take_steps, two_families }
import ./helpers/samples { Delay, day, goods, handover, payment, rent }

with scenarios

fn to_answer(agency: Agency) -> Int {
  agency.family.send(Server.sheets.get(agency.family_id)).lines.count(line => line.is_my_turn)
}

fn receipt(agency: Agency, id: Str) -> scenarios.Reply {
  agency.family.get("/receipts/{agency.family_id}/{id}")
}

test "a bed is moved with its shop, date and receipt, and is then the other family's to answer" {
  play(() => {
    (haddads, okafors) = two_families()
    bed: Entry = :goods(Goods {
      need_id: haddads.bed_id,
      title: "Bed",
      origin: :bought(150),
      source: "Oak Street Furniture",
      date: day("2027-02-27"),
    })

    id = haddads.enter(bed)
    haddads.caseworker.send(attaching(haddads.family_id, id))
    expect haddads.totals() == Totals { being_checked: 150, held_back: 810, free: 1_040 }

    moved = haddads.move(id, okafors)
    expect haddads.totals() == Totals { held_back: 810, free: 1_190 } and to_answer(haddads) == 0
    expect okafors.totals() == Totals { being_checked: 150, held_back: 810, free: 1_040 }
      and to_answer(okafors) == 1
    expect okafors.line(moved).entry == bed and receipt(okafors, moved).contains("Three beds")

    attempt(okafors, okafors.family, moved, :confirm)
    attempt(okafors, okafors.supervisor, moved, :accept)
    expect okafors.totals() == Totals { spent: 150, held_back: 670, free: 1_180 }
  })
}

test "a handover is moved as it was corrected, and moved back" {
  play(() => {
    (haddads, okafors) = two_families()
    id = haddads.enter(handover(200))
    haddads.correct(id, handover(250))
    moved = haddads.move(id, okafors)
    expect haddads.sheet().figures.free == 1_190 and okafors.sheet().figures.free == 940

    _ = okafors.move(moved, haddads)
    expect haddads.sheet().figures.free == 940 and to_answer(haddads) == 1
    expect okafors.sheet().figures.free == 1_190 and to_answer(okafors) == 0
  })
}

test "a payment arrives as a purchase toward no bill, and its bill is due again" {
  play(() => {
    (haddads, okafors) = two_families()
    bill_id = haddads.add_bill(rent())
    moved = haddads.move(haddads.enter(payment(bill_id, 700)), okafors)
    (bill, figures) = (haddads.bill(bill_id), haddads.sheet().figures)
    expect bill.standing is :due and bill.unpaid == 700
    expect bill.payments.map(it => it.stage) == [:moved]
    expect figures.kept_for_bills == 700 and figures.free == 490

    expect okafors.line(moved).entry == goods("Rent", 1, :bought(700))
    expect okafors.totals() == Totals { being_checked: 700, held_back: 810, free: 490 }
      and okafors.sheet().bills.is_empty()
  })
}

test "a crib is off the list for a family whose list doesn't have one" {
  play(() => {
    (haddads, okafors) = two_families()
    sue = haddads.supervisor
    crib =
      sue.send(Server.essentials.add(Essential { name: "Crib", basis: :home, list_price: 100 }))
    newer = Seen.of(sue.send(Server.essentials.list()))
    sue.send(Server.families.renew_list(haddads.family_id, newer))

    moved = haddads.move(haddads.enter(goods("Crib", 1, :bought(90), crib)), okafors)
    expect haddads.totals() == Totals { held_back: 910, free: 1_090 }
    expect okafors.line(moved).entry == goods("Crib", 1, :bought(90))
    attempt(okafors, okafors.family, moved, :confirm)
    expect okafors.totals() == Totals { being_checked: 90, held_back: 810, free: 1_100 }
  })
}

test "a line that was questioned or returned waits for nobody where it was, and arrives unanswered" {
  routes: List<List<Action>> = [[:question], [:send_back], [:confirm, :accept, :send_back]]
  route = routes[each(0..3)]
  play(() => {
    (haddads, okafors) = two_families()
    id = haddads.enter(haddads.beds(1, :bought(150)))
    take_steps(haddads, id, route)
    moved = haddads.move(id, okafors)
    expect haddads.totals() == Totals { held_back: 810, free: 1_190 }
      and okafors.line(moved).stage is :waiting
    for person in [copy haddads.family, copy haddads.caseworker, copy haddads.supervisor] {
      summary = person.send(Server.sheets.list())[0]
      expect (summary.lines_for_me, summary.lines_for_family, summary.questions) == (0, 0, 0)
    }
  })
}

test "a receipt that's replaced after a move is the new family's alone" {
  play(() => {
    (haddads, okafors) = two_families()
    id = haddads.enter(haddads.beds(1, :bought(150)))
    haddads.caseworker.send(attaching(haddads.family_id, id))
    moved = haddads.move(id, okafors)
    okafors.caseworker.send(attaching(okafors.family_id, moved, "%PDF-1.4 One bed"))
    wait(48h)
    kill()
    start([])
    expect receipt(haddads, id).contains("Three beds")
      and receipt(okafors, moved).contains("One bed")
    expect haddads.family.get("/receipts/{okafors.family_id}/{moved}").status() == 404
  })
}

// ## Refusals

test "only the caseworker moves a line, and only to another of their own families" {
  play(() => {
    ((haddads, okafors), (dee, dee_id)) = (two_families(), invited("dee", :caseworker))
    okoro = haddads.open_for_okoros(dee_id)
    seen = haddads.seen(haddads.enter(handover(200)))
    before = (haddads.sheet(), haddads.supervisor.send(Server.sheets.list()))
    for person in [copy haddads.family, copy haddads.supervisor, signed_in("admin")] {
      expect person.send(Server.lines.move(seen, okafors.family_id)) fails e
        and e.kind is :forbidden
    }

    expect dee.send(Server.lines.move(seen, okoro)) fails e and e.kind is :not_found
    expect haddads.caseworker.send(Server.lines.move(seen, haddads.family_id)) fails e
      and e.kind is :invalid
    for family_id in [okoro, "nobody"] {
      expect haddads.caseworker.send(Server.lines.move(seen, family_id)) fails e
        and e.message == "That isn't one of your sheets."
    }

    expect (haddads.sheet(), haddads.supervisor.send(Server.sheets.list())) == before
  })
}

test "a line that's accepted or withdrawn, or confirmed and not returned, can't be moved" {
  routes: List<List<Action>> = [[:confirm, :accept], [:withdraw], [:confirm]]
  route = routes[each(0..3)]
  play(() => {
    (haddads, okafors) = two_families()
    id = haddads.enter(handover(200))
    take_steps(haddads, id, route)
    before = (haddads.sheet(), okafors.sheet())
    expect haddads.move(id, okafors) fails e and e.kind is :invalid
    expect (haddads.sheet(), okafors.sheet()) == before
  })
}

test "a move from a screen that doesn't show a question, or an earlier move, is refused" {
  play(() => {
    (haddads, okafors) = two_families()
    id = haddads.enter(handover(200))
    unaware = Server.lines.move(haddads.seen(id), okafors.family_id)
    take_steps(haddads, id, [:question])
    expect haddads.caseworker.send(unaware) fails e and e.code == "changed_elsewhere"

    moving = Server.lines.move(haddads.seen(id), okafors.family_id)
    moved = haddads.caseworker.send(moving)
    if each(true, false) { _ = okafors.move(moved, haddads) }
    before = (haddads.sheet(), okafors.sheet())
    expect haddads.caseworker.send(moving) fails e
      and e.message == "This line has been moved to another sheet."
    expect (haddads.sheet(), okafors.sheet()) == before
  })
}

test "a move can't take a sheet over its allowance, or hand over what's held back or kept" {
  play(() => {
    (haddads, okafors) = two_families()
    _ = (okafors.add_bill(rent()), okafors.enter(handover(400)))
    (cash, car) =
      (haddads.enter(handover(90.01)), haddads.enter(goods("Car", 1, :bought(1_600.01))))
    before = (haddads.sheet(), okafors.sheet())
    expect haddads.move(cash, okafors) fails e
      and e.message == "That's more than the $90.00 that's free to hand over."
    expect haddads.move(car, okafors) fails e
      and e.message == "That's more than the $1,600.00 that remains of the allowance."
    expect (haddads.sheet(), okafors.sheet()) == before

    haddads.correct(cash, handover(90))
    haddads.correct(car, goods("Car", 1, :bought(1_510)))
    _ = haddads.move(cash, okafors)
    warning = okafors.line(haddads.move(car, okafors)).warning
    expect okafors.sheet().figures.remaining == 0
      and (warning.essentials, warning.bills) == (810, 700)
  })
}

// ## What a move doesn't wipe away

test "nobody accepts a line that they entered or moved, however far it has been moved since" {
  play(() => {
    ((haddads, okafors), admin) = (two_families(), signed_in("admin"))
    var id = haddads.enter(handover(200))
    var writers: List<(TestClient, Text)> = [(copy haddads.caseworker, copy haddads.caseworker_id)]
    for (name, from, to) in [
      ("dee", copy haddads, copy okafors),
      ("eve", copy okafors, copy haddads),
    ] {
      (caseworker, caseworker_id) = invited(name, :caseworker)
      for family in [copy haddads, copy okafors] { family.give_to(caseworker_id) }
      id = Agency { ..from, caseworker }.move(id, to)
      writers.push((caseworker, caseworker_id))
    }

    attempt(haddads, haddads.family, id, :confirm)
    for (writer, writer_id) in writers {
      admin.send(Server.people.set_role(writer_id, :supervisor))
      expect attempt(haddads, writer, id, :accept) fails e
        and e.message.starts_with("You wrote this line")
    }

    attempt(haddads, haddads.supervisor, id, :accept)
  })
}

test "moving a line back and forth counts toward the limit on steps in a row" {
  play(() => {
    var (here, there) = two_families()
    var id = here.enter(handover(200))
    for _ in 0..19 {
      id = here.move(id, there)
      (here, there) = (there, here)
    }

    expect here.move(id, there) fails e and e.message.starts_with("That's too many changes")
    expect Action.all.filter(it => access.part_for(it) is :caseworker and can_take(here, id, it))
      == [:withdraw]

    take_steps(here, id, [:question])
    _ = there.move(here.move(id, there), here)
    expect here.sheet().figures.free == 990 and there.sheet().figures.free == 1_190
  })
}

// ## Whole or not at all

fn being_checked(agency: Agency) -> List<Money> {
  agency.supervisor.send(Server.sheets.list()).map(summary => summary.figures.being_checked)
}

test "of three moves and a tick that are sent at once, just one is saved" (delays: [Delay; 4]) {
  set_time_limit(2m)
  play(() => {
    (haddads, okafors) = two_families()
    targets = [copy okafors.family_id, copy okafors.family_id, haddads.open_another("Melnyk")]
    seen = haddads.seen(haddads.enter(handover(200)))
    saved = simulate(only: [], () => tasks.map_index(4, i => {
      wait(1ms * delays[i])
      if i == 3 {
        return haddads.family.post_call(Server.lines.confirm(seen)).status() == 200
      }

      haddads.caseworker.post_call(Server.lines.move(seen, targets[i])).status() == 200
    }))

    expect saved.count(it => it) == 1
    expect being_checked(haddads)
      == if saved[3] { [200, 0, 0] } else if saved[2] { [0, 0, 200] } else { [0, 200, 0] }
  })
}

test "a line counts on just one sheet, even if the server crashes or its disk fails as it's moved" {
  set_time_limit(2m)
  play(() => {
    (haddads, okafors) = two_families()
    _ = haddads.caseworker.send(Server.lines.enter(haddads.open_another("Melnyk"), handover(7)))
    same_call = haddads.caseworker.with_header("idempotency-key", "move")
    moving = Server.lines.move(haddads.seen(haddads.enter(handover(200))), okafors.family_id)
    _ = simulate(() => same_call.post_call(moving))
    expect being_checked(haddads) is [200, 0, 7] | [0, 200, 7]
    _ = same_call.send(moving)
    expect being_checked(haddads) == [0, 200, 7]
  })
}
