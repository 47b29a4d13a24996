// These call the server directly, as anyone could.
import calls { Edit }
import server/scenarios { kill, start, wait }
import ../share/entries { Entry, Goods }
import ../share/money { Money }
import ./bill { Standing }
import ./families
import ./main { play }
import ./sheets
import ./helpers/accounts { invited, signed_in }
import ./helpers/agency { Agency, attempt }
import ./helpers/samples { details_for, handover, payment, rent, terms_of }

with scenarios

fn due_dates(agency: Agency) -> List<Text> { agency.sheet().bills.map(it => "{it.terms.due}") }

test "only the family's caseworker adds a bill" {
  play(() => {
    agency = Agency()
    adding = Server.bills.add(agency.family_id, rent(), 1)
    for caller in [copy agency.family, copy agency.supervisor, signed_in("admin")] {
      expect caller.send(adding) fails e and e.kind is :forbidden
    }

    expect invited("dee", :caseworker).0.send(adding) fails e and e.kind is :not_found
    expect agency.sheet().bills.is_empty()

    id = agency.add_bill(rent())
    kill()
    start([])
    expect agency.bill(id).terms == rent() and agency.bill(id).added_by == "cam"
  })
}

test "a monthly bill keeps its day, or takes the last of a shorter month" {
  play(() => {
    agency = Agency()
    _ = agency.caseworker.send(
      Server.bills.add(agency.family_id, terms_of("Rent", 700, "2027-12-31"), 12)
    )
    expect due_dates(agency).size == 12 and due_dates(agency)[11] == "2028-11-30"
    expect due_dates(agency)[..5]
      == ["2027-12-31", "2028-01-31", "2028-02-29", "2028-03-31", "2028-04-30"]
  })
}

test "from 1 to 12 months are added at once" {
  play(() => {
    agency = Agency()
    var adding = Server.bills.add(agency.family_id, rent(), 12)
    expect adding.body.ends_with(":12}")
    adding.body = adding.body.replace(":12}", each(":13}", ":0}"))
    expect agency.caseworker.send(adding) fails e and e.kind is :invalid
    expect agency.sheet().bills.is_empty()
  })
}

test "bills are listed earliest due first, and then as they were added" {
  play(() => {
    agency = Agency()
    for terms in [rent(), terms_of("Gas", 9, "2027-04-01"), terms_of("Water", 9, "2027-03-20")] {
      _ = agency.add_bill(terms)
    }

    expect agency.sheet().bills.map(it => Text(it.terms.title)) == ["Water", "Rent", "Gas"]
  })
}

fn is_taken(agency: Agency, due: Str) -> Bool {
  _ = agency.add_bill(terms_of("Rent", 700, due)) catch refusal {
    expect refusal.message == "Enter a due date within a year of today."
    return false
  }

  true
}

test "a bill is due within a year of a date that it is somewhere on Earth" {
  play(() => {
    agency = Agency()
    dates: List<Text> = ["2026-02-27", "2026-02-28", "2026-03-01", "2028-03-01", "2028-03-02"]
    expect dates.map(due => is_taken(agency, due)) == [false, true, true, true, false]
    expect not is_taken(agency, "0000-01-01") and not is_taken(agency, "9999-12-31")

    wait(3h)  // It's just after noon in UTC, so 28 February is over, and 2 March has begun.
    expect dates.map(due => is_taken(agency, due)) == [false, false, true, true, true]
  })
}

test "the caseworker or a supervisor cancels a bill, once" {
  play(() => {
    agency = Agency()
    okoro = agency.open_for_okoros(agency.caseworker_id)
    dee = invited("dee", :caseworker).0
    for name in ["cam", "sue"] {
      (id, staff) = (agency.add_bill(rent()), signed_in(name))
      cancelling = Server.bills.cancel(agency.family_id, id, "They moved.")
      expect agency.family.send(cancelling) fails e and e.kind is :forbidden
      expect dee.send(cancelling) fails e and e.kind is :not_found
      expect staff.send(Server.bills.cancel(okoro, id, "Whose?")) fails e and e.kind is :not_found
      expect agency.bill(id).may_cancel

      staff.send(cancelling)
      expect agency.cancel_bill(id) fails e and e.message == "This bill has already been cancelled."
      expect agency.bill(id).cancellation is some(it)
        and it.name == name
        and it.reason == "They moved."
      expect not agency.bill(id).may_cancel
    }
  })
}

test "a bill doesn't fix the allowance, and is on no other sheet" {
  play(() => {
    agency = Agency()
    okoro = agency.open_for_okoros(agency.caseworker_id)
    _ = agency.add_bill(rent(1_000_000))
    expect agency.supervisor.send(Server.sheets.get(okoro)).bills.is_empty()

    change =
      Edit.of(agency.sheet().details, details_for("Haddad", agency.caseworker_id, allowance: 900))
    expect agency.supervisor.send(Server.families.update(agency.family_id, change)).allowance == 900
  })
}

// ## Payments

fn state_of(agency: Agency, id: Str) -> (Standing, Money) {
  bill = agency.bill(id)
  (bill.standing, bill.unpaid)
}

test "a bill is the first that applies of cancelled, questioned, due, being checked and paid" {
  play(() => {
    agency = Agency.with_standard_list(allowance: 2_000)
    id = agency.add_bill(rent())
    first = agency.accepted(payment(id, 300))
    expect state_of(agency, id) == (:due, 400)
    attempt(agency, agency.family, first, :question)
    attempt(agency, agency.supervisor, first, :send_back)
    expect state_of(agency, id) == (:questioned, 400)

    attempt(agency, agency.family, first, :confirm)
    _ = agency.accepted(payment(id, 400))
    expect state_of(agency, id) == (:being_checked, 0)
    attempt(agency, agency.caseworker, first, :reply)
    attempt(agency, agency.supervisor, first, :accept)
    spare = agency.enter(payment(id, 5))
    expect state_of(agency, id) == (:paid, 0)

    attempt(agency, agency.family, spare, :question)
    expect state_of(agency, id) == (:questioned, 0)
    agency.cancel_bill(id)
    expect state_of(agency, id) == (:cancelled, 0)
  })
}

test "overpaying one bill doesn't pay another, and a withdrawn payment pays nothing" {
  play(() => {
    agency = Agency.with_standard_list(allowance: 2_000)
    (id, gas) = (agency.add_bill(rent()), agency.add_bill(terms_of("Gas", 100, "2027-03-20")))
    line_id = agency.enter(payment(gas, 130))
    expect state_of(agency, id) == (:due, 700) and state_of(agency, gas) == (:being_checked, 0)
    attempt(agency, agency.family, line_id, :question)
    attempt(agency, agency.caseworker, line_id, :withdraw)
    expect state_of(agency, gas) == (:due, 100)
    expect agency.bill(gas).payments.map(it => it.stage) == [:withdrawn]
    expect agency.bill(id).payments.is_empty()
  })
}

fn altered(entry: Entry, change: fn(edit Goods)) -> Entry {
  :goods(goods) = entry else panic("a payment is goods")
  var changed = goods
  change(edit changed)
  :goods(changed)
}

test "only a purchase goes toward a bill, and only toward an open one on its own sheet" {
  play(() => {
    agency = Agency.with_standard_list(allowance: 2_000)
    okoro = agency.open_for_okoros(agency.caseworker_id)
    theirs = agency.caseworker.send(Server.bills.add(okoro, rent(), 1))[0]
    (id, cancelled) = (agency.add_bill(rent()), agency.add_bill(rent()))
    agency.cancel_bill(cancelled)
    line_id = agency.enter(payment(id, 10))

    for (entry, why) in [
      (payment(cancelled, 5), "That bill has been cancelled, so it takes no new payments."),
      (payment(theirs, 5), "That bill isn't on this family's sheet."),
      (payment("", 5), "That bill isn't on this family's sheet."),
      (
        altered(payment(id, 5), it => { it.origin = :donated }),
        "A donation can't go toward a bill.",
      ),
      (
        altered(payment(id, 5), it => { it.need_id = agency.bed_id }),
        "A purchase can go toward a bill or an essential, but not both.",
      ),
    ] {
      expect agency.enter(entry) fails e and e.message == why
      expect agency.correct(line_id, entry) fails e and e.message == why
    }
  })
}

test "a cancelled bill keeps its payments, which can be corrected, but not moved back to it" {
  play(() => {
    agency = Agency.with_standard_list(allowance: 2_000)
    id = agency.add_bill(rent())
    line_id = agency.enter(payment(id, 100))
    agency.cancel_bill(id)
    agency.correct(line_id, payment(id, 150))
    expect agency.bill(id).payments.map(it => it.amount) == [150]

    agency.correct(line_id, handover(150))
    expect agency.bill(id).payments.is_empty()
    expect agency.correct(line_id, payment(id, 150)) fails e and e.kind is :invalid
  })
}

test "changing a payment's bill is a correction, so the family is asked again" {
  play(() => {
    agency = Agency.with_standard_list(allowance: 2_000)
    ids = agency.caseworker.send(Server.bills.add(agency.family_id, rent(), 2))
    line_id = agency.confirmed(payment(ids[0], 700))
    expect agency.correct(line_id, payment(ids[1], 700)) fails e and e.kind is :invalid
    attempt(agency, agency.supervisor, line_id, :send_back)
    agency.correct(line_id, payment(ids[1], 700))
    expect agency.line(line_id).stage is :waiting
    expect agency.sheet().bills.map(it => it.unpaid) == [700, 0]
  })
}
