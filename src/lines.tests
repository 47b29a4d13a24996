// These call the server directly, as anyone could.
import tasks
import server/scenarios { TestClient, kill, start, wait }
import ../share/entries { Handover }
import ./families
import ./main { play }
import ./sheets
import ./helpers/accounts { family_member, set_role, signed_in }
import ./helpers/agency { Agency, attempt }
import ./helpers/samples { Delay, details_for, goods, handover, not_received, today }

with scenarios

test "nothing is accepted until the family confirms it, and nobody can confirm for them" {
  play(() => {
    agency = Agency()
    for entry in [agency.beds(3, :bought(270)), agency.beds(1, :donated), handover(20)] {
      id = agency.enter(entry)
      for staff in [copy agency.caseworker, copy agency.supervisor, signed_in("admin")] {
        expect attempt(agency, staff, id, :confirm) fails e
          and e.message == "Only the family can say what has reached them."
      }

      expect attempt(agency, agency.supervisor, id, :accept) fails e
        and e.message == "The family has to confirm this first."
      attempt(agency, agency.family, id, :confirm)
      attempt(agency, agency.supervisor, id, :accept)
      expect agency.line(id).stage is :accepted
    }
  })
}

test "at each stage, the server refuses just the steps that a person isn't offered" {
  set_time_limit(2m)
  routes: List<List<Action>> = [
    [],
    [:question],
    [:confirm],
    [:confirm, :send_back],
    [:confirm, :accept],
    [:withdraw],
    [:move],
  ]
  route = routes[each(0..7)]
  play(() => {
    agency = Agency()
    for person in [copy agency.family, copy agency.caseworker, copy agency.supervisor] {
      for action in Action.all.filter(it => it is not :enter) {
        id = agency.enter(agency.beds(1, :bought(1)))
        for earlier in route {
          attempt(agency, agency.acting_as(access.part_for(earlier)), id, earlier)
        }

        shown = person.send(Server.sheets.get(agency.family_id)).lines
        is_offered = shown.any(it => it.version.id == id and it.actions.has(action))
        expect is_offered
          != (attempt(agency, person, id, action) fails e and e.kind is :forbidden | :invalid)
      }
    }
  })
}

test "another family and another caseworker can't take any step" {
  play(() => {
    agency = Agency()
    okoros = agency.add_outsiders()
    id = agency.enter(agency.beds(3, :bought(270)))
    for action in Action.all {
      expect attempt(agency, okoros.family, id, action) fails e and e.kind is :not_found
      expect attempt(agency, okoros.caseworker, id, action) fails e and e.kind is :not_found
    }
  })
}

test "a caseworker who is promoted can't accept what they entered" {
  play(() => {
    agency = Agency()
    id = agency.confirmed(agency.beds(3, :bought(270)))
    set_role(agency.caseworker_id, :supervisor)
    expect attempt(agency, agency.caseworker, id, :accept) fails e
      and e.message.starts_with("You wrote this line")
    attempt(agency, agency.supervisor, id, :accept)
  })
}

test "purchases can use up the allowance but not pass it, and donations go on after that" {
  play(() => {
    agency = Agency()
    rent = agency.enter(goods("Rent", 1, :bought(900)))
    expect agency.enter(agency.beds(1, :bought(100.01))) fails e
      and e.message == "That's more than the $100.00 that remains of the allowance."
    expect agency.correct(rent, goods("Rent", 1, :bought(1_000.01))) fails e
      and e.message.contains("$1,000.00")
    agency.correct(rent, goods("Rent", 1, :bought(1_000)))
    _ = agency.enter(agency.beds(3, :donated))
    expect agency.sheet().figures.remaining == 0
  })
}

test "only what's free is handed over, and a donation frees nothing until it's confirmed" {
  play(() => {
    agency = Agency()
    beds = agency.enter(agency.beds(3, :donated))
    expect agency.enter(handover(640.01)) fails e
      and e.message == "That's more than the $640.00 that's free to hand over."
    expect agency.correct(beds, handover(640.01)) fails e and e.kind is :invalid
    attempt(agency, agency.family, beds, :confirm)
    _ = agency.enter(handover(940))
    expect agency.sheet().figures.held_back == 60 and agency.sheet().figures.free == 0
  })
}

test "a handover can be corrected downward after an essential turns out to be missing" {
  play(() => {
    agency = Agency()
    beds = agency.confirmed(agency.beds(3, :donated))
    cash = agency.enter(handover(940))
    attempt(agency, agency.family, beds, :question)
    agency.correct(cash, handover(900))
    expect agency.correct(cash, handover(901)) fails e and e.kind is :invalid
    expect agency.sheet().figures.held_back == 100
  })
}

test "a line can be dated in the past but not the future, and has to name a real essential" {
  play(() => {
    agency = Agency()
    (last_month, tomorrow) = (
      today().plus_days(-30) else panic("that is a date"),
      today().plus_days(1) else panic("that is a date"),
    )
    _ = agency.enter(:handover(Handover { amount: 5, date: last_month }))
    expect agency.enter(:handover(Handover { amount: 5, date: tomorrow })) fails e
      and e.message.starts_with("That date hasn't come yet.")
    expect agency.enter(goods("Piano", 1, :donated, "piano")) fails e
      and e.message == "That essential isn't on this family's list."
  })
}

test "an allowance can be corrected until the first line is entered" {
  play(() => {
    agency = Agency()
    (first, second) = (agency.sheet().details, details_for("Haddad", agency.caseworker_id, 1_100))
    _ = agency.supervisor.send(Server.families.update(agency.family_id, Edit.of(first, second)))
    _ = agency.enter(agency.beds(1, :donated))
    expect agency.supervisor.send(
      Server.families.update(agency.family_id, Edit.of(second, first))
    ) fails e and e.message == "The allowance is fixed, now that the sheet has a line."
  })
}

test "a family that questions a line over and over is stopped" {
  play(() => {
    agency = Agency()
    id = agency.enter(agency.beds(3, :bought(270)))
    for _ in 0..20 { attempt(agency, agency.family, id, :question) }
    expect attempt(agency, agency.family, id, :question) fails e and e.kind is :invalid
  })
}

// ## Between people

test "a tick for a line that has since been corrected isn't saved" {
  play(() => {
    agency = Agency()
    id = agency.enter(agency.beds(3, :bought(270)))
    seen = agency.seen(id)
    agency.correct(id, agency.beds(3, :bought(720)))
    expect agency.family.send(Server.lines.confirm(seen)) fails e and e.code == "changed_elsewhere"
    expect agency.line(id).stage is :waiting
  })
}

test "a late tick doesn't overrule a relative's question" {
  play(() => {
    agency = Agency()
    id = agency.enter(agency.beds(3, :bought(270)))
    seen = agency.seen(id)
    attempt(agency, family_member(agency.supervisor, agency.family_id, "omar"), id, :question)
    expect agency.family.send(Server.lines.confirm(seen)) fails e and e.code == "changed_elsewhere"
  })
}

test "a late correction doesn't clear a question or a return that the caseworker hasn't read" {
  play(() => {
    agency = Agency()
    (first, second) = (agency.beds(3, :bought(270)), agency.beds(3, :bought(207)))
    id = agency.enter(first)
    correcting = Server.lines.correct(agency.seen(id), Edit.of(first, second))
    action: Action = each(:question, :send_back)
    attempt(agency, agency.acting_as(access.part_for(action)), id, action)
    expect agency.caseworker.send(correcting) fails e and e.code == "changed_elsewhere"
  })
}

test "of four handovers that are sent at once, only those that fit are saved" (delays: [Delay; 4]) {
  play(() => {
    agency = Agency()
    handing_over = Server.lines.enter(agency.family_id, handover(300))
    replies = simulate(only: [], () => tasks.map_index(4, i => {
      wait(1ms * delays[i])
      agency.caseworker.post_call(handing_over)
    }))

    expect replies.count(it => it.status() == 200) == 2 and agency.sheet().figures.free == 40
  })
}

test "if a line is questioned as it's being accepted, just one of those is saved" (
  delays: [Delay; 2],
) {
  play(() => {
    agency = Agency()
    id = agency.confirmed(agency.beds(3, :bought(270)))
    seen = agency.seen(id)
    both = [
      (copy agency.supervisor, Server.lines.accept(seen)),
      (copy agency.family, Server.lines.question(seen, not_received)),
    ]
    are_saved = simulate(only: [], () => {
      tasks.map_index(2, i => {
        wait(1ms * delays[i])
        both[i].0.post_call(both[i].1).status() == 200
      })
    })

    expect are_saved[0] != are_saved[1]
    expect agency.line(id).stage == if are_saved[0] { :accepted } else { :questioned }
  })
}

test "a purchase is charged once, even if the server crashes or its disk fails" {
  play(() => {
    agency = Agency()
    same_call = agency.caseworker.with_header("idempotency-key", "beds")
    entering = Server.lines.enter(agency.family_id, agency.beds(3, :bought(270)))
    _ = simulate(() => same_call.post_call(entering))
    _ = same_call.send(entering)
    expect agency.sheet().figures.remaining == 730
  })
}

test "a sheet is the same after a restart" {
  play(() => {
    agency = Agency()
    _ = (agency.accepted(agency.beds(2, :bought(170))), agency.confirmed(handover(50)))
    before = agency.family.send(Server.sheets.own())
    kill()
    start([])
    expect agency.family.send(Server.sheets.own()) == before and before?.figures.free == 620
  })
}
