import calls { Edit, Seen }
import server/access_test { Customer }
import server/request_search
import server/scenarios { TestClient, anonymous }
import server/two_worlds
import ../share/needs { Essential, Need, Title }
import ../share/steps { Question }
import ./bills
import ./essentials
import ./families
import ./lines { Version }
import ./main { play }
import ./people
import ./sheets
import ./to_do
import ./helpers/accounts { family_member, invited, signed_in }
import ./helpers/agency { Agency, attaching }
import ./helpers/samples {
  details_for, goods, handover, not_received, payment, rent, terms_of, today,
}

// This fails if a user can see or change what's another's, or use what's only for staff. It finds
// each export by itself. Only resetting a password and reading the list of essentials are shared.
test "each route keeps users apart" with scenarios {
  set_time_limit(5m)
  access_test.run(play_with_list, set_up_users, [
    :shared("/_calls/reset/*"), :shared("/_calls/essentials/list"),
  ])
}

// The test above lets a `:shared` route send anything. This one plays a scene twice, changing only
// a secret, and fails if any route then sends an outsider something different. So do the next four.
test "only an admin can tell what a colleague's email address is" with scenarios {
  set_time_limit(5m)
  two_worlds.run(play, worlds => {
    (admin, (bo, _)) = (signed_in("admin"), invited("bo", :caseworker))
    _ = worlds.secretly_either(
      owner: admin,
      outsiders: [bo, anonymous()],
      () => admin.post_call(Server.people.invite("Ann", "ann@example.com", :caseworker)),
      () => admin.post_call(Server.people.invite("Ann", "amy@example.com", :caseworker)),
    )
  })
}

test "other families and caseworkers learn nothing of what's on a sheet" with scenarios {
  set_time_limit(5m)
  two_worlds.run(play, worlds => {
    agency = Agency()
    okoros = agency.add_outsiders()
    _ = worlds.secretly_either(
      owner: agency.caseworker,
      outsiders: [copy okoros.family, copy okoros.caseworker, anonymous()],
      () => agency.caseworker.post_call(
        Server.lines.enter(agency.family_id, agency.beds(3, :donated))
      ),
      () => agency.caseworker.post_call(
        Server.lines.enter(agency.family_id, goods("Rug", 1, :bought(40)))
      ),
    )
  })
}

test "other families and caseworkers learn nothing of a sheet's bills" with scenarios {
  set_time_limit(5m)
  two_worlds.run(play, worlds => {
    agency = Agency()
    okoros = agency.add_outsiders()
    late = terms_of("Gas", 40, "2027-02-28")
    _ = worlds.secretly_either(
      owner: agency.caseworker,
      outsiders: [copy okoros.family, copy okoros.caseworker, anonymous()],
      () => agency.caseworker.post_call(Server.bills.add(agency.family_id, rent(), 1)),
      () => agency.caseworker.post_call(Server.bills.add(agency.family_id, late, 1)),
    )
  })
}

test "a family that gains a line learns nothing of what was said about it before" with scenarios {
  set_time_limit(5m)
  two_worlds.run(play, worlds => {
    haddads = Agency()
    (okafors, id) = (haddads.add_okafors(), haddads.enter(handover(5)))
    seen = haddads.seen(id)
    _ = worlds.secretly_either(
      owner: haddads.family,
      outsiders: [copy okafors.family, anonymous()],
      () => haddads.family.post_call(Server.lines.question(seen, not_received)),
      () => haddads.family.post_call(Server.lines.question(seen, Question {
        concern: :other,
        remark: "We were ill.",
      })),
    )

    _ = haddads.move(id, okafors)
  })
}

// privacy.stet stops at finding the receipt, so this covers storing its file and sending it.
test "other families and caseworkers learn nothing of a receipt" with scenarios {
  set_time_limit(5m)
  two_worlds.run(play, worlds => {
    agency = Agency()
    okoros = agency.add_outsiders()
    id = agency.enter(agency.beds(3, :bought(270)))
    rug = okoros.enter(goods("Rug", 1, :bought(40)))

    // A server's first upload is a few milliseconds slower, whoever sends it, so it's made here.
    okoros.caseworker.send(attaching(okoros.family_id, rug, "%PDF-1.4 A rug"))
    okoros.family.send(Server.lines.question(newest_line(okoros.family), not_received))
    outsiders = [copy okoros.family, copy okoros.caseworker, anonymous()]
    _ = worlds.secretly(
      owner: agency.caseworker,
      outsiders: outsiders,
      () => agency.caseworker.post_call(attaching(agency.family_id, id)),
    )

    for outsider in outsiders {
      _ = outsider.get("/receipts/{agency.family_id}/{id}")
      _ = outsider.get("/receipts/{okoros.family_id}/{id}")
      _ = outsider.post_call(attaching(agency.family_id, id))
      _ = outsider.post_call(attaching(okoros.family_id, rug))  // This has the secret's bytes.
    }
  })
}

// No proof covers a panic, or a rule that's only checked. This looks for a call that gets past a
// mutation's own refusals and reaches one.
test "no request breaks a rule or panics" (seed: request_search.Seed) with scenarios {
  set_time_limit(5m)
  request_search.run(play_with_list, seed, set_up_users)
}

// The list is cut short, since the search varies every field of the one that `renew_list` is sent.
fn play_with_list(scene: fn()) {
  play(() => {
    admin = signed_in("admin")
    admin.send(Server.essentials.add_standard_list())
    for need in admin.send(Server.essentials.list())[2..] {
      admin.send(Server.essentials.remove(Seen.of(need)))
    }

    scene()
  })
}

// This is called for each of two users, on one server. It makes the calls that the tests above
// couldn't work out for themselves.
fn set_up_users(name: Str) -> Customer {
  (admin, (signed_out, _)) = (signed_in("admin"), invited("old-{name}", :caseworker))
  expect signed_out.post("/_calls/sign_out", "").status() == 204
  ((user, user_id), (leaver, leaver_id)) =
    (invited(name, :caseworker), invited("left-{name}", :supervisor))

  family_id = admin.send(Server.families.open(details_for(name, user_id)))
  family = family_member(leaver, family_id, "home-{name}")
  take_every_step(family_id, name, family, user, admin)
  keep_bills(family_id, name, user)
  move_a_line(admin.send(Server.families.open(details_for(name, user_id))), family_id, user)
  change_the_list(family_id, admin)
  Customer {
    people: [family, user],
    staff: [copy admin],  // They may see every user's data.
    staff_only: [
      "/_calls/people/*",
      "/_calls/families/*",
      "/_calls/lines/accept",
      "/_calls/lines/send_back",
      "/_calls/sign_ins/* except /_calls/sign_ins/list",
      "/_calls/essentials/* except /_calls/essentials/list",
    ],
    refused: [(signed_out, "/_calls/account/me")],
    leavers: [(leaver, admin.new_call(Server.people.set_disabled(leaver_id, true)))],
  }
}

fn change_the_list(family_id: Str, supervisor: TestClient) {
  essential = Essential { name: "Clock", list_price: 9 }
  id = supervisor.send(Server.essentials.add(essential))
  listed = supervisor.send(Server.essentials.list())
  supervisor.send(Server.families.renew_list(family_id, Seen.of(listed)))
  supervisor.send(Server.essentials.remove(Seen.of(Need { id, essential })))
}

// This leaves one bill that's due and partly paid, and one that's cancelled.
fn keep_bills(family_id: Str, name: Str, caseworker: TestClient) {
  title = Title.of("{name}'s rent") else panic("that's short enough")
  ids = caseworker.send(Server.bills.add(family_id, terms_of(title, 70, "2027-03-02"), 2))
  _ = caseworker.send(Server.lines.enter(family_id, payment(ids[0], 30)))
  caseworker.send(Server.bills.cancel(family_id, ids[1], "They're moving."))
  _ = caseworker.send(Server.to_do.bills(today()))
}

// This leaves a line on one sheet that came from the other.
fn move_a_line(from_id: Str, to_id: Str, caseworker: TestClient) {
  id = caseworker.send(Server.lines.enter(from_id, handover(6)))
  _ = caseworker.send(
    Server.lines.move(Seen.of(Version { family_id: from_id, id, revision: 1 }), to_id)
  )
}

// This leaves lines accepted, confirmed and questioned, for the test to try as other people.
fn take_every_step(
  family_id: Str,
  name: Str,
  family: TestClient,
  caseworker: TestClient,
  supervisor: TestClient,
) {
  title = Title.of("{name}'s rug") else panic("that's short enough")
  (rug, cheaper) = (goods(title, 1, :bought(40)), goods(title, 1, :bought(30)))
  id = caseworker.send(Server.lines.enter(family_id, rug))
  caseworker.send(attaching(family_id, id, "%PDF-1.4 {title}", added: 0))
  family.send(Server.lines.question(newest_line(family), not_received))
  caseworker.send(Server.lines.reply(newest_line(family), "It came today."))
  supervisor.send(Server.lines.send_back(newest_line(family), "Check the price."))
  _ = caseworker.send(Server.lines.correct(newest_line(family), Edit.of(rug, cheaper)))
  family.send(Server.lines.confirm(newest_line(family)))
  supervisor.send(Server.lines.accept(newest_line(family)))

  _ = caseworker.send(Server.lines.enter(family_id, handover(5)))
  family.send(Server.lines.confirm(newest_line(family)))
  _ = caseworker.send(Server.lines.enter(family_id, rug))
  caseworker.send(Server.lines.withdraw(newest_line(family), "I entered it twice."))
  _ = caseworker.send(Server.lines.enter(family_id, rug))
  family.send(Server.lines.question(newest_line(family), not_received))
}

fn newest_line(family: TestClient) -> Seen<Version> {
  sheet = family.send(Server.sheets.own()) else panic("they have a sheet")
  Seen.of(sheet.lines[sheet.lines.size - 1].version)
}
