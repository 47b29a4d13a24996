import server/access_test { Customer }
import server/scenarios { anonymous }
import server/two_worlds
import ./account { signed_in }
import ./agency { details_for }
import ./main { play }
import ./people { invited }
import ./sign_ins { family_member }
import ./essentials
import ./families

// This fails if a user can see or change what's another's, or use what's only for staff. It finds
// each export by itself, so keep it when you replace the example. If the app is meant to share
// something, list that here.
test "each route keeps users apart" with scenarios {
  set_time_limit(5m)
  access_test.run(play_with_list, set_up_users, [
    :shared("/_calls/reset/*"), :shared("/_calls/essentials/list"),
  ])
}

// The test above lets a `:shared` route send anything. This one plays a scene twice, changing only
// a secret, and fails if any route then sends an outsider something different. Copy it for each
// thing that your app hides, such as a private title or a bid.
test "only an admin can tell what a colleague's email address is" with scenarios {
  set_time_limit(5m)
  two_worlds.run(play, worlds => {
    (admin, (bo, _)) = (signed_in("admin"), invited("bo", :caseworker))
    _ = worlds.secretly_either(
      owner: admin,
      outsiders: [bo, anonymous()],
      () => admin.post_call(Server.people.invite("Ann", "ann@example.com", :caseworker)),
      () => admin.post_call(Server.people.invite("Ann", "amy@example.com", :caseworker)),
    )
  })
}

fn play_with_list(scene: fn()) {
  play(() => {
    signed_in("admin").send(Server.essentials.add_standard_list())
    scene()
  })
}

// This is called for each of two users, on one server. If the test can't make an export work, it
// prints a line to add here, and a release waits for that.
fn set_up_users(name: Str) -> Customer {
  (admin, (signed_out, _)) = (signed_in("admin"), invited("old-{name}", :caseworker))
  expect signed_out.post("/_calls/sign_out", "").status() == 204
  ((user, user_id), (leaver, leaver_id)) =
    (invited(name, :caseworker), invited("left-{name}", :supervisor))

  family_id = admin.send(Server.families.open(details_for(name, user_id)))
  family = family_member(admin, family_id, "home-{name}")
  Customer {
    people: [user, family],
    staff: [copy admin],  // They may see every user's data.
    staff_only: [
      "/_calls/people/*",
      "/_calls/families/*",
      "/_calls/sign_ins/* except /_calls/sign_ins/list",
      "/_calls/essentials/* except /_calls/essentials/list",
    ],
    refused: [(signed_out, "/_calls/account/me")],
    leavers: [(leaver, admin.new_call(Server.people.set_disabled(leaver_id, true)))],
  }
}
