import test_tabs { open_tab }
import server/scenarios { TestClient, anonymous, checkpoint }
import ./main { play }
import ./people
import ./reset
import ./helpers/accounts { id_of, invited, mailed_code, signed_in }

test "an admin invites another, demotes them, and disables them" with scenarios, test_tabs {
  play(() => {
    (office, since) = (signed_in("admin").open_tab("/"), checkpoint())
    office.click("Staff")
    office.type("Their name", "ann")
    office.type("Their email", "ann@example.com")
    office.type("Their role", "admin")
    office.click("Invite")
    anonymous().send(Server.reset.set_password(mailed_code("ann", since), "a-password"))

    ann = signed_in("ann")
    expect ann.send(Server.people.list()).size == 2
    office.click("Change ann@example.com")
    office.click("Make caseworker")
    expect ann.send(Server.people.list()) fails e and e.kind is :forbidden
    office.click("Change ann@example.com")
    office.click("Disable")
    expect ann.send(Server.people.list()) fails e and e.kind is :signed_out
  })
}

test "only an admin invites staff, gives a role or disables an account" with scenarios {
  play(() => {
    ((ann, _), (_, bo_id)) =
      (invited("ann", each(:caseworker, :supervisor)), invited("bo", :caseworker))
    inviting = Server.people.invite("cy", "cy@example.com", :caseworker)
    expect ann.send(inviting) fails e and e.kind is :forbidden
    expect ann.send(Server.people.set_role(bo_id, :supervisor)) fails e and e.kind is :forbidden
    expect ann.send(Server.people.set_disabled(bo_id, true)) fails e and e.kind is :forbidden
    expect ann.send(Server.people.withdraw(bo_id)) fails e and e.kind is :forbidden
  })
}

test "an admin can disable another, even the first, but not themselves" with scenarios {
  play(() => {
    ((ann, ann_id), first) = (invited("ann", :admin), signed_in("admin"))
    ann.send(Server.people.set_disabled(id_of(ann, "admin"), true))
    expect first.send(Server.people.list()) fails e and e.kind is :signed_out
    expect ann.send(Server.people.set_disabled(ann_id, true)) fails e and e.kind is :forbidden
  })
}
