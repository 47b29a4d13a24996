import test_tabs { css }
import server/saved_state
import server/scenarios { TestClient, anonymous, checkpoint }
import ./main { play }
import ./people
import ./reset
import ./sheets
import ./helpers/accounts { mailed_code, signed_in }
import ./helpers/agency { Agency, attempt }
import ./helpers/screens { open_sheet }

with scenarios

test "a supervisor gives a sign-in, which opens on the family's sheet until it's removed"
    with test_tabs {
  play(() => {
    (agency, since) = (Agency(), checkpoint())
    office = open_sheet(agency, :supervisor)
    office.click("Give a sign-in")
    expect office.has_text(
      css("dialog"),
      "You won't be able to accept a line that this sign-in confirms",
    )
    office.type("Their name", "Omar")
    office.type("Their email", "omar@example.com")
    office.click("Send the invitation")
    expect office.is_visible("Invited")
    anonymous().send(Server.reset.set_password(mailed_code("omar", since), "a-password"))

    omar = signed_in("omar")
    home = omar.open_tab("/")
    expect home.texts(css("h1")) == ["Haddad"] and not home.is_visible("Give a sign-in")
    expect home.texts(css(".sign-ins small")) == ["amal@example.com", "omar@example.com"]

    office.click("Change omar@example.com")
    office.click("Remove this sign-in")
    office.click("Remove")
    expect omar.send(Server.sheets.get(agency.family_id)) fails e and e.kind is :signed_out
  })
}

test "a new link comes with the invitation's warning, and only bars whoever goes on to send it"
    with test_tabs {
  is_sent = each(true, false)
  play(() => {
    (agency, since) = (Agency(), checkpoint())
    signed_in("admin").send(Server.sign_ins.invite(agency.family_id, "Omar", "omar@example.com"))
    var code = mailed_code("omar", since)
    office = open_sheet(agency, :supervisor)
    office.click("Give a sign-in")
    warning = office.texts(css("dialog .alert"))[0]
    office.click("Cancel")

    office.click("Change omar@example.com")
    office.click("Send a new link")
    expect office.has_text(css("dialog"), warning)
    asked = checkpoint()
    office.click(if is_sent { "Send the link" } else { "Cancel" })
    if is_sent { code = mailed_code("omar", asked) }

    anonymous().send(Server.reset.set_password(code, "a-password"))
    id = agency.enter(agency.beds(1, :donated))
    attempt(agency, signed_in("omar"), id, :confirm)
    expect agency.line(id).actions.has(:accept) == not is_sent
  })
}

test "neither a caseworker nor the family can give a sign-in or remove one" {
  play(() => {
    agency = Agency()
    amal_id = agency.caseworker.send(Server.sign_ins.list(agency.family_id))[0].id
    inviting = Server.sign_ins.invite(agency.family_id, "Me", "me@example.com")
    for caller in [copy agency.caseworker, copy agency.family] {
      expect caller.send(inviting) fails e and e.kind is :forbidden
      expect caller.send(Server.sign_ins.remove(amal_id)) fails e and e.kind is :forbidden
    }

    expect agency.supervisor.send(Server.sign_ins.remove(agency.caseworker_id)) fails e
      and e.kind is :not_found
  })
}

test "the staff's addresses and another family's can't be given to a family" {
  play(() => {
    agency = Agency()
    signed_in("admin").send(Server.people.invite("New", "new@example.com", :caseworker))
    okoro = agency.open_for_okoros(agency.caseworker_id)
    for name in ["cam", "sue", "NEW", "amal"] {
      expect agency.supervisor.send(
        Server.sign_ins.invite(okoro, "Ada", "{name}@example.com")
      ) fails e and e.message == "That address belongs to the staff or to another family."
    }
  })
}

test "not even an admin can move an account between a family and the staff" {
  play(() => {
    (agency, admin) = (Agency(), signed_in("admin"))
    amal_id = admin.send(Server.sign_ins.list(agency.family_id))[0].id
    admin.send(Server.sign_ins.invite(agency.family_id, "Omar", "omar@example.com"))
    expect admin.send(Server.people.set_role(amal_id, :caseworker)) fails e and e.kind is :invalid
    expect admin.send(Server.people.set_role(agency.caseworker_id, :family)) fails e
      and e.kind is :invalid
    expect admin.send(Server.people.invite("Omar", "omar@example.com", :caseworker)) fails e
      and e.kind is :invalid

    expect admin.send(Server.people.invite("Ivy", "ivy@example.com", :family)) fails e
      and e.kind is :invalid
    admin.send(Server.sign_ins.invite(agency.family_id, "Ivy", "ivy@example.com"))
  })
}

test "a family can't see another's sheet or sign-ins" {
  play(() => {
    agency = Agency()
    okoro = agency.open_for_okoros(agency.caseworker_id)
    expect agency.family.send(Server.sheets.get(okoro)) fails e and e.kind is :not_found
    expect agency.family.send(Server.sign_ins.list(okoro)) fails e and e.kind is :not_found
    expect agency.family.send(Server.sheets.list()).map(it => it.name) == ["Haddad"]
  })
}

test "a start records the address of an older sign-in, with no giver, and leaves a newer one's" {
  var db = State {}, tx = saved_state.fake_tx("", Moment.epoch(), 0)
  older = members.add_account(edit tx, "amal@example.com", members.no_password(), database).id
  newer = members.add_account(edit tx, "omar@example.com", members.no_password(), database).id
  for id in [copy older, copy newer] { db.sign_ins.put(id, SignIn { family_id: "haddad" }) }
  by_sue = SignInRecord { email: "omar@example.com", giver_ids: ["sue"] }
  db.sign_in_records.put(newer, by_sue)

  copy_addresses(edit db, tx.members)
  expect db.sign_in_records.get(older) == SignInRecord { email: "amal@example.com" }
  expect db.sign_in_records.get(newer) == by_sue
}
