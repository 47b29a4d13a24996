import server/scenarios { anonymous }
import ./account { signed_in }
import ./agency { Agency, details_for }
import ./main { play }
import ./people { id_of, invited }
import ./sheets

with scenarios

test "a sheet is seen by its own caseworker, and follows the family to a new one" {
  play(() => {
    (agency, (dee, dee_id)) = (Agency(), invited("dee", :caseworker))
    reading = Server.sheets.get(agency.family_id)
    expect agency.cam.send(reading).figures.free == 640
    expect dee.send(reading) fails e and e.kind is :not_found
    expect dee.send(Server.sheets.list()).is_empty()
    expect anonymous().send(reading) fails e and e.kind is :signed_out

    handing_on = Edit.of(agency.sheet().details, details_for("Haddad", dee_id))
    _ = agency.sue.send(Server.families.update(agency.family_id, handing_on))
    expect dee.send(reading).caseworker == "dee"
    expect agency.cam.send(reading) fails e and e.kind is :not_found
  })
}

test "a caseworker can't open a sheet, or change an allowance" {
  play(() => {
    agency = Agency()
    richer = details_for("Haddad", agency.cam_id, allowance: 9_000)
    raising = Server.families.update(agency.family_id, Edit.of(agency.sheet().details, richer))
    expect agency.cam.send(Server.families.open(richer)) fails e and e.kind is :forbidden
    expect agency.cam.send(raising) fails e and e.message == "Only a supervisor can do that."
  })
}

test "a family is only given to someone who is working as a caseworker" {
  play(() => {
    (agency, admin) = (Agency(), signed_in("admin"))
    admin.send(Server.people.set_disabled(agency.cam_id, true))
    expect agency.sue.send(Server.families.caseworkers()).is_empty()
    for id in [copy agency.cam_id, id_of(admin, "sue"), "nobody"] {
      expect agency.sue.send(Server.families.open(details_for("Okoro", id))) fails e
        and e.message == "Choose someone who is working as a caseworker."
    }
  })
}

test "a sheet isn't opened before there's a list of essentials" {
  play(() => {
    opening = Server.families.open(details_for("Okoro", invited("cam", :caseworker).1))
    expect signed_in("admin").send(opening) fails e
      and e.message == "Write the list of essentials first."
  })
}
