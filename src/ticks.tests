// Whose a tick is, and who may accept a line on it.
import test_tabs { css }
import server/scenarios { anonymous, checkpoint }
import ./account { mailed_code, signed_in }
import ./agency { Agency }
import ./lines { attempt }
import ./main { play }
import ./reset
import ./sign_ins

with scenarios

test "a supervisor can't accept the tick of a sign-in that they gave, even once it's removed"
    with test_tabs {
  play(() => {
    (agency, admin, since) = (Agency.with_standard_list(), signed_in("admin"), checkpoint())
    id = agency.enter(agency.beds(1, :bought(140)))
    agency.sue.send(Server.sign_ins.invite(agency.family_id, "Amal", "other@example.com"))
    anonymous().send(Server.reset.set_password(mailed_code("other", since), "a-password"))
    attempt(agency, signed_in("other"), id, :confirm)
    other_id = agency.sue.send(Server.sign_ins.list(agency.family_id))[1].id
    agency.sue.send(Server.sign_ins.remove(other_id))

    why = "You gave the sign-in that confirmed this, or sent it a new link, so another supervisor has to accept it."
    expect attempt(agency, agency.sue, id, :accept) fails e and e.message == why
    office = agency.sue.open_tab("/to-do")
    expect office.is_visible("Nothing is waiting for you.") and office.count(css("nav .badge")) == 0
    office.visit("/families/{agency.family_id}")
    office.click("All lines")
    expect office.texts(css(".line button")) == ["Return"] and office.is_visible(why)
    expect admin.open_tab("/to-do").is_visible("Accept Beds × 1")

    attempt(agency, agency.amal, id, :question)
    attempt(agency, agency.amal, id, :confirm)
    home = agency.amal.open_tab("/")
    home.click("All lines")
    home.click(css("summary"))
    expect home.texts(css(".history small")).map(it => Text(it.cut_text(" · Mar").0)) == [
      "Entered by cam",
      "Confirmed by Amal · other@example.com",
      "Question from amal · amal@example.com",
      "Confirmed by amal · amal@example.com",
    ]

    expect attempt(agency, admin, id, :accept) fails e and e.message == why
    attempt(agency, agency.sue, id, :accept)
  })
}
