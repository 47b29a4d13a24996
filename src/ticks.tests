// Whose a tick is, and who may accept a line on it.
import test_tabs { css }
import server/scenarios { TestClient, anonymous, checkpoint }
import ./lines
import ./main { play }
import ./reset
import ./sign_ins
import ./to_do
import ./helpers/accounts { family_member, invited, mailed_code, set_role, signed_in }
import ./helpers/agency { Agency, Totals, attempt }
import ./helpers/samples { handover }

with scenarios

const you_wrote_it = "You wrote this line, so another supervisor has to accept it."
const you_gave_it = "You gave the sign-in that confirmed this, or sent it a new link, so another supervisor has to accept it."

test "a supervisor can't accept the tick of a sign-in that they gave, even once it's removed"
    with test_tabs {
  play(() => {
    (agency, admin, since) = (Agency.with_standard_list(), signed_in("admin"), checkpoint())
    id = agency.enter(agency.beds(1, :bought(140)))
    agency.supervisor.send(Server.sign_ins.invite(agency.family_id, "Amal", "other@example.com"))
    anonymous().send(Server.reset.set_password(mailed_code("other", since), "a-password"))
    attempt(agency, signed_in("other"), id, :confirm)
    other_id = agency.supervisor.send(Server.sign_ins.list(agency.family_id))[1].id
    agency.supervisor.send(Server.sign_ins.remove(other_id))

    expect attempt(agency, agency.supervisor, id, :accept) fails e and e.message == you_gave_it
    office = agency.supervisor.open_tab("/to-do")
    expect office.is_visible("Nothing is waiting for you.") and office.count(css("nav .badge")) == 0
    office.visit("/families/{agency.family_id}")
    office.click("All lines")
    expect office.texts(css(".line button")) == ["Return"] and office.is_visible(you_gave_it)
    expect admin.open_tab("/to-do").is_visible("Accept Beds × 1")

    attempt(agency, agency.family, id, :question)
    attempt(agency, agency.family, id, :confirm)
    home = agency.family.open_tab("/")
    home.click("All lines")
    home.click(css("summary"))
    expect home.texts(css(".history small")).map(it => Text(it.cut_text(" · Mar").0)) == [
      "Entered by cam",
      "Confirmed by Amal · other@example.com",
      "Question from amal · amal@example.com",
      "Confirmed by amal · amal@example.com",
    ]

    expect attempt(agency, admin, id, :accept) fails e and e.message == you_gave_it
    attempt(agency, agency.supervisor, id, :accept)
  })
}

// What the line's card tells this person about why it can't be accepted.
fn reasons_given(agency: Agency, person: TestClient) -> List<Text> {
  tab = person.open_tab("/families/{agency.family_id}")
  tab.click("All lines")
  expect tab.count(css(".line")) == 1
  tab.texts(css(".line > p"))
}

test "a line's writer and the giver of its tick are each told why it's left to the admin"
    with test_tabs {
  play(() => {
    (agency, admin) = (Agency.with_standard_list(allowance: 2_000), signed_in("admin"))
    id = agency.enter(handover(100))
    set_role(agency.caseworker_id, :supervisor)
    attempt(agency, family_member(agency.supervisor, agency.family_id, "omar"), id, :confirm)

    (cam, sue) = (signed_in("cam"), agency.supervisor)
    expect reasons_given(agency, cam) == [Text(you_wrote_it)]
    expect reasons_given(agency, sue) == [Text(you_gave_it)]
    for person in [cam, copy sue] {
      expect person.open_tab("/to-do").is_visible("Nothing is waiting for you.")
    }

    admin.open_tab("/to-do").click("Accept Money handed over")
    expect agency.totals() == Totals { handed_over: 100, held_back: 810, free: 1_090 }
  })
}

// ## A tick that the line's own writer vouched for

const nobody_may = "Nobody can accept this tick, since someone who entered, corrected or moved the line also gave the sign-in that confirmed it, or sent it a new link. Ask the family to question the line and then confirm it from a sign-in that someone else gave. If they have none, a supervisor who didn't write the line can give them one."

fn remove_first_sign_in(agency: Agency) {
  id = agency.supervisor.send(Server.sign_ins.list(agency.family_id))[0].id
  agency.supervisor.send(Server.sign_ins.remove(id))
}

test "nobody accepts a handover on the tick of a sign-in that its caseworker once gave"
    with test_tabs {
  is_removed = each(false, true)
  play(() => {
    (agency, (_, pat_id)) =
      (Agency.with_standard_list(allowance: 2_000), invited("pat", :supervisor))
    remove_first_sign_in(agency)
    own = family_member(signed_in("pat"), agency.family_id, "pats-own")
    set_role(pat_id, :caseworker)
    agency.give_to(pat_id)
    id = signed_in("pat").send(Server.lines.enter(agency.family_id, handover(500)))
    attempt(agency, own, id, :confirm)
    if is_removed { remove_first_sign_in(agency) }

    ticked = agency.sheet()
    for supervisor in [copy agency.supervisor, signed_in("admin")] {
      expect attempt(agency, supervisor, id, :accept) fails e and e.message == nobody_may
      office = supervisor.open_tab("/to-do")
      expect office.texts(css(".line button")) == ["Return"] and office.is_visible(nobody_may)
      expect office.texts(css("nav .badge")) == ["1"]
    }

    expect agency.sheet() == ticked
      and agency.totals() == Totals { being_checked: 500, held_back: 810, free: 690 }
    attempt(agency, agency.supervisor, id, :send_back)
    expect agency.line(id).stage is :returned
  })
}

test "a promoted caseworker's sign-in can't tick their own line, but the family's first one can" {
  play(() => {
    agency = Agency.with_standard_list(allowance: 2_000)
    id = agency.enter(handover(500))
    set_role(agency.caseworker_id, :supervisor)
    attempt(agency, family_member(signed_in("cam"), agency.family_id, "cams-own"), id, :confirm)
    expect attempt(agency, agency.supervisor, id, :accept) fails e and e.message == nobody_may

    attempt(agency, agency.family, id, :question)
    attempt(agency, agency.family, id, :confirm)
    attempt(agency, agency.supervisor, id, :accept)
    expect agency.totals() == Totals { handed_over: 500, held_back: 810, free: 690 }
  })
}

test "a writer who vouched for the tick is told that nobody can accept it, but it fills its need"
    with test_tabs {
  play(() => {
    agency = Agency.with_standard_list(allowance: 2_000)
    id = agency.enter(agency.beds(1, :donated))
    set_role(agency.caseworker_id, :supervisor)
    attempt(agency, family_member(signed_in("cam"), agency.family_id, "omar"), id, :confirm)
    expect reasons_given(agency, signed_in("cam")) == [Text(nobody_may)]
    expect reasons_given(agency, agency.family) == []
    expect agency.totals() == Totals { held_back: 670, free: 1_330 }
  })
}

// ## Any sign-ins, and any steps

type Supervisor = sue | admin | val
data Giving { by: Supervisor, new_link_by: Supervisor? }
type Verb = confirm | question | remove | accept | return_and_reply
data Incident { verb: Verb, relative: u8, supervisor: Supervisor }

data Relative { id: Text, email: Text, client: TestClient, is_removed: Bool = false }

fn Giving.senders(self) -> List<Text> {
  [some(@by), @new_link_by].filter_map(it => Text((try it).name))
}

// The first sender gives the sign-in, and any other sends it a new link.
fn give(agency: Agency, name: Str, senders: [Text]) -> Relative {
  email: Text = "{name}@example.com"
  var code = ""
  for sender in senders {
    since = checkpoint()
    signed_in(sender).send(Server.sign_ins.invite(agency.family_id, "Amal", email))
    code = mailed_code(name, since)
  }

  anonymous().send(Server.reset.set_password(code, "a-password"))
  listed = agency.supervisor.send(Server.sign_ins.list(agency.family_id))
  Relative { id: listed[listed.size - 1].id, email, client: signed_in(name) }
}

test "after any steps, a ticked line is for just those supervisors who didn't give its sign-in" (
  givings: [Giving; 3],
  incidents: [Incident; 20],
) {
  set_time_limit(2m)
  play(() => {
    agency = Agency()
    supervisors = [copy agency.supervisor, signed_in("admin"), invited("val", :supervisor).0]
    var relatives = List.filled_by(3, i => give(agency, "relative-{i}", givings[i].senders()))
    var id = agency.enter(agency.beds(1, :donated)), tick: Giving? = none
    var emails: List<Text> = []  // one for each tick and question on the line
    for incident in incidents {
      at = Int(incident.relative) % 3
      (relative, supervisor) = (copy relatives[at], supervisors[Int(incident.supervisor)])
      match incident.verb {
        :confirm | :question | :remove if relative.is_removed => continue
        :confirm if tick is none => {
          attempt(agency, relative.client, id, :confirm)
          tick = givings[at]
          emails.push(relative.email)
        }
        :confirm => continue
        :question => {
          attempt(agency, relative.client, id, :question)
          tick = none
          emails.push(relative.email)
        }
        :remove => {
          supervisor.send(Server.sign_ins.remove(relative.id))
          relatives[at].is_removed = true
        }
        :accept if may_accept(incident.supervisor, tick) => {
          attempt(agency, supervisor, id, :accept)
          id = agency.enter(agency.beds(1, :donated))
          tick = none
          emails.clear()
        }
        :accept => expect attempt(agency, supervisor, id, :accept) fails e and e.kind is :invalid
        :return_and_reply => {
          attempt(agency, supervisor, id, :send_back)
          attempt(agency, agency.caseworker, id, :reply)
        }
      }

      expect agency.line(id).history.filter_map(event => copy event.email) == emails
      for person in Supervisor.all {
        expected: List<Bool> = if may_accept(person, tick) { [true] } else { [] }
        expect offers(supervisors[Int(person)]) == expected
      }
    }
  })
}

fn may_accept(person: Supervisor, tick: Giving?) -> Bool {
  tick is some(giving) and giving.by != person and giving.new_link_by != person
}

// ## Any writers, and any givers

type Colleague = pat | kim | lee | max | ria
type Work = correct | move | attach

data Career {
  entered_by: Colleague,
  work: [(Colleague, Work); 2],
  given_by: Colleague,
  new_link_by: Colleague?,
  is_removed: Bool,
}

test "whoever did what, Sue can accept a line just when none of its writers vouched for the tick" (
  career: Career,
) {
  set_time_limit(2m)
  play(() => {
    var agency = Agency()
    ids = Colleague.all.map(person => invited(person.name, :supervisor).1)
    var other = agency.add_okafors()

    agency = taken_over(agency, career.entered_by, ids)
    var id = agency.enter(handover(100)), writers: List<Colleague> = [career.entered_by]
    for (person, work) in career.work {
      (agency, other) = (taken_over(agency, person, ids), taken_over(other, person, ids))
      match work {
        :attach => attempt(agency, agency.caseworker, id, :attach)
        :correct => agency.correct(id, agency.beds(1, :bought(agency.line(id).entry.cost() + 1)))
        :move => (id, agency, other) = (agency.move(id, other), other, agency)
      }

      if work is not :attach { writers.push(person) }
    }

    for person_id in ids { set_role(person_id, :supervisor) }
    givers = [some(career.given_by), career.new_link_by].filter_map(it => it)
    relative = give(agency, "relative", givers.map(person => Text(person.name)))
    attempt(agency, relative.client, id, :confirm)
    if career.is_removed { agency.supervisor.send(Server.sign_ins.remove(relative.id)) }

    // A line that nobody may accept is on every supervisor's list, even its writer's.
    counts = not givers.any(person => writers.has(person))
    for person in Colleague.all {
      expect offers(signed_in(person.name))
        == if not counts {
          [false]
        } else if writers.has(person) or givers.has(person) {
          []
        } else {
          [true]
        }
    }

    if counts {
      attempt(agency, agency.supervisor, id, :accept)
    } else {
      expect attempt(agency, agency.supervisor, id, :accept) fails e and e.message == nobody_may
    }
  })
}

// Makes this person the family's caseworker, in Cam's place.
fn taken_over(agency: Agency, person: Colleague, ids: [Text]) -> Agency {
  caseworker_id = ids[Int(person)]
  set_role(caseworker_id, :caseworker)
  if agency.sheet().details.caseworker_id != caseworker_id { agency.give_to(caseworker_id) }
  Agency { ..agency, caseworker: signed_in(person.name), caseworker_id }
}

// Whether each line on a supervisor's to-do list has Accept.
fn offers(supervisor: TestClient) -> List<Bool> {
  supervisor.send(Server.to_do.list()).flat_map(it => it.lines).map(it => it.actions.has(:accept))
}
