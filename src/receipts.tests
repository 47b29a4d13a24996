import calls { ExportCall }
import tasks
import test_tabs { css }
import server/scenarios { anonymous, becomes_true }
import ./lines
import ./main { play }
import ./helpers/accounts { invited }
import ./helpers/agency { Agency, attaching, pdf }
import ./helpers/screens { open_lines }

with scenarios

test "the family can open a receipt that their caseworker adds, and outsiders can't"
    with test_tabs {
  play(() => {
    agency = Agency()
    id = agency.confirmed(agency.beds(3, :bought(270)))
    desk = open_lines(agency, :caseworker)
    desk.add_file("beds.pdf", "application/pdf", pdf.bytes)
    desk.type(css("input[type=file]"), "beds.pdf")
    expect becomes_true(15s, () => desk.is_visible("See the receipt"))
    expect agency.line(id).stage is :confirmed

    address = desk.attribute("See the receipt", "href") else ""
    expect agency.family.get(address).contains("Three beds")
    expect invited("dee", :caseworker).0.get(address).status() == 404
    expect anonymous().get(address).status() == 401
  })
}

test "only the caseworker adds a receipt, which is a photo or a PDF and outlasts a correction" {
  play(() => {
    agency = Agency()
    (family_id, id) = (copy agency.family_id, agency.enter(agency.beds(3, :bought(270))))
    expect agency.family.send(attaching(family_id, id)) fails e and e.kind is :forbidden
    expect agency.supervisor.send(attaching(family_id, id)) fails e and e.kind is :forbidden
    expect agency.caseworker.send(attaching(family_id, id, "<script>")) fails e
      and e.message == "Choose a photo or a PDF of the receipt."

    agency.caseworker.send(attaching(family_id, id))
    agency.correct(id, agency.beds(3, :bought(207)))
    expect agency.line(id).has_receipt
  })
}

test "a receipt can't be swapped behind the supervisor's back, or after they've accepted" {
  play(() => {
    agency = Agency()
    id = agency.confirmed(agency.beds(3, :bought(270)))
    seen = agency.seen(id)
    agency.caseworker.send(attaching(agency.family_id, id))
    expect agency.supervisor.send(Server.lines.accept(seen)) fails e
      and e.code == "changed_elsewhere"

    agency.supervisor.send(Server.lines.accept(agency.seen(id)))
    expect agency.caseworker.send(attaching(agency.family_id, id)) fails e
      and e.message == "This line has already been accepted."
  })
}

test "of receipts that are sent at the same time to replace the same one, just one is saved" {
  play(() => {
    agency = Agency()
    id = agency.enter(agency.beds(3, :bought(270)))
    saved = tasks.map_index(3, i => {
      agency.caseworker.send(
        attaching(agency.family_id, id, "%PDF-1.4 Copy {i}", added: 0)
      ) catch e {
        expect e.code == "overtaken"
        return false
      }

      true
    })

    expect saved.count(it => it) == 1 and agency.line(id).history.size == 2
    expect agency.family.get("/receipts/{agency.family_id}/{id}")
      .contains("Copy {saved.find(true) else panic("one was saved")}")
  })
}
