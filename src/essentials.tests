import test_tabs { css }
import server/scenarios { TestClient }
import ../share/needs { Title }
import ./families
import ./main { play }
import ./helpers/accounts { invited, signed_in }
import ./helpers/agency { Agency, listed }
import ./helpers/samples { goods }

with scenarios

const bed = Essential { name: "Bed", list_price: 140 }

test "a supervisor adds an essential, reprices it and removes it" with test_tabs {
  play(() => {
    tab = invited("sue", :supervisor).0.open_tab("/essentials")
    tab.click("Add an essential")
    tab.type("Name", "Towel")
    tab.type("Quantity", "2")
    tab.type("Needed for", "child")
    tab.type("Price of one ($)", "0")
    tab.click("Add to the list")
    expect tab.is_visible("Enter an amount from 0.01 to 1,000,000.")
    tab.type("Price of one ($)", "6.5")
    tab.click("Add to the list")
    expect tab.texts(css("tbody td")) == ["Towel", "2 for each child", "$6.50", ""]

    tab.click("Edit Towel")
    tab.type("Price of one ($)", "7")
    tab.click("Save")
    expect tab.is_visible("$7.00")
    tab.click("Remove Towel")
    tab.click("Remove")
    expect tab.is_visible("The list is empty.")
  })
}

test "nothing is listed twice, however it's spelled" {
  play(() => {
    admin = signed_in("admin")
    admin.send(Server.essentials.add_standard_list())
    expect admin.send(Server.essentials.add_standard_list()) fails e
      and e.message == "Someone has already started the list."
    expect admin.send(Server.essentials.add(Essential { ..bed, name: "BED" })) fails e
      and e.message == "“BED” is already on the list."
    expect admin.send(Server.essentials.list()).size == 14
  })
}

test "a caseworker reads the list, but can't change it" with test_tabs {
  play(() => {
    id = signed_in("admin").send(Server.essentials.add(bed))
    (cam, _) = invited("cam", :caseworker)
    tab = cam.open_tab("/essentials")
    expect tab.is_visible("$140.00")
      and not tab.is_visible("Edit Bed")
      and not tab.is_visible("Add an essential")

    cheaper = Essential { ..bed, list_price: 1 }
    expect cam.send(Server.essentials.add(cheaper)) fails e and e.kind is :forbidden
    expect cam.send(Server.essentials.add_standard_list()) fails e and e.kind is :forbidden
    expect cam.send(Server.essentials.update(id, Edit.of(bed, cheaper))) fails e
      and e.kind is :forbidden
    expect cam.send(Server.essentials.remove(Seen.of(Need { id, essential: bed }))) fails e
      and e.kind is :forbidden
  })
}

// ## Removing an essential and adding it again

fn bring_up_to_date(agency: Agency) {
  list = agency.supervisor.send(Server.essentials.list())
  agency.supervisor.send(Server.families.renew_list(agency.family_id, Seen.of(list)))
}

test "a confirmed sofa counts again once the sofa is back on the list" {
  play(() => {
    agency = Agency.with_standard_list()
    sofa = listed(agency.supervisor, "Sofa")
    _ = agency.confirmed(goods("Sofa", 1, :bought(180), sofa.id))
    expect agency.sheet().figures.held_back == 630

    agency.supervisor.send(Server.essentials.remove(Seen.of(sofa)))
    bring_up_to_date(agency)
    dearer = Essential { name: "sofa", basis: :home, list_price: 200 }
    _ = agency.supervisor.send(Server.essentials.add(dearer))
    bring_up_to_date(agency)

    sheet = agency.sheet()
    expect sheet.needs.first_where(it => it.essential == dearer)?.missing == 0
    expect (sheet.figures.held_back, sheet.figures.free) == (630, 515)
  })
}

table Spelling  | title: Title | word: Str {
  sofa          | "Sofa"       | "sofa"
  padded_sofa   | " SOFA "     | "sofa"
  etagere       | "Étagère"    | "etagere"
  lower_etagere | "étagère"    | "etagere"
}

type Chore = add(Spelling) | remove(Spelling) | rename(Spelling) | start_again

// A plain model of the ids, as `(word, id)`. `removed` is oldest first.
data Ids { listed: List<(Text, Text)> = [], removed: List<(Text, Text)> = [] }

fn Ids.expect_added(edit self, word: Str, id: Str) {
  if @removed.find_last_where(it => it.0 == word) is some(at) {
    expect id == @removed.remove(at).1
  } else {
    expect not (@listed + @removed).any(it => it.1 == id)
  }

  @listed.push((Text(word), Text(id)))
}

fn take_off(admin: TestClient, edit ids: Ids, at: Int) {
  gone = ids.listed.remove(at)
  for need in admin.send(Server.essentials.list()) {
    if need.id == gone.1 { admin.send(Server.essentials.remove(Seen.of(need))) }
  }

  ids.removed.push(gone)
}

test "after any changes to the list, an added essential is the last one removed under its name" (
  chores: [Chore; 24],
) {
  set_time_limit(2m)
  play(() => {
    admin = signed_in("admin")
    var ids = Ids {}
    for chore in chores {
      match chore {
        :add(name) | :rename(name) if ids.listed.any(it => it.0 == name.word) => continue
        :add(name) => {
          id = admin.send(Server.essentials.add(Essential { ..bed, name: name.title }))
          ids.expect_added(name.word, id)
        }
        :remove(name) => if ids.listed.find_where(it => it.0 == name.word) is some(at) {
          take_off(admin, edit ids, at)
        }
        :rename(name) => {
          need = admin.send(Server.essentials.list()).last() else continue
          change = Edit.of(need.essential, Essential { ..bed, name: name.title })
          _ = admin.send(Server.essentials.update(need.id, change))
          for edit row in ids.listed {
            if row.1 == need.id { row.0 = name.word }
          }
        }
        :start_again => {
          while not ids.listed.is_empty() { take_off(admin, edit ids, 0) }
          admin.send(Server.essentials.add_standard_list())
          for need in admin.send(Server.essentials.list()) {
            ids.expect_added(need.essential.name.lower_ascii(), need.id)
          }
        }
      }

      expect admin.send(Server.essentials.list()).map(it => it.id)
        == ids.listed.map(it => it.1).sorted()
    }
  })
}
