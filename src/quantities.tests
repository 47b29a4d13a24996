// What picking an essential or a bill does to "How many".
import test_tabs { BrowserTab, css }
import server/scenarios
import ../share/needs { Household, Quantity }
import ./families
import ./main { play }
import ./helpers/accounts { family_member, signed_in }
import ./helpers/agency { Agency, attempt }
import ./helpers/samples { bed, details_for, goods, rent }
import ./helpers/screens { open_lines }

with scenarios, test_tabs

const the_rent = "Rent, due Apr 1, 2027 ($700.00 unpaid)"

// They're two adults and three children with $3,000, so $1,965 is held back.
fn family_of_five() -> Agency {
  agency = Agency.with_standard_list()
  var details = details_for("Okafor", agency.caseworker_id, allowance: 3_000)
  details.household = Household { adults: 2, children: 3 }
  family_id = agency.supervisor.send(Server.families.open(details))
  Agency { ..agency, family_id, family: family_member(signed_in("admin"), family_id, "ada") }
}

test "correcting a line's essential leaves how many were bought" {
  play(() => {
    agency = family_of_five()
    id = agency.enter(goods("Chair", 2, :bought(40)))
    desk = open_lines(agency, :caseworker)
    desk.click("Correct Chair × 2")
    desk.type("Essential", "Chair (5 to find)")
    desk.click("Save the correction")
    expect desk.texts(css(".line h3")) == ["Chair × 2"]

    attempt(agency, agency.family, id, :confirm)
    sheet = agency.sheet()
    expect sheet.needs.first_where(it => it.essential.name == "Chair")?.missing == 3
    expect sheet.figures.held_back == 1_925 and sheet.figures.free == 1_035
  })
}

test "so does picking a bill for it" {
  play(() => {
    agency = family_of_five()
    _ = agency.add_bill(rent())
    _ = agency.enter(goods("Chair", 2, :bought(40)))
    desk = open_lines(agency, :caseworker)
    desk.click("Correct Chair × 2")
    desk.type("Or a bill", the_rent)
    expect desk.value("How many") == "2"
  })
}

test "a new line suggests how many, until the caseworker types their own" {
  play(() => {
    desk = open_lines(family_of_five(), :caseworker)
    desk.click("Add an item")
    if each(true, false) {
      desk.type("Essential", "Bed (5 to find)")
      expect desk.value("How many") == "5"
      desk.type("Essential", "Sofa (1 to find)")
      expect desk.value("How many") == "1"
    }

    desk.type("How many", "2")
    desk.type("Essential", "Chair (5 to find)")
    expect desk.value("How many") == "2" and desk.value("Description") == "Chair"
  })
}

// ## Any form, filled in in any order

type Form = new_item | payment | correction

// A number is typed as 1 to 6, so it's often just what was suggested.
type Change = bed | sofa | bill | off_the_list | describe | donated | number(u8)

test "a line is saved with the quantity that it had or was given, and otherwise the suggestion" (
  form: Form,
  saved: Quantity,
  changes: [Change; 6],
) {
  set_time_limit(2m)
  play(() => {
    agency = family_of_five()
    _ = agency.add_bill(rent())
    _ = agency.enter(goods("Chair", saved, :bought(40)))
    desk = open_lines(agency, :caseworker)
    var own: Int? = none, suggested = 1
    match form {
      :new_item => desk.click("Add an item")
      :payment => {
        desk.click("Bills")
        desk.click("Pay Rent, due Apr 1, 2027")
      }
      :correction => {
        desk.click("Correct Chair × {saved}")
        own = Int(saved)
      }
    }

    for change in changes {
      match change {
        :bed => desk.type("Essential", "Bed (5 to find)")
        :sofa => desk.type("Essential", "Sofa (1 to find)")
        :bill => desk.type("Or a bill", the_rent)
        :off_the_list => desk.type("Essential", "Something that isn't on the list")
        :describe => desk.type("Description", "Second-hand")
        :donated => desk.click("Donated")
        :number(drawn) => {
          desk.type("How many", "{drawn % 6 + 1}")
          own = Int(drawn % 6 + 1)
        }
      }

      if change is :bed | :sofa | :bill {
        suggested = if change is :bed { 5 } else { 1 }
      }

      expect desk.value("How many") == "{own else suggested}"
    }

    desk.type("Description", "As saved")
    desk.click("Donated")
    desk.click(css("dialog .primary"))
    expect agency.sheet().lines.last()?.entry is some(:goods(written))
      and written.title == "As saved"
      and written.quantity == (own else suggested)
  })
}
