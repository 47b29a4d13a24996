// The agency that the scenes begin with.
import calls { Edit, Seen }
import server/scenarios { TestClient }
import ../share/entries { Entry, Origin }
import ../share/money { Amount }
import ../share/needs { Essential, Household, Need, Quantity }
import ../share/terms { Terms }
import ./access { Part }
import ./account { signed_in }
import ./bills
import ./essentials
import ./families
import ./line { goods, today }
import ./lines { Version }
import ./people { invited }
import ./sheets { ShownSheet }
import ./shown_bills { ShownBill }
import ./shown_lines { ShownLine }
import ./sign_ins { family_member }
import ./state { Details, UserName }

// Sue supervises, and Cam is the Haddads' caseworker. The Haddads are two adults and a child, and
// have $1,000. They need three beds at $100 and a table at $60, which come to $360.
pub data Agency {
  sue: TestClient,
  cam: TestClient,
  amal: TestClient,  // She is one of the Haddads, and the admin gave her a sign-in.
  cam_id: Text,
  family_id: Text,
  bed_id: Text,
  table_id: Text,
}

pub const bed = Essential { name: "Bed", picture: :bed, list_price: 100 }

pub fn Agency.new() -> Agency {
  ((sue, _), (cam, cam_id)) = (invited("sue", :supervisor), invited("cam", :caseworker))
  bed_id = sue.send(Server.essentials.add(bed))
  table_id =
    sue.send(Server.essentials.add(Essential { name: "Table", basis: :home, list_price: 60 }))
  family_id = sue.send(Server.families.open(details_for("Haddad", cam_id)))
  amal = family_member(signed_in("admin"), family_id, "amal")
  Agency { sue, cam, amal, cam_id, family_id, bed_id, table_id }
}

// Here Amal is on her own, with $1,325 and the standard list. So $810 is held back, of which $140
// is for a bed, and $515 is free.
pub fn Agency.with_standard_list(allowance: Amount = 1_325) -> Agency {
  ((sue, _), (cam, cam_id)) = (invited("sue", :supervisor), invited("cam", :caseworker))
  sue.send(Server.essentials.add_standard_list())
  var details = details_for("Haddad", cam_id, allowance: allowance)
  details.household = Household { adults: 1, children: 0 }
  family_id = sue.send(Server.families.open(details))
  amal = family_member(signed_in("admin"), family_id, "amal")
  (bed_id, table_id) = (listed(sue, "Bed").id, listed(sue, "Dining table").id)
  Agency { sue, cam, amal, cam_id, family_id, bed_id, table_id }
}

// With $2,000, $1,190 is free.
pub fn Agency.for_bills() -> Agency { Agency.with_standard_list(allowance: 2_000) }

pub fn listed(staff: TestClient, name: Str) -> Need {
  list = staff.send(Server.essentials.list())
  list.first_where(it => it.essential.name == name) else panic("that isn't on the list")
}

pub fn details_for(name: UserName, caseworker_id: Str, allowance: Amount = 1_000) -> Details {
  Details {
    name,
    household: Household { adults: 2, children: 1 },
    arrived: today(),
    caseworker_id,
    allowance,
  }
}

// Opens a sheet like the Haddads', for another of Cam's families, and returns its id.
pub fn Agency.open_another(self, name: UserName) -> Text {
  @sue.send(Server.families.open(Details { ..@sheet().details, name }))
}

// The same agency, where `amal` and `family_id` are the Okafors'.
pub fn Agency.okafors(self) -> Agency {
  family_id = @open_another("Okafor")
  Agency { ..self, family_id, amal: family_member(signed_in("admin"), family_id, "ada") }
}

pub fn Agency.give_to(self, caseworker_id: Str) {
  details = @sheet().details
  _ = @sue.send(Server.families.update(@family_id, Edit.of(details, Details {
    ..details,
    caseworker_id,
  })))
}

pub fn Agency.sheet(self) -> ShownSheet { @sue.send(Server.sheets.get(@family_id)) }

pub fn Agency.acting_as(self, part: Part) -> TestClient {
  match part {
    :family => @amal
    :caseworker => @cam
    :supervisor => @sue
  }
}

pub fn Agency.beds(self, quantity: Quantity, origin: Origin) -> Entry {
  goods("Beds", quantity, origin, @bed_id)
}

pub fn Agency.line(self, id: Str) -> ShownLine {
  @sheet().lines.first_where(it => it.version.id == id) else panic("no such line")
}

pub fn Agency.seen(self, id: Str) -> Seen<Version> { Seen.of(@line(id).version) }

pub fn Agency.correct(self, id: Str, entry: Entry) {
  _ = @cam.send(Server.lines.correct(@seen(id), Edit.of(@line(id).entry, entry)))
}

// Returns the line's id on the other sheet.
pub fn Agency.move(self, id: Str, to: Agency) -> Text {
  @cam.send(Server.lines.move(@seen(id), to.family_id))
}

// These three add a line, take it as far as their names say, and return its id.

pub fn Agency.enter(self, entry: Entry) -> Text { @cam.send(Server.lines.enter(@family_id, entry)) }

pub fn Agency.confirmed(self, entry: Entry) -> Text {
  id = @enter(entry)
  @amal.send(Server.lines.confirm(@seen(id)))
  id
}

pub fn Agency.accepted(self, entry: Entry) -> Text {
  id = @confirmed(entry)
  @sue.send(Server.lines.accept(@seen(id)))
  id
}

// Adds one bill, and returns its id.
pub fn Agency.add_bill(self, terms: Terms) -> Text {
  @cam.send(Server.bills.add(@family_id, terms, 1))[0]
}

pub fn Agency.bill(self, id: Str) -> ShownBill {
  @sheet().bills.first_where(it => it.id == id) else panic("no such bill")
}

pub fn Agency.cancel_bill(self, id: Str) {
  @sue.send(Server.bills.cancel(@family_id, id, "The landlord waived it."))
}
