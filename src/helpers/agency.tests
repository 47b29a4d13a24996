// The agency that the scenes begin with.
import calls { Edit, ExportCall, Seen }
import server/scenarios { TestClient }
import ../../share/entries { Entry, Origin }
import ../../share/money { Amount, Money }
import ../../share/needs { Essential, Household, Need, Quantity }
import ../../share/steps { Action }
import ../../share/terms { Terms }
import ../access { Part }
import ../bills
import ../essentials
import ../families
import ../lines { Version }
import ../receipts
import ../sheet { Figures }
import ../sheets { ShownSheet }
import ../shown_bills { ShownBill }
import ../shown_lines { ShownLine }
import ../state { Details, UserName }
import ./accounts { family_member, invited, signed_in }
import ./samples { bed, details_for, goods, handover, not_received }

// Sue supervises, and Cam is the Haddads' caseworker. The Haddads are two adults and a child, and
// have $1,000. They need three beds at $100 and a table at $60, which come to $360.
pub data Agency {
  sue: TestClient,
  cam: TestClient,
  amal: TestClient,  // She is one of the Haddads, and the admin gave her a sign-in.
  cam_id: Text,
  family_id: Text,
  bed_id: Text,
  table_id: Text,
}

pub fn Agency.new() -> Agency {
  ((sue, _), (cam, cam_id)) = (invited("sue", :supervisor), invited("cam", :caseworker))
  bed_id = sue.send(Server.essentials.add(bed))
  table_id =
    sue.send(Server.essentials.add(Essential { name: "Table", basis: :home, list_price: 60 }))
  family_id = sue.send(Server.families.open(details_for("Haddad", cam_id)))
  amal = family_member(signed_in("admin"), family_id, "amal")
  Agency { sue, cam, amal, cam_id, family_id, bed_id, table_id }
}

// Here Amal is on her own, with $1,325 and the standard list. So $810 is held back, of which $140
// is for a bed, and $515 is free.
pub fn Agency.with_standard_list(allowance: Amount = 1_325) -> Agency {
  ((sue, _), (cam, cam_id)) = (invited("sue", :supervisor), invited("cam", :caseworker))
  sue.send(Server.essentials.add_standard_list())
  var details = details_for("Haddad", cam_id, allowance: allowance)
  details.household = Household { adults: 1, children: 0 }
  family_id = sue.send(Server.families.open(details))
  amal = family_member(signed_in("admin"), family_id, "amal")
  (bed_id, table_id) = (listed(sue, "Bed").id, listed(sue, "Dining table").id)
  Agency { sue, cam, amal, cam_id, family_id, bed_id, table_id }
}

// With $2,000, $1,190 is free.
pub fn Agency.for_bills() -> Agency { Agency.with_standard_list(allowance: 2_000) }

pub fn listed(staff: TestClient, name: Str) -> Need {
  list = staff.send(Server.essentials.list())
  list.first_where(it => it.essential.name == name) else panic("that isn't on the list")
}

// Opens a sheet like the Haddads', for another of Cam's families, and returns its id.
pub fn Agency.open_another(self, name: UserName) -> Text {
  @sue.send(Server.families.open(Details { ..@sheet().details, name }))
}

// The same agency, where `amal` and `family_id` are the Okafors'.
pub fn Agency.okafors(self) -> Agency {
  family_id = @open_another("Okafor")
  Agency { ..self, family_id, amal: family_member(signed_in("admin"), family_id, "ada") }
}

// Opens a sheet for two adults and a child with $1,000, and returns its id.
pub fn Agency.open_for_okoros(self, caseworker_id: Str) -> Text {
  @sue.send(Server.families.open(details_for("Okoro", caseworker_id)))
}

// The Okoros have nothing to do with the Haddads. Dee is their caseworker, and Ada is one of them.
pub fn Agency.add_outsiders(self) -> Agency {
  (dee, dee_id) = invited("dee", :caseworker)
  family_id = @open_for_okoros(dee_id)
  Agency {
    ..self,
    cam: dee,
    cam_id: dee_id,
    family_id,
    amal: family_member(@sue, family_id, "ada"),
  }
}

pub fn Agency.give_to(self, caseworker_id: Str) {
  details = @sheet().details
  _ = @sue.send(Server.families.update(@family_id, Edit.of(details, Details {
    ..details,
    caseworker_id,
  })))
}

pub fn Agency.sheet(self) -> ShownSheet { @sue.send(Server.sheets.get(@family_id)) }

// Where the allowance stands. Whatever a test leaves out has to be zero.
pub data Totals {
  spent: Money = 0,
  handed_over: Money = 0,
  being_checked: Money = 0,
  held_back: Money = 0,
  kept_for_bills: Money = 0,
  free: Money = 0,
}

pub fn Agency.totals(self) -> Totals {
  Figures { spent, handed_over, being_checked, held_back, kept_for_bills, free, .. } =
    @sheet().figures
  Totals { spent, handed_over, being_checked, held_back, kept_for_bills, free }
}

pub fn Agency.acting_as(self, part: Part) -> TestClient {
  match part {
    :family => @amal
    :caseworker => @cam
    :supervisor => @sue
  }
}

pub fn Agency.beds(self, quantity: Quantity, origin: Origin) -> Entry {
  goods("Beds", quantity, origin, @bed_id)
}

pub fn Agency.line(self, id: Str) -> ShownLine {
  @sheet().lines.first_where(it => it.version.id == id) else panic("no such line")
}

pub fn Agency.seen(self, id: Str) -> Seen<Version> { Seen.of(@line(id).version) }

pub fn Agency.correct(self, id: Str, entry: Entry) {
  _ = @cam.send(Server.lines.correct(@seen(id), Edit.of(@line(id).entry, entry)))
}

// Returns the line's id on the other sheet.
pub fn Agency.move(self, id: Str, to: Agency) -> Text {
  @cam.send(Server.lines.move(@seen(id), to.family_id))
}

// These three add a line, take it as far as their names say, and return its id.

pub fn Agency.enter(self, entry: Entry) -> Text { @cam.send(Server.lines.enter(@family_id, entry)) }

pub fn Agency.confirmed(self, entry: Entry) -> Text {
  id = @enter(entry)
  @amal.send(Server.lines.confirm(@seen(id)))
  id
}

pub fn Agency.accepted(self, entry: Entry) -> Text {
  id = @confirmed(entry)
  @sue.send(Server.lines.accept(@seen(id)))
  id
}

// Adds one bill, and returns its id.
pub fn Agency.add_bill(self, terms: Terms) -> Text {
  @cam.send(Server.bills.add(@family_id, terms, 1))[0]
}

pub fn Agency.bill(self, id: Str) -> ShownBill {
  @sheet().bills.first_where(it => it.id == id) else panic("no such bill")
}

pub fn Agency.cancel_bill(self, id: Str) {
  @sue.send(Server.bills.cancel(@family_id, id, "The landlord waived it."))
}

pub fn two_families() -> (Agency, Agency) {
  haddads = Agency.for_bills()
  okafors = haddads.okafors()
  (haddads, okafors)
}

// $170 is spent, $50 handed over, and $95 + $24.50 being checked, which leaves $660.50. One bed is
// missing, since the family has questioned it, and the table was a gift.
pub fn busy_agency() -> Agency {
  agency = Agency()
  _ = agency.accepted(agency.beds(2, :bought(170)))
  _ = agency.confirmed(goods("Oak table", 1, :donated, agency.table_id))
  _ = agency.accepted(handover(50))
  agency.amal.send(
    Server.lines.question(agency.seen(agency.enter(agency.beds(1, :bought(95)))), not_received)
  )
  agency.cam.send(
    Server.lines.withdraw(agency.seen(agency.enter(goods("Fan", 1, :bought(33)))), "Wrong family")
  )
  _ = agency.enter(goods("Rug", 1, :bought(24.50)))
  agency
}

// ## Any step

// Takes the action on the line as it now is.
pub fn attempt(agency: Agency, person: TestClient, id: Str, action: Action) {
  (seen, rug) = (agency.seen(id), goods("Rug", 1, :bought(5)))
  match action {
    :enter => _ = person.send(Server.lines.enter(agency.family_id, rug))
    :correct => _ = person.send(Server.lines.correct(seen, Edit.of(agency.line(id).entry, rug)))
    :attach => person.send(attaching(agency.family_id, id))
    :reply => person.send(Server.lines.reply(seen, "It came today."))
    :withdraw => person.send(Server.lines.withdraw(seen, "A slip"))
    :move => _ = person.send(Server.lines.move(seen, agency.open_another("Okafor")))
    :confirm => person.send(Server.lines.confirm(seen))
    :question => person.send(Server.lines.question(seen, not_received))
    :accept => person.send(Server.lines.accept(seen))
    :send_back => person.send(Server.lines.send_back(seen, "Why?"))
  }
}

// Takes each of the steps, as the person whose step it is.
pub fn take_steps(agency: Agency, id: Str, actions: [Action]) {
  for action in actions {
    attempt(agency, agency.acting_as(access.part_for(action)), id, action)
  }
}

// Whether the page offers the action to the person whose step it is.
pub fn can_take(agency: Agency, id: Str, action: Action) -> Bool {
  shown = agency.acting_as(access.part_for(action)).send(Server.sheets.get(agency.family_id))
  shown.lines.any(it => it.version.id == id and it.actions.has(action))
}

pub const pdf: Str = "%PDF-1.4 Three beds, $270"

pub fn attaching(
  family_id: Str,
  id: Str,
  bytes: [u8] = pdf.bytes,
  added: Int? = none,
) -> ExportCall<()> {
  Server.receipts.attach(
    family_id,
    id,
    calls.Upload { client_file_name: "beds.pdf", client_content_type: "application/pdf", bytes },
    added,
  )
}
