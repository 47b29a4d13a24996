// The agency that the scenes begin with.
import calls { Edit, ExportCall, Seen }
import server/scenarios { TestClient }
import ../../share/entries { Entry, Origin }
import ../../share/money { Amount, Money }
import ../../share/needs { Essential, Household, Need, Quantity }
import ../../share/steps { Action }
import ../../share/terms { Terms }
import ../access { Part }
import ../bills
import ../essentials
import ../families
import ../lines { Version }
import ../receipts
import ../sheet { Figures }
import ../sheets { ShownSheet }
import ../shown_bills { ShownBill }
import ../shown_lines { ShownLine }
import ../state { Details, UserName }
import ./accounts { family_member, invited, signed_in }
import ./samples { bed, details_for, goods, handover, not_received }

// One family's sheet, and the three people who act on it.
pub data Agency {
  supervisor: TestClient,
  caseworker: TestClient,
  family: TestClient,
  caseworker_id: Text,
  family_id: Text,
  bed_id: Text,
  table_id: Text,
}

// Sue supervises, and Cam is the Haddads' caseworker. Amal is one of the Haddads, and the admin
// gave her a sign-in. They're two adults and a child, and have $1,000. They need three beds at $100
// and a table at $60, which come to $360.
pub fn Agency.new() -> Agency {
  (supervisor, _) = invited("sue", :supervisor)
  (caseworker, caseworker_id) = invited("cam", :caseworker)
  bed_id = supervisor.send(Server.essentials.add(bed))
  table_id = supervisor.send(Server.essentials.add(Essential {
    name: "Table",
    basis: :home,
    list_price: 60,
  }))

  family_id = supervisor.send(Server.families.open(details_for("Haddad", caseworker_id)))
  family = family_member(signed_in("admin"), family_id, "amal")
  Agency { supervisor, caseworker, family, caseworker_id, family_id, bed_id, table_id }
}

// Here Amal is on her own, with the standard list. So $810 is held back, of which $140 is for a
// bed. That leaves $515 of $1,325 free, or $1,190 of $2,000.
pub fn Agency.with_standard_list(allowance: Amount = 1_325) -> Agency {
  (supervisor, _) = invited("sue", :supervisor)
  (caseworker, caseworker_id) = invited("cam", :caseworker)
  supervisor.send(Server.essentials.add_standard_list())
  var details = details_for("Haddad", caseworker_id, allowance: allowance)
  details.household = Household { adults: 1, children: 0 }
  family_id = supervisor.send(Server.families.open(details))
  family = family_member(signed_in("admin"), family_id, "amal")
  (bed_id, table_id) = (listed(supervisor, "Bed").id, listed(supervisor, "Dining table").id)
  Agency { supervisor, caseworker, family, caseworker_id, family_id, bed_id, table_id }
}

// $170 is spent, $50 handed over, and $95 + $24.50 being checked, which leaves $660.50. One bed is
// missing, since the family has questioned it, and the table was a gift.
pub fn busy_agency() -> Agency {
  agency = Agency()
  _ = agency.accepted(agency.beds(2, :bought(170)))
  _ = agency.confirmed(goods("Oak table", 1, :donated, agency.table_id))
  _ = agency.accepted(handover(50))
  agency.family.send(
    Server.lines.question(agency.seen(agency.enter(agency.beds(1, :bought(95)))), not_received)
  )
  agency.caseworker.send(
    Server.lines.withdraw(agency.seen(agency.enter(goods("Fan", 1, :bought(33)))), "Wrong family")
  )
  _ = agency.enter(goods("Rug", 1, :bought(24.50)))
  agency
}

pub fn listed(staff: TestClient, name: Str) -> Need {
  list = staff.send(Server.essentials.list())
  list.first_where(it => it.essential.name == name) else panic("that isn't on the list")
}

// ## Other families

// Opens a sheet like the Haddads', for another of Cam's families, and returns its id.
pub fn Agency.open_another(self, name: UserName) -> Text {
  @supervisor.send(Server.families.open(Details { ..@sheet().details, name }))
}

// The Okafors are another of Cam's families, and Ada is one of them.
pub fn Agency.add_okafors(self) -> Agency {
  family_id = @open_another("Okafor")
  Agency { ..self, family_id, family: family_member(signed_in("admin"), family_id, "ada") }
}

// The Haddads and the Okafors, who each have $810 held back and $1,190 free.
pub fn two_families() -> (Agency, Agency) {
  haddads = Agency.with_standard_list(allowance: 2_000)
  okafors = haddads.add_okafors()
  (haddads, okafors)
}

// Opens a sheet for two adults and a child with $1,000, and returns its id.
pub fn Agency.open_for_okoros(self, caseworker_id: Str) -> Text {
  @supervisor.send(Server.families.open(details_for("Okoro", caseworker_id)))
}

// The Okoros have nothing to do with the Haddads. Dee is their caseworker, and Ada is one of them.
pub fn Agency.add_outsiders(self) -> Agency {
  (dee, dee_id) = invited("dee", :caseworker)
  family_id = @open_for_okoros(dee_id)
  Agency {
    ..self,
    caseworker: dee,
    caseworker_id: dee_id,
    family_id,
    family: family_member(@supervisor, family_id, "ada"),
  }
}

// ## The sheet

pub fn Agency.give_to(self, caseworker_id: Str) {
  details = @sheet().details
  _ = @supervisor.send(Server.families.update(@family_id, Edit.of(details, Details {
    ..details,
    caseworker_id,
  })))
}

pub fn Agency.sheet(self) -> ShownSheet { @supervisor.send(Server.sheets.get(@family_id)) }

// Where the allowance stands. Whatever a test leaves out has to be zero.
pub data Totals {
  spent: Money = 0,
  handed_over: Money = 0,
  being_checked: Money = 0,
  held_back: Money = 0,
  kept_for_bills: Money = 0,
  free: Money = 0,
}

pub fn Agency.totals(self) -> Totals {
  Figures { spent, handed_over, being_checked, held_back, kept_for_bills, free, .. } =
    @sheet().figures
  Totals { spent, handed_over, being_checked, held_back, kept_for_bills, free }
}

pub fn Agency.acting_as(self, part: Part) -> TestClient {
  match part {
    :family => @family
    :caseworker => @caseworker
    :supervisor => @supervisor
  }
}

// ## Lines

pub fn Agency.beds(self, quantity: Quantity, origin: Origin) -> Entry {
  goods("Beds", quantity, origin, @bed_id)
}

pub fn Agency.line(self, id: Str) -> ShownLine {
  @sheet().lines.first_where(it => it.version.id == id) else panic("no such line")
}

pub fn Agency.seen(self, id: Str) -> Seen<Version> { Seen.of(@line(id).version) }

pub fn Agency.correct(self, id: Str, entry: Entry) {
  _ = @caseworker.send(Server.lines.correct(@seen(id), Edit.of(@line(id).entry, entry)))
}

// Returns the line's id on the other sheet.
pub fn Agency.move(self, id: Str, to: Agency) -> Text {
  @caseworker.send(Server.lines.move(@seen(id), to.family_id))
}

// These three add a line, take it as far as their names say, and return its id.

pub fn Agency.enter(self, entry: Entry) -> Text {
  @caseworker.send(Server.lines.enter(@family_id, entry))
}

pub fn Agency.confirmed(self, entry: Entry) -> Text {
  id = @enter(entry)
  @family.send(Server.lines.confirm(@seen(id)))
  id
}

pub fn Agency.accepted(self, entry: Entry) -> Text {
  id = @confirmed(entry)
  @supervisor.send(Server.lines.accept(@seen(id)))
  id
}

// Takes the action on the line as it now is.
pub fn attempt(agency: Agency, person: TestClient, id: Str, action: Action) {
  (seen, rug) = (agency.seen(id), goods("Rug", 1, :bought(5)))
  match action {
    :enter => _ = person.send(Server.lines.enter(agency.family_id, rug))
    :correct => _ = person.send(Server.lines.correct(seen, Edit.of(agency.line(id).entry, rug)))
    :attach => person.send(attaching(agency.family_id, id))
    :reply => person.send(Server.lines.reply(seen, "It came today."))
    :withdraw => person.send(Server.lines.withdraw(seen, "A slip"))
    :move => _ = person.send(Server.lines.move(seen, agency.open_another("Okafor")))
    :confirm => person.send(Server.lines.confirm(seen))
    :question => person.send(Server.lines.question(seen, not_received))
    :accept => person.send(Server.lines.accept(seen))
    :send_back => person.send(Server.lines.send_back(seen, "Why?"))
  }
}

// Takes each of the steps, as the person whose step it is.
pub fn take_steps(agency: Agency, id: Str, actions: [Action]) {
  for action in actions {
    attempt(agency, agency.acting_as(access.part_for(action)), id, action)
  }
}

// Whether the page offers the action to the person whose step it is.
pub fn can_take(agency: Agency, id: Str, action: Action) -> Bool {
  shown = agency.acting_as(access.part_for(action)).send(Server.sheets.get(agency.family_id))
  shown.lines.any(it => it.version.id == id and it.actions.has(action))
}

pub const pdf: Str = "%PDF-1.4 Three beds, $270"

pub fn attaching(
  family_id: Str,
  id: Str,
  bytes: [u8] = pdf.bytes,
  added: Int? = none,
) -> ExportCall<()> {
  Server.receipts.attach(
    family_id,
    id,
    calls.Upload { client_file_name: "beds.pdf", client_content_type: "application/pdf", bytes },
    added,
  )
}

// ## Bills

// Adds one bill, and returns its id.
pub fn Agency.add_bill(self, terms: Terms) -> Text {
  @caseworker.send(Server.bills.add(@family_id, terms, 1))[0]
}

pub fn Agency.bill(self, id: Str) -> ShownBill {
  @sheet().bills.first_where(it => it.id == id) else panic("no such bill")
}

pub fn Agency.cancel_bill(self, id: Str) {
  @supervisor.send(Server.bills.cancel(@family_id, id, "The landlord waived it."))
}
