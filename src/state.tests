// These tests break each rule in `State.rules` on purpose. The mutations never do, so nothing else
// would notice if a rule were weakened or removed.
import server/attachments
import server/backend_uploads { SavedFile }
import ./line { Answer }
import ./helpers/samples { bed, details_for, goods }

fn given_by(giver_ids: List<Text>, email: Str = "amal@example.com") -> SignInRecord {
  SignInRecord { email, giver_ids }
}

// Returns whether the rules let `user_id` make this edit.
fn is_allowed(user_id: Str, role: Int = 0, make_edit: fn(edit State)) -> Bool {
  var before = State {}
  before.sign_ins.put("amal", SignIn { family_id: "haddad" })
  before.sign_in_records.put("amal", given_by(["sue"]))
  var after = copy before, tx = saved_state.fake_tx(user_id, Moment.epoch(), role)
  make_edit(edit after)
  saved_state.run_rules(before, after, edit tx)
  tx.broken_rule is none  // It's an Error, whose text() is the rule's message, or else its name.
}

test "only a supervisor can set someone else's name" {
  expect is_allowed("ann", current => current.names.put("ann", "Ann"))
  expect not is_allowed("bo", current => current.names.put("ann", "Ann"))
  expect is_allowed("bo", Role.supervisor.rank, current => current.names.put("ann", "Ann"))
}

test "only a supervisor changes the list of essentials" {
  role = each(Role.all)
  is_added = is_allowed("ann", role.rank, current => current.essentials.put("bed", Listing {
    essential: bed,
  }))

  removal = Removal { essential_id: "bed", name: "Bed" }
  is_removed = is_allowed("ann", role.rank, current => current.removals.put("1", removal))
  expect is_added == (role is :supervisor | :admin) and is_removed == is_added
}

fn haddads(allowance: Amount = 1_000) -> Private<Family> {
  Private("haddad", Family {
    details: details_for("Haddad", "cam", allowance),
    needs: [Need { id: "bed", essential: bed }],
  })
}

test "only a supervisor opens or changes a sheet" {
  role = each(Role.all)
  is_opened = is_allowed("cam", role.rank, current => current.families.put("haddad", haddads()))
  expect is_opened == (role is :supervisor | :admin)
}

test "a sheet belongs to its own family" {
  expect not is_allowed(
    "sue",
    Role.supervisor.rank,
    current => current.families.put("okoro", haddads()),
  )
}

// The fake transaction knows no accounts, so this one doesn't have the family's role.
test "not even a supervisor can give a family an account that isn't a family's" {
  sign_in = SignIn { family_id: "haddad" }
  role = each(Role.all)
  expect not is_allowed("cam", role.rank, current => {
    current.sign_ins.put("cam", sign_in)
    current.sign_in_records.put("cam", given_by(["cam"]))
  })
}

test "only a supervisor changes a family's sign-ins" {
  role = each(Role.all)
  is_removed = is_allowed("cam", role.rank, current => current.sign_ins.remove("amal"))
  expect is_removed == (role is :supervisor | :admin)
}

test "not even an admin can change a sign-in's address, or take a giver off its record" {
  admin = Role.admin.rank
  expect is_allowed("ali", admin, it => it.sign_in_records.put("amal", given_by(["sue", "ali"])))
  expect not is_allowed("ali", admin, it => it.sign_in_records.remove("amal"))

  changed = each(given_by(["ali"]), given_by(["sue"], email: "other@example.com"))
  expect not is_allowed("ali", admin, it => it.sign_in_records.put("amal", changed))
}

// Returns the rule that an admin breaks by adding an account, with a role or a sign-in or both.
fn rule_broken_by_account(role: Role?, has_sign_in: Bool, giver_id: Str) -> Text? {
  var after = State {}, tx = saved_state.fake_tx("ali", Moment.epoch(), Role.admin.rank)
  id = members.add_account(edit tx, "ann@example.com", members.no_password(), database).id
  if role is some(given) {
    members.set_role(edit tx, id, given.rank, members.allowed_by_app(), database)
  }

  if has_sign_in {
    after.sign_ins.put(id, SignIn { family_id: "haddad" })
    after.sign_in_records.put(id, given_by([Text(giver_id)]))
  }

  saved_state.run_rules(State {}, after, edit tx)
  tx.broken_rule.map(rule => "{rule.text()}")
}

test rule_broken_by_account {
  none, true, "ali"         => none
  none, true, "sue"         => "whoever gives a sign-in is recorded"
  :caseworker, false, "ali" => none
  :caseworker, true, "ali"  => "no account moves between a family and the staff"
  :family, false, "ali"     => "no account moves between a family and the staff"
}

// ## What the tests of the rules on lines, moves and bills share

// Amal is one of the Haddads, and Ada is of another family. Cam is their caseworker, and Dee isn't.
table Person | role: Role {
  amal       | :family
  ada        | :family
  cam        | :caseworker
  dee        | :caseworker
  sue        | :supervisor
  ali        | :admin
}

// The Haddads have $1,000, of which $300 is held back for beds. They once had a sign-in for Omar
// that Sue gave, and one for Zed that Ali gave.
fn state_with(line: Line?) -> State {
  var sample = State {}
  sample.families.put("haddad", haddads())
  sample.sign_ins.put("amal", SignIn { family_id: "haddad" })
  sample.sign_ins.put("ada", SignIn { family_id: "okoro" })
  sample.sign_in_records.put("omar", given_by(["sue"]))
  sample.sign_in_records.put("zed", given_by(["ali"]))
  if line is some(saved) { sample.lines.put(("haddad", "1"), Private("haddad", saved)) }
  sample
}

fn beds(answer: Answer = :waiting, review: Review = :pending) -> Line {
  Line { entry: goods("Beds", 3, :bought(250), "bed"), answer, review }
}

fn with_receipt(line: Line, contents: Str) -> Line {
  file = attachments.fake_file(contents)
  Line { ..line, receipt: SavedFile { file, name: "beds.pdf", media_type: "application/pdf" } }
}

fn who_may_change(before: State, make_edit: fn(edit State, Person)) -> List<Person> {
  Person.all.filter(person => {
    var after = copy before, tx = saved_state.fake_tx(person.name, Moment.epoch(), person.role.rank)
    make_edit(edit after, person)
    saved_state.run_rules(before, after, edit tx)
    tx.broken_rule is none
  })
}
