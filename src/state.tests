// These tests break each rule in `State.rules` on purpose. The mutations never do, so nothing else
// would notice if a rule were weakened or removed.
import ./line { Answer }
import ./helpers/samples { bed, details_for, goods, saved_receipt }

test "only a supervisor can set someone else's name" {
  expect is_allowed("ann", current => current.names.put("ann", "Ann"))
  expect not is_allowed("bo", current => current.names.put("ann", "Ann"))
  expect is_allowed("bo", Role.supervisor.rank, current => current.names.put("ann", "Ann"))
}

test "only a supervisor changes the list of essentials" {
  role = each(Role.all)
  is_added = is_allowed("ann", role.rank, current => current.essentials.put("bed", Listing {
    essential: bed,
  }))

  removal = Removal { essential_id: "bed", name: "Bed" }
  is_removed = is_allowed("ann", role.rank, current => current.removals.put("1", removal))
  expect is_added == (role is :supervisor | :admin) and is_removed == is_added
}

test "only a supervisor opens or changes a sheet" {
  role = each(Role.all)
  is_opened = is_allowed("cam", role.rank, current => current.families.put("haddad", haddads()))
  expect is_opened == (role is :supervisor | :admin)
}

test "a sheet belongs to its own family" {
  expect not is_allowed(
    "sue",
    Role.supervisor.rank,
    current => current.families.put("okoro", haddads()),
  )
}

// ## What the tests of all the rules share

fn given_by(giver_ids: List<Text>, email: Str = "amal@example.com") -> SignInRecord {
  SignInRecord { email, giver_ids }
}

// Returns whether the rules let `user_id` make this edit.
fn is_allowed(user_id: Str, role: Int = 0, make_edit: fn(edit State)) -> Bool {
  var before = State {}
  before.sign_ins.put("amal", SignIn { family_id: "haddad" })
  before.sign_in_records.put("amal", given_by(["sue"]))
  var after = copy before, tx = saved_state.fake_tx(user_id, Moment.epoch(), role)
  make_edit(edit after)
  saved_state.run_rules(before, after, edit tx)
  tx.broken_rule is none  // It's an Error, whose text() is the rule's message, or else its name.
}

fn haddads(allowance: Amount = 1_000) -> Private<Family> {
  Private("haddad", Family {
    details: details_for("Haddad", "cam", allowance),
    needs: [Need { id: "bed", essential: bed }],
  })
}

// Amal is one of the Haddads, and Ada is of another family. Cam is their caseworker, and Dee isn't.
table Person | role: Role {
  amal       | :family
  ada        | :family
  cam        | :caseworker
  dee        | :caseworker
  sue        | :supervisor
  ali        | :admin
}

// The Haddads have $1,000, of which $300 is held back for beds. They once had a sign-in for Omar
// that Sue gave, and one for Zed that Ali gave.
fn state_with(line: Line?) -> State {
  var sample = State {}
  sample.families.put("haddad", haddads())
  sample.sign_ins.put("amal", SignIn { family_id: "haddad" })
  sample.sign_ins.put("ada", SignIn { family_id: "okoro" })
  sample.sign_in_records.put("omar", given_by(["sue"]))
  sample.sign_in_records.put("zed", given_by(["ali"]))
  if line is some(saved) { sample.lines.put(("haddad", "1"), Private("haddad", saved)) }
  sample
}

fn beds(answer: Answer = :waiting, review: Review = :pending) -> Line {
  Line { entry: goods("Beds", 3, :bought(250), "bed"), answer, review }
}

fn with_receipt(line: Line, contents: Str) -> Line {
  Line { ..line, receipt: saved_receipt(contents) }
}

fn who_may_change(before: State, make_edit: fn(edit State, Person)) -> List<Person> {
  Person.all.filter(person => {
    var after = copy before, tx = saved_state.fake_tx(person.name, Moment.epoch(), person.role.rank)
    make_edit(edit after, person)
    saved_state.run_rules(before, after, edit tx)
    tx.broken_rule is none
  })
}
