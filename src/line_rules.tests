// These tests break each rule about lines on purpose, as state.tests does for the others.
import ../share/entries { Entry }
import ../share/steps { Action }
import ./line { Event, Past }
import ./helpers/samples { goods, handover, not_received }

fn who_may(was: Line?, make_edit: fn(edit State, Person)) -> List<Person> {
  who_may_change(state_with(was), make_edit)
}

// Returns who may turn one line into the other, if they add this step to its history.
fn who_may_record(
  was: Line?,
  now: Line,
  step: Step,
  signed_as: Str? = none,
  owner: Str = "haddad",
) -> List<Person> {
  who_may(was, (current, person) => {
    event = Event { step, by_id: signed_as else person.name, at: Moment.epoch() }
    current.lines.put(("haddad", "1"), Private(owner, Line {
      ..now,
      history: now.history + [event],
    }))
  })
}

fn every_step(entry: Entry) -> List<Step> {
  [
    :entered(entry),
    :corrected(entry),
    :attached,
    :replied("Soon."),
    :withdrawn("A slip"),
    :moved_out,
    :moved_in(entry),
    :confirmed,
    :questioned(not_received),
    :accepted,
    :returned("Why?"),
  ]
}

// Returns who may turn one line into the other, whichever step they say that they took.
fn who_may_save(was: Line?, now: Line, signed_as: Str? = none) -> List<Person> {
  allowed =
    every_step(now.entry).flat_map(step => who_may_record(was, now, step, signed_as: signed_as))
  Person.all.filter(person => allowed.has(person))
}

test "nobody can confirm or question a line for a family" {
  expect who_may_save(beds(), beds(each(:confirmed, :questioned))) == [:amal]
  expect who_may_save(none, beds(:confirmed)) == []
  expect who_may_save(beds(), beds(:confirmed, :accepted)) == []
}

test "a tick is for the line as the family saw it" {
  dearer = goods("Beds", 3, :bought(900), "bed")
  expect who_may_save(beds(:confirmed, :returned), Line { entry: dearer, answer: :confirmed }) == []
  expect who_may_save(beds(:confirmed, :returned), Line { entry: dearer }) == [:cam]
}

test "only the caseworker asks the family again, and a tick is only lost to a correction" {
  expect who_may_save(beds(:questioned), beds()) == [:cam]
  expect who_may_save(beds(:confirmed, each(:pending, :returned)), beds()) == []
  expect who_may_save(beds(each(:confirmed, :questioned)), beds(:waiting, :returned)) == []
}

test "a confirmed line has to be returned before it's corrected or withdrawn" {
  changed =
    each(Line { entry: goods("Beds", 3, :bought(900), "bed") }, beds(:confirmed, :withdrawn))
  expect who_may_save(beds(:confirmed), changed) == []
  expect who_may_save(beds(:confirmed, :returned), changed) == [:cam]
}

test "only the caseworker adds or replaces a receipt, and nobody removes one" {
  (first, second) = (with_receipt(beds(), "$250"), with_receipt(beds(), "$520"))
  expect who_may_save(each(beds(), first), second) == [:cam]
  expect who_may_save(first, beds()) == []
  expect who_may_save(first, Line { ..second, answer: :confirmed }) == []
  expect who_may_save(first, Line { ..second, review: :returned }) == []

  accepted = beds(:confirmed, :accepted)
  expect who_may_save(accepted, with_receipt(accepted, "$250")) == []
}

// Returns the first rule that's broken when a supervisor turns one line into the other.
fn first_broken_rule(was: Line, now: Line) -> Text? {
  var tx = saved_state.fake_tx("sue", Moment.epoch(), Role.supervisor.rank)
  before = state_with(was)
  var after = copy before
  after.put_line("haddad", "1", now)
  saved_state.run_rules(before, after, edit tx)
  tx.broken_rule.map(rule => "{rule.text()}")
}

// The rule on history refuses these too, so only their names show that they're still there.
test "the rules on accepting and on receipts each refuse by themselves" {
  altered = Line { ..beds(:confirmed, :accepted), entry: goods("Beds", 3, :bought(900), "bed") }
  expect first_broken_rule(beds(:confirmed), altered)
    == "a line isn't accepted until it's confirmed"
  expect first_broken_rule(beds(), with_receipt(beds(), "$250"))
    == "a receipt only changes if the caseworker adds one"
}

test "a returned line waits for the caseworker" {
  expect who_may_save(beds(:confirmed, :returned), beds(:confirmed)) == [:cam]
  expect who_may_save(beds(:confirmed, :returned), beds(:confirmed, :accepted)) == []
  expect who_may_save(beds(:waiting, :returned), beds(:confirmed)) == []
}

test "a withdrawn line never changes" {
  withdrawn = Line { entry: handover(900), review: :withdrawn }
  expect who_may_save(withdrawn, Line { ..withdrawn, review: each(:pending, :returned) }) == []
  expect who_may_save(beds(review: :withdrawn), each(beds(), beds(:confirmed, :withdrawn))) == []
}

test "only the family's caseworker writes a line" {
  expect who_may_save(none, beds()) == [:cam]
  expect who_may_save(beds(), beds(review: :withdrawn)) == [:cam]
}

test "only a supervisor accepts or returns a line, and nobody accepts their own" {
  expect who_may_save(beds(:confirmed), beds(:confirmed, each(:accepted, :returned)))
    == [:sue, :ali]

  entered = Event { step: :entered(beds().entry), by_id: "sue", at: Moment.epoch() }
  by_sue = Line { ..beds(:confirmed), history: [entered] }
  expect who_may_save(by_sue, Line { ..by_sue, review: :accepted }) == [:ali]
}

fn who_may_accept_after(ticker_ids: List<Text>) -> List<Person> {
  history = ticker_ids.map(by_id => Event { step: :confirmed, by_id, at: Moment.epoch() })
  ticked = Line { ..beds(:confirmed), history }
  who_may_save(ticked, Line { ..ticked, review: :accepted })
}

test "nobody accepts a line on a tick from a sign-in that they gave" {
  expect who_may_accept_after(["omar"]) == [:ali]
  expect who_may_accept_after(["omar", "zed"]) == [:sue]
  expect who_may_accept_after(["omar", "amal"]) == [:sue, :ali]
}

// A line that Omar has ticked, after Sue took this step on it. She gave him his sign-in.
fn ticked_by_omar(after: Step) -> Line {
  history = [(copy after, "sue"), (Step.confirmed, "omar")].map(((step, by_id)) => Event {
    step,
    by_id,
    at: Moment.epoch(),
  })

  Line { ..beds(:confirmed), history }
}

test "a line isn't accepted on a tick that its writer vouched for, on any sheet" {
  entry = beds().entry
  written = ticked_by_omar(each(:entered(entry), :corrected(entry), :moved_in(entry)))
  expect who_may_save(written, Line { ..written, review: :accepted }) == []
  expect who_may_save(written, Line { ..written, review: :returned }) == [:sue, :ali]

  handled = ticked_by_omar(each(:attached, :replied("Soon.")))
  expect who_may_save(handled, Line { ..handled, review: :accepted }) == [:ali]

  place = Place { family_id: "okoro", id: "1" }
  moved = Line { ..handled, came_from: Past { place, writer_ids: ["sue"], steps_in_a_row: 1 } }
  expect who_may_save(moved, Line { ..moved, review: :accepted }) == []
}

test "a line that's already accepted on such a tick stays so, like any other" {
  accepted = Line { ..ticked_by_omar(:entered(beds().entry)), review: :accepted }
  expect who_may(accepted, (_, _) => {}) == Person.all
  expect who_may_save(accepted, Line { ..accepted, review: :pending }) == []
  expect who_may_save(accepted, Line { ..accepted, review: :returned }) == [:sue, :ali]
}

test "an accepted line only changes by being returned or questioned" {
  accepted = beds(:confirmed, :accepted)
  expect who_may_save(accepted, beds(:confirmed, each(:pending, :withdrawn))) == []
  expect who_may_save(accepted, beds(:confirmed, :returned)) == [:sue, :ali]
  expect who_may_save(accepted, beds(:questioned)) == [:amal]
  expect who_may_save(accepted, each(beds(), beds(:questioned, :returned))) == []
  expect who_may_save(accepted, with_receipt(beds(:questioned), "$250")) == []
}

test "a line's history can't be forged, cut short or deleted" {
  expect who_may_save(none, beds(), signed_as: "amal") == []

  event = Event { step: :replied("Soon."), by_id: "cam", at: Moment.epoch() }
  expect who_may_save(Line { ..beds(), history: [copy event, event] }, beds(:confirmed)) == []
  expect who_may(beds(), (current, _) => current.lines.remove(("haddad", "1"))) == []
}

fn after_repeats(line: Line, step: Step, count: Int) -> Line {
  Line { ..line, history: List.filled(count, Event { step, by_id: "someone", at: Moment.epoch() }) }
}

test "after 20 steps in a row, a family can only take back their tick" {
  asking: Step = :questioned(not_received)
  (nearly, full) =
    (after_repeats(beds(:questioned), asking, 19), after_repeats(beds(:questioned), asking, 20))
  expect who_may_record(nearly, nearly, asking) == [:amal]
  expect who_may_record(full, full, asking) == []
  expect who_may_save(full, Line { ..full, answer: :confirmed }) == []
  expect who_may_save(Line { ..full, answer: :confirmed }, full) == [:amal]
  expect who_may_save(full, Line { ..full, answer: :waiting }) == [:cam]
}

test "after 20 steps in a row, a caseworker can only withdraw the line" {
  (nearly, full) = (after_repeats(beds(), :attached, 19), after_repeats(beds(), :attached, 20))
  expect who_may_save(nearly, with_receipt(nearly, "$250")) == [:cam]
  expect who_may_save(full, each(with_receipt(full, "$250"), Line { ..full, entry: handover(5) }))
    == []
  expect who_may_save(full, Line { ..full, review: :withdrawn }) == [:cam]
  expect who_may_save(full, Line { ..full, answer: :confirmed }) == [:amal]
}

test "a line that was moved here keeps its past, with its writers and its steps in a row" {
  place = Place { family_id: "okoro", id: "1" }
  moved = Line { ..beds(), came_from: Past { place, writer_ids: ["sue"], steps_in_a_row: 19 } }
  expect who_may_save(moved, Line { ..moved, entry: handover(5) }) == [:cam]
  expect who_may_save(moved, Line { entry: handover(5) }) == []

  ticked = Line { ..moved, answer: :confirmed }
  expect who_may_save(ticked, Line { ..ticked, review: :accepted }) == [:ali]

  full = after_repeats(moved, :attached, 1)
  expect who_may_save(full, Line { ..full, entry: handover(5) }) == []
  expect who_may_save(full, Line { ..full, review: :withdrawn }) == [:cam]
}

// Returns the steps that anyone may record for turning one line into the other.
fn recorded_as(was: Line?, now: Line) -> List<Action> {
  allowed = every_step(now.entry).filter(step => not who_may_record(was, now, step).is_empty())
  allowed.map(step => step.action())
}

test recorded_as {
  none, beds()                                     => [:enter]
  none, beds(review: :withdrawn)                   => []
  beds(), Line { entry: handover(5) }              => [:correct]
  beds(), with_receipt(beds(), "$250")             => [:attach]
  beds(:questioned), beds(:questioned, :withdrawn) => [:withdraw]
  beds(), beds(:confirmed)                         => [:confirm]
  beds(), beds(:questioned)                        => [:question]
  beds(:confirmed), beds(:confirmed, :accepted)    => [:accept]
  beds(:confirmed, :accepted), beds(:questioned)   => [:question]
  beds(), beds(review: :returned)                  => [:send_back]
  beds(), Line { entry: handover(5), review: :withdrawn } => []
  beds(:questioned), beds(:waiting, :withdrawn)    => []
  beds(:questioned), with_receipt(beds(), "$250")  => []
  beds(review: :returned), with_receipt(beds(), "$250") => []
}

test "the staff can't put words in the family's mouth, even if the line stays as it is" {
  (ticked, doubted) = (beds(:confirmed), beds(:questioned))
  expect who_may_record(ticked, ticked, :confirmed) == [:amal]
  expect who_may_record(doubted, doubted, :questioned(not_received)) == [:amal]
}

test "a line belongs to the family whose sheet it's on" {
  expect who_may_record(none, beds(), :entered(beds().entry), owner: "haddad") == [:cam]
  expect who_may_record(none, beds(), :entered(beds().entry), owner: "okoro") == []
}

test "an allowance is fixed once its sheet has a line" {
  expect who_may(none, (current, _) => current.families.put("haddad", haddads(900))) == [:sue, :ali]
  expect who_may(beds(), (current, _) => current.families.put("haddad", haddads(900))) == []
}

test "a sheet never comes to more than its allowance" {
  expect who_may_save(none, Line { entry: goods("Rent", 1, :bought(1_000)) }) == [:cam]
  expect who_may_save(none, Line { entry: goods("Rent", 1, :bought(1_000.01)) }) == []
}

test "a start's check finds a sheet that's over its allowance, or a line with no sheet" {
  expect not state_with(Line { entry: handover(1_000.01) }).every_sheet_fits()
  expect state_with(Line { entry: handover(1_000) }).every_sheet_fits()
  expect state_with(Line { entry: handover(5_000), review: :withdrawn }).every_sheet_fits()

  var orphaned = state_with(beds())
  orphaned.families.remove("haddad")
  expect not orphaned.every_sheet_fits()
}

test "money that's held back can't be handed over" {
  expect who_may_save(none, Line { entry: handover(700) }) == [:cam]
  expect who_may_save(each(none, Line { entry: handover(5) }), Line { entry: handover(700.01) })
    == []
}
