// These tests break each rule about moves on purpose, as state.tests does for the others.
import ./line { Event, Past }
import ./helpers/samples { bed, details_for, goods, handover }

const here = Place { family_id: "haddad", id: "1" }
const there = Place { family_id: "okoro", id: "2" }

// Cam's two families have the same list, and Dee entered this line before they were his.
fn before_move(line: Line, okoros_caseworker: Str = "cam") -> State {
  var sample = state_with(line)
  sample.families.put("okoro", Private("okoro", Family {
    details: details_for("Okoro", okoros_caseworker),
    needs: [Need { id: "bed", essential: bed }],
  }))

  sample
}

fn entered_by_dee(entry: Entry = beds().entry) -> Line {
  Line { entry, history: [Event { step: :entered(entry), by_id: "dee", at: Moment.epoch() }] }
}

fn left_behind(line: Line) -> Line { Line { ..line, review: :withdrawn, moved_to: there } }

fn arrival(
  entry: Entry = beds().entry,
  writer_ids: List<Text> = ["dee"],
  steps_in_a_row: Size = 1,
) -> Line {
  Line { entry, came_from: Past { place: here, writer_ids, steps_in_a_row } }
}

// Returns who may save these lines in one change, each with its step of a move.
fn who_may_move(before: State, saved: List<(Place, Line)>) -> List<Person> {
  who_may_change(before, (current, person) => {
    for (place, line) in saved {
      step: Step = if place == here { :moved_out } else { :moved_in(line.entry) }
      history = line.history + [Event { step, by_id: person.name, at: Moment.epoch() }]
      current.put_line(place.family_id, place.id, Line { ..line, history })
    }
  })
}

fn who_may_send(line: Line, arrived: Line, okoros_caseworker: Str = "cam") -> List<Person> {
  who_may_move(before_move(line, okoros_caseworker), [(here, left_behind(line)), (there, arrived)])
}

test "only the caseworker of both families moves a line, and only one that they could withdraw" {
  line = entered_by_dee()
  expect who_may_send(line, arrival()) == [:cam]
  expect who_may_send(line, arrival(), okoros_caseworker: "dee") == []
  expect who_may_send(Line { ..line, answer: :confirmed, review: :returned }, arrival()) == [:cam]
  expect who_may_send(
    Line { ..line, answer: :confirmed, review: each(:pending, :accepted, :withdrawn) },
    arrival(),
  ) == []
}

test "a line that's moved away arrives on another sheet" {
  (line, beside) = (entered_by_dee(), Place { ..here, id: "2" })
  expect who_may_move(before_move(line), [(here, left_behind(line))]) == []
  expect who_may_move(before_move(line), [
    (here, Line { ..left_behind(line), moved_to: beside }),
    (beside, arrival()),
  ]) == []
}

test "a line never counts on two sheets" {
  (line, third) = (entered_by_dee(), Place { ..there, id: "3" })
  expect who_may_move(before_move(each(line, left_behind(line))), [(there, arrival())]) == []
  expect who_may_move(before_move(line), [
    (here, left_behind(line)),
    (there, arrival()),
    (third, arrival()),
  ]) == []
}

test "a line arrives as it was written, and by whom" {
  line = entered_by_dee()
  altered = each(
    arrival(goods("Beds", 3, :bought(251), "bed")),
    arrival(goods("Beds", 3, :bought(250))),
    arrival(writer_ids: []),
    arrival(steps_in_a_row: 0),
    with_receipt(arrival(), "$250"),
    Line { ..arrival(), answer: :confirmed },
    Line { ..arrival(), history: line.history },
  )
  expect who_may_send(line, altered) == []
}

test "a line keeps its receipt, and loses an essential that isn't on the list" {
  line = with_receipt(entered_by_dee(), "$250")
  expect who_may_send(line, arrival()) == []
  expect who_may_send(line, with_receipt(arrival(), "$250")) == [:cam]

  crib = entered_by_dee(goods("Crib", 1, :donated, "crib"))
  expect who_may_send(crib, arrival(crib.entry)) == []
  expect who_may_send(crib, arrival(goods("Crib", 1, :donated))) == [:cam]
}

// Of the Okoros' $1,000, $300 is held back.
test "money that's held back can't be handed over by a move" {
  expect who_may_send(entered_by_dee(handover(700)), arrival(handover(700))) == [:cam]
  expect who_may_send(entered_by_dee(handover(700.01)), arrival(handover(700.01))) == []
}

test "after 20 steps in a row, a caseworker can't move a line" {
  (nearly, full) = (arrival(steps_in_a_row: 19), arrival(steps_in_a_row: 20))
  expect who_may_send(nearly, nearly) == [:cam] and who_may_send(full, full) == []
}
