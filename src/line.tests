import ../share/steps { Question }
import ./helpers/samples { goods, line_after, possible_after }

const doubt: Step = :questioned(Question { concern: :not_received })

test "each stage allows just the steps that make sense" {
  expect possible_after([])
    == [:correct, :attach, :withdraw, :move, :confirm, :question, :send_back]
  expect possible_after([doubt])
    == [:correct, :attach, :reply, :withdraw, :move, :confirm, :question, :send_back]
  expect possible_after([:confirmed]) == [:attach, :question, :accept, :send_back]
  expect possible_after([:confirmed, :returned("Why?")])
    == [:correct, :attach, :reply, :withdraw, :move, :question]
  expect possible_after([:confirmed, :accepted]) == [:question, :send_back]
  expect possible_after([:confirmed, :accepted, doubt]) == possible_after([doubt])
  expect possible_after([:withdrawn("A slip")]) == []
  expect possible_after([:moved_out]) == []
}

test "a reply asks the family again after a question, but keeps their tick after a return" {
  expect line_after([doubt, :replied("It came today.")]).stage() is :waiting
  expect line_after([:confirmed, :returned("Why?"), :replied("Because.")]).stage() is :confirmed
}

test "a correction takes away the family's tick" {
  dearer = goods("Bed", 1, :bought(900))
  line = line_after([:confirmed, :returned("Why?"), :corrected(dearer), :accepted])
  expect line.entry == dearer and line.stage() is :waiting
}

test "after any steps, a line is only accepted if the last word on it was the family's yes" (
  steps: List<Step>,
) {
  line = line_after(steps + [:accepted])
  last_word = line.history.last_where(it => it.step is :confirmed | :questioned(_) | :corrected(_))
  if line.stage() is :accepted { expect last_word?.step == :confirmed }
}
