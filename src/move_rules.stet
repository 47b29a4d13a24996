// The rules that tie the two halves of a move together. Each half also has to pass line_rules.stet,
// as a withdrawal from one sheet and as a new line on the other.
part of state

fn check_moves(before: State, after: State, edit tx: saved_state.Tx) {
  arrives = all_line_changes(before, after, tx, it => {
    to = it.now.moved_to else return true
    to.family_id != it.family_id
      and before.line_at(to) is none
      and after.line_at(to)?.came_from?.place == it.place()
  })

  kept_arrival = tx.keeps_rule("a line that's moved away arrives on another sheet", arrives)
  proved require kept_arrival

  // A withdrawn line never changes, and only names one place, so this holds however often it moves.
  leaves = all_line_changes(before, after, tx, it => {
    (none, some(past)) = (it.was, it.now.came_from) else return true
    before.line_at(past.place) is some(counted)
      and counted.review is not :withdrawn
      and after.line_at(past.place) is some(left)
      and left.review is :withdrawn
      and left.moved_to == it.place()
  })

  kept_single = tx.keeps_rule("a line never counts on two sheets", leaves)
  proved require kept_single

  is_the_same = all_line_changes(before, after, tx, it => {
    (none, some(past)) = (it.was, it.now.came_from) else return true
    before.line_at(past.place) is some(sent)
      and opened(before.families.get(it.family_id)) is some(family)
      and arrives_as(sent.entry, it.now.entry, family.needs)
      and it.now.receipt == sent.receipt
      and past.writer_ids == sent.writer_ids()
      and past.steps_in_a_row == caseworkers_run(sent)
  })

  kept_same = tx.keeps_rule("a line arrives as it was written, and by whom", is_the_same)
  proved require kept_same
}

fn LineChange.place(self) -> Place { Place { family_id: @family_id, id: @id } }

fn State.line_at(self, place: Place) -> Line? { opened(@lines.get((place.family_id, place.id))) }

// `needs` is the list of the family that it's moved to.
fn arrives_as(sent: Entry, arrived: Entry, needs: [Need]) -> Bool {
  :goods(goods) = sent else return arrived == sent
  is_listed = needs.any(need => need.id == goods.need_id)
  arrived == :goods(Goods {
    ..goods,
    need_id: if is_listed { goods.need_id } else { none },
    bill_id: none,
  })
}
