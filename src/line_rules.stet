// The rules about lines and money that every change has to follow. They look only at the rows, and
// not at which step a mutation says that it took, so they'd catch a mistake in line.stet too.
part of state

// One line as it was and as it is, and what the person who changed it is to its family.
data LineChange {
  was: Line?,
  now: Line,
  by_family: Bool,
  by_caseworker: Bool,
  family_id: Text,
  id: Text,
}

fn check_answers(before: State, after: State, edit tx: saved_state.Tx) {
  family_answers = all_line_changes(before, after, tx, it => {
    it.now.answer is :waiting or it.now.answer == it.was?.answer or it.by_family
  })

  kept_answers = tx.keeps_rule("nobody can confirm or question a line for a family", family_answers)
  proved require kept_answers

  confirmed_first = all_line_changes(before, after, tx, it => {
    not it.becomes(:accepted) or (it.was?.answer == :confirmed and it.was?.entry == it.now.entry)
  })

  kept_order = tx.keeps_rule("a line isn't accepted until it's confirmed", confirmed_first)
  proved require kept_order

  asked_again = all_line_changes(before, after, tx, it => {
    it.now.entry == it.was?.entry or it.now.answer is :waiting
  })

  kept_ticks = tx.keeps_rule("a tick is for the line as the family saw it", asked_again)
  proved require kept_ticks

  // A question can also be met with a reply, but a tick is only lost if the line is rewritten.
  answers_stand = all_line_changes(before, after, tx, it => {
    it.now.answer is not :waiting or match it.was?.answer {
      none | some(:waiting) => true
      some(:questioned) => it.by_caseworker
      some(:confirmed) => it.by_caseworker and it.now.entry != it.was?.entry
    }
  })

  kept_standing = tx.keeps_rule("only the caseworker asks the family again", answers_stand)
  proved require kept_standing

  returned_first = all_line_changes(before, after, tx, it => {
    it.was?.answer != :confirmed or it.was?.review == :returned or not it.writes()
  })

  kept_confirmed = tx.keeps_rule("a confirmed line is returned before it's changed", returned_first)
  proved require kept_confirmed
}

fn check_caseworker(before: State, after: State, edit tx: saved_state.Tx) {
  caseworker_writes = all_line_changes(before, after, tx, it => it.by_caseworker or not it.writes())
  kept_writer = tx.keeps_rule("only the family's caseworker writes a line", caseworker_writes)
  proved require kept_writer

  caseworker_attaches = all_line_changes(before, after, tx, it => {
    it.now.receipt == it.was?.receipt or (it.by_caseworker and it.now.receipt is not none)
  })

  kept_receipt =
    tx.keeps_rule("a receipt only changes if the caseworker adds one", caseworker_attaches)
  proved require kept_receipt

  caseworker_responds = all_line_changes(before, after, tx, it => {
    it.was?.review != :returned or it.now.review is :returned or it.by_caseworker
  })

  kept_return = tx.keeps_rule("a returned line waits for the caseworker", caseworker_responds)
  proved require kept_return
}

// The last three rules are the bars in access.stet, written apart from it so that they check it.
fn check_who_accepts(before: State, after: State, edit tx: saved_state.Tx) {
  (user_id, is_supervisor) = (copy tx.user_id, tx.role >= Role.supervisor.rank)

  supervisor_decides = all_line_changes(before, after, tx, it => {
    is_supervisor or not (it.becomes(:accepted) or it.becomes(:returned))
  })

  kept_review = tx.keeps_rule("only a supervisor accepts or returns a line", supervisor_decides)
  proved require kept_review

  second_person = all_line_changes(before, after, tx, it => {
    not it.becomes(:accepted) or it.was?.was_written_by(user_id) == false
  })

  kept_second_person = tx.keeps_rule("nobody accepts a line that they wrote", second_person)
  proved require kept_second_person

  anothers_tick = all_line_changes(before, after, tx, it => {
    not (it.becomes(:accepted) and it.was?.ticked_by() is some(id) and before.gave(user_id, id))
  })

  kept_tick =
    tx.keeps_rule("nobody accepts a line on a tick from a sign-in that they gave", anothers_tick)
  proved require kept_tick

  not_writers_tick = all_line_changes(before, after, tx, it => {
    not (it.becomes(:accepted)
      and it.was is some(was)
      and was.ticked_by() is some(id)
      and before.sign_in_records.get(id) is some(record)
      and record.giver_ids.any(giver_id => was.was_written_by(giver_id)))
  })

  kept_independent =
    tx.keeps_rule("a line isn't accepted on a tick that its writer vouched for", not_writers_tick)
  proved require kept_independent
}

fn check_record(before: State, after: State, edit tx: saved_state.Tx) {
  stays_accepted = all_line_changes(before, after, tx, it => {
    it.was?.review != :accepted or it.becomes(:returned) or it.reopens()
  })

  kept_accepted =
    tx.keeps_rule("an accepted line only changes by being returned or questioned", stays_accepted)
  proved require kept_accepted

  stays_withdrawn = all_line_changes(before, after, tx, it => it.was?.review != :withdrawn)
  kept_withdrawn = tx.keeps_rule("a withdrawn line never changes", stays_withdrawn)
  proved require kept_withdrawn

  is_recorded = all_line_changes(before, after, tx, it => it.adds_one_event(tx.user_id, tx.now))
  kept_history = tx.keeps_rule("each change to a line is added to its history", is_recorded)
  proved require kept_history

  is_true = all_line_changes(before, after, tx, it => {
    it.now.history.last() is some(event) and it.is_described_by(event.step)
  })

  kept_truth = tx.keeps_rule("a line's history says what was done to it", is_true)
  proved require kept_truth

  // Each exception can only happen once, and leaves nothing more for that side to do.
  has_an_end = all_line_changes(before, after, tx, it => {
    not it.prolongs_a_full_run()
      or (it.becomes(:withdrawn) and it.now.moved_to is none)
      or (it.now.answer is :questioned and it.was?.answer != :questioned)
  })

  kept_short = tx.keeps_rule("neither side can add to a line's history without end", has_an_end)
  proved require kept_short
}

fn check_money(before: State, after: State, edit tx: saved_state.Tx) {
  is_fixed = after.families.all_changes(before.families, (id, was, now) => {
    was is none
      or before.lines.count_under(id) == 0
      or opened(was)?.details.allowance == opened(now)?.details.allowance
  })

  kept_allowance = tx.keeps_rule("an allowance is fixed once its sheet has a line", is_fixed)
  proved require kept_allowance

  // No mutation relies on `State.invariants` to keep a sheet within its allowance.
  if not tx.skips_proof {
    proved require if before.is_within_allowances() { after.is_within_allowances() }
  }

  leaves_enough = all_line_changes(before, after, tx, it => {
    handed_over(it.now) <= handed_over(it.was) or after.covers_what_is_missing(it.family_id)
  })

  kept_enough = tx.keeps_rule("money that's held back can't be handed over", leaves_enough)
  proved require kept_enough

  leaves_the_bills = all_line_changes(before, after, tx, it => {
    handed_over(it.now) <= handed_over(it.was) or after.covers_its_bills(it.family_id)
  })

  kept_bills = tx.keeps_rule("money that's kept for bills can't be handed over", leaves_the_bills)
  proved require kept_bills
}

// Tests each line that was added or edited. A line that was deleted fails every rule.
fn all_line_changes(
  before: State,
  after: State,
  tx: saved_state.Tx,
  rule: fn(LineChange) -> Bool,
) -> Bool {
  after.lines.all_changes(before.lines, (key, was, now) => {
    family_id = key.0
    caseworker_id = opened(before.families.get(family_id))?.details.caseworker_id
    rule(LineChange {
      was: opened(was),
      now: opened(now) else return false,
      by_family: tx.role < Role.caseworker.rank and before.family_of(tx.user_id) == family_id,
      by_caseworker: tx.role == Role.caseworker.rank and caseworker_id == tx.user_id,
      family_id,
      id: key.1,
    })
  })
}

fn LineChange.becomes(self, review: Review) -> Bool {
  @now.review == review and @was?.review != review
}

// Whether a question is taking away the line's acceptance.
fn LineChange.reopens(self) -> Bool {
  @was?.review == :accepted and @now.review is :pending and @now.answer is :questioned
}

// Whether the line is being entered, corrected or withdrawn.
fn LineChange.writes(self) -> Bool { @now.entry != @was?.entry or @becomes(:withdrawn) }

fn LineChange.adds_one_event(self, user_id: Str, at: Moment) -> Bool {
  event = @now.history.last() else return false
  earlier = @was?.history else []
  event.by_id == user_id and event.at == at and @now.history[..@now.history.size - 1] == earlier
}

fn LineChange.prolongs_a_full_run(self) -> Bool {
  was = @was else return false
  if @by_caseworker { return caseworkers_run(was) >= max_steps_in_a_row }
  if was.history.size < max_steps_in_a_row { return false }
  run = was.history[was.history.size - max_steps_in_a_row..]
  @by_family and run.all(it => it.step is :confirmed | :questioned(_))
}

// How many steps the caseworker has taken in a row, with any that came just before a move.
fn caseworkers_run(line: Line) -> Int {
  at = line.history.find_last_where(
    it => it.step is :confirmed | :questioned(_) | :accepted | :returned(_)
  ) else return line.history.size + (line.came_from?.steps_in_a_row else 0)
  line.history.size - 1 - at
}

// Whatever changed has to be named by its own step, so a step can't hide a second change.
fn LineChange.is_described_by(self, step: Step) -> Bool {
  was = @was else {
    first: Step = if @now.came_from is none { :entered(@now.entry) } else { :moved_in(@now.entry) }
    return step == first and @now.review is :pending
  }

  names_changes = (@now.entry == was.entry or step is :corrected(_))
    and (@now.receipt == was.receipt or step is :attached)
    and @now.came_from == was.came_from
    and (@now.moved_to == was.moved_to or step is :moved_out)
    and (@now.answer == was.answer
      or step is :confirmed | :questioned(_) | :corrected(_) | :replied(_))
    and (@now.review == was.review
      or step is not :confirmed | :questioned(_) | :attached
      or @reopens())

  names_changes and match step {
    :entered(_) | :moved_in(_) => false
    :corrected(entry) => @by_caseworker and @now.entry == entry and @now.review is :pending
    :attached => @by_caseworker and @now.receipt is not none
    :replied(_) => @by_caseworker and @now.review is :pending
    :withdrawn(_) => @becomes(:withdrawn)
    :moved_out => @becomes(:withdrawn) and @now.moved_to is not none
    :confirmed => @by_family and @now.answer is :confirmed
    :questioned(_) => @by_family and @now.answer is :questioned
    :accepted => @becomes(:accepted)
    :returned(_) => @becomes(:returned)
  }
}

fn handed_over(line: Line?) -> Money {
  if line?.review == :withdrawn { return 0 }
  if line?.entry is some(:handover(handover)) { handover.amount } else { 0 }
}

// The rules read every family's rows. main.stet keeps any other code from calling this.
fn opened<T: Copy>(stored: Private<T>?) -> T? {
  claim if stored is some(row) { identical(result, some(inside(row))) } else { result is none }

  row = try stored
  row.read(private_rows.read_as(row.owner))
}

fn changed_sheets_fit(before: State, after: State) -> Bool {
  after.families.all_changes(
    before.families,
    (id, _, now) => now is none or after.fits_allowance(id),
  ) and after.lines.all_changes(before.lines, (key, _, _) => after.fits_allowance(key.0))
}

fn State.every_sheet_fits(self) -> Bool {
  claim if result { @is_within_allowances() }

  @families.all().keys().all(id => @fits_allowance(id))
    and @lines.all().keys().all(key => @families.has(key.0))
}

fn State.fits_allowance(self, family_id: Str) -> Bool {
  claim result
    == (@saved_family(family_id) is some(family) and @taken(family_id) <= family.details.allowance)

  @whole_sheet(family_id) is some(sheet) and sheet.remaining() >= 0
}

fn State.covers_what_is_missing(self, family_id: Str) -> Bool {
  claim result
    == (@saved_family(family_id) is some(family)
      and family.details.allowance - @taken(family_id)
        >= family.missing_cost(@saved_lines(family_id)))

  @whole_sheet(family_id) is some(sheet) and sheet.remaining() >= sheet.missing_cost()
}

fn State.covers_its_bills(self, family_id: Str) -> Bool {
  claim result
    == (@saved_family(family_id) is some(family)
      and family.details.allowance
          - @taken(family_id)
          - family.missing_cost(@saved_lines(family_id))
        >= sheet_spec.unpaid(@saved_bills(family_id), @saved_lines(family_id)))

  @whole_sheet(family_id) is some(sheet)
    and sheet.remaining() - sheet.missing_cost() >= sheet.unpaid()
}

fn State.whole_sheet(self, family_id: Str) -> Sheet? {
  claim if result is some(sheet) { identical(sheet.lines, @saved_lines(family_id)) }
  claim if result is some(sheet) { identical(sheet.bills, @saved_bills(family_id)) }

  family = try opened(@families.get(family_id))
  family.sheet(
    @line_rows(family_id).map(row => opened(some(row.1)) else never),
    @bill_rows(family_id)
      .map(row => SheetBill { id: row.0.1, bill: opened(some(row.1)) else never }),
  )
}
