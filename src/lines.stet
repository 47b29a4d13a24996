// Each step that someone can take on a line. access.stet says who may, and line.stet says when.
import calls { Edit, Seen }
import server/backend { Tx }
import ../share/entries { Entry, Goods }
import ../share/needs { Need }
import ../share/steps { Action, Question, Reason, Step }
import ./access { Viewer }
import ./dates { latest_today }
import ./line { Event, Line, Past, Place }
import ./sheet { Sheet }
import ./state { State }

// A line as someone saw it when they decided. Every step adds 1 to its revision.
pub data Version { family_id: Text, id: Text, revision: Int }

pub fn Version.new(family_id: Str, id: Str, line: Line) -> Version {
  Version { family_id, id, revision: line.history.size }
}

// ## The caseworker

export mutation enter(edit db: State, edit tx: Tx, family_id: Text, entry: Entry) -> Text {
  viewer = access.viewer(db, access.of_change(tx), family_id)
  viewer.permit(:enter)
  check_entry(entry, viewer.sheet(db), replaced: none, tx.now)

  id = new_line_id(db, edit tx, family_id)
  line = Line { entry, history: [Event { step: :entered(entry), by_id: tx.user_id, at: tx.now }] }
  db.put_line(family_id, id, line)
  id
}

// `seen` keeps a correction from clearing a question or a return that the caseworker hasn't read.
export mutation correct(
  edit db: State,
  edit tx: Tx,
  seen: Seen<Version>,
  change: Edit<Entry>,
) -> Entry {
  (viewer, line) = find_line(db, tx, seen, :correct)
  entry = change.over(line.entry)
  if entry == line.entry { fail calls.invalid("You haven't changed anything.") }
  check_entry(entry, viewer.sheet(db, without: seen.value.id), replaced: line.entry, tx.now)

  save_step(edit db, tx, seen, line, :corrected(entry))
  entry
}

export mutation reply(edit db: State, edit tx: Tx, seen: Seen<Version>, reason: Reason) {
  take_step(edit db, tx, seen, :replied(reason))
}

export mutation withdraw(edit db: State, edit tx: Tx, seen: Seen<Version>, reason: Reason) {
  take_step(edit db, tx, seen, :withdrawn(reason))
}

// Returns the line's id on the other sheet.
export mutation move(edit db: State, edit tx: Tx, seen: Seen<Version>, to_family_id: Text) -> Text {
  // One sheet is charged less, and the other more, by just what the line cost.
  spec from_id = seen.value.family_id
  claim if succeeds {
    (old db).saved_line(from_id, seen.value.id) is some(sent)
      and db.taken(from_id) == (old db).taken(from_id) - sent.entry.cost()
      and db.taken(to_family_id) == (old db).taken(to_family_id) + sent.entry.cost()
  }

  // Nothing else changes, so nor do any third family's figures.
  claim identical(db, State { ..old db, lines: db.lines })
  claim every third_id: Text {
    third_id == from_id
      or third_id == to_family_id
      or identical(db.saved_rows(third_id), (old db).saved_rows(third_id))
  }

  claim if fails { identical(db, old db) }

  (viewer, line) = find_line(db, tx, seen, :move)
  check_is_as_seen(line, seen)

  Version { family_id, id, .. } = seen.value
  if to_family_id == family_id {
    fail calls.invalid("The line is already on that family's sheet.")
  }

  other = access.viewer(db, access.of_change(tx), to_family_id)
  other.permit(:enter)
  entry = on_arrival(line.entry, other.family.needs)
  check_entry(entry, other.sheet(db), replaced: none, tx.now)

  new_id = new_line_id(db, edit tx, to_family_id)
  to = Place { family_id: to_family_id, id: new_id }
  db.put_line(family_id, id, line.after_moving(to, tx.user_id, tx.now))
  db.put_line(to_family_id, new_id, Line {
    entry,
    receipt: line.receipt,
    history: [Event { step: :moved_in(entry), by_id: tx.user_id, at: tx.now }],
    came_from: Past {
      place: Place { family_id, id },
      writer_ids: line.writer_ids(),
      steps_in_a_row: viewer.steps_in_a_row(line),
    },
    moved_to: none,
  })

  new_id
}

// The entry as it's written on a sheet that has these needs, and none of the first one's bills.
fn on_arrival(entry: Entry, needs: [Need]) -> Entry {
  :goods(goods) = entry else return entry
  need_id = needs.first_where(need => need.id == goods.need_id)?.id
  :goods(Goods { ..goods, need_id, bill_id: none })
}

// ## The family

export mutation confirm(edit db: State, edit tx: Tx, seen: Seen<Version>) {
  take_step(edit db, tx, seen, :confirmed)
}

export mutation question(edit db: State, edit tx: Tx, seen: Seen<Version>, asked: Question) {
  take_step(edit db, tx, seen, :questioned(asked))
}

// ## The supervisor

export mutation accept(edit db: State, edit tx: Tx, seen: Seen<Version>) {
  take_step(edit db, tx, seen, :accepted)
}

export mutation send_back(edit db: State, edit tx: Tx, seen: Seen<Version>, reason: Reason) {
  take_step(edit db, tx, seen, :returned(reason))
}

// ## What they share

fn take_step(edit db: State, tx: Tx, seen: Seen<Version>, step: Step) {
  (_, line) = find_line(db, tx, seen, step.action())
  save_step(edit db, tx, seen, line, step)
}

// Refuses a caller who can't take this action on the line now.
fn find_line(db: State, tx: Tx, seen: Seen<Version>, action: Action) -> (Viewer, Line) {
  viewer = access.viewer(db, access.of_change(tx), seen.value.family_id)
  line = viewer.line_for(db, seen.value.id, action)
  (viewer, line)
}

fn save_step(edit db: State, tx: Tx, seen: Seen<Version>, line: Line, step: Step) {
  check_is_as_seen(line, seen)
  changed = line.after(Event { step, by_id: tx.user_id, at: tx.now })
  db.put_line(seen.value.family_id, seen.value.id, changed)
}

fn check_is_as_seen(line: Line, seen: Seen<Version>) {
  seen.check_unchanged(Version(seen.value.family_id, seen.value.id, line))
}

fn new_line_id(db: State, edit tx: Tx, family_id: Str) -> Text {
  id = tx.new_id()
  if db.lines.has((family_id, id)) { panic("a new id is never in use") }
  id
}

// `others` is the sheet without the line that's being written.
fn check_entry(entry: Entry, others: Sheet, replaced: read Entry?, now: Moment) {
  if entry.date() > latest_today(now) {
    fail calls.invalid("That date hasn't come yet. Enter the line once it has happened.")
  }

  if entry is :goods(goods)
      and goods.need_id is some(id)
      and not others.needs.any(it => it.id == id) {
    fail calls.invalid("That essential isn't on this family's list.")
  }

  if entry is :goods(goods) { check_bill(goods, others, earlier_id: replaced?.bill_id()) }

  limit = others.limit_for(entry, replaced)
  if entry.cost() > limit {
    most = "${limit.text().with_commas()}"
    fail calls.invalid(match entry {
      :goods(_) => "That's more than the {most} that remains of the allowance."
      :handover(_) => "That's more than the {most} that's free to hand over."
    })
  }
}

// `earlier_id` is the bill that the line went toward before this correction.
fn check_bill(goods: Goods, others: Sheet, earlier_id: Text?) {
  id = goods.bill_id else return
  if goods.origin is :donated { fail calls.invalid("A donation can't go toward a bill.") }
  if goods.need_id is not none {
    fail calls.invalid("A purchase can go toward a bill or an essential, but not both.")
  }

  listed = others.bills.first_where(it => it.id == id)
    else fail calls.invalid("That bill isn't on this family's sheet.")
  if listed.bill.cancellation is not none and earlier_id != id {
    fail calls.invalid("That bill has been cancelled, so it takes no new payments.")
  }
}
