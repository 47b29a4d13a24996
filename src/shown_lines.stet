// A line as a screen shows it to one person.
import ../share/entries { Entry }
import ../share/needs { Essential }
import ../share/shortfall { Shortage }
import ../share/steps { Action, Stage, Step }
import ./access { Viewer }
import ./account
import ./line { Line, Place }
import ./lines { Version }
import ./state { State }

// Only a family's steps have an address, since a supervisor chooses the names on their sign-ins.
pub data ShownEvent { step: Step, name: Text, email: Text?, at: Moment }

// Where a line went or came from. It's only sent to someone who may see that sheet too.
pub data ShownPlace { family_id: Text, id: Text, family: Text }

pub data ShownLine {
  version: Version,
  entry: Entry,
  essential: Essential?,  // what it counts toward
  warning: Shortage,      // how much it uses of the money for essentials, and for bills
  has_receipt: Bool,
  stage: Stage,
  is_questioned: Bool,
  is_my_turn: Bool,
  history: List<ShownEvent>,
  came_from: ShownPlace?,
  moved_to: ShownPlace?,
  actions: List<Action>,  // what this person can do to it now
  must_wait: Bool,        // whether the limit on steps in a row has taken any of those away
  conflict: Text?,        // why this supervisor can't accept it, though it's confirmed
}

pub fn all(
  db: State,
  viewer: Viewer,
  saved: [(Text, Line)],
  warnings: [Shortage],
) -> List<ShownLine> {
  // The proof in privacy.stet needs these claims to follow each line.
  claim result.size == saved.size
  claim every i, (id, line) in saved {
    show(db, viewer, id, line, warnings[i]) returns _
      and identical(result[i], show(db, viewer, id, line, warnings[i]))
  }

  List.filled_by(saved.size, i => show(db, viewer, saved[i].0, saved[i].1, warnings[i]))
}

pub fn show(db: State, viewer: Viewer, id: Str, line: Line, warning: Shortage) -> ShownLine {
  ShownLine {
    version: Version(viewer.family_id, id, line),
    entry: line.entry,
    essential: essential_for(viewer, line),
    warning,
    has_receipt: line.receipt is not none,
    stage: line.stage(),
    is_questioned: line.has_open_question(),
    is_my_turn: viewer.has_turn(db, line),
    history: line.history.map(it => ShownEvent {
      step: it.step,
      name: account.name_of(db, it.by_id),
      email: db.sign_in_records.get(it.by_id)?.email,
      at: it.at,
    }),
    came_from: show_place(db, viewer, line.came_from?.place),
    moved_to: show_place(db, viewer, line.moved_to),
    actions: viewer.actions(db, line),
    must_wait: viewer.must_wait(line),
    conflict: conflict_for(db, viewer, line),
  }
}

fn show_place(db: State, viewer: Viewer, place: Place?) -> ShownPlace? {
  Place { family_id, id } = try place
  other = try access.find_viewer(db, viewer.caller, family_id)
  ShownPlace { family_id, id, family: other.family.details.name }
}

fn conflict_for(db: State, viewer: Viewer, line: Line) -> Text? {
  if viewer.part is not :supervisor or line.stage() is not :confirmed { return none }
  Text((try viewer.bar_to_accepting(db, line)).reason())
}

fn essential_for(viewer: Viewer, line: Line) -> Essential? {
  :goods(goods) = line.entry else return none
  viewer.family.needs.first_where(need => need.id == goods.need_id)?.essential
}

pub spec fn ShownLine.describes(self, key: (Text, Text), line: Line) -> Bool {
  (@version.family_id, @version.id) == key
    and @version.revision == line.history.size
    and @entry == line.entry
}
