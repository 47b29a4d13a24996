// One line of a family's sheet, and when each step can be taken on it. access.stet says by whom.
import server/backend_uploads { SavedFile }
import ../share/entries { Entry }
import ../share/steps { Action, Stage, Step }

// What the family has said about the line as it's now written.
pub type Answer = waiting | confirmed | questioned

// What the agency has decided.
pub type Review = pending | returned | accepted | withdrawn

pub data Event { step: Step, by_id: Text, at: Moment }

// Where a line is saved.
pub data Place { family_id: Text, id: Text }

// What a line keeps of the sheet that it was moved from. All that was said there stays there.
pub data Past {
  place: Place,
  writer_ids: List<Text>,  // whoever entered, corrected or moved it, there or on an earlier sheet
  steps_in_a_row: Size,    // how many the caseworker had taken just before the move
}

// A move withdraws a line from one sheet, and puts a new one on another. Each names the other.
pub data Line {
  entry: Entry,
  answer: Answer = :waiting,
  review: Review = :pending,
  receipt: SavedFile? = none,
  history: List<Event> = [],
  came_from: Past? = none,
  moved_to: Place? = none,
}
  where (review is not :accepted or answer is :confirmed)
    and (moved_to is none or review is :withdrawn)

// Each step saves the whole history again, so one side can't be allowed to go on for ever.
pub const max_steps_in_a_row = 20

pub fn Line.stage(self) -> Stage {
  if @moved_to is none { stage_of(@review, @answer) } else { :moved }
}

table stage_of(review: Review, answer: Answer) -> Stage {
  :withdrawn | _           => :withdrawn
  :accepted  | _           => :accepted
  :returned  | _           => :returned
  :pending   | :waiting    => :waiting
  :pending   | :questioned => :questioned
  :pending   | :confirmed  => :confirmed
}

// The stage doesn't say this, since a line can be both questioned and returned.
pub fn Line.has_open_question(self) -> Bool { @answer is :questioned and @review is not :withdrawn }

// Returns why the action can't be taken now, or none if it can.
pub fn Line.obstacle(self, action: Action) -> Str? {
  claim if action is :accept {
    (result is none) == (@answer is :confirmed and @review is :pending)
  }

  // Nothing that the staff do short of withdrawing a line can silence the family.
  claim if action is :question and @review is not :withdrawn { result is none }

  if @moved_to is not none { return "This line has been moved to another sheet." }
  obstacles(action, @review, @answer)
}

// The first row that matches wins.
table obstacles(action: Action, review: Review, answer: Answer) -> Str? {
  :enter                  | _          | _          => "This line has already been entered."
  _                       | :withdrawn | _          => "This line has been withdrawn."
  :send_back or :accept   | :returned  | _          => "This line is back with the caseworker."
  :send_back or :question | _          | _          => none
  _                       | :accepted  | _          => "This line has already been accepted."
  :confirm                | _          | :confirmed => "Your family has already confirmed this."
  :confirm or :attach     | _          | _          => none
  :accept                 | _          | :confirmed => none
  :accept                 | _          | _          => "The family has to confirm this first."
  _                       | :returned  | _          => none
  _                       | _          | :confirmed => "The family has confirmed this, so a supervisor has to return it first."
  :reply                  | _          | :waiting   => "There's no question to reply to."
  _                       | _          | _          => none
}

// Returns the line as it is once the event has happened. A step doesn't say which file was attached
// or where a line was moved, so those two have the functions below.
pub fn Line.after(self, event: Event) -> Line {
  require @obstacle(event.step.action()) is none and event.step is not :attached | :moved_out

  history = @history + [copy event]
  match event.step {
    :entered(_) | :moved_in(_) | :attached | :moved_out => never
    :corrected(entry) => Line { ..self, entry, answer: :waiting, review: :pending, history }
    :replied(_) => {
      answer: Answer = if @answer is :confirmed { :confirmed } else { :waiting }
      Line { ..self, answer, review: :pending, history }
    }
    :withdrawn(_) => Line { ..self, review: :withdrawn, history }
    :confirmed => Line { ..self, answer: :confirmed, history }
    :questioned(_) => {
      review: Review = if @review is :accepted { :pending } else { @review }
      Line { ..self, answer: :questioned, review, history }
    }
    :accepted => Line { ..self, review: :accepted, history }
    :returned(_) => Line { ..self, review: :returned, history }
  }
}

pub fn Line.after_attaching(self, file: SavedFile, by_id: Str, at: Moment) -> Line {
  require @obstacle(:attach) is none

  Line { ..self, receipt: copy file, history: @history + [Event { step: :attached, by_id, at }] }
}

// Returns the line that's left behind.
pub fn Line.after_moving(self, to: Place, by_id: Str, at: Moment) -> Line {
  require @obstacle(:move) is none

  history = @history + [Event { step: :moved_out, by_id, at }]
  Line { ..self, review: :withdrawn, moved_to: copy to, history }
}

pub fn Line.was_written_by(self, user_id: Str) -> Bool {
  // The rules and access.stet both call this, so only this claim would notice a mistake in it.
  claim result
    == ((@came_from is some(past) and past.writer_ids.has(user_id)) or any event in @history {
      event.by_id == user_id and event.step is :entered(_) | :corrected(_) | :moved_in(_)
    })

  @writer_ids().has(user_id)
}

pub fn Line.writer_ids(self) -> List<Text> {
  writings = @history.filter(event => event.step is :entered(_) | :corrected(_) | :moved_in(_))
  (@came_from?.writer_ids else []) + writings.map(event => copy event.by_id)
}

// The sign-in that gave the tick which now stands, if one does.
pub fn Line.ticked_by(self) -> Text? {
  // The rules and access.stet both call this, so only these claims would notice a mistake in it.
  claim if @answer is not :confirmed { result is none }
  claim every i, event in @history {
    is_last = every later in i + 1..@history.size { @history[later].step is not :confirmed }
    if @answer is :confirmed and event.step is :confirmed and is_last { result == event.by_id }
  }

  if @answer is not :confirmed { return none }
  @history.last_where(event => event.step is :confirmed)?.by_id
}
