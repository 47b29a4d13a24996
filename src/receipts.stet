// A line's receipt, which everyone who can see the line can open.
import calls
import server/backend { After, Request, Tx, User }
import server/backend_uploads { SavedFile }
import server/http
import ./access
import ./state { database, State }

// A second receipt replaces the first. `added` is how many receipts the sender knows the line to
// have had, so that a file which stalled on its way can't replace a later one. A page that's still
// open from an earlier release sends it by that name, or leaves it out.
export mutation attach(
  _: User,
  family_id: Text,
  id: Text,
  receipt: calls.Upload<10_000_000>,
  added: Int? = none,
) -> After<NewReceipt, ()> {
  After(NewReceipt { family_id, id, receipt, receipts_known: added })
}

data NewReceipt {
  family_id: Text,
  id: Text,
  receipt: calls.Upload<10_000_000>,
  receipts_known: Int?,
}

NewReceipt is backend_uploads.Change {
  fn save(self, _: User, edit db: State, edit tx: Tx, file: SavedFile) {
    save_receipt(edit db, tx, @family_id, @id, file, @receipts_known)
  }
}

pub fn save_receipt(
  edit db: State,
  tx: Tx,
  family_id: Str,
  id: Str,
  file: SavedFile,
  receipts_known: Int?,
) {
  line = access.viewer(db, access.of_change(tx), family_id).line_for(db, id, :attach)
  if not file.is_picture() and file.media_type != "application/pdf" {
    fail calls.invalid("Choose a photo or a PDF of the receipt.")
  }

  if receipts_known is some(known)
      and line.history.count(event => event.step is :attached) > known {
    fail calls.invalid("Another receipt has been added since.").with_code("overtaken")
  }

  db.put_line(family_id, id, line.after_attaching(file, tx.user_id, tx.now))
}

pub fn send(
  caller: http.SignedIn<Text>,
  edit out: http.Stream,
  request: Request,
  family_id: Str,
  id: Str,
) {
  folder = database.upload_folder()
  backend_uploads.send(request, caller, database.state(), folder, edit out, (db, user) => {
    find(user, db, family_id, id)
  })
}

pub fn find(user: User, db: State, family_id: Str, id: Str) -> SavedFile {
  line = access.viewer(db, access.of_user(user), family_id).line(db, id)
  line.receipt else fail calls.not_found("That line has no receipt.")
}
