// The agency's list of essentials, with their list prices.
import calls { Edit, Seen }
import unicode
import server/backend { Tx, User }
import ../share/needs { Essential, Need }
import ./access
import ./standard_list
import ./state { Listing, State }

// The list, in the order that it was written.
pub fn as_needs(db: State) -> List<Need> {
  db.essentials.all().map(row => Need { id: row.key(), essential: row.value().essential })
}

export query list(user: User, db: State) -> List<Need> {
  access.of_user(user).permit(:read_list)
  as_needs(db)
}

export mutation add(edit db: State, edit tx: Tx, essential: Essential) -> Text {
  access.of_change(tx).permit(:supervise)
  id = tx.new_id()
  save(edit db, id, essential)
  id
}

export mutation add_standard_list(edit db: State, edit tx: Tx) {
  access.of_change(tx).permit(:supervise)
  if db.essentials.size() > 0 { fail calls.invalid("Someone has already started the list.") }
  for essential in standard_list.essentials {
    db.essentials.put(tx.new_id(), Listing { essential })
  }
}

export mutation update(
  edit db: State,
  edit tx: Tx,
  id: Text,
  change: Edit<Essential>,
) -> Essential {
  access.of_change(tx).permit(:supervise)
  essential = change.over(find(db, id).essential)
  save(edit db, id, essential)
  essential
}

export mutation remove(edit db: State, edit tx: Tx, seen: Seen<Need>) {
  access.of_change(tx).permit(:supervise)
  seen.check_unchanged(find(db, seen.value.id))
  db.essentials.remove(seen.value.id)
}

fn find(db: State, id: Str) -> Need {
  row = db.essentials.get(id) else fail calls.not_found("That has been taken off the list.")
  Need { id, essential: row.essential }
}

// If an essential were listed twice, money would be held back for it twice.
fn save(edit db: State, id: Str, essential: Essential) {
  name = unicode.name_key(essential.name)
  is_taken = db.essentials.all().to_list().any(((other_id, other)) => {
    other_id != id and unicode.name_key(other.essential.name) == name
  })

  if is_taken {
    fail calls.invalid("“{essential.name}” is already on the list.")
  }

  db.essentials.put(id, Listing { essential })
}
