// The agency's list of essentials, with their list prices.
import calls { Edit, Seen }
import unicode
import server/backend { Tx, User }
import ../share/needs { Essential, Need }
import ./access
import ./standard_list
import ./state { Listing, Removal, State }

// The list, in the order that it was written.
pub fn as_needs(db: State) -> List<Need> {
  db.essentials.all().map(row => Need { id: row.key(), essential: row.value().essential })
}

export query list(user: User, db: State) -> List<Need> {
  access.of_user(user).permit(:read_list)
  as_needs(db)
}

export mutation add(edit db: State, edit tx: Tx, essential: Essential) -> Text {
  access.of_change(tx).permit(:supervise)
  id = take_id(edit db, edit tx, essential.name)
  save(edit db, id, essential)
  id
}

export mutation add_standard_list(edit db: State, edit tx: Tx) {
  access.of_change(tx).permit(:supervise)
  if db.essentials.size() > 0 { fail calls.invalid("Someone has already started the list.") }
  for essential in standard_list.essentials {
    id = take_id(edit db, edit tx, essential.name)
    db.essentials.put(id, Listing { essential })
  }
}

export mutation update(
  edit db: State,
  edit tx: Tx,
  id: Text,
  change: Edit<Essential>,
) -> Essential {
  access.of_change(tx).permit(:supervise)
  essential = change.over(find(db, id).essential)
  save(edit db, id, essential)
  essential
}

export mutation remove(edit db: State, edit tx: Tx, seen: Seen<Need>) {
  access.of_change(tx).permit(:supervise)
  need = find(db, seen.value.id)
  seen.check_unchanged(need)
  db.essentials.remove(need.id)
  db.removals.insert(tx.new_id(), Removal { essential_id: need.id, name: need.essential.name })
}

// Lines name an essential by its id, so one that's added again gets its old id back.
fn take_id(edit db: State, edit tx: Tx, name: Str) -> Text {
  wanted = unicode.name_key(name)
  found = db.removals.all().to_list().last_where(((_, it)) => unicode.name_key(it.name) == wanted)
  (key, removal) = found else return tx.new_id()
  db.removals.remove(key)
  removal.essential_id
}

fn find(db: State, id: Str) -> Need {
  row = db.essentials.get(id) else fail calls.not_found("That has been taken off the list.")
  Need { id, essential: row.essential }
}

// If an essential were listed twice, money would be held back for it twice.
fn save(edit db: State, id: Str, essential: Essential) {
  name = unicode.name_key(essential.name)
  is_taken = db.essentials.all().to_list().any(((other_id, other)) => {
    other_id != id and unicode.name_key(other.essential.name) == name
  })

  if is_taken {
    fail calls.invalid("“{essential.name}” is already on the list.")
  }

  db.essentials.put(id, Listing { essential })
}
