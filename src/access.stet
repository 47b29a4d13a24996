// Who may see and do what. Queries and mutations get their rows from these functions, and don't
// test the caller themselves.
import server/backend { Staff }
import ./state { Listing, State }

// The agency's list, by id, in the order that it was written.
pub fn essentials(db: State, _staff: Staff) -> List<(Text, Listing)> {
  db.essentials.all().to_list()
}
