// The agency's list of essentials, with their list prices.
import server/backend { Staff }
import ../share/needs { Essential }
import ./access
import ./state { State }

pub data Listed { key id: Text, essential: Essential }

export query list(staff: Staff, db: State) -> List<Listed> {
  access.essentials(db, staff).map(((id, row)) => Listed { id, essential: row.essential })
}
