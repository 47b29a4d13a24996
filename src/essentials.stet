// The agency's list of essentials, with their list prices.
import server/backend { User }
import ../share/needs { Essential }
import ./access
import ./state { State }

pub data Listed { key id: Text, essential: Essential }

export query list(user: User, db: State) -> List<Listed> {
  access.essentials(db, access.of_user(user))
    .map(((id, row)) => Listed { id, essential: row.essential })
}
