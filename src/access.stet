// Who may see and do what. Queries and mutations get their rows from these functions, and don't
// test the user themselves. Those that are only for controllers take a `Staff`.
import server/backend { User }
import ./net { Net }
import ./roles { Role }
import ./state { State }

pub fn is_controller(user: User) -> Bool { user.role >= Role.controller.rank() }

// Everyone who is signed in may see every net.
pub fn nets(db: State) -> List<(Text, Net)> { db.nets.all().reversed().to_list() }
