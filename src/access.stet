// Who may see and do what. Queries and mutations get their rows from these functions, and don't
// test the user themselves.
import server/backend { User }
import ./state { Operation, State }

// Every member may read the list of operations. The exports that change it take `Staff`.
pub fn operations(db: State, _user: User) -> Map<Text, Operation> { db.operations.all().to_map() }
