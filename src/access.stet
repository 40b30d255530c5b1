// Who may see and do what. Queries and mutations get their rows from here, and don't test the user
// themselves.
import server/backend { User }
import ./state { Published, State }

// Returns the published amendments, in the order that they were published.
pub fn published(db: State, _user: User) -> List<Published> { db.published.all().values() }
