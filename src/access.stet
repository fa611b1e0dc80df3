// Who may see and do what. Queries and mutations get their rows from these functions, and don't
// test the user themselves. An export that takes `Staff` is only for the transcriber and admins.
import server/backend { User }
import ./roles { Role }
import ./state { Book, State }

// An admin may do all that the transcriber may.
pub fn is_transcriber(user: User) -> Bool { user.role >= Role.transcriber.rank() }

pub fn is_admin(user: User) -> Bool { user.role >= Role.admin.rank() }

// ## The catalog
// Everyone who is signed in may read all of it.

pub fn books(db: State) -> List<(Text, Book)> { db.books.all().to_list() }
