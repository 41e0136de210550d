// Who may see and do what. Queries and mutations get their rows from these functions, and don't
// test the user themselves.
import server/backend { User }
import ./roles { Role }
import ./state { Night, State }

pub fn is_instructor(user: User) -> Bool { user.role >= Role.instructor.rank() }

fn may_see(user: User, saved: Night) -> Bool { saved.stage != :draft or is_instructor(user) }

// The nights that the user may see, each with its id.
pub fn nights(db: State, user: User) -> List<(Text, Night)> {
  db.nights.all().to_list().filter(((_, saved)) => may_see(user, saved))
}
