// Who may see and do what. Queries and mutations get their rows from these functions, and don't
// test the user themselves.
import calls
import server/backend { Staff, User }
import server/private_rows
import ../share/sky { Weather }
import ./roles { Role }
import ./state { Night, State }

pub fn is_instructor(user: User) -> Bool { user.role >= Role.instructor.rank() }

fn may_see(user: User, saved: Night) -> Bool { saved.stage != :draft or is_instructor(user) }

// The nights that the user may see, each with its id.
pub fn nights(db: State, user: User) -> List<(Text, Night)> {
  db.nights.all().to_list().filter(((_, saved)) => may_see(user, saved))
}

// A trainee can't tell a draft from a night that doesn't exist.
pub fn night(db: State, user: User, id: Str) -> Night {
  if db.nights.get(id) is some(saved) and may_see(user, saved) { return saved }
  fail calls.not_found("That night isn't here. An instructor may have taken it back.")
}

// A night that may still be edited.
pub fn draft(db: State, staff: Staff, id: Str) -> Night {
  saved = night(db, User.of_staff(staff), id)
  if saved.stage != :draft {
    fail calls.invalid("This night has been opened, so it can't change.")
  }

  saved
}

pub fn open_night(db: State, user: User, id: Str) -> Night {
  saved = night(db, user, id)
  match saved.stage {
    :draft => fail calls.invalid("This night isn't open.")
    :open => saved
    :revealed => fail calls.invalid("This night has been revealed, so nothing in it can change.")
  }
}

pub fn actual_sky(db: State, user: User, night_id: Str) -> Weather {
  claim if succeeds {
    user.role > Role.trainee.rank() or db.nights.row(night_id)?.stage == :revealed
  }

  if not is_instructor(user) and night(db, user, night_id).stage != :revealed {
    fail calls.forbidden("The actual sky is sealed until the reveal.")
  }

  stored = db.skies.get(night_id) else return Map()
  stored.read(private_rows.read_as(stored.owner))?.weather else never
}
