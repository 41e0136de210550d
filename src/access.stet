// Who may see and do what. Queries and mutations get their rows from these functions, and don't
// test the user themselves. package.stet keeps them from reading a table in any other way.
import calls
import server/backend { Staff, User }
import server/members { Member }
import server/private_rows
import ../share/sky { Weather }
import ./roles { Role }
import ./state { Night, SavedList, State }

pub fn is_instructor(user: User) -> Bool { user.role >= Role.instructor.rank() }

// Claims use this and not `is_instructor`, so that they'd notice a mistake there.
pub spec fn is_trainee(user: User) -> Bool { user.role <= Role.trainee.rank() }

pub fn name_of(db: State, user_id: Str) -> Text { db.names.get(user_id) else "" }

// Whether they may disable this person.
pub fn may_manage(staff: Staff, member: Member) -> Bool {
  member.role < staff.role
    or (member.role == staff.role and staff.role >= Role.admin.rank() and member.id != staff.id)
}

pub fn may_rename(staff: Staff, member: Member) -> Bool {
  member.id == staff.id or may_manage(staff, member)
}

fn may_see(user: User, saved: Night) -> Bool { saved.stage != :draft or is_instructor(user) }

// The nights that the user may see, each with its id.
pub fn nights(db: State, user: User) -> List<(Text, Night)> {
  claim result
    == db.nights.entries().filter(((_, saved)) => saved.stage != :draft or not is_trainee(user))

  db.nights.all().to_list().filter(((_, saved)) => may_see(user, saved))
}

// A trainee can't tell a draft from a night that doesn't exist.
pub fn night(db: State, user: User, id: Str) -> Night {
  claim succeeds
    == (db.nights.row(id) is some(row) and (row.stage != :draft or not is_trainee(user)))
  claim if succeeds { db.nights.row(id) == result }

  if db.nights.get(id) is some(saved) and may_see(user, saved) { return saved }
  fail calls.not_found("That night isn't here. An instructor may have taken it back.")
}

// A night that may still be edited.
pub fn draft(db: State, staff: Staff, id: Str) -> Night {
  saved = night(db, User.of_staff(staff), id)
  if saved.stage != :draft {
    fail calls.invalid("This night has been opened, so it can't change.")
  }

  saved
}

pub fn open_night(db: State, user: User, id: Str) -> Night {
  saved = night(db, user, id)
  match saved.stage {
    :draft => fail calls.invalid("This night isn't open.")
    :open => saved
    :revealed => fail calls.invalid("This night has been revealed, so nothing in it can change.")
  }
}

pub fn night_to_rank(db: State, user: User, id: Str) -> Night {
  if is_instructor(user) {
    fail calls.forbidden("Instructors can see the actual sky, so they can't hand in a list.")
  }

  saved = open_night(db, user, id)
  if is_barred(db, user, id) {
    fail calls.forbidden(
      "You've been allowed to see this night's actual sky, so you can't hand in a list for it."
    )
  }

  saved
}

pub fn is_barred(db: State, user: User, night_id: Str) -> Bool {
  claim result == db.bars(night_id, user.id)

  db.barred.get(night_id)?.has(user.id) == true
}

pub fn actual_sky(db: State, user: User, night_id: Str) -> Weather {
  spec is_revealed = db.nights.row(night_id)?.stage == :revealed
  claim succeeds == (is_revealed or (not is_trainee(user) and db.bars(night_id, user.id)))
  claim if succeeds { db.holds_sky(night_id, result) }

  check_unsealed(db, user, night_id)

  // Every instructor is barred, but `user` has the role that they had when their request began.
  if not is_barred(db, user, night_id) and night(db, user, night_id).stage != :revealed {
    fail calls.forbidden("That's sealed until the reveal.")
  }

  stored = db.skies.get(night_id) else return Map()
  stored.read(private_rows.read_as(stored.owner))?.weather else never
}

// An actual sky that may go where trainees will see it, as in an outlook.
pub fn revealed_sky(db: State, user: User, night_id: Str) -> Weather {
  if night(db, user, night_id).stage != :revealed {
    fail calls.invalid(
      "Trainees see outlooks, so this night's sky can't become one until it has been revealed."
    )
  }

  actual_sky(db, user, night_id)
}

// Returns none if that trainee has no list, or if the user may not see it yet.
pub fn list(db: State, user: User, night_id: Str, trainee_id: Str) -> SavedList? {
  spec is_allowed = trainee_id == user.id or db.nights.row(night_id)?.stage == :revealed
  claim (result is not none)
    == (is_allowed and db.lists.row((night_id, trainee_id))?.owner == trainee_id)
  claim if result is some(saved) { db.holds_saved_list(night_id, trainee_id, saved) }

  if trainee_id != user.id and db.nights.get(night_id)?.stage != :revealed { return none }
  stored = try db.lists.get((night_id, trainee_id))
  stored.read(private_rows.read_as(trainee_id))
}

// The ids of the trainees who have handed in a list.
pub fn entrants(db: State, user: User, night_id: Str) -> List<Text> {
  claim succeeds == (not is_trainee(user) or db.nights.row(night_id)?.stage == :revealed)
  claim if succeeds {
    every id: Text { result.has(id) == (db.lists.row((night_id, id)) is not none) }
  }

  claim if succeeds { result.strictly_sorted((a, b) => a < b) }

  check_unsealed(db, user, night_id)
  trainees_with_lists(db, night_id)
}

fn trainees_with_lists(db: State, night_id: Str) -> List<Text> {
  claim result.strictly_sorted((a, b) => a < b)
  claim every id: Text { result.has(id) == (db.lists.row((night_id, id)) is not none) }

  db.lists.keys_in(:under(night_id)).map(key => key.1)
}

// The ids of all who are barred from a night. A trainee can't learn these even after the reveal.
pub fn barred(db: State, user: User, night_id: Str) -> List<Text> {
  if not is_instructor(user) { fail calls.forbidden("You aren't allowed to do that.") }
  db.barred.get(night_id) else []
}

// These two take a Staff because they count drafts and sealed lists.
pub fn has_nights(db: State, _staff: Staff) -> Bool { db.nights.size() > 0 }

pub fn has_lists(db: State, _staff: Staff, night_id: Str) -> Bool {
  db.lists.count_under(night_id) > 0
}

fn check_unsealed(db: State, user: User, night_id: Str) {
  if not is_instructor(user) and night(db, user, night_id).stage != :revealed {
    fail calls.forbidden("That's sealed until the reveal.")
  }
}
