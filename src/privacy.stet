// Proves that no reply about a night, and no refusal, depends on a secret that its caller may not
// know. Nothing calls these lemmas. Add one for each new query that reads a night.
import server/backend { User }
import ./access
import ./access { is_trainee }
import ./nights
import ./state { Night, State }

// Whether two servers agree on all that the user may know, by the table in NOTES.md. They may
// differ in anything else.
pub spec fn look_alike(a: State, b: State, user: User) -> Bool {
  identical(a.names, b.names) and every id: Text { night_looks_alike(a, b, user, id) }
}

spec fn night_looks_alike(a: State, b: State, user: User, id: Text) -> Bool {
  is_revealed = a.nights.row(id)?.stage == :revealed
  sees_night =
    not is_trainee(user) or is_published(a.nights.row(id)) or is_published(b.nights.row(id))
  is_unsealed = not is_trainee(user) or is_revealed

  (if sees_night { identical(a.nights.row(id), b.nights.row(id)) })
    and (if sees_night { a.bars(id, user.id) == b.bars(id, user.id) })
    and (if not is_trainee(user) { identical(a.barred.row(id), b.barred.row(id)) })
    and (if is_unsealed { identical(a.skies.row(id), b.skies.row(id)) })
    and every trainee_id: Text {
      (if is_unsealed {
        (a.lists.row((id, trainee_id)) is none) == (b.lists.row((id, trainee_id)) is none)
      })
        and if is_revealed or trainee_id == user.id {
          identical(a.lists.row((id, trainee_id)), b.lists.row((id, trainee_id)))
        }
    }
}

spec fn is_published(night: Night?) -> Bool { night?.stage is some(:open) | some(:revealed) }

pub proof fn get_keeps_secrets(a: State, b: State, user: User, id: Text) {
  require look_alike(a, b, user)
  claim (nights.get(user, a, id) succeeds) == (nights.get(user, b, id) succeeds)
  claim if nights.get(user, a, id) fails from_a and nights.get(user, b, id) fails from_b {
    identical(from_a, from_b)
  }

  claim if nights.get(user, a, id) returns from_a and nights.get(user, b, id) returns from_b {
    identical(from_a, from_b)
  }

  same_secrets(a, b, user, id)
}

// `nights.list` claims that it never refuses.
pub proof fn list_keeps_secrets(a: State, b: State, user: User) {
  require look_alike(a, b, user)
  claim if nights.list(user, a) returns from_a and nights.list(user, b) returns from_b {
    identical(from_a, from_b)
  }

  same_nights(a, b, user)
  prove every (id, night) in access.nights(a, user) {
    if nights.progress(a, user, id, night) returns in_a
        and nights.progress(b, user, id, night) returns in_b {
      in_a == in_b
    }
  } by {
    same_secrets(a, b, user, id)
  }
}

proof fn same_nights(a: State, b: State, user: User) {
  require look_alike(a, b, user)
  claim identical(access.nights(a, user), access.nights(b, user))

  same_members_sorted(access.nights(a, user), access.nights(b, user), (x, y) => x.0 < y.0)
}

proof fn same_secrets(a: State, b: State, user: User, id: Text) {
  require night_looks_alike(a, b, user, id)
  claim if access.actual_sky(a, user, id) returns in_a
      and access.actual_sky(b, user, id) returns in_b {
    identical(in_a, in_b)
  }

  claim if access.entrants(a, user, id) returns in_a and access.entrants(b, user, id) returns in_b {
    in_a == in_b
  }

  claim every trainee_id: Text {
    access.list(a, user, id, trainee_id) == access.list(b, user, id, trainee_id)
  }

  if access.entrants(a, user, id) returns in_a and access.entrants(b, user, id) returns in_b {
    same_members_sorted(in_a, in_b, (x, y) => x < y)
  }
}
