// Handing in a list.
import calls { Seen }
import server/backend { User }
import server/private_rows { Private }
import ./access
import ./nights { Desk }
import ./state { SavedList, State }

// `order` has the jobs' ids, with the highest priority first. It replaces any earlier list. `seen`
// has that list's revision, so a request that arrives late can't undo a newer one.
export mutation hand_in(user: User, edit db: State, seen: Seen<Desk>, order: List<Text>) {
  claim if succeeds { db.holds_list(seen.value.id, user.id, order) }

  // A request is only accepted at the revision that it saw, and leaves the list at a later one.
  claim if succeeds {
    nights.desk(old db, user, seen.value.id).revision == seen.value.revision
      and nights.desk(db, user, seen.value.id).revision > seen.value.revision
  }

  // A trainee whose screen is up to date can always hand in a whole list for an open night,
  // unless they're barred from it.
  claim if access.is_trainee(user)
      and not (old db).bars(seen.value.id, user.id)
      and (old db).nights.row(seen.value.id)?.stage == :open
      and seen.value == nights.desk(old db, user, seen.value.id)
      and seen.value.sheet.is_ranked_by(order) {
    succeeds
  }

  id = seen.value.id
  night = access.night_to_rank(db, user, id)
  seen.check_unchanged(nights.desk(db, user, id))
  if not night.sheet.is_ranked_by(order) {
    fail calls.invalid("A list has to have each of the night's jobs exactly once.")
  }

  saved = SavedList { order, revision: seen.value.revision + 1 }
  db.lists.put((id, user.id), Private(user.id, saved))
}
