// Moving a night from stage to stage. Each mutation takes the night as its instructor saw it, and
// refuses if someone else has changed it since.
import calls { Seen }
import server/backend { Staff, Tx, User }
import ./access
import ./nights { Script }
import ./state { Night, Stage, State }

export mutation open(staff: Staff, edit db: State, edit tx: Tx, seen: Seen<Script>) {
  id = seen.value.id
  night = access.draft(db, staff, id)
  script = nights.script(db, User.of_staff(staff), id)
  seen.check_unchanged(script)
  if script.sheet.missing_part(script.actual) is some(advice) { fail calls.invalid(advice) }
  db.nights.put(id, moved(night, :open, tx.now))
}

export mutation take_back(staff: Staff, edit db: State, edit tx: Tx, seen: Seen<Script>) {
  night = open_night_as_seen(db, staff, seen)
  if access.has_lists(db, staff, seen.value.id) {
    fail calls.invalid("A trainee has handed in a list, so this night can't be taken back.")
  }

  db.nights.put(seen.value.id, moved(night, :draft, tx.now))
}

export mutation reveal_night(staff: Staff, edit db: State, edit tx: Tx, seen: Seen<Script>) {
  night = open_night_as_seen(db, staff, seen)
  db.nights.put(seen.value.id, moved(night, :revealed, tx.now))
}

fn moved(night: Night, stage: Stage, now: Moment) -> Night {
  Night { ..night, stage, since: now, revision: night.revision + 1 }
}

fn open_night_as_seen(db: State, staff: Staff, seen: Seen<Script>) -> Night {
  user = User.of_staff(staff)
  night = access.open_night(db, user, seen.value.id)
  seen.check_unchanged(nights.script(db, user, seen.value.id))
  night
}
