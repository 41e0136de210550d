// Writing a night, which only an instructor may do.
import calls { Edit, Seen }
import server/backend { Staff, Tx, User }
import ../share/playing { play_list }
import ../share/sheet { Outline, Sheet }
import ../share/sky { Weather }
import ./access
import ./nights { Script }
import ./outlooks
import ./sample
import ./state { Night, State, sealed }

// Each of these four returns the new draft's id.
export mutation create(_staff: Staff, edit db: State, edit tx: Tx, outline: Outline) -> Text {
  add_draft(edit db, edit tx, Sheet { outline }, Map())
}

// The sample only comes with its actual sky if there's no other night, since any other may have
// been made from the sample, and its reveal would give this one's sky away.
export mutation load_sample(staff: Staff, edit db: State, edit tx: Tx) -> Text {
  actual = if access.has_nights(db, staff) { Weather() } else { sample.actual }
  add_draft(edit db, edit tx, sample.night, actual)
}

// The actual sky starts blank, since trainees may have seen the original's.
export mutation reuse(staff: Staff, edit db: State, edit tx: Tx, id: Text) -> Text {
  claim if succeeds { only_adds_a_draft(old db, db, result) }

  original = access.night(db, User.of_staff(staff), id)
  add_draft(edit db, edit tx, original.sheet, Map())
}

// Makes the same draft, with the original's actual sky as one more outlook.
export mutation reuse_with_sky(staff: Staff, edit db: State, edit tx: Tx, id: Text) -> Text {
  spec original = (old db).nights.row(id)
  claim succeeds
    == (original is some(night)
      and night.stage == :revealed
      and night.sheet.outlooks.size < 4
      and night.sheet.forecast_chance() > 1)
  claim if succeeds { only_adds_a_draft(old db, db, result) }
  claim if succeeds {
    original is some(night)
      and db.nights.row(result) is some(copied)
      and copied.sheet.outlooks.last() is some(added)
      and outlooks.follows_on(copied.sheet, night.sheet)
      and (old db).holds_sky(id, added.weather)
  }

  // Under the new outlook, any list would earn exactly what it earns in the original.
  claim if succeeds {
    original is some(night)
      and access.actual_sky(old db, User.of_staff(staff), id) returns last_time
      and db.nights.row(result) is some(copied)
      and copied.sheet.outlooks.last() is some(added)
      and every order: List<Text> {
        play_list(copied.sheet, order, added.weather).points()
          == play_list(night.sheet, order, last_time).points()
      }
  }

  // The copy shows trainees no sky that they couldn't already ask for.
  claim if succeeds {
    every anyone: User { access.actual_sky(old db, anyone, id) succeeds }
  }

  user = User.of_staff(staff)
  actual = access.revealed_sky(db, user, id)
  sheet = outlooks.with_last_time(access.night(db, user, id).sheet, tx.new_id(), actual)
  add_draft(edit db, edit tx, sheet, Map())
}

// Whether the night with this id is a new draft with a blank sky, and every other is as it was.
spec fn only_adds_a_draft(before: State, after: State, id: Text) -> Bool {
  before.nights.row(id) is none
    and after.nights.row(id)?.stage == :draft
    and after.holds_sky(id, Map())
    and after.nights.differs_only_at(before.nights, id)
    and after.skies.differs_only_at(before.skies, id)
    and identical(after.lists, before.lists)
    and identical(after.barred, before.barred)
    and identical(after.names, before.names)
}

fn add_draft(edit db: State, edit tx: Tx, sheet: Sheet, actual: Weather) -> Text {
  id = tx.new_id()
  db.nights.insert(id, Night { sheet, stage: :draft, since: tx.now })
  db.skies.put(id, sealed(actual))
  id
}

export mutation set_outline(
  staff: Staff,
  edit db: State,
  id: Text,
  change: Edit<Outline>,
) -> Outline {
  var night = access.draft(db, staff, id)
  outline = change.over(night.sheet.outline)
  if night.sheet.jobs.first_where(job => not outline.hours.covers(job.window)) is some(job) {
    fail calls.invalid("Those hours cut off the window of “{job.name}”. Change that job first.")
  }

  night.sheet.outline = outline
  db.nights.put(id, night)
  outline
}

export mutation delete(staff: Staff, edit db: State, seen: Seen<Script>) {
  id = seen.value.id
  _ = access.draft(db, staff, id)
  seen.check_unchanged(nights.script(db, User.of_staff(staff), id))
  db.nights.remove(id)
  db.skies.remove(id)
  db.barred.remove(id)
}
