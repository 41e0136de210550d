// Writing a night, which only an instructor may do.
part copying

import calls { Edit, Seen }
import unicode
import server/backend { Staff, Tx, User }
import ../share/outlook { Outlook, OutlookDetails }
import ../share/playing { play_list }
import ../share/sheet { Outline, Sheet, max_outlooks }
import ../share/sky { Weather }
import ./access
import ./free_name { free_name }
import ./nights { Script }
import ./sample
import ./state { Night, State, sealed }

// Each mutation that adds a draft returns its id.
export mutation create(_staff: Staff, edit db: State, edit tx: Tx, outline: Outline) -> Text {
  add_draft(edit db, edit tx, Sheet { outline }, Map())
}

// The sample only comes with its actual sky if there's no other night, since any other may have
// been made from the sample, and its reveal would give this one's sky away.
export mutation load_sample(staff: Staff, edit db: State, edit tx: Tx) -> Text {
  actual = if access.has_nights(db, staff) { Weather() } else { sample.actual }
  add_draft(edit db, edit tx, sample.night, actual)
}

fn add_draft(edit db: State, edit tx: Tx, sheet: Sheet, actual: Weather) -> Text {
  id = tx.new_id()
  db.nights.insert(id, Night { sheet, stage: :draft, since: tx.now })
  db.skies.put(id, sealed(actual))
  id
}

export mutation set_outline(
  staff: Staff,
  edit db: State,
  id: Text,
  change: Edit<Outline>,
) -> Outline {
  var night = access.draft(db, staff, id)
  outline = change.over(night.sheet.outline)
  if night.sheet.jobs.first_where(job => not outline.hours.covers(job.window)) is some(job) {
    fail calls.invalid("Those hours cut off the window of “{job.name}”. Change that job first.")
  }

  night.sheet.outline = outline
  db.nights.put(id, night)
  outline
}

export mutation delete(staff: Staff, edit db: State, seen: Seen<Script>) {
  id = seen.value.id
  _ = access.draft(db, staff, id)
  seen.check_unchanged(nights.script(db, User.of_staff(staff), id))
  db.nights.remove(id)
  db.skies.remove(id)
  db.barred.remove(id)
}
