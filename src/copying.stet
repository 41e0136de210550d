// Copying a night as a new draft, with or without its sky as an outlook. This is a part of
// drafts.stet, so the page calls these as `Server.drafts`.
part of drafts

// In percent, if the forecast can spare it.
const last_time_chance = 10

// The actual sky starts blank, since trainees may have seen the original's.
export mutation reuse(staff: Staff, edit db: State, edit tx: Tx, id: Text) -> Text {
  claim if succeeds { only_adds_a_draft(old db, db, result) }

  original = access.night(db, User.of_staff(staff), id)
  add_draft(edit db, edit tx, original.sheet, Map())
}

// Makes the same draft, with the original's actual sky as one more outlook.
export mutation reuse_with_sky(staff: Staff, edit db: State, edit tx: Tx, id: Text) -> Text {
  spec original = (old db).nights.row(id)
  claim succeeds
    == (original is some(night)
      and night.stage == :revealed
      and night.sheet.outlooks.size < 4
      and night.sheet.forecast_chance() > 1)
  claim if succeeds { only_adds_a_draft(old db, db, result) }
  claim if succeeds {
    original is some(night)
      and db.nights.row(result) is some(copied)
      and copied.sheet.outlooks.last() is some(added)
      and follows_on(copied.sheet, night.sheet)
      and (old db).holds_sky(id, added.weather)
  }

  // Under the new outlook, any list would earn exactly what it earns in the original.
  claim if succeeds {
    original is some(night)
      and access.actual_sky(old db, User.of_staff(staff), id) returns last_time
      and db.nights.row(result) is some(copied)
      and copied.sheet.outlooks.last() is some(added)
      and every order: List<Text> {
        play_list(copied.sheet, order, added.weather).points()
          == play_list(night.sheet, order, last_time).points()
      }
  }

  // The copy shows trainees no sky that they couldn't already ask for.
  claim if succeeds {
    every anyone: User { access.actual_sky(old db, anyone, id) succeeds }
  }

  user = User.of_staff(staff)
  actual = access.revealed_sky(db, user, id)
  sheet = with_last_time(access.night(db, user, id).sheet, tx.new_id(), actual)
  add_draft(edit db, edit tx, sheet, Map())
}

// Whether the night with this id is a new draft with a blank sky, and every other is as it was.
spec fn only_adds_a_draft(before: State, after: State, id: Text) -> Bool {
  before.nights.row(id) is none
    and after.nights.row(id)?.stage == :draft
    and after.holds_sky(id, Map())
    and after.nights.differs_only_at(before.nights, id)
    and after.skies.differs_only_at(before.skies, id)
    and identical(after.lists, before.lists)
    and identical(after.barred, before.barred)
    and identical(after.names, before.names)
}

// The sheet for a copy of a night, with the sky that the night had as one more outlook.
fn with_last_time(sheet: Sheet, outlook_id: Str, weather: Weather) -> Sheet {
  claim succeeds == (sheet.outlooks.size < 4 and sheet.forecast_chance() > 1)
  claim if succeeds {
    follows_on(result, sheet) and identical(result.outlooks.last()?.weather, some(weather))
  }

  if sheet.outlooks.size >= max_outlooks {
    fail calls.invalid(
      "This night already has {max_outlooks} outlooks, so a copy has no room for another."
    )
  }

  spare = sheet.forecast_chance() - 1
  if spare < 1 {
    fail calls.invalid("This night's forecast has only 1%, so it has none to give another outlook.")
  }

  taken = sheet.outlooks.map(outlook => unicode.name_key(outlook.name))
  name = free_name("Last time", tried => taken.has(unicode.name_key(tried)))
  details = OutlookDetails { name, chance: min(last_time_chance, spare) }
  Sheet { ..sheet, outlooks: sheet.outlooks + [Outlook(outlook_id, details, weather)] }
}

// Whether `copied` is the original with one more outlook, under a name of its own, whose chance is
// what the forecast has lost: 10%, or else all but 1%.
spec fn follows_on(copied: Sheet, original: Sheet) -> Bool {
  added = copied.outlooks.last() else return false
  had = original.forecast_chance()
  identical(copied.outline, original.outline)
    and identical(copied.jobs, original.jobs)
    and identical(copied.forecast, original.forecast)
    and identical(copied.outlooks[..copied.outlooks.size - 1], original.outlooks[..])
    and copied.forecast_chance() == (if had > 10 { had - 10 } else { 1 })
    and added.chance == had - copied.forecast_chance()
    and every other in original.outlooks {
      unicode.name_key(other.name) != unicode.name_key(added.name)
    }
}
