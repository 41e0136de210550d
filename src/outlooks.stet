// Adding, editing and removing a draft's outlooks. skies.stet writes their hours.
import calls { Edit, Seen }
import unicode
import server/backend { Staff, Tx }
import ../share/outlook { Outlook, OutlookDetails, reserved_names }
import ../share/sheet { Sheet, max_outlooks }
import ../share/sky { Weather }
import ./access
import ./free_name { free_name }
import ./state { State }

// In percent, if the forecast can spare it.
const last_time_chance = 10

export mutation add(
  staff: Staff,
  edit db: State,
  edit tx: Tx,
  night_id: Text,
  details: OutlookDetails,
) {
  var night = access.draft(db, staff, night_id)
  if night.sheet.outlooks.size >= max_outlooks {
    fail calls.invalid("A night can have at most {max_outlooks} outlooks.")
  }

  added = Outlook(tx.new_id(), details, night.sheet.forecast)
  check_name(night.sheet, added)
  night.sheet.outlooks.push(added)
  check_chances(night.sheet)
  db.nights.put(night_id, night)
}

export mutation change(
  staff: Staff,
  edit db: State,
  night_id: Text,
  outlook_id: Text,
  details: Edit<OutlookDetails>,
) -> OutlookDetails {
  var night = access.draft(db, staff, night_id)
  at = position_of(night.sheet, outlook_id)
  saved = night.sheet.outlooks[at]
  changed = Outlook(outlook_id, details.over(saved.details()), saved.weather)
  check_name(night.sheet, changed)
  night.sheet.outlooks[at] = changed
  check_chances(night.sheet)
  db.nights.put(night_id, night)
  changed.details()
}

export mutation remove(staff: Staff, edit db: State, night_id: Text, seen: Seen<Outlook>) {
  var night = access.draft(db, staff, night_id)
  at = position_of(night.sheet, seen.value.id)
  seen.check_unchanged(night.sheet.outlooks[at])
  _ = night.sheet.outlooks.remove(at)
  db.nights.put(night_id, night)
}

// The sheet for a copy of a night, with the sky that the night had as one more outlook.
pub fn with_last_time(sheet: Sheet, outlook_id: Str, weather: Weather) -> Sheet {
  claim succeeds == (sheet.outlooks.size < 4 and sheet.forecast_chance() > 1)
  claim if succeeds {
    follows_on(result, sheet) and identical(result.outlooks.last()?.weather, some(weather))
  }

  if sheet.outlooks.size >= max_outlooks {
    fail calls.invalid(
      "This night already has {max_outlooks} outlooks, so a copy has no room for another."
    )
  }

  spare = sheet.forecast_chance() - 1
  if spare < 1 {
    fail calls.invalid("This night's forecast has only 1%, so it has none to give another outlook.")
  }

  taken = sheet.outlooks.map(outlook => unicode.name_key(outlook.name))
  name = free_name("Last time", tried => taken.has(unicode.name_key(tried)))
  details = OutlookDetails { name, chance: min(last_time_chance, spare) }
  Sheet { ..sheet, outlooks: sheet.outlooks + [Outlook(outlook_id, details, weather)] }
}

// Whether `copied` is the original with one more outlook, under a name of its own, whose chance is
// what the forecast has lost: 10%, or else all but 1%.
pub spec fn follows_on(copied: Sheet, original: Sheet) -> Bool {
  added = copied.outlooks.last() else return false
  had = original.forecast_chance()
  identical(copied.outline, original.outline)
    and identical(copied.jobs, original.jobs)
    and identical(copied.forecast, original.forecast)
    and identical(copied.outlooks[..copied.outlooks.size - 1], original.outlooks[..])
    and copied.forecast_chance() == (if had > 10 { had - 10 } else { 1 })
    and added.chance == had - copied.forecast_chance()
    and every other in original.outlooks {
      unicode.name_key(other.name) != unicode.name_key(added.name)
    }
}

pub fn position_of(sheet: Sheet, outlook_id: Str) -> Size {
  sheet.outlooks.find_where(outlook => outlook.id == outlook_id)
    else fail calls.not_found("That outlook has been removed.")
}

fn check_name(sheet: Sheet, outlook: Outlook) {
  name = unicode.name_key(outlook.name)
  if reserved_names.first_where(other => unicode.name_key(other) == name) is some(reserved) {
    fail calls.invalid("An outlook can't be named “{reserved}”.", field: "name")
  }

  if sheet.outlooks.any(other => other.id != outlook.id and unicode.name_key(other.name) == name) {
    fail calls.invalid("Another outlook has that name.", field: "name")
  }
}

fn check_chances(sheet: Sheet) {
  if sheet.forecast_chance() < 1 {
    fail calls.invalid(
      "The outlooks would total {100 - sheet.forecast_chance()}%. Leave the forecast at least 1%.",
      field: "chance",
    )
  }
}
