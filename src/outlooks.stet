// Adding, editing and removing a draft's outlooks. skies.stet writes their hours.
import calls { Edit, Seen }
import unicode
import server/backend { Staff, Tx }
import ../share/outlook { Outlook, OutlookDetails, reserved_names }
import ../share/sheet { Sheet, max_outlooks }
import ./access
import ./state { State }

export mutation add(
  staff: Staff,
  edit db: State,
  edit tx: Tx,
  night_id: Text,
  details: OutlookDetails,
) {
  var night = access.draft(db, staff, night_id)
  if night.sheet.outlooks.size >= max_outlooks {
    fail calls.invalid("A night can have at most {max_outlooks} outlooks.")
  }

  added = Outlook(tx.new_id(), details, night.sheet.forecast)
  check_name(night.sheet, added)
  night.sheet.outlooks.push(added)
  check_chances(night.sheet)
  db.nights.put(night_id, night)
}

export mutation change(
  staff: Staff,
  edit db: State,
  night_id: Text,
  outlook_id: Text,
  details: Edit<OutlookDetails>,
) -> OutlookDetails {
  var night = access.draft(db, staff, night_id)
  at = position_of(night.sheet, outlook_id)
  saved = night.sheet.outlooks[at]
  changed = Outlook(outlook_id, details.over(saved.details()), saved.weather)
  check_name(night.sheet, changed)
  night.sheet.outlooks[at] = changed
  check_chances(night.sheet)
  db.nights.put(night_id, night)
  changed.details()
}

export mutation remove(staff: Staff, edit db: State, night_id: Text, seen: Seen<Outlook>) {
  var night = access.draft(db, staff, night_id)
  at = position_of(night.sheet, seen.value.id)
  seen.check_unchanged(night.sheet.outlooks[at])
  _ = night.sheet.outlooks.remove(at)
  db.nights.put(night_id, night)
}

pub fn position_of(sheet: Sheet, outlook_id: Str) -> Size {
  sheet.outlooks.find_where(outlook => outlook.id == outlook_id)
    else fail calls.not_found("That outlook has been removed.")
}

fn check_name(sheet: Sheet, outlook: Outlook) {
  name = unicode.name_key(outlook.name)
  if reserved_names.first_where(other => unicode.name_key(other) == name) is some(reserved) {
    fail calls.invalid("An outlook can't be named “{reserved}”.", field: "name")
  }

  if sheet.outlooks.any(other => other.id != outlook.id and unicode.name_key(other.name) == name) {
    fail calls.invalid("Another outlook has that name.", field: "name")
  }
}

fn check_chances(sheet: Sheet) {
  if sheet.forecast_chance() < 1 {
    fail calls.invalid(
      "The outlooks would total {100 - sheet.forecast_chance()}%. Leave the forecast at least 1%.",
      field: "chance",
    )
  }
}
