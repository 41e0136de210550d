// Writing a draft's public forecast and outlooks, and its sealed record of the actual sky.
import calls
import server/backend { Staff, User }
import ../share/hours { Hour }
import ../share/sky { Sky }
import ./access
import ./outlooks
import ./state { State, sealed }

pub type Record = forecast | outlook(id: Text) | actual

export mutation set_hour(
  staff: Staff,
  edit db: State,
  night_id: Text,
  record: Record,
  hour: Hour,
  sky: Sky,
) {
  var night = access.draft(db, staff, night_id)
  if not night.sheet.outline.hours.has(hour) {
    fail calls.invalid("That hour isn't part of the night.")
  }

  match record {
    :forecast => {
      night.sheet.forecast[hour] = sky
      db.nights.put(night_id, night)
    }
    :outlook(id) => {
      at = outlooks.position_of(night.sheet, id)
      night.sheet.outlooks[at].weather[hour] = sky
      db.nights.put(night_id, night)
    }
    :actual => {
      var actual = access.actual_sky(db, User.of_staff(staff), night_id)
      actual[hour] = sky
      db.skies.put(night_id, sealed(actual))
    }
  }
}

// Makes the forecast come true in each hour that has no actual sky yet, so that an instructor only
// has to write the surprises.
export mutation fill_from_forecast(staff: Staff, edit db: State, night_id: Text) {
  night = access.draft(db, staff, night_id)
  var actual = access.actual_sky(db, User.of_staff(staff), night_id)
  for hour, sky in night.sheet.forecast {
    if not actual.has(hour) { actual[hour] = sky }
  }

  db.skies.put(night_id, sealed(actual))
}
