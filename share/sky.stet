import ./hours { Span }

// The qualities that the sky can have, from worst to best.
pub table Sky | label: Str | grade: Int {
  overcast    | "Overcast" | 0
  hazy        | "Hazy"     | 1
  clear       | "Clear"    | 2
  pristine    | "Pristine" | 3
}

// The sky in each hour. An hour is missing until someone has written it.
pub type Weather = Map<Int, Sky>

pub fn is_written(weather: Weather, hours: Span) -> Bool {
  claim result == every hour in hours.from..hours.to { weather.has(hour) }

  for hour in hours.from..hours.to {
    if not weather.has(hour) { return false }
  }

  true
}

// Makes each hour's sky better by this many grades, as far as the scale goes.
pub fn shifted(weather: Weather, steps: Int) -> Weather {
  var changed = Weather()
  for hour, sky in weather {
    changed[hour] = Sky.all[(sky.grade + steps).clamp(0, Sky.all.size - 1)]
  }

  changed
}
