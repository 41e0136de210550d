// A night to try the app with. Its pristine spell comes early and ends in cloud, so a list that
// simply goes by value loses jobs that a careful one saves.
import ../share/hours { Hour, Span }
import ../share/job { Job, JobName, Need, Points }
import ../share/outlook { Chance, Outlook, OutlookName }
import ../share/sheet { Outline, Sheet }
import ../share/sky { Sky, Weather }

const dark_hours = Span { from: 8, to: 17 }

pub const night: Sheet = Sheet {
  outline: Outline {
    title: "A front from the west",
    briefing: "You have the 2-meter telescope from dusk to dawn, and more requests than hours. A weak front should pass to the north, though the models disagree about it.",
    hours: dark_hours,
  },
  jobs: [
    request("Comet low in the west", 35, 8, 10, :clear),
    request("Variable star survey", 15, 8, 17, :hazy),
    request("Supernova spectrum", 70, 9, 15, :clear),
    request("Exoplanet transit", 60, 10, 11, :clear),
    request("Lensed quasar", 90, 11, 14, :pristine),
    request("Dwarf galaxy deep field", 80, 12, 14, :pristine),
    request("Near-Earth asteroid", 45, 11, 14, :hazy),
    request("Globular cluster colors", 40, 13, 16, :clear),
    request("Gamma-ray burst afterglow", 65, 10, 16, :clear),
    request("Eclipsing binary", 25, 13, 15, :hazy),
    request("Pointing calibration", 10, 8, 9, :hazy),
    request("Jupiter before dawn", 30, 16, 17, :clear),
  ],
  forecast: from_dusk([
    :hazy, :clear, :clear, :pristine, :pristine, :pristine, :clear, :clear, :clear,
  ]),
  outlooks: [
    outlook("The front comes south", 30, [
      :hazy, :clear, :clear, :pristine, :hazy, :overcast, :overcast, :hazy, :hazy,
    ]),
    outlook("Haze lingers", 15, [
      :hazy, :hazy, :hazy, :clear, :clear, :pristine, :pristine, :clear, :clear,
    ]),
  ],
}

pub const actual: Weather =
  from_dusk([:hazy, :clear, :pristine, :pristine, :overcast, :hazy, :clear, :clear, :hazy])

fn request(name: JobName, value: Points, from: Hour, to: Hour, needs: Need) -> Job {
  require from < to

  Job { id: name, name, value, window: Span { from, to }, needs }
}

fn outlook(name: OutlookName, chance: Chance, skies: [Sky]) -> Outlook {
  Outlook { id: name, name, chance, weather: from_dusk(skies) }
}

fn from_dusk(skies: [Sky]) -> Weather {
  var weather = Weather()
  for i, sky in skies { weather[dark_hours.from + i] = sky }
  weather
}
