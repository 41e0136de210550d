// Choosing the sky that a list is played under, in a rehearsal or after the reveal.
import ../../share/outlook { Outlook }
import ../../share/sheet { Sheet }
import ../../share/sky { Weather, shifted }
import ./marks { Odds }

pub type SkyId = worse | forecast | better | outlook(id: Text) | actual

// If there's a chance, it's shown after the label.
pub data SkyChoice { key id: SkyId, label: Text, weather: Weather, chance: Int? = none }

pub fn actual_sky(weather: Weather) -> SkyChoice {
  SkyChoice { id: :actual, label: "Actual sky", weather }
}

pub fn as_forecast(sheet: Sheet) -> SkyChoice {
  SkyChoice { id: :forecast, label: "As forecast", weather: sheet.forecast }
}

// The skies that anyone may rehearse under.
pub fn rehearsal_skies(sheet: Sheet) -> List<SkyChoice> {
  steps: List<SkyChoice> = [
    SkyChoice { id: :worse, label: "A step worse", weather: shifted(sheet.forecast, -1) },
    as_forecast(sheet),
    SkyChoice { id: :better, label: "A step better", weather: shifted(sheet.forecast, 1) },
  ]

  steps + sheet.outlooks.map(outlook_sky)
}

pub fn replay_skies(sheet: Sheet, actual: Weather) -> List<SkyChoice> {
  forecast = SkyChoice {
    id: :forecast,
    label: "Forecast",
    weather: sheet.forecast,
    chance: sheet.forecast_chance(),
  }

  first: List<SkyChoice> = [actual_sky(actual), forecast]
  first + sheet.outlooks.map(outlook_sky)
}

fn outlook_sky(outlook: Outlook) -> SkyChoice {
  SkyChoice {
    id: :outlook(outlook.id),
    label: outlook.name,
    weather: outlook.weather,
    chance: Int(outlook.chance),
  }
}

// `usual` is chosen at first, and again whenever the chosen sky is no longer offered.
pub helper sky_picker(offered: List<SkyChoice>, usual: SkyChoice) {
  var chosen_id = copy usual.id
  pub live choices = offered
  pub live chosen = offered.first_where(choice => choice.id == @chosen_id) else usual

  pub fn choose(id: SkyId) { @chosen_id = id }

  // So that a sky that's offered again isn't chosen again by itself.
  task forget_lost_choice {
    run while @chosen.id != @chosen_id

    @chosen_id = copy usual.id
  }
}

pub view SkyButtons(label: Str, picker: sky_picker) {
  <div class="segmented" role="group" aria-label={label}>
    for choice in picker.choices {
      <button aria-pressed={choice.id == picker.chosen.id} on.click={picker.choose(choice.id)}>
        {choice.label}
        if choice.chance is some(chance) { " " <Odds chance={chance}/> }
      </button>
    }
  </div>
}
