// Weighs a list by the chances on its night's sheet. The actual sky isn't on a sheet, so nothing
// here can depend on it.
import ./playing { play_list }
import ./sheet { Sheet }
import ./sky { Weather }

// Chances are whole percents, so two decimals hold any weighted sum of points exactly.
pub type ExactPoints = Decimal(2)

// The forecast, whose id is empty, or an outlook. `chance` is in percent.
pub data Scenario { key id: Text, name: Text, chance: Int, weather: Weather }

// The forecast comes first.
pub fn scenarios(sheet: Sheet) -> List<Scenario> {
  claim result.sum(scenario => scenario.chance) == 100

  forecast: List<Scenario> = [
    Scenario { id: "", name: "Forecast", chance: sheet.forecast_chance(), weather: sheet.forecast },
  ]

  forecast + sheet.outlooks.map(outlook => Scenario {
    id: outlook.id,
    name: outlook.name,
    chance: outlook.chance,
    weather: outlook.weather,
  })
}

pub fn expected_points(sheet: Sheet, order: [Text]) -> ExactPoints {
  spec left = 100 - sheet.outlooks.sum(outlook => Int(outlook.chance))
  claim result.units
    == left * play_list(sheet, order, sheet.forecast).points() + sheet.outlooks.sum(
      outlook => outlook.chance * play_list(sheet, order, outlook.weather).points()
    )

  ExactPoints.units(
    scenarios(sheet)
      .sum(scenario => scenario.chance * play_list(sheet, order, scenario.weather).points())
  )
}

// In percent, for each job in the list's order.
pub fn chances_of_running(sheet: Sheet, order: [Text]) -> List<Int> {
  plays =
    scenarios(sheet).map(scenario => (scenario.chance, play_list(sheet, order, scenario.weather)))
  sheet.ranked(order).map(job => plays.sum(((chance, timeline)) => {
    if timeline.slots.any(slot => slot.use == :observed(job)) { chance } else { 0 }
  }))
}

pub fn luck(earned: Int, expected: ExactPoints) -> ExactPoints {
  claim result.units + expected.units == 100 * earned

  ExactPoints.units(100 * earned) - expected
}

pub fn with_sign(points: ExactPoints) -> Text {
  sign = if points > 0 { "+" } else if points < 0 { "−" } else { "" }
  "{sign}{points.abs()}"
}
