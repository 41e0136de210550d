// Weighs a list by the chances on its night's sheet. The actual sky isn't on a sheet, so nothing
// here can depend on it.
part weighing

import ./hours { Hour }
import ./job { Job }
import ./outlook { Outlook }
import ./playing { play_list }
import ./sheet { Sheet }
import ./sky { Weather }
import ./timeline { is_done_in }

// Chances are whole percents, so two decimals hold any weighted sum of points exactly.
pub type ExactPoints = Decimal(2)

// The forecast or an outlook, as one part of the odds. `chance` is in percent.
pub data Scenario { key name: Text, chance: Int, weather: Weather }

// The forecast comes first.
pub fn scenarios(sheet: Sheet) -> List<Scenario> {
  claim result.sum(scenario => scenario.chance) == 100
  claim result.size == sheet.outlooks.size + 1
  claim result[0].chance == sheet.forecast_chance() and identical(result[0].weather, sheet.forecast)
  claim every i in 0..sheet.outlooks.size {
    result[i + 1].chance == sheet.outlooks[i].chance
      and identical(result[i + 1].weather, sheet.outlooks[i].weather)
  }

  forecast: List<Scenario> = [
    Scenario { name: "Forecast", chance: sheet.forecast_chance(), weather: sheet.forecast },
  ]

  forecast + sheet.outlooks.map(outlook => Scenario {
    name: outlook.name,
    chance: outlook.chance,
    weather: outlook.weather,
  })
}

pub fn expected_points(sheet: Sheet, order: [Text]) -> ExactPoints {
  spec left = 100 - sheet.outlooks.sum(outlook => Int(outlook.chance))
  claim result.units
    == left * play_list(sheet, order, sheet.forecast).points() + sheet.outlooks.sum(
      outlook => outlook.chance * play_list(sheet, order, outlook.weather).points()
    )

  ExactPoints.units(
    scenarios(sheet)
      .sum(scenario => scenario.chance * play_list(sheet, order, scenario.weather).points())
  )
}

// In percent, for each job in the list's order.
pub fn chances_of_running(sheet: Sheet, order: [Text]) -> List<Int> {
  spec ranked = sheet.ranked(order)
  claim result.size == ranked.size
  claim every rank in 0..ranked.size {
    result[rank] == chance_of_running(sheet, sheet.outlooks, order, ranked[rank])
  }

  (jobs, all) = (sheet.ranked(order), scenarios(sheet))
  var chances = List.filled(jobs.size, 0)
  for i, scenario in all {
    invariant chances.size == jobs.size
    invariant every rank in 0..jobs.size {
      chances[rank] == chance_among(all[..i], sheet, order, jobs[rank])
    }

    slots = play_list(sheet, order, scenario.weather).slots
    chances = List.filled_by(jobs.size, rank => {
      chances[rank]
        + if slots.any(slot => slot.use == :observed(jobs[rank])) { scenario.chance } else { 0 }
    })
  }

  prove every rank in 0..jobs.size {
    chances[rank] == chance_of_running(sheet, sheet.outlooks, order, jobs[rank])
  } by {
    chances_add_up(sheet, order, jobs[rank], sheet.outlooks.size)
  }

  chances
}

pub fn luck(earned: Int, expected: ExactPoints) -> ExactPoints {
  claim result.units + expected.units == 100 * earned

  ExactPoints.units(100 * earned) - expected
}

pub fn with_sign(points: ExactPoints) -> Text {
  sign = if points > 0 { "+" } else if points < 0 { "−" } else { "" }
  "{sign}{points.abs()}"
}
