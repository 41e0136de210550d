import ../share/odds { expected_points, scenarios }
import ../share/playing { play_list }

test "the sample's odds tell its own order from the order by value" {
  own = night.jobs.map(job => job.id)
  by_value = night.jobs.sorted_by(job => -job.value).map(job => job.id)
  expect scenarios(night).map(scenario => Text("{scenario.name} {scenario.chance}"))
    == ["Forecast 55", "The front comes south 30", "Haze lingers 15"]
  expect scenarios(night).map(scenario => play_list(night, own, scenario.weather).points())
    == [470, 255, 355]
  expect expected_points(night, own) == 388.25 and play_list(night, own, actual).points() == 360
  expect expected_points(night, by_value) == 371.25
    and play_list(night, by_value, actual).points() == 325
}
