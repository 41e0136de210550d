import ./scheduling { job_of, weather_of }

fn example(until: Hour = 24) -> Timeline {
  ranked = [
    job_of("Quasar", 80, 2, 4, :pristine),
    job_of("Nova", 50, 0, 4, :clear),
    job_of("Comet", 30, 0, 3, :clear),
    job_of("Flats", 10, 0, 5),
  ]

  weather = weather_of([:hazy, :clear, :overcast, :clear, :pristine])
  Timeline(ranked, Span { from: 0, to: 5 }, weather, until: until)
}

test "each idle hour has its reason" {
  timeline = example()
  expect timeline.slots.map(slot => slot.use)
    is [:observed(_), :observed(_), :dome_shut, :sky_too_poor, :nothing_waiting]
  expect (timeline.points(), timeline.jobs_done(), timeline.idle_hours()) == (60, 2, 3)
}

test "a job that had one chance is outranked, and one that had none is weathered out" {
  timeline = example()
  expect timeline.tracks.map(track => track.fate()) is [:weathered_out, :done, :outranked, :done]
  expect timeline.tracks[1].marks is [:sky_too_poor, :done, :spare, :spare, :outside_window]
  expect timeline.hours_passed_over(timeline.tracks[2]).map(slot => Int(slot.hour)) == [1]
}

test "partway through the night, a job isn't lost until its window has closed" {
  expect example(until: 0).slots.is_empty() and example(until: 1).points() == 10
  expect example(until: 2).lost().is_empty()
  expect example(until: 3).lost().map(track => track.job.id) == ["Comet"]
}
