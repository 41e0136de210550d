import random
import ./scheduling { job_of, weather_of }
import ./sky { Sky }
import ./timeline { Timeline }

const four_hours = Span { from: 0, to: 4 }

// Tries every order that begins with `placed`.
fn most_points(placed: List<Job>, rest: List<Job>, weather: Weather) -> Int {
  totals =
    rest.map(next => most_points(placed + [next], rest.filter(job => job.id != next.id), weather))
  totals.max() else Timeline(placed, four_hours, weather).points()
}

test "no order of a random night earns more than the best one" {
  var rng = random.new(each(0..300)), jobs = List<Job>()
  for number in 0..rng.below(7) {
    from = rng.below(4)
    to = from + 1 + rng.below(4 - from)
    jobs.push(job_of("{number}", 1 + rng.below(5), from, to, Sky.all[1 + rng.below(3)]))
  }

  weather = weather_of(List.filled_by(4, _ => Sky.all[rng.below(4)]))
  best = best_order(jobs, four_hours, weather)
  expect best.sorted_by(job => job.id) == jobs
  expect Timeline(best, four_hours, weather).points() == most_points([], jobs, weather)
}

test "the most valuable job goes last if that makes room for the others" {
  jobs = [job_of("a", 90, 0, 3), job_of("b", 50, 0, 2), job_of("c", 10, 0, 1)]
  best = best_order(jobs, four_hours, weather_of([:clear, :clear, :clear, :clear]))
  expect best.map(job => job.id) == ["c", "b", "a"]
}
