import random
import ./playing { random_night, suits }
import ./scheduling { job_of, weather_of }
import ./sky { Sky }
import ./timeline { Timeline }

const four_hours = Span { from: 0, to: 4 }

// Tries every order that begins with `placed`.
fn most_points(placed: List<Job>, rest: List<Job>, hours: Span, weather: Weather) -> Int {
  totals = rest.map(
    next => most_points(placed + [next], rest.filter(job => job.id != next.id), hours, weather)
  )
  totals.max() else Timeline(placed, hours, weather).points()
}

test "no order of a random night earns more than the best one" {
  var rng = random.new(each(0..300)), jobs = List<Job>()
  for number in 0..rng.below(7) {
    from = rng.below(4)
    to = from + 1 + rng.below(4 - from)
    jobs.push(job_of("{number}", 1 + rng.below(5), from, to, Sky.all[1 + rng.below(3)]))
  }

  weather = weather_of(List.filled_by(4, _ => Sky.all[rng.below(4)]))
  best = best_order(jobs, four_hours, weather)
  expect best.sorted_by(job => job.id) == jobs
  expect Timeline(best, four_hours, weather).points() == most_points([], jobs, four_hours, weather)
}

test "the most valuable job goes last if that makes room for the others" {
  jobs = [job_of("a", 90, 0, 3), job_of("b", 50, 0, 2), job_of("c", 10, 0, 1)]
  best = best_order(jobs, four_hours, weather_of([:clear, :clear, :clear, :clear]))
  expect best.map(job => job.id) == ["c", "b", "a"]
}

// Whether a job that wasn't done could take an hour, and the job that it displaces another, and so
// on, until one takes an idle hour or displaces a job that's worth less than the first. A night can
// earn more points exactly when that's so, which judges nights that have too many orders to try.
fn can_earn_more(timeline: Timeline, weather: Weather) -> Bool {
  for track in timeline.lost() {
    var displaced: List<Job> = [track.job], taken = Set<Int>()
    while displaced.pop() is some(job) {
      for slot in timeline.slots {
        if taken.has(slot.hour) or not suits(job, slot.hour, weather) { continue }
        taken.add(slot.hour)
        holder = slot.job() else return true
        if holder.value < track.job.value { return true }
        displaced.push(holder)
      }
    }
  }

  false
}

test "wherever a night begins, trying every order agrees with the best one and with can_earn_more" {
  (sheet, weather) = random_night(u64(each(0..300)), 7, 7)
  hours = sheet.outline.hours
  most = most_points([], sheet.jobs, hours, weather)
  expect Timeline(best_order(sheet.jobs, hours, weather), hours, weather).points() == most

  as_listed = Timeline(sheet.jobs, hours, weather)
  expect can_earn_more(as_listed, weather) == (as_listed.points() < most)
}

test "the best order of a random night of any size has every job, and can't earn more" {
  (sheet, weather) = random_night(u64(each(0..1_000)), 50, 24)
  best = best_order(sheet.jobs, sheet.outline.hours, weather)
  expect best.sorted_by(job => job.id) == sheet.jobs
  expect not can_earn_more(Timeline(best, sheet.outline.hours, weather), weather)
}

test "the least valuable job moves every other one along, through the longest night" {
  var jobs = List.filled_by(23, hour => job_of("{hour}", 100 - hour, hour, hour + 2))
  jobs.push(job_of("least", 1, 0, 1))
  best = best_order(jobs, Span { from: 0, to: 24 }, weather_of(List.filled(24, Sky.hazy)))
  expect best == [jobs[23]] + jobs[..23]
}
