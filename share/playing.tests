import random
import ./hours { Span }
import ./scheduling { job_of }
import ./sheet { Outline }
import ./sky { Sky }
import ./timeline { Fate, Use }

// A night that begins at any hour, and its actual sky. Its jobs' ids are in order.
pub fn random_night(seed: u64, most_jobs: Int, most_hours: Int) -> (Sheet, Weather) {
  var rng = random.new(seed), jobs = List<Job>(), weather = Weather()
  length = 1 + rng.below(most_hours)
  dusk = rng.below(25 - length)
  hours = Span { from: dusk, to: dusk + length }

  // Narrow windows make jobs compete, and low values make them tie.
  (widest, top_value) = (1 + rng.below(length), [3, 999][rng.below(2)])
  for number in 0..rng.below(most_jobs + 1) {
    width = 1 + rng.below(widest)
    from = dusk + rng.below(length - width + 1)
    needs = Sky.all[1 + rng.below(3)]
    jobs.push(job_of(number.zero_pad(2), 1 + rng.below(top_value), from, from + width, needs))
  }

  // A night that was shortened still has a sky for the hours that were cut off.
  for hour in 0..24 { weather[hour] = Sky.all[rng.below(4)] }
  (Sheet { outline: Outline { title: "Random", briefing: "", hours }, jobs }, weather)
}

pub fn suits(job: Job, hour: Int, weather: Weather) -> Bool {
  job.window.from <= hour < job.window.to and Int(weather[hour]) >= Int(job.needs)
}

// A plain model, written from NOTES.md, which shares no code with the real one. It crosses each job
// off the list as it's done, and returns what became of each hour, and the jobs that are left.
pub fn play_by_hand(
  ranked: [Job],
  dusk: Int,
  until: Int,
  weather: Weather,
) -> (List<Use>, List<Job>) {
  var hours_used = List<Use>(), left: List<Job> = ranked
  for hour in dusk..until {
    if left.find_where(job => suits(job, hour, weather)) is some(at) {
      hours_used.push(:observed(left.remove(at)))
    } else if weather[hour] == :overcast {
      hours_used.push(:dome_shut)
    } else if left.any(job => job.window.from <= hour < job.window.to) {
      hours_used.push(:sky_too_poor)
    } else {
      hours_used.push(:nothing_waiting)
    }
  }

  (hours_used, left)
}

test "at each hour of a random night of any size, a timeline agrees with a plain model" {
  seed = u64(each(0..300))
  (sheet, weather) = random_night(seed, 50, 24)
  var rng = random.new(seed), ranked = copy sheet.jobs
  rng.shuffle(edit ranked)

  dusk = sheet.outline.hours.from
  for until in dusk..=sheet.outline.hours.to {
    timeline = play_list(sheet, ranked.map(job => job.id), weather, until: until)
    (hours_used, left) = play_by_hand(ranked, dusk, until, weather)
    expect timeline.slots.map(slot => slot.use) == hours_used
    expect timeline.points() == ranked.sum(job => Int(job.value)) - left.sum(job => Int(job.value))
    expect timeline.jobs_done() == ranked.size - left.size
    expect timeline.idle_hours() == until - dusk - timeline.jobs_done()
    expect timeline.lost().map(track => track.job) == left.filter(job => job.window.to <= until)

    for track in timeline.lost() {
      chances = List.filled_by(24, hour => hour).filter(hour => suits(track.job, hour, weather))
      expect timeline.hours_passed_over(track).map(slot => Int(slot.hour)) == chances
      expect track.fate() == if chances.is_empty() { Fate.weathered_out } else { Fate.outranked }
    }
  }
}
