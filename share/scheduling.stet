// The rule that turns a list of jobs into a night's work.
import ./hours { Span }
import ./job { Job }
import ./sky { Weather }

// Whether the job's window and its need for sky are both met in this hour.
pub fn can_run(job: Job, hour: Int, weather: Weather) -> Bool {
  claim result
    == (job.window.from <= hour and hour + 1 <= job.window.to and match weather.get(hour) {
      some(:pristine) => true
      some(:clear) => job.needs != :pristine
      some(:hazy) => job.needs == :hazy
      some(:overcast) | none => false
    })

  job.window.has(hour) and weather.get(hour) is some(sky) and sky.grade >= job.needs.grade
}

// Returns an item for each hour of the night. That's the position in `ranked` of the job that the
// hour goes to, or none if it stays idle.
pub fn schedule(ranked: [Job], hours: Span, weather: Weather) -> List<Size?> {
  claim result.size == hours.to - hours.from
  claim every i in 0..result.size {
    follows_rule(result[i], ranked, result[..i], hours.from + i, weather)
  }

  // Whatever the rule says, nobody is credited twice for a job, or for one that couldn't be done.
  claim every i in 0..result.size {
    every j in 0..i { result[i] is none or result[i] != result[j] }
  }

  claim every i in 0..result.size {
    if result[i] is some(rank) {
      rank < ranked.size and can_run(ranked[rank], hours.from + i, weather)
    }
  }

  var given = List<Size?>()
  for hour in hours.from..hours.to { given.push(next_job(ranked, given, hour, weather)) }
  given
}

fn next_job(ranked: [Job], earlier: [Size?], hour: Int, weather: Weather) -> Size? {
  for rank, job in ranked {
    if can_run(job, hour, weather) and not earlier.has(some(rank)) { return rank }
  }

  none
}

// The hour goes to the highest-ranked unfinished job that can run, and otherwise stays idle.
spec fn follows_rule(
  chosen: Size?,
  ranked: [Job],
  earlier: [Size?],
  hour: Int,
  weather: Weather,
) -> Bool {
  match chosen {
    some(rank) => rank < ranked.size
      and is_ready(rank, ranked, earlier, hour, weather)
      and every higher in 0..rank { not is_ready(higher, ranked, earlier, hour, weather) }
    none => every rank in 0..ranked.size { not is_ready(rank, ranked, earlier, hour, weather) }
  }
}

spec fn is_ready(rank: Size, ranked: [Job], earlier: [Size?], hour: Int, weather: Weather) -> Bool {
  ranked.get(rank) is some(job) and can_run(job, hour, weather) and not earlier.has(some(rank))
}
