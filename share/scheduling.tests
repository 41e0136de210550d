import ./job { Need, Points }
import ./sky { Sky }

// The job's id is its name.
pub fn job_of(name: Str, value: Points, from: Int, to: Int, needs: Need = :hazy) -> Job {
  Job { id: name, name, value, window: Span { from, to }, needs }
}

// The weather of a night that begins at hour 0.
pub fn weather_of(skies: [Sky]) -> Weather {
  var weather = Weather()
  for hour, sky in skies { weather[hour] = sky }
  weather
}

// The name of each hour's job, with a dash for an idle one.
fn played(ranked: [Job], skies: [Sky]) -> Text {
  given = schedule(ranked, Span { from: 0, to: skies.size }, weather_of(skies))
  given.map(rank => if rank is some(at) { Text(ranked[at].name) } else { "-" }).join("")
}

test "rank decides, and not value or urgency" {
  (patient, urgent) = (job_of("a", 1, 0, 2), job_of("b", 99, 0, 1))
  expect played([patient, urgent], [:clear, :clear]) == "a-"
  expect played([urgent, patient], [:clear, :clear]) == "ba"
}

test "a job waits for its sky while lower ones run, and a better sky will do" {
  ranked = [job_of("a", 1, 0, 4, :clear), job_of("b", 1, 0, 4), job_of("c", 1, 0, 4)]
  expect played(ranked, [:overcast, :hazy, :pristine, :hazy]) == "-bac"
}

test "a window includes the hour that it opens, and not the hour that it closes" {
  expect played([job_of("a", 1, 1, 2)], [:clear, :clear, :clear]) == "-a-"
  expect played([job_of("a", 1, 1, 2)], [:clear, :overcast, :clear]) == "---"
}

test "with no jobs, every hour is idle" { expect played([], [:pristine, :pristine]) == "--" }
