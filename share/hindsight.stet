// The list that someone who knew the weather would have handed in.
import ./hours { Span }
import ./job { Job }
import ./scheduling { can_run }
import ./sky { Weather }

// Orders the jobs so that no other order earns more points.
//
// It books the most valuable jobs first, and moves a booked job to another hour when that makes
// room. Ranking the booked jobs by their hours then gets each of them done. A job may run earlier
// than it was booked, but never later, since all those above it are finished by then.
pub fn best_order(jobs: [Job], hours: Span, weather: Weather) -> List<Job> {
  var bookings = Map<Int, Job>(), left_out = List<Job>()
  for job in jobs.sorted_by(job => -job.value) {
    var tried = Set<Int>()
    if not book(job, edit bookings, edit tried, hours, weather) { left_out.push(job) }
  }

  bookings.keys().sorted().map(hour => bookings[hour]) + left_out
}

// Returns false, and leaves the bookings as they were, if no hour can be freed for the job.
fn book(
  job: Job,
  edit bookings: Map<Int, Job>,
  edit tried: Set<Int>,
  hours: Span,
  weather: Weather,
) -> Bool {
  for hour in hours.from..hours.to {
    if tried.has(hour) or not can_run(job, hour, weather) { continue }
    tried.add(hour)
    holder = copy bookings.get(hour)
    if holder is some(moved) and not book(moved, edit bookings, edit tried, hours, weather) {
      continue
    }

    bookings[hour] = job
    return true
  }

  false
}
