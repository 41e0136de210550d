// Explains a schedule: the work that was done, why an hour was idle, and how a chance was lost.
part reasons

import ./hours { Hour, Span }
import ./job { Job }
import ./scheduling { can_run, schedule }
import ./sky { Sky, Weather }

// What the telescope did with an hour. All but the first leave it idle.
pub type Use = observed(Job) | dome_shut | sky_too_poor | nothing_waiting

pub data Slot { key hour: Hour, sky: Sky?, use: Use }

// What one hour meant for one job. It's `spare` once the job is done, and `to_come` if the night
// hasn't reached it.
pub type Mark = outside_window | done | passed_over | sky_too_poor | spare | to_come

pub type Fate = done | waiting | outranked | weathered_out

// A job, with a mark for each hour of the night.
pub data Track { job: Job, marks: List<Mark> }

// The tracks are in the list's order.
pub data Timeline { hours: Span, slots: List<Slot>, tracks: List<Track> }

// Plays the hours that are over by `until`.
pub fn Timeline.new(ranked: [Job], hours: Span, weather: Weather, until: Hour = 24) -> Timeline {
  spec given = schedule(ranked, hours, weather)
  claim result.hours == hours and result.tracks.map(track => track.job) == ranked

  // There's a slot for each hour that's over, with the job that the schedule gave it to.
  claim result.slots.size == max(0, min(until, hours.to) - hours.from)
  claim every i in 0..result.slots.size {
    shows(result.slots[i], hours.from + i, weather, given[i], ranked)
  }

  // reasons.stet goes on from these two to what each reason means to a trainee.
  claim every i in 0..result.slots.size { has_reason(result.slots[i], given[..i], ranked) }
  claim are_marked(result.tracks, given, hours.from, weather, until)

  var tracks = ranked.map(job => Track { job, marks: [] }), slots = List<Slot>()
  for i, chosen in schedule(ranked, hours, weather) {
    invariant tracks.map(track => track.job) == ranked
    invariant are_marked(tracks, given[..i], hours.from, weather, until)
    invariant every j in 0..slots.size { has_reason(slots[j], given[..j], ranked) }
    invariant slots.size == max(0, min(until - hours.from, i))
    invariant every j in 0..slots.size {
      shows(slots[j], hours.from + j, weather, given[j], ranked)
    }

    hour: Hour = hours.from + i
    spec before = tracks
    for rank, edit track in tracks {
      invariant every r in rank..tracks.size { identical(tracks[r], before[r]) }
      invariant every r in 0..rank {
        tracks[r].job == before[r].job
          and is_marked(tracks[r], r, given[..i + 1], hours.from, weather, until)
      }

      prove if hour < until { track.marks.has(:done) == given[..i].has(some(rank)) }
      mark = next_mark(track, hour, weather, is_chosen: chosen == rank, is_played: hour < until)
      track.marks.push(mark)
    }

    sky = weather.get(hour)
    use: Use = if chosen is some(rank) { :observed(ranked[rank]) } else { why_idle(tracks, sky) }
    if hour < until { slots.push(Slot { hour, sky, use }) }
  }

  Timeline { hours, slots, tracks }
}

spec fn shows(slot: Slot, hour: Int, weather: Weather, chosen: Size?, ranked: [Job]) -> Bool {
  slot.hour == hour and slot.sky == weather.get(hour) and match chosen {
    some(rank) => rank < ranked.size and slot.use == :observed(ranked[rank])
    none => slot.use is not :observed(_)
  }
}

fn next_mark(track: Track, hour: Hour, weather: Weather, is_chosen: Bool, is_played: Bool) -> Mark {
  if not track.job.window.has(hour) { return :outside_window }
  if not is_played { return :to_come }
  if is_chosen { return :done }
  if track.marks.has(:done) { return :spare }
  if can_run(track.job, hour, weather) { :passed_over } else { :sky_too_poor }
}

// Explains the hour that the tracks have just been marked for.
fn why_idle(tracks: [Track], sky: Sky?) -> Use {
  if sky is some(:overcast) { return :dome_shut }
  if tracks.any(track => track.marks.last() is some(:sky_too_poor)) { return :sky_too_poor }
  :nothing_waiting
}

pub fn Track.fate(self) -> Fate {
  if @marks.has(:done) { return :done }
  if @marks.has(:to_come) { return :waiting }
  if @marks.has(:passed_over) { :outranked } else { :weathered_out }
}

pub fn Slot.job(self) -> Job? {
  if @use is :observed(job) { job } else { none }
}

pub fn Timeline.points(self) -> Int {
  claim result == @slots.sum(slot => if slot.use is :observed(job) { Int(job.value) } else { 0 })

  @slots.sum(slot => Int(slot.job()?.value else 0))
}

pub fn Timeline.jobs_done(self) -> Int { @slots.count(slot => slot.use is :observed(_)) }

pub fn Timeline.idle_hours(self) -> Int { @slots.count(slot => slot.use is not :observed(_)) }

pub fn Timeline.lost(self) -> List<Track> {
  @tracks.filter(track => track.fate() is :outranked | :weathered_out)
}

// The hours that would have suited this track's job, and went to others.
pub fn Timeline.hours_passed_over(self, track: Track) -> List<Slot> {
  @slots.filter(slot => track.marks.get(slot.hour - @hours.from) is some(:passed_over))
}
