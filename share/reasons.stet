// Proves that each reason that a timeline gives is true. Nothing calls these lemmas.
part of timeline

pub spec fn is_done_in(slots: [Slot], job: Job) -> Bool {
  any slot in slots { slot.use == :observed(job) }
}

pub proof fn idle_hour_has_its_reason(
  ranked: [Job],
  hours: Span,
  weather: Weather,
  until: Hour,
  i: Size,
) {
  spec slots = Timeline(ranked, hours, weather, until: until).slots

  require ranked.all_distinct(job => job.id), i < slots.size

  claim explains_hour(slots[i], slots[..i], ranked, weather)

  done_means_scheduled(ranked, hours, weather, until, i)
}

spec fn explains_hour(slot: Slot, earlier: [Slot], jobs: [Job], weather: Weather) -> Bool {
  is_overcast = weather.get(slot.hour) == :overcast
  waiting = jobs.filter(
    job => job.window.from <= slot.hour < job.window.to and not is_done_in(earlier, job)
  )
  match slot.use {
    :observed(_) => not is_overcast
    :dome_shut => is_overcast
    :sky_too_poor => not is_overcast
      and waiting.size > 0
      and every job in waiting { not can_run(job, slot.hour, weather) }
    :nothing_waiting => not is_overcast and waiting.size == 0
  }
}

pub proof fn job_has_its_fate(
  ranked: [Job],
  hours: Span,
  weather: Weather,
  until: Hour,
  rank: Size,
) {
  spec timeline = Timeline(ranked, hours, weather, until: until)

  require ranked.all_distinct(job => job.id), rank < ranked.size, hours.covers(ranked[rank].window)

  claim explains_job(
    timeline.tracks[rank].fate(),
    ranked[rank],
    ranked[..rank],
    timeline.slots,
    weather,
    until,
  )

  (job, marks, slots) = (ranked[rank], timeline.tracks[rank].marks, timeline.slots)
  given = schedule(ranked, hours, weather)
  prove is_marked(timeline.tracks[rank], rank, given, hours.from, weather, until)
  prove marks.has(:done) == is_done_in(slots, job)
  prove if until < job.window.to { marks[job.window.to - 1 - hours.from] == :to_come }
  if not marks.has(:done) and job.window.to <= until {
    // Each hour that suited a lost job is marked as passed over.
    prove every hour in job.window.from..job.window.to {
      if can_run(job, hour, weather) { marks[hour - hours.from] == :passed_over }
    }

    // The job was ready then, so the schedule gave that hour to one above it.
    prove every i in 0..slots.size {
      if can_run(job, hours.from + i, weather) { given[i] is some(winner) and winner < rank }
    }
  }
}

// `above` has the jobs that are ranked above this one, and `slots` the hours that are over.
spec fn explains_job(
  fate: Fate,
  job: Job,
  above: [Job],
  slots: [Slot],
  weather: Weather,
  until: Hour,
) -> Bool {
  is_lost = not is_done_in(slots, job) and job.window.to <= until
  chances = slots.filter(slot => can_run(job, slot.hour, weather))
  match fate {
    :done => is_done_in(slots, job)
    :waiting => not is_done_in(slots, job) and until < job.window.to
    :outranked => is_lost
      and chances.size > 0
      and every slot in chances { slot.use is :observed(winner) and above.has(winner) }
    :weathered_out => is_lost
      and every hour in job.window.from..job.window.to { not can_run(job, hour, weather) }
  }
}

// A job is in a slot just if its rank is in the schedule, since no two jobs are alike.
proof fn done_means_scheduled(
  ranked: [Job],
  hours: Span,
  weather: Weather,
  until: Hour,
  count: Size,
) {
  spec slots = Timeline(ranked, hours, weather, until: until).slots

  require ranked.all_distinct(job => job.id), count <= slots.size

  claim every rank in 0..ranked.size {
    is_done_in(slots[..count], ranked[rank])
      == schedule(ranked, hours, weather)[..count].has(some(rank))
  }
}

// ## What `Timeline.new` claims, in terms of the schedule's ranks

spec fn has_reason(slot: Slot, earlier: [Size?], ranked: [Job]) -> Bool {
  is_job_waiting = any rank in 0..ranked.size {
    ranked[rank].window.has(slot.hour) and not earlier.has(some(rank))
  }

  match slot.use {
    :observed(_) => true
    :dome_shut => slot.sky == :overcast
    :sky_too_poor => slot.sky != :overcast and is_job_waiting
    :nothing_waiting => slot.sky != :overcast and not is_job_waiting
  }
}

spec fn are_marked(
  tracks: [Track],
  given: [Size?],
  dusk: Hour,
  weather: Weather,
  until: Hour,
) -> Bool {
  every rank in 0..tracks.size { is_marked(tracks[rank], rank, given, dusk, weather, until) }
}

// The track has a mark for each hour of `given`, and each is true.
spec fn is_marked(
  track: Track,
  rank: Size,
  given: [Size?],
  dusk: Hour,
  weather: Weather,
  until: Hour,
) -> Bool {
  track.marks.size == given.size and given.size <= 24 and every i in 0..given.size {
    is_true_mark(
      track.marks[i],
      track.job,
      dusk + i,
      weather,
      until,
      given[i] == some(rank),
      given[..i].has(some(rank)),
    )
  }
}

spec fn is_true_mark(
  mark: Mark,
  job: Job,
  hour: Size,
  weather: Weather,
  until: Hour,
  is_chosen: Bool,
  was_done: Bool,
) -> Bool {
  is_past = job.window.has(hour) and hour < until
  match mark {
    :outside_window => not job.window.has(hour)
    :to_come => job.window.has(hour) and hour >= until
    :done => is_past and is_chosen
    :spare => is_past and not is_chosen and was_done
    :passed_over => is_past and not is_chosen and not was_done and can_run(job, hour, weather)
    :sky_too_poor => is_past and not is_chosen and not was_done and not can_run(job, hour, weather)
  }
}
