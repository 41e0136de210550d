// Proves that each reason that a timeline gives is true. Nothing calls these lemmas.
part of timeline

pub spec fn is_done_in(slots: [Slot], job: Job) -> Bool {
  any slot in slots { slot.use == :observed(job) }
}

pub proof fn idle_hour_has_its_reason(
  ranked: [Job],
  hours: Span,
  weather: Weather,
  until: Hour,
  i: Size,
) {
  spec slots = Timeline(ranked, hours, weather, until: until).slots

  require ranked.all_distinct(job => job.id), i < slots.size

  claim explains_hour(slots[i], slots[..i], ranked, weather)

  done_means_scheduled(ranked, hours, weather, until, i)
}

spec fn explains_hour(slot: Slot, earlier: [Slot], jobs: [Job], weather: Weather) -> Bool {
  is_overcast = weather.get(slot.hour) == :overcast
  waiting = jobs.filter(
    job => job.window.from <= slot.hour < job.window.to and not is_done_in(earlier, job)
  )
  match slot.use {
    :observed(_) => not is_overcast
    :dome_shut => is_overcast
    :sky_too_poor => not is_overcast
      and waiting.size > 0
      and every job in waiting { not can_run(job, slot.hour, weather) }
    :nothing_waiting => not is_overcast and waiting.size == 0
  }
}

pub proof fn job_has_its_fate(
  ranked: [Job],
  hours: Span,
  weather: Weather,
  until: Hour,
  rank: Size,
) {
  spec timeline = Timeline(ranked, hours, weather, until: until)

  require ranked.all_distinct(job => job.id), rank < ranked.size, hours.covers(ranked[rank].window)

  claim explains_job(
    timeline.tracks[rank].fate(),
    ranked[rank],
    ranked[..rank],
    timeline.slots,
    weather,
    until,
  )

  done_means_scheduled(ranked, hours, weather, until, timeline.slots.size)
  (job, marks, slots) = (ranked[rank], timeline.tracks[rank].marks, timeline.slots)
  given = schedule(ranked, hours, weather)
  prove timeline.tracks[rank].job == job
  prove is_marked(timeline.tracks[rank], rank, given, hours.from, weather, until)
  prove marks.has(:done) == is_done_in(slots, job)
  prove if until < job.window.to { marks[job.window.to - 1 - hours.from] == :to_come }
  prove marks.has(:to_come) == (until < job.window.to)
  if not marks.has(:done) and job.window.to <= until {
    prove every i in 0..slots.size { given[i] != some(rank) and not given[..i].has(some(rank)) }
    prove every hour in job.window.from..job.window.to {
      if can_run(job, hour, weather) { marks[hour - hours.from] == :passed_over }
    }

    prove every i in 0..slots.size {
      if can_run(job, hours.from + i, weather) { given[i] is some(winner) and winner < rank }
    }

    prove every slot in slots {
      if can_run(job, slot.hour, weather) {
        slot.use is :observed(winner) and ranked[..rank].has(winner)
      }
    }

    prove every i in 0..marks.size {
      if marks[i] == :passed_over { i < slots.size and can_run(job, slots[i].hour, weather) }
    }
  }
}

spec fn explains_job(
  fate: Fate,
  job: Job,
  above: [Job],
  slots: [Slot],
  weather: Weather,
  until: Hour,
) -> Bool {
  is_lost = not is_done_in(slots, job) and job.window.to <= until
  chances = slots.filter(slot => can_run(job, slot.hour, weather))
  match fate {
    :done => is_done_in(slots, job)
    :waiting => not is_done_in(slots, job) and until < job.window.to
    :outranked => is_lost
      and chances.size > 0
      and every slot in chances { slot.use is :observed(winner) and above.has(winner) }
    :weathered_out => is_lost
      and every hour in job.window.from..job.window.to { not can_run(job, hour, weather) }
  }
}

proof fn done_means_scheduled(
  ranked: [Job],
  hours: Span,
  weather: Weather,
  until: Hour,
  count: Size,
) {
  spec slots = Timeline(ranked, hours, weather, until: until).slots

  require ranked.all_distinct(job => job.id), count <= slots.size

  claim every rank in 0..ranked.size {
    is_done_in(slots[..count], ranked[rank])
      == schedule(ranked, hours, weather)[..count].has(some(rank))
  }
}
