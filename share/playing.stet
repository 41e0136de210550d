// Takes a list from how it's saved to the timeline that's shown and scored.
import ./hours { Hour }
import ./job { Job }
import ./scheduling { can_run, schedule }
import ./sheet { Sheet }
import ./sky { Weather }
import ./timeline { Slot, Timeline, is_done_in }

// `order` has the jobs' ids, with the highest priority first.
pub fn play_list(sheet: Sheet, order: [Text], weather: Weather, until: Hour = 24) -> Timeline {
  spec hours = sheet.outline.hours
  claim result.slots.size == max(0, min(until, hours.to) - hours.from)
  claim every i in 0..result.slots.size { result.slots[i].hour == hours.from + i }
  claim if sheet.has_distinct_ids() and sheet.is_ranked_by(order) {
    every i in 0..result.slots.size {
      honors_list(result.slots[i], result.slots[..i], sheet.jobs, order, weather)
    }
  }

  ranked = sheet.ranked(order)
  timeline = Timeline(ranked, sheet.outline.hours, weather, until: until)
  spec slots = timeline.slots
  spec given = schedule(ranked, hours, weather)
  prove if sheet.has_distinct_ids() and sheet.is_ranked_by(order) {
    every i in 0..slots.size {
      honors_list(slots[i], slots[..i], sheet.jobs, order, weather)
    }
  } by {
    // The schedule goes by ranks, so tie each rank to its id in `order` and its job in the slots.
    prove ranked.all_distinct(job => job.id)
    prove every rank in 0..ranked.size { order[rank] == ranked[rank].id }
    prove every rank in 0..ranked.size { order.find(ranked[rank].id) == some(rank) }
    prove every i in 0..slots.size {
      every rank in 0..ranked.size {
        is_done_in(slots[..i], ranked[rank]) == given[..i].has(some(rank))
      }
    }

    prove every job in sheet.jobs {
      any rank in 0..ranked.size { ranked[rank] == job }
    }

    prove every i in 0..slots.size { honors_list(slots[i], slots[..i], ranked, order, weather) }
  }

  timeline
}

// The rule for an hour as a trainee would check it, with just their list and their timeline.
spec fn honors_list(
  slot: Slot,
  earlier: [Slot],
  jobs: [Job],
  order: [Text],
  weather: Weather,
) -> Bool {
  ready = jobs.filter(job => can_run(job, slot.hour, weather) and not is_done_in(earlier, job))
  :observed(winner) = slot.use else return ready.size == 0
  ready.has(winner) and every job in ready {
    order.find(winner.id) is some(won) and order.find(job.id) is some(place) and won <= place
  }
}
