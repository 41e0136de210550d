// Tells in words what a chart shows.
import ../../share/hours { clock }
import ../../share/timeline { Slot, Timeline, Track }
import ./chart { Mood, fate_label }

pub view NightLog(timeline: Timeline, mood: Mood) {
  <section>
    <h2>{mood.word("Night log", "How the night would go")}</h2>
    if timeline.slots.is_empty() {
      <p class="muted">
        {mood.word("The night is about to begin.", "The night would be about to begin.")}
      </p>
    }
    <ul class="list" aria-label="Night log">
      for slot in timeline.slots {
        <li>
          <span class="number muted">{clock(slot.hour)}</span>
          <div class.muted={slot.job() is none}>{describe(slot, mood)}</div>
          if slot.job() is some(job) { <strong class="number">"+{job.value}"</strong> }
        </li>
      }
    </ul>
  </section>
}

pub fn describe(slot: Slot, mood: Mood) -> Text {
  match slot.use {
    :observed(job) => job.name
    :dome_shut => mood.word(
      "Idle. It was overcast, so the dome stayed shut.",
      "Idle. It would be overcast, so the dome would stay shut.",
    )
    :sky_too_poor => mood.word(
      "Idle. Each waiting job needed a better sky.",
      "Idle. Each waiting job would need a better sky.",
    )
    :nothing_waiting => mood.word(
      "Idle. No unfinished job was in its window.",
      "Idle. No unfinished job would be in its window.",
    )
  }
}

pub view LostChances(timeline: Timeline, mood: Mood) {
  live lost = timeline.lost()

  <section>
    <h2>{mood.word("Chances lost", "Chances that would be lost")}</h2>
    if @lost.is_empty() {
      <p class="muted">{mood.word("Nothing has slipped away.", "Nothing would slip away.")}</p>
    }
    <ul class="list" aria-label="Chances lost">
      for track in @lost key track.job.id {
        <li>
          <div>
            "{track.job.name} ({track.job.value})"
            <small>{explain_loss(timeline, track, mood)}</small>
          </div>
          <span class="badge" class.danger={track.fate() is :outranked}>
            {fate_label(track.fate(), mood)}
          </span>
        </li>
      }
    </ul>
  </section>
}

fn explain_loss(timeline: Timeline, track: Track, mood: Mood) -> Text {
  job = track.job
  (needed, went) = (mood.word("needed", "would need"), mood.word("went", "would go"))
  if track.fate() is :weathered_out {
    return "It {needed} a {job.needs.name} sky during {job.window.label()}."
  }

  winners = timeline.hours_passed_over(track).filter_map(slot => {
    slot.job().map(winner => Text("{clock(slot.hour)} {went} to {winner.name}."))
  })

  winners.join(" ")
}
