// Tells in words what a chart shows.
import ../../share/hours { clock }
import ../../share/timeline { Slot, Timeline, Track }
import ./chart { fate_label }

pub view NightLog(timeline: Timeline) {
  <section>
    <h2>"Night log"</h2>
    if timeline.slots.is_empty() { <p class="muted">"The night is about to begin."</p> }
    <ul class="list" aria-label="Night log">
      for slot in timeline.slots {
        <li>
          <span class="number muted">{clock(slot.hour)}</span>
          <div class.muted={slot.job() is none}>{describe(slot)}</div>
          if slot.job() is some(job) { <strong class="number">"+{job.value}"</strong> }
        </li>
      }
    </ul>
  </section>
}

pub fn describe(slot: Slot) -> Text {
  match slot.use {
    :observed(job) => job.name
    :dome_shut => "Idle. It was overcast, so the dome stayed shut."
    :sky_too_poor => "Idle. Each waiting job needed a better sky."
    :nothing_waiting => "Idle. No unfinished job was in its window."
  }
}

pub view LostChances(timeline: Timeline) {
  live lost = timeline.lost()

  <section>
    <h2>"Chances lost"</h2>
    if @lost.is_empty() { <p class="muted">"Nothing has slipped away."</p> }
    <ul class="list" aria-label="Chances lost">
      for track in @lost key track.job.id {
        <li>
          <div>
            "{track.job.name} ({track.job.value})"
            <small>{explain_loss(timeline, track)}</small>
          </div>
          <span class="badge" class.danger={track.fate() is :outranked}>
            {fate_label(track.fate(), :did)}
          </span>
        </li>
      }
    </ul>
  </section>
}

fn explain_loss(timeline: Timeline, track: Track) -> Text {
  job = track.job
  if track.fate() is :weathered_out {
    return "It needed a {job.needs.name} sky during {job.window.label()}."
  }

  winners = timeline.chances_of(track).filter_map(slot => {
    slot.job().map(winner => Text("{clock(slot.hour)} went to {winner.name}."))
  })

  winners.join(" ")
}
