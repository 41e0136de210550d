// Where a trainee puts the jobs in order, tries that against the forecast, and hands it in.
import calls
import icons { Icon }
import json { Json }
import router
import storage
import extra/sortable { Move, Sortable }
import ../../share/sky { Weather, shifted }
import ../../share/timeline { Timeline }
import ../../src/lists
import ../../src/nights { Desk }
import ./chart { Chart, ForecastRow, Legend, Outlooks, SkyRow, TrackRow }
import ./night_header { NightHeader }

// The skies that a list can be rehearsed under.
table Luck    | label: Str      | steps: Int {
  worse       | "A step worse"  | -1
  as_forecast | "As forecast"   | 0
  better      | "A step better" | 1
}

data RememberedOrder { job_ids: List<Text> = [] }

RememberedOrder is Json

pub view Ranking(desk: Desk) {
  // Until a night has a list it can be taken back, which removes this view without asking. So the
  // tab remembers the order for a trainee who has yet to hand one in.
  live remembered = storage.slot("order {desk.id}", RememberedOrder {}, area: :session)

  // This is none unless the trainee has an order that isn't handed in.
  var rearranged: List<Text>? = if desk.order is none { @remembered.found?.job_ids } else { none }
  var luck = Luck.as_forecast

  live hours = desk.sheet.outline.hours
  live ranked = desk.sheet.ranked(@rearranged else desk.order else [])
  live order = @ranked.map(job => job.id)
  live weather = shifted(desk.sheet.forecast, @luck.steps)
  live rehearsal = Timeline(@ranked, @hours, @weather)

  fn move_job(move: Move<Text>) {
    var moved = @order
    move.apply(edit moved, id => id)
    @rearranged = moved
    @remembered.set(RememberedOrder { job_ids: moved })
  }

  // Once an order is in, the screen follows the saved list, which another device may replace.
  task forget_sent_order {
    run while @rearranged is not none
      and desk.order == @order
      and Server.lists.hand_in.pending.is_empty()

    @rearranged = none
  }

  task keep_unsent_order {
    run while @rearranged is not none and desk.order != @order and not desk.is_barred

    await router.ask_before_leaving("You haven't handed in this order. Leave anyway?")
  }

  <NightHeader outline={desk.sheet.outline} stage={:open}/>
  if desk.is_barred {
    <p class="alert warning">
      "You can't hand in a list for this night. You were an instructor or admin at some point after it was created, so you were allowed to see its actual sky."
    </p>
  }
  <Outlooks sheet={desk.sheet}/>
  <section>
    <header>
      <hgroup>
        <h2>"Drag the jobs into priority order"</h2>
        <p>"Each hour goes to your highest unfinished job whose window and sky are right."</p>
      </hgroup>
      <div class="segmented" role="group" aria-label="The sky to rehearse under">
        for choice in Luck.all {
          <button aria-pressed={choice == @luck} on.click={@luck = choice}>{choice.label}</button>
        }
      </div>
    </header>
    <Chart hours={@hours}>
      view head() {
        <ForecastRow sheet={desk.sheet}/>
        if @luck != :as_forecast {
          <SkyRow label={@luck.label} hours={@hours} weather={@weather}/>
        }
      }
      <Sortable
        items={@rehearsal.tracks}
        id={track => track.job.id}
        name={track => track.job.name}
        label="Your list"
        on.move={move_job(value)}
      >
        view row(track) {
          <TrackRow
            rank={(@order.find(track.job.id) else 0) + 1}
            track={track}
            hours={@hours}
            mood={:would}
          />
        }
      </Sortable>
      <Legend mood={:would}/>
    </Chart>
    <HandInBar desk={desk} order={@order} rehearsal={@rehearsal}/>
  </section>
}

view HandInBar(desk: Desk, order: List<Text>, rehearsal: Timeline) {
  live decision = calls.deciding_on(desk)

  <div class="dock row">
    <div>
      <strong class="rehearsed">
        "{rehearsal.points().with_noun("point", "points")} from {rehearsal.jobs_done().with_noun("job", "jobs")}"
      </strong>
      <small class="muted">"What this list would earn. The actual sky is sealed."</small>
    </div>
    <span class="end" role="status">
      if desk.is_barred and desk.order is none {
        <span class="status">"You can only rehearse."</span>
      } else if desk.is_barred {
        <span class="status">"The list that you handed in earlier still counts."</span>
      } else if desk.order is none {
        <span class="status warning">"Not handed in yet"</span>
      } else if desk.order == order {
        <span class="status success">"Handed in. You can change it until the reveal."</span>
      } else {
        <span class="status warning">"This isn't the order that you handed in."</span>
      }
    </span>
    if not desk.is_barred {
      <button
        class="primary"
        disabled={desk.order == order}
        on.click={await Server.lists.hand_in(@decision.seen, order)}
      >
        <Icon name={icons.send}/>"Hand in this list"
      </button>
    }
  </div>
}
