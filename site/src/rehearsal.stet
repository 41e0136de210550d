// Where someone drags the jobs into order, and sees what that list would do under each sky.
import extra/sortable { Move, Sortable }
import ../../share/job { points_label }
import ../../share/odds { chances_of_running, expected_points, scenarios }
import ../../share/playing { play_list }
import ../../share/sheet { Sheet }
import ../../share/sky { Weather }
import ../../src/nights { Script }
import ./chart { Chart, ForecastRow, Legend, SkyRow, TrackRow }
import ./marks { Odds }
import ./sky_choices { SkyButtons, actual_sky, as_forecast, rehearsal_skies, sky_picker }

// An instructor's order is hers alone, and lasts as long as this view.
pub view InstructorRehearsal(script: Script, is_peeking: Bool) {
  var rearranged = List<Text>()

  // From her first move under the actual sky, her order would hint at it on a projector. So that
  // order is kept apart, and is only shown during the peek.
  var secret_order: List<Text>? = none
  var orders_forgotten = 0
  live order = if is_peeking { @secret_order else @rearranged } else { @rearranged }

  task forget_secret_order {
    run while not is_peeking and @secret_order is not none

    @secret_order = none
    @orders_forgotten += 1
  }

  if script.sheet.missing_part(script.actual) is none {
    <Rehearsal
      heading="Rehearse a list"
      sheet={script.sheet}
      order={script.sheet.ranked_ids(@order)}
      actual={if is_peeking { some(copy script.actual) } else { none }}
      list_key={@orders_forgotten}
      on.reorder={if @secret_order is none { @rearranged = value } else { @secret_order = value }}
      on.reorder_under_actual={@secret_order = value}
    >
      <span class="status end">"This hands in nothing."</span>
    </Rehearsal>
  }
}

// `order` has every job's id. The actual sky can be chosen for as long as it's given, and a move
// under it goes to a handler of its own. The children go in the bar below the list.
pub view Rehearsal(
  heading: Str,
  sheet: Sheet,
  order: List<Text>,
  actual: Weather? = none,
  list_key: Int = 0,  // A new key clears the last move from what the list tells a screen reader.
  on.reorder: List<Text>,
  on.reorder_under_actual: List<Text>,
  children: view(),
) {
  live hours = sheet.outline.hours
  live choices = rehearsal_skies(sheet)
    + if actual is some(weather) { [actual_sky(weather)] } else { [] }
  live picker = sky_picker(@choices, as_forecast(sheet))
  live sky = @picker.chosen
  live timeline = play_list(sheet, order, @sky.weather)
  live chances = chances_of_running(sheet, order)

  fn move_job(move: Move<Text>) {
    var moved = copy order
    move.apply(edit moved, id => id)
    if @sky.id is :actual { on.reorder_under_actual(moved) } else { on.reorder(moved) }
  }

  <section>
    <header>
      <hgroup>
        <h2>{heading}</h2>
        <p>
          "Each hour goes to your highest unfinished job whose window and sky are right. The actual sky is sealed."
        </p>
      </hgroup>
      <SkyButtons label="The sky to rehearse under" picker={@picker}/>
    </header>
    <Chart hours={@hours}>
      view head() {
        <ForecastRow sheet={sheet}/>
        if @sky.id is not :forecast {
          <SkyRow label={@sky.label} hours={@hours} weather={@sky.weather} chance={@sky.chance}/>
        }
      }
      <Sortable
        key={list_key}
        items={@timeline.tracks}
        id={track => track.job.id}
        name={track => track.job.name}
        label="Your list"
        on.move={move_job(value)}
      >
        view row(track) {
          at = order.find(track.job.id) else 0
          <TrackRow
            rank={at + 1}
            track={track}
            hours={@hours}
            mood={:would}
            chance={@chances.get(at)}
          />
        }
      </Sortable>
      <Legend mood={:would}/>
    </Chart>
    <div class="dock row">
      <Prospects sheet={sheet} order={order}/>
      <div class="outcome">
        <strong class="rehearsed">
          "{points_label(@timeline.points())} from {@timeline.jobs_done().with_noun("job", "jobs")}"
        </strong>
        <small class="muted">
          "{@sky.label}: what this list would earn."
          if @sky.id is :actual { " Moves under it are undone when the peek ends." }
        </small>
      </div>
      children()
    </div>
  </section>
}

// These don't depend on the sky that's chosen.
view Prospects(sheet: Sheet, order: List<Text>) {
  <dl class="prospects">
    for scenario in scenarios(sheet) {
      <div>
        <dt>
          <span data-tip={scenario.name}>{scenario.name}</span> " " <Odds chance={scenario.chance}/>
        </dt>
        <dd>"{play_list(sheet, order, scenario.weather).points()}"</dd>
      </div>
    }
    <div class="expected">
      <dt>"Expected"</dt>
      <dd>"{expected_points(sheet, order)}"</dd>
    </div>
  </dl>
}
