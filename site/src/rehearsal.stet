// Where someone drags the jobs into order, and sees what that list would do under each sky.
import extra/sortable { Move, Sortable }
import ../../share/job { points_label }
import ../../share/odds { chances_of_running, expected_points, scenarios }
import ../../share/playing { play_list }
import ../../share/sheet { Sheet }
import ./chart { Chart, ForecastRow, Legend, SkyRow, TrackRow }
import ./marks { Odds }
import ./sky_choices { SkyButtons, sky_picker }

// `order` has every job's id. The note follows what the list would earn, and the children go beside
// that, in the bar below the list.
pub view Rehearsal(
  heading: Str,
  sheet: Sheet,
  order: List<Text>,
  picker: sky_picker,
  on.reorder: List<Text>,
  note: view(),
  children: view(),
) {
  live hours = sheet.outline.hours
  live sky = picker.chosen
  live timeline = play_list(sheet, order, @sky.weather)
  live chances = chances_of_running(sheet, order)

  fn move_job(move: Move<Text>) {
    var moved = copy order
    move.apply(edit moved, id => id)
    on.reorder(moved)
  }

  <section>
    <header>
      <hgroup>
        <h2>{heading}</h2>
        <p>
          "Each hour goes to your highest unfinished job whose window and sky are right. The actual sky is sealed."
        </p>
      </hgroup>
      <SkyButtons label="The sky to rehearse under" picker={picker}/>
    </header>
    <Chart hours={@hours}>
      view head() {
        <ForecastRow sheet={sheet}/>
        if @sky.id is not :forecast {
          <SkyRow label={@sky.label} hours={@hours} weather={@sky.weather} chance={@sky.chance}/>
        }
      }
      <Sortable
        items={@timeline.tracks}
        id={track => track.job.id}
        name={track => track.job.name}
        label="Your list"
        on.move={move_job(value)}
      >
        view row(track) {
          at = order.find(track.job.id) else 0
          <TrackRow
            rank={at + 1}
            track={track}
            hours={@hours}
            mood={:would}
            chance={@chances.get(at)}
          />
        }
      </Sortable>
      <Legend mood={:would}/>
    </Chart>
    <div class="dock row">
      <Prospects sheet={sheet} order={order}/>
      <div class="outcome">
        <strong class="rehearsed">
          "{points_label(@timeline.points())} from {@timeline.jobs_done().with_noun("job", "jobs")}"
        </strong>
        <small class="muted">
          "{@sky.label}: what this list would earn."
          note()
        </small>
      </div>
      children()
    </div>
  </section>
}

// These don't depend on the sky that's chosen.
view Prospects(sheet: Sheet, order: List<Text>) {
  <dl class="prospects">
    for scenario in scenarios(sheet) {
      <div>
        <dt>
          <span data-tip={scenario.name}>{scenario.name}</span> " " <Odds chance={scenario.chance}/>
        </dt>
        <dd>"{play_list(sheet, order, scenario.weather).points()}"</dd>
      </div>
    }
    <div class="expected">
      <dt>"Expected"</dt>
      <dd>"{expected_points(sheet, order)}"</dd>
    </div>
  </dl>
}
