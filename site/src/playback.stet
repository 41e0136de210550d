// Plays one list through a revealed night, an hour at a time.
import icons { Icon }
import ../../share/hours { Hour, Span, clock }
import ../../share/playing { play_list }
import ../../share/timeline { Timeline }
import ../../src/nights { Debrief }
import ./chart { Chart, ForecastRow, Legend, Outlooks, SkyRow, TelescopeRow, TrackRow }
import ./night_log { LostChances, NightLog }
import ./replay { replay }

const time_per_hour = 1500ms

pub view Playback(debrief: Debrief, order: List<Text>, now: Hour) {
  live hours = debrief.sheet.outline.hours
  live timeline = replay(debrief, order, until: now)
  live as_forecast = play_list(debrief.sheet, order, debrief.sheet.forecast, until: now)

  <Totals timeline={@timeline} as_forecast={@as_forecast}/>
  <Chart hours={@hours}>
    view head() {
      <ForecastRow sheet={debrief.sheet}/>
      <SkyRow label="Actual sky" hours={@hours} weather={debrief.actual} until={now}/>
    }
    <TelescopeRow timeline={@timeline}/>
    for i, track in @timeline.tracks key track.job.id {
      <TrackRow rank={i + 1} track={track} hours={@hours} mood={:did}/>
    }
    <Legend mood={:did}/>
  </Chart>
  <div class="columns">
    <NightLog timeline={@timeline}/>
    <LostChances timeline={@timeline}/>
  </div>
  <Outlooks sheet={debrief.sheet}/>
}

pub view Controls(hours: Span, edit now: Hour, starts_playing: Bool) {
  var is_playing = starts_playing

  task advance {
    run while @is_playing

    while @now < hours.to {
      await sleep(time_per_hour)

      // The slider may have been moved meanwhile.
      if @now < hours.to { @now += 1 }
    }

    @is_playing = false
  }

  fn play_or_pause() {
    if not @is_playing and @now == hours.to { @now = hours.from }
    @is_playing = not @is_playing
  }

  <div class="controls dock">
    <button class="primary" on.click={play_or_pause()}>
      if @is_playing {
        <Icon name={icons.pause}/>"Pause"
      } else {
        <Icon name={icons.play}/>"Play the night"
      }
    </button>
    <input
      type="range"
      aria-label="Time"
      aria-valuetext={clock(@now)}
      min="{hours.from}"
      max="{hours.to}"
      value={edit @now}
    />
    <output>{clock(@now)}</output>
  </div>
}

view Totals(timeline: Timeline, as_forecast: Timeline) {
  live lost = timeline.lost()
  live outranked = @lost.count(track => track.fate() is :outranked)

  <dl class="stats">
    <div>
      <dt>"Points"</dt>
      <dd>"{timeline.points()}"</dd>
      <dd>"{as_forecast.points()} if the forecast had held"</dd>
    </div>
    <div>
      <dt>"Jobs done"</dt>
      <dd>"{timeline.jobs_done()}"</dd>
      <dd>"of {timeline.tracks.size} on the list"</dd>
    </div>
    <div>
      <dt>"Idle hours"</dt>
      <dd>"{timeline.idle_hours()}"</dd>
      <dd>"{timeline.slots.count(slot => slot.use is :dome_shut)} with the dome shut"</dd>
    </div>
    <div>
      <dt>"Chances lost"</dt>
      <dd>"{@lost.size}"</dd>
      <dd>"{@outranked} outranked, {@lost.size - @outranked} weathered out"</dd>
    </div>
  </dl>
}
