// Plays one list through a revealed night, an hour at a time.
import icons { Icon }
import ../../share/hours { Hour, Span, clock }
import ../../share/odds { expected_points, with_sign }
import ../../share/playing { play_list }
import ../../share/timeline { Timeline }
import ../../src/nights { Debrief }
import ./chart { Chart, ForecastRow, Legend, Mood, Outlooks, SkyRow, TelescopeRow, TrackRow }
import ./night_log { LostChances, NightLog }
import ./replay { final_luck, replay }
import ./sky_choices { SkyChoice }

const time_per_hour = 1500ms

// Under any sky but the actual one, this is marked as what might have been.
pub view Playback(debrief: Debrief, order: List<Text>, now: Hour, sky: SkyChoice) {
  live hours = debrief.sheet.outline.hours
  live mood = if sky.id is :actual { Mood.did } else { Mood.would }
  live timeline = play_list(debrief.sheet, order, sky.weather, until: now)
  live as_forecast = play_list(debrief.sheet, order, debrief.sheet.forecast, until: now)

  if @mood is :would {
    <p class="alert warning" role="status">
      "What might have been: this is what the list would do under “{sky.label}”, and not what happened. The standings don't change."
    </p>
  }
  <dl class="stats">
    <Totals timeline={@timeline} as_forecast={@as_forecast} mood={@mood}/>
    <Verdict debrief={debrief} order={order} now={now}/>
  </dl>
  <Chart hours={@hours}>
    view head() {
      if @mood is :would {
        <SkyRow
          label="What might have been: {sky.label}"
          hours={@hours}
          weather={sky.weather}
          chance={sky.chance}
        />
      } else {
        <ForecastRow sheet={debrief.sheet}/>
        <SkyRow label="Actual sky" hours={@hours} weather={debrief.actual} until={now}/>
      }
    }
    <TelescopeRow timeline={@timeline} mood={@mood}/>
    for i, track in @timeline.tracks key track.job.id {
      <TrackRow rank={i + 1} track={track} hours={@hours} mood={@mood}/>
    }
    <Legend mood={@mood}/>
  </Chart>
  <div class="columns">
    <NightLog timeline={@timeline} mood={@mood}/>
    <LostChances timeline={@timeline} mood={@mood}/>
  </div>
  <Outlooks sheet={debrief.sheet}/>
}

pub view Controls(hours: Span, edit now: Hour, starts_playing: Bool) {
  var is_playing = starts_playing

  task advance {
    run while @is_playing

    while @now < hours.to {
      await sleep(time_per_hour)

      // The slider may have been moved meanwhile.
      if @now < hours.to { @now += 1 }
    }

    @is_playing = false
  }

  fn play_or_pause() {
    if not @is_playing and @now == hours.to { @now = hours.from }
    @is_playing = not @is_playing
  }

  <div class="controls dock">
    <button class="primary" on.click={play_or_pause()}>
      if @is_playing {
        <Icon name={icons.pause}/>"Pause"
      } else {
        <Icon name={icons.play}/>"Play the night"
      }
    </button>
    <input
      type="range"
      aria-label="Time"
      aria-valuetext={clock(@now)}
      min="{hours.from}"
      max="{hours.to}"
      value={edit @now}
    />
    <output>{clock(@now)}</output>
  </div>
}

view Totals(timeline: Timeline, as_forecast: Timeline, mood: Mood) {
  live lost = timeline.lost()
  live outranked = @lost.count(track => track.fate() is :outranked)

  <div>
    <dt>{mood.word("Points", "Points it would earn")}</dt>
    <dd>"{timeline.points()}"</dd>
    <dd>"{as_forecast.points()} if the forecast had held"</dd>
  </div>
  <div>
    <dt>{mood.word("Jobs done", "Jobs it would do")}</dt>
    <dd>"{timeline.jobs_done()}"</dd>
    <dd>"of {timeline.tracks.size} on the list"</dd>
  </div>
  <div>
    <dt>{mood.word("Idle hours", "Hours it would idle")}</dt>
    <dd>"{timeline.idle_hours()}"</dd>
    <dd>"{timeline.slots.count(slot => slot.use is :dome_shut)} with the dome shut"</dd>
  </div>
  <div>
    <dt>{mood.word("Chances lost", "Chances it would lose")}</dt>
    <dd>"{@lost.size}"</dd>
    <dd>"{@outranked} outranked, {@lost.size - @outranked} weathered out"</dd>
  </div>
}

// These are the figures in the standings, whichever sky is being played.
view Verdict(debrief: Debrief, order: List<Text>, now: Hour) {
  live expected = expected_points(debrief.sheet, order)
  live luck = final_luck(debrief, now, replay(debrief, order).points(), @expected)

  <div class="verdict">
    <dt>"Expected"</dt>
    <dd>"{@expected}"</dd>
    <dd>"for the whole night"</dd>
  </div>
  <div class="verdict">
    <dt>"Luck"</dt>
    <dd>
      if @luck is some(luck) { {with_sign(luck)} }
    </dd>
    <dd>
      if @luck is none { "known at the night's end" } else { "under the actual sky" }
    </dd>
  </div>
}
