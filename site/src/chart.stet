// The rows of a night's chart. Each has a label, and then a cell for each hour.
import icons { Icon }
import ../../share/hours { Span, clock }
import ../../share/odds { scenarios }
import ../../share/sheet { Sheet }
import ../../share/sky { Weather }
import ../../share/timeline { Fate, Mark, Timeline, Track }
import ./marks { HourLabel, NeedBadge, Odds, SkyIcon }
import ./night_log { describe }

// Whether a timeline tells what happened, or what would under some other sky.
pub type Mood = did | would

pub fn Mood.word(self, did: Str, would: Str) -> Text {
  if self is :did { did } else { would }
}

pub fn is_crowded(hours: Span) -> Bool { hours.to - hours.from > 11 }

pub view Chart(hours: Span, head: view(), children: view()) {
  <div class="chart dark night-sky" class.crowded={is_crowded(hours)}>
    <div class="head">
      <div class="line" aria-hidden="true">
        <span></span>
        <div class="cells hours">
          for hour in hours.from..hours.to { <span><HourLabel hour={hour}/></span> }
        </div>
      </div>
      head()
    </div>
    children()
  </div>
}

pub view SkyRow(label: Str, hours: Span, weather: Weather, until: Int = 24, chance: Int? = none) {
  <div class="line" role="group" aria-label={label}>
    <strong>
      {label}
      if chance is some(percent) { " " <Odds chance={percent}/> }
    </strong>
    <div class="cells">
      for hour in hours.from..hours.to {
        if hour < until and weather.get(hour) is some(sky) {
          tip: Text = "{clock(hour)}: {sky.label}"
          <span class="sky sky-{sky.name}" role="img" aria-label={tip} data-tip={tip}>
            <SkyIcon sky={sky}/>
            <small>{sky.label}</small>
          </span>
        } else {
          <span class="sky unknown"></span>
        }
      }
    </div>
  </div>
}

pub view ForecastRow(sheet: Sheet) {
  <SkyRow
    label="Forecast"
    hours={sheet.outline.hours}
    weather={sheet.forecast}
    chance={sheet.forecast_chance()}
  />
}

// The forecast, and then each outlook.
pub view ScenarioRows(sheet: Sheet) {
  for scenario in scenarios(sheet) {
    <SkyRow
      label={scenario.name}
      hours={sheet.outline.hours}
      weather={scenario.weather}
      chance={scenario.chance}
    />
  }
}

// These have a chart of their own, since five skies would leave no room below a chart's head.
pub view Outlooks(sheet: Sheet) {
  if sheet.outlooks.is_empty() { return }
  <section id="outlooks" aria-label="Forecast and outlooks">
    <hgroup>
      <h2>"Forecast and outlooks"</h2>
      <p>"Each is shown with its chance. The actual sky needn't match any of them."</p>
    </hgroup>
    <Chart hours={sheet.outline.hours}><ScenarioRows sheet={sheet}/></Chart>
  </section>
}

pub view TelescopeRow(timeline: Timeline, mood: Mood) {
  <div class="line telescope" role="group" aria-label="Telescope">
    <strong>"Telescope"</strong>
    <WorkStrip timeline={timeline} mood={mood}/>
  </div>
}

// The points that each hour earned.
pub view WorkStrip(timeline: Timeline, mood: Mood) {
  <div class="cells strip" class.crowded={is_crowded(timeline.hours)}>
    for i in 0..timeline.hours.to - timeline.hours.from {
      if timeline.slots.get(i) is some(slot) {
        tip: Text = "{clock(slot.hour)}: {describe(slot, mood)}"
        if slot.job() is some(job) {
          <span class="mark mark-done" data-tip={tip}>"{job.value}"</span>
        } else {
          <span class="mark idle" data-tip={tip}>"idle"</span>
        }
      } else {
        <span class="mark unknown"></span>
      }
    }
  </div>
}

pub view TrackRow(rank: Int, track: Track, hours: Span, mood: Mood, chance: Int? = none) {
  live job = track.job

  <div class="line track">
    <div class="job">
      <span class="rank">"{rank}"</span>
      <div>
        <strong class="job-name">{@job.name}</strong>
        <small>
          <NeedBadge needs={@job.needs}/>{@job.window.label()}
          if chance is some(percent) { <span class="chance">"{percent}% chance of running"</span> }
        </small>
      </div>
      <div class="worth fate-{track.fate().name}">
        <strong>"{@job.value}"</strong>
        <small class="fate">{fate_label(track.fate(), mood)}</small>
      </div>
    </div>
    <div class="cells">
      for i, mark in track.marks key i {
        <MarkCell mark={mark} mood={mood} when={clock(hours.from + i)}/>
      }
    </div>
  </div>
}

view MarkCell(mark: Mark, mood: Mood, when: Str) {
  if mark is :outside_window {
    <span></span>
  } else {
    tip: Text = "{when}: {mark_label(mark, mood)}"
    <span class="mark mark-{mark.name}" role="img" aria-label={tip} data-tip={tip}>
      <MarkIcon mark={mark}/>
    </span>
  }
}

view MarkIcon(mark: Mark) {
  if mark is :done { <Icon name={icons.telescope}/> }
  if mark is :passed_over { <Icon name={icons.chevrons_up}/> }
}

pub view Legend(mood: Mood) {
  <div class="legend">
    for mark in [Mark.done, Mark.passed_over, Mark.sky_too_poor, Mark.spare] {
      <span>
        <span class="mark mark-{mark.name}"><MarkIcon mark={mark}/></span>{mark_label(mark, mood)}
      </span>
    }
  </div>
}

table mark_label(mark: Mark, mood: Mood) -> Str {
  :outside_window | _      => "Outside its window"
  :done           | :did   => "Observed"
  :done           | :would => "Would be observed"
  :passed_over    | :did   => "Went to a higher job"
  :passed_over    | :would => "Would go to a higher job"
  :sky_too_poor   | :did   => "Sky too poor"
  :sky_too_poor   | :would => "Sky would be too poor"
  :spare          | :did   => "Already done"
  :spare          | :would => "Would already be done"
  :to_come        | _      => "Still to come"
}

pub table fate_label(fate: Fate, mood: Mood) -> Str {
  :done          | :did   => "Done"
  :done          | :would => "Would run"
  :waiting       | :did   => "Waiting"
  :waiting       | :would => "Would be waiting"
  :outranked     | :did   => "Outranked"
  :outranked     | :would => "Would be outranked"
  :weathered_out | :did   => "Weathered out"
  :weathered_out | :would => "Would be weathered out"
}
