// An instructor draws the weather as a bar chart, with a click for each hour.
import icons { Icon }
import ../../share/hours { Hour, clock }
import ../../share/sky { Sky, Weather }
import ../../src/nights { Script }
import ../../src/skies { Record }
import ./marks { HourLabel, Odds, SkyIcon }
import ./outlook_forms { NewOutlookDialog, OutlookButtons }
import ./peek_button { PeekButton }

pub view SkyEditors(script: Script, edit is_peeking: Bool) {
  live has_blanks = script.sheet.forecast.any((hour, _) => not script.actual.has(hour))

  <section>
    <hgroup>
      <h2>"Forecast " <Odds chance={script.sheet.forecast_chance()}/></h2>
      <p>"Trainees see this while they rank. Click a sky for each hour."</p>
    </hgroup>
    <SkyEditor script={script} record={:forecast} label="forecast" saved={script.sheet.forecast}/>
  </section>
  <OutlookEditors script={script}/>
  <section>
    <header>
      <hgroup>
        <h2>"Actual sky"</h2>
        <p>"This stays sealed until you reveal the night."</p>
      </hgroup>
      <div class="row">
        <button
          disabled={not @has_blanks}
          on.click={await Server.skies.fill_from_forecast(script.id)}
        >
          <Icon name={icons.arrow_down_to_line}/>"Fill the blanks from the forecast"
        </button>
        <PeekButton is_peeking={edit @is_peeking}/>
      </div>
    </header>
    if @is_peeking {
      <SkyEditor script={script} record={:actual} label="actual" saved={script.actual}/>
    } else {
      <p class="empty">"It's covered, in case trainees can see this screen. Peek to edit it."</p>
    }
  </section>
}

view OutlookEditors(script: Script) {
  var is_adding = false

  <section>
    <header>
      <hgroup>
        <h2>"Outlooks"</h2>
        <p>
          "Trainees see these other ways that the night might go. Their chances come out of the forecast's."
        </p>
      </hgroup>
      <button on.click={@is_adding = true}><Icon name={icons.plus}/>"Add an outlook"</button>
    </header>
    for outlook in script.sheet.outlooks {
      <div class="row">
        <h3>"{outlook.name} " <Odds chance={outlook.chance}/></h3>
        <OutlookButtons night_id={script.id} outlook={outlook}/>
      </div>
      <SkyEditor
        script={script}
        record={:outlook(outlook.id)}
        label="outlook {outlook.name}"
        saved={outlook.weather}
      />
    }
    if @is_adding {
      <NewOutlookDialog night_id={script.id} on.close={@is_adding = false}/>
    }
  </section>
}

view SkyEditor(script: Script, record: Record, label: Str, saved: Weather) {
  live hours = script.sheet.outline.hours

  <div class="editor dark night-sky">
    <div class="column names" aria-hidden="true">
      for sky in Sky.all.reversed() { <span>{sky.label}</span> }
    </div>
    for hour in @hours.from..@hours.to {
      <HourColumn
        night_id={script.id}
        record={record}
        label={label}
        hour={hour}
        saved={saved.get(hour)}
      />
    }
  </div>
}

view HourColumn(night_id: Str, record: Record, label: Str, hour: Hour, saved: Sky?) {
  // A click shows at once, and goes back if the server refuses it.
  live saving = Server.skies.set_hour.pending.last_where(call => {
    call.args.night_id == night_id and call.args.record == record and call.args.hour == hour
  })

  live chosen = if @saving is some(call) { some(call.args.sky) } else { saved }

  <div
    class="column sky-{(@chosen else :overcast).name}"
    role="radiogroup"
    aria-label={clock(hour)}
  >
    for sky in Sky.all.reversed() {
      <label class.filled={@chosen is some(top) and sky.grade <= top.grade}>
        <input
          type="radio"
          name="sky-{id_of(record)}-{hour}"
          aria-label="{clock(hour)} {label}: {sky.label}"
          checked={@chosen == sky}
          on.change={Server.skies.set_hour(night_id, record, hour, sky)}
        />
        if @chosen == sky { <SkyIcon sky={sky}/> }
      </label>
    }
    <span aria-hidden="true"><HourLabel hour={hour}/></span>
  </div>
}

fn id_of(record: Record) -> Text {
  match record {
    :forecast => "forecast"
    :outlook(id) => "outlook-{id}"
    :actual => "actual"
  }
}
