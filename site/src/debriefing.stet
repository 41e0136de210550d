// A revealed night. One clock drives all of its views, so a class can watch the standings change.
import widgets/tabs
import ../../share/hours { Hour }
import ../../share/odds { scenarios }
import ../../src/nights { Debrief }
import ./job_results { JobResults }
import ./marks { Odds }
import ./night_header { CopyButton, CopyWithSkyButton, NightHeader }
import ./playback { Controls, Playback }
import ./replay { best_list, name_of }
import ./standings { Standings }

table Pane  | label: Str {
  timeline  | "Timeline"
  standings | "Standings"
  jobs      | "Jobs"
}

// The children go below the header.
pub view Debriefing(debrief: Debrief, was_just_revealed: Bool, children: view()) {
  live hours = debrief.sheet.outline.hours
  live own = debrief.entries.first_where(entry => entry.is_mine)
  var now: Hour = if was_just_revealed { @hours.from } else { @hours.to }
  var shown = if @own is none { Pane.standings } else { Pane.timeline }
  var trainee_id: Text = @own?.trainee.id else ""

  <NightHeader outline={debrief.sheet.outline} stage={:revealed}>
    if debrief.is_instructor {
      <CopyButton night_id={debrief.id}/>
      <CopyWithSkyButton night_id={debrief.id}/>
    }
  </NightHeader>
  children()
  <tabs.Tabs
    id="debrief"
    aria-label="Views"
    items={Pane.all}
    selected={@shown}
    on.select={@shown = value}
  >
    view label(choice) { {choice.label} }
  </tabs.Tabs>
  <tabs.Panel id="debrief" class="stack">
    match @shown {
      :timeline => <ChosenTimeline debrief={debrief} now={@now} trainee_id={edit @trainee_id}/>
      :standings => <Standings
        debrief={debrief}
        now={@now}
        on.choose={(@trainee_id, @shown) = (value, :timeline)}
      />
      :jobs => <JobResults debrief={debrief} now={@now}/>
    }
  </tabs.Panel>
  <Controls hours={@hours} now={edit @now} starts_playing={was_just_revealed}/>
}

// An empty id stands for the best list.
view ChosenTimeline(debrief: Debrief, now: Hour, edit trainee_id: Text) {
  live chosen = debrief.entries.first_where(entry => entry.trainee.id == @trainee_id)
  live order = @chosen?.order else best_list(debrief)
  var scenario_id: Text? = none  // None stands for the actual sky.
  live choices = scenarios(debrief.sheet)

  <div class="row">
    <select aria-label="Whose list" value={edit @trainee_id}>
      for entry in debrief.entries key entry.trainee.id {
        <option value={entry.trainee.id}>{name_of(entry)}</option>
      }
      <option value="">"The best list, in hindsight"</option>
    </select>
    <div class="segmented" role="group" aria-label="The sky to replay under">
      <button aria-pressed={@scenario_id is none} on.click={@scenario_id = none}>
        "Actual sky"
      </button>
      for choice in @choices {
        <button aria-pressed={choice.id == @scenario_id} on.click={@scenario_id = choice.id}>
          "{choice.name} " <Odds chance={choice.chance}/>
        </button>
      }
    </div>
  </div>
  <Playback
    debrief={debrief}
    order={@order}
    now={now}
    scenario={@choices.first_where(choice => choice.id == @scenario_id)}
  />
}
