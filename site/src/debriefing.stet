// A revealed night. One clock drives all of its views, so a class can watch the standings change.
import widgets/tabs
import ../../share/hours { Hour }
import ../../src/nights { Debrief }
import ./job_results { JobResults }
import ./night_header { CopyButton, CopyWithSkyButton, NightHeader }
import ./playback { Controls, Playback }
import ./replay { best_list, name_of }
import ./sky_choices { SkyButtons, actual_sky, replay_skies, sky_picker }
import ./standings { Standings }

table Pane  | label: Str {
  timeline  | "Timeline"
  standings | "Standings"
  jobs      | "Jobs"
}

// Whose list the timeline shows.
type Whose = trainee(id: Text) | best_list

// This is only for the select, which holds its choice as text.
Whose is Shown, FromText {
  fn text(self) -> Text {
    if self is :trainee(id) { copy id } else { "" }
  }

  fn read(text: Str) -> Whose? {
    if text.is_empty() { :best_list } else { :trainee(text) }
  }
}

// The children go below the header.
pub view Debriefing(debrief: Debrief, was_just_revealed: Bool, children: view()) {
  live hours = debrief.sheet.outline.hours
  live own = debrief.entries.first_where(entry => entry.is_mine)
  var now: Hour = if was_just_revealed { @hours.from } else { @hours.to }
  var shown = if @own is none { Pane.standings } else { Pane.timeline }
  var whose: Whose = if @own is some(entry) { :trainee(entry.trainee.id) } else { :best_list }

  <NightHeader outline={debrief.sheet.outline} stage={:revealed}>
    if debrief.is_instructor {
      <CopyButton night_id={debrief.id}/>
      <CopyWithSkyButton night_id={debrief.id}/>
    }
  </NightHeader>
  children()
  <tabs.Tabs
    id="debrief"
    aria-label="Views"
    items={Pane.all}
    selected={@shown}
    on.select={@shown = value}
  >
    view label(choice) { {choice.label} }
  </tabs.Tabs>
  <tabs.Panel id="debrief" class="stack">
    match @shown {
      :timeline => <ChosenTimeline debrief={debrief} now={@now} whose={edit @whose}/>
      :standings => <Standings
        debrief={debrief}
        now={@now}
        on.choose={(@whose, @shown) = (:trainee(value), :timeline)}
      />
      :jobs => <JobResults debrief={debrief} now={@now}/>
    }
  </tabs.Panel>
  <Controls hours={@hours} now={edit @now} starts_playing={was_just_revealed}/>
}

view ChosenTimeline(debrief: Debrief, now: Hour, edit whose: Whose) {
  live chosen = debrief.entries.first_where(entry => @whose == :trainee(entry.trainee.id))
  live order = @chosen?.order else best_list(debrief)
  live picker = sky_picker(replay_skies(debrief.sheet, debrief.actual), actual_sky(debrief.actual))

  <div class="row">
    <select aria-label="Whose list" value={edit @whose}>
      for entry in debrief.entries key entry.trainee.id {
        <option value="{Whose.trainee(entry.trainee.id)}">{name_of(entry)}</option>
      }
      <option value="{Whose.best_list}">"The best list, in hindsight"</option>
    </select>
    <SkyButtons label="The sky to replay under" picker={@picker}/>
  </div>
  <Playback debrief={debrief} order={@order} now={now} sky={@picker.chosen}/>
}
