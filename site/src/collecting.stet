// Where an instructor watches the lists come in, and then reveals the night.
import avatar { Avatar }
import calls
import icons { Icon }
import widgets/dialog
import ../../src/nights { Script, Trainee }
import ../../src/people
import ../../src/stages
import ./chart { Chart, ScenarioRows, SkyRow }
import ./instructor_rehearsal { InstructorRehearsal }
import ./jobs_table { JobsTable }
import ./night_header { CopyButton, NightHeader }
import ./peek_button { PeekButton }

pub view Collecting(script: Script, handed_in: List<Trainee>, barred_ids: List<Text>) {
  live decision = calls.deciding_on(script)
  var is_peeking = false

  action reveal_night() {
    skip if running

    lists = handed_in.size.with_noun("list has", "lists have")
    detail: Text = "{lists} been handed in. Everyone will see the actual sky and every list, and no list can be added or changed. This can't be undone."
    if await dialog.confirm("Reveal this night?", detail: detail, accept: "Reveal it") {
      await Server.stages.reveal_night(@decision.seen)
    }
  }

  <NightHeader outline={script.sheet.outline} stage={:open}>
    <CopyButton night_id={script.id}/>
    if handed_in.is_empty() {
      <button class="ghost" on.click={await Server.stages.take_back(@decision.seen)}>
        <Icon name={icons.undo_2}/>"Back to draft"
      </button>
    }
    <button class="primary" on.click={reveal_night()}>
      <Icon name={icons.eye}/>"Reveal the night"
    </button>
  </NightHeader>
  <Roll handed_in={handed_in} barred_ids={barred_ids}/>
  <SealedSky script={script} is_peeking={edit @is_peeking}/>
  <InstructorRehearsal script={script} is_peeking={@is_peeking}/>
  <section>
    <h2>"Jobs"</h2>
    <JobsTable script={script}/>
  </section>
}

view Roll(handed_in: List<Trainee>, barred_ids: List<Text>) {
  live everyone = Server.people.list()

  <div class="columns">
    <Names heading="Handed in" trainees={handed_in}/>
    if @everyone is some(everyone) {
      awaited = everyone
        .filter(person => person.role is :trainee and not person.is_disabled)
        .filter(person => not barred_ids.has(person.id))
        .filter(person => not handed_in.any(trainee => trainee.id == person.id))
        .map(person => Trainee { id: person.id, name: person.name })
      <Names heading="Still to come" trainees={awaited}/>
    }
  </div>
}

view Names(heading: Str, trainees: List<Trainee>) {
  <section>
    <h2>"{heading} ({trainees.size})"</h2>
    if trainees.is_empty() { <p class="muted">"Nobody."</p> }
    <ul class="row names" aria-label={heading}>
      for trainee in trainees {
        <li class="row"><Avatar name={trainee.name}/><span class="name">{trainee.name}</span></li>
      }
    </ul>
  </section>
}

view SealedSky(script: Script, edit is_peeking: Bool) {
  live hours = script.sheet.outline.hours

  <section>
    <header>
      <h2>"Weather"</h2>
      <PeekButton is_peeking={edit @is_peeking}/>
    </header>
    <Chart hours={@hours}>
      <ScenarioRows sheet={script.sheet}/>
      <SkyRow
        label="Actual sky"
        hours={@hours}
        weather={if @is_peeking { script.actual } else { Map() }}
      />
    </Chart>
  </section>
}
