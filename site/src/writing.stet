// Where an instructor writes a draft.
import calls
import icons { Icon }
import router
import widgets/dialog
import ../../src/drafts
import ../../src/nights { Script }
import ../../src/stages
import ./instructor_rehearsal { InstructorRehearsal }
import ./job_forms { NewJobDialog }
import ./jobs_table { JobsTable }
import ./night_header { CopyButton, NightHeader }
import ./outline_forms { OutlineDialog }
import ./sky_editor { SkyEditors }

pub view Writing(script: Script) {
  live decision = calls.deciding_on(script)
  live outline = script.sheet.outline
  live missing_part = script.sheet.missing_part(script.actual)
  var is_editing = false
  var is_peeking = false  // Even a blank sky is covered, since it may be written elsewhere.

  action delete() {
    skip if running

    if await dialog.confirm("Delete this draft?", accept: "Delete it", is_destructive: true) {
      await Server.drafts.delete(@decision.seen)
      router.push("/")
    }
  }

  <NightHeader outline={@outline} stage={:draft}>
    <button class="ghost" on.click={delete()}><Icon name={icons.trash_2}/>"Delete"</button>
    <CopyButton night_id={script.id}/>
    <button class="ghost" on.click={@is_editing = true}>
      <Icon name={icons.pencil}/>"Edit details"
    </button>
    <button
      class="primary"
      disabled={@missing_part is not none}
      on.click={await Server.stages.open(@decision.seen)}
    >
      <Icon name={icons.door_open}/>"Open to trainees"
    </button>
  </NightHeader>
  <p class="alert" role="status">
    {
      @missing_part
        else "This night is ready to open. Once a trainee hands in a list, it can't be changed."
    }
  </p>
  if @is_editing {
    <OutlineDialog night_id={script.id} outline={@outline} on.close={@is_editing = false}/>
  }
  <JobsSection script={script}/>
  <SkyEditors script={script} is_peeking={edit @is_peeking}/>
  <InstructorRehearsal script={script} is_peeking={@is_peeking}/>
}

view JobsSection(script: Script) {
  live hours = script.sheet.outline.hours
  var is_adding = false

  <section>
    <header>
      <hgroup>
        <h2>"Jobs"</h2>
        <p>"Each takes one hour. With more jobs than hours, trainees have to choose."</p>
      </hgroup>
      <button on.click={@is_adding = true}><Icon name={icons.plus}/>"Add a job"</button>
    </header>
    <JobsTable script={script}/>
    if @is_adding {
      <NewJobDialog night_id={script.id} hours={@hours} on.close={@is_adding = false}/>
    }
  </section>
}
