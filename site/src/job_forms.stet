// Adding, editing and removing a draft's jobs.
import calls
import editing { Draft }
import icons { Icon }
import widgets/dialog
import ../../share/hours { Span }
import ../../share/job { Job, JobDetails }
import ../../share/sky { Sky }
import ../../src/jobs
import ./form_dialog { FormDialog }
import ./layout { Field }
import ./outline_forms { SpanFields }

pub view JobButtons(night_id: Str, job: Job, on.edit) {
  live decision = calls.deciding_on(job)

  <span class="buttons">
    <button class="ghost icon small" aria-label="Edit {job.name}" on.click={on.edit()}>
      <Icon name={icons.pencil}/>
    </button>
    <button
      class="ghost icon small"
      aria-label="Remove {job.name}"
      on.click={
        if await dialog.confirm("Remove “{job.name}”?", accept: "Remove it", is_destructive: true) {
          await Server.jobs.remove(night_id, @decision.seen)
        }
      }
    >
      <Icon name={icons.trash_2}/>
    </button>
  </span>
}

pub view NewJobDialog(night_id: Str, hours: Span, on.close) {
  var draft = Draft<JobDetails>.blank().preset((edit new) => {
    new.window.set(hours)
    new.needs.set(:clear)
  })

  <FormDialog
    heading="A new job"
    save_label="Save the job"
    on.close={on.close()}
    edits={edit @draft}
    key={night_id}
    on.submit={
      await Server.jobs.add(night_id, form)
      on.close()
    }
  >
    <JobFields job={edit @draft} hours={hours}/>
  </FormDialog>
}

pub view JobDialog(night_id: Str, hours: Span, job: Job, on.close) {
  var draft = Draft.of(job.details())

  <FormDialog
    heading="Edit a job"
    save_label="Save the job"
    on.close={on.close()}
    edits={edit @draft}
    key={job.id}
    on.submit={
      await Server.jobs.change(night_id, job.id, form)
      on.close()
    }
  >
    <JobFields job={edit @draft} hours={hours}/>
  </FormDialog>
}

view JobFields(edit job: Draft<JobDetails>, hours: Span) {
  <Field label="Name" value={edit @job.name} required autofocus autocomplete="off"/>
  <div class="pair">
    <Field label="Value in points" inputmode="numeric" value={edit @job.value} required/>
    <div>
      <label>
        "Worst sky that will do"
        <select value={edit @job.needs}>
          for sky in Sky.all if sky != :overcast { <option value={sky.name}>{sky.label}</option> }
        </select>
      </label>
    </div>
  </div>
  <SpanFields
    span={edit @job.window}
    within={hours}
    from_label="Window opens"
    to_label="Window closes"
  />
}
