// A night's jobs, as instructors see them. A draft's can be edited and removed.
import extra/data_table
import ../../share/sheet { max_jobs }
import ../../src/nights { Script }
import ./job_forms { JobButtons, JobDialog }
import ./marks { NeedBadge, WindowBar }

pub view JobsTable(script: Script) {
  var edited_id: Text? = none
  live hours = script.sheet.outline.hours
  live columns = [
    data_table.column("name", "Job", cell_class: "wrap"),
    data_table.column("value", "Value"),
    data_table.column("window.from", "Window"),
    data_table.column("needs", "Sky needed"),
    data_table.actions_column("Actions", width: 96),
  ]
  var query = data_table.Query { page_size: max_jobs }
  live table =
    data_table.table(script.sheet.jobs, job => job.id, @columns, @query, on.query: @query = value)

  <data_table.Table table={@table} label="Jobs" empty="There are no jobs yet.">
    view cell(job, field) {
      match field {
        "window.from" => <WindowBar window={job.window} hours={@hours}/>
        "needs" => <NeedBadge needs={job.needs}/>
        "actions" => if script.stage is :draft {
          <JobButtons night_id={script.id} job={job} on.edit={@edited_id = job.id}/>
        }
        else => "{@table.cell_text(job, field)}"
      }
    }
  </data_table.Table>
  if script.sheet.jobs.first_where(job => job.id == @edited_id) is some(job) {
    <JobDialog night_id={script.id} hours={@hours} job={job} on.close={@edited_id = none}/>
  }
}
