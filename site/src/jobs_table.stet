// A night's jobs, as instructors see them.
import extra/data_table
import ../../share/job { Job }
import ../../share/sheet { Sheet, max_jobs }
import ./marks { NeedBadge, WindowBar }

pub view JobsTable(sheet: Sheet, buttons: view(Job)) {
  live columns = [
    data_table.column("name", "Job", cell_class: "wrap"),
    data_table.column("value", "Value"),
    data_table.column("window.from", "Window"),
    data_table.column("needs", "Sky needed"),
    data_table.actions_column("Actions", width: 96),
  ]
  var query = data_table.Query { page_size: max_jobs }
  live table =
    data_table.table(sheet.jobs, job => job.id, @columns, @query, on.query: @query = value)

  <data_table.Table table={@table} label="Jobs" empty="There are no jobs yet.">
    view cell(job, field) {
      match field {
        "window.from" => <WindowBar window={job.window} hours={sheet.outline.hours}/>
        "needs" => <NeedBadge needs={job.needs}/>
        "actions" => buttons(job)
        else => "{@table.cell_text(job, field)}"
      }
    }
  </data_table.Table>
}
