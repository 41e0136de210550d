// How each job fared across the class, which shows what's worth talking over.
import fields
import extra/data_table
import ../../share/hours { Hour }
import ../../share/sheet { max_jobs }
import ../../src/nights { Debrief }
import ./chart { fate_label }
import ./replay { best_list, replay }

data JobResult {
  id: Text,
  name: Text,
  value: Int,
  average_rank: F64?,
  done_by: Int,
  in_hindsight: Text,
}

JobResult is fields.Fields

fn results(debrief: Debrief, now: Hour) -> List<JobResult> {
  timelines = debrief.entries.map(entry => replay(debrief, entry.order, until: now))
  replay(debrief, best_list(debrief), until: now).tracks.map(track => JobResult {
    id: track.job.id,
    name: track.job.name,
    value: track.job.value,
    average_rank: average_rank(debrief, track.job.id),
    done_by: timelines.count(timeline => timeline.slots.any(slot => slot.job() == track.job)),
    in_hindsight: fate_label(track.fate(), :did),
  })
}

fn average_rank(debrief: Debrief, job_id: Str) -> F64? {
  positions = debrief.entries.filter_map(entry => entry.order.find(job_id))
  if positions.is_empty() { return none }
  1.0 + positions.sum(position => F64(position)) / F64(positions.size)
}

pub view JobResults(debrief: Debrief, now: Hour) {
  live columns = [
    data_table.column("name", "Job", cell_class: "wrap"),
    data_table.column("value", "Value"),
    data_table.column("average_rank", "Average rank"),
    data_table.column("done_by", "Done by"),
    data_table.column("in_hindsight", "In the best list"),
  ]
  var query = data_table.Query { sort: "-value", page_size: max_jobs }
  live table = data_table.table(
    results(debrief, now),
    row => row.id,
    @columns,
    @query,
    on.query: @query = value,
  )

  <data_table.Table table={@table} label="Jobs">
    view cell(row, field) {
      match field {
        "average_rank" => "{row.average_rank?.to_fixed(1) else "–"}"
        "done_by" => "{row.done_by} of {debrief.entries.size}"
        else => "{@table.cell_text(row, field)}"
      }
    }
  </data_table.Table>
}
