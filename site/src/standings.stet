// Every trainee's night, side by side.
import fields
import extra/data_table
import ../../share/hours { Hour }
import ../../src/nights { Debrief }
import ./chart { Chart, SkyRow, WorkStrip }
import ./replay { best_list, name_of, replay }

data Standing { id: Text, place: Int, name: Text, points: Int, order: List<Text> }

Standing is fields.Fields

// Trainees with equal points share a place.
fn standings(debrief: Debrief, now: Hour) -> List<Standing> {
  scored = debrief.entries.map(entry => (entry, replay(debrief, entry.order, until: now).points()))
  scored.map(((entry, points)) => Standing {
    id: entry.trainee.id,
    place: 1 + scored.count(((_, others)) => others > points),
    name: name_of(entry),
    points,
    order: entry.order,
  })
}

// `on.choose` gives the id of a trainee whose timeline is wanted.
pub view Standings(debrief: Debrief, now: Hour, on.choose: Text) {
  live hours = debrief.sheet.outline.hours
  live best = replay(debrief, best_list(debrief)).points()
  live columns = [
    data_table.column("name", "Trainee", cell_class: "wrap"),
    data_table.column("place", "Place"),
    data_table.column("points", "Points"),
    data_table.column("night", "Hour by hour", cell_class: "night", has_data: false),
  ]
  live table =
    data_table.table(standings(debrief, now), row => row.id, @columns, default_sort: "place")

  <Chart hours={@hours}>
    <SkyRow label="Actual sky" hours={@hours} weather={debrief.actual} until={now}/>
  </Chart>
  <data_table.Table
    table={@table}
    label="Standings"
    empty="Nobody handed in a list."
    class="standings"
  >
    view cell(row, field) {
      match field {
        "name" => <button class="link" on.click={on.choose(row.id)}>{row.name}</button>
        "night" => <WorkStrip timeline={replay(debrief, row.order, until: now)}/>
        else => "{@table.cell_text(row, field)}"
      }
    }
  </data_table.Table>
  if @table.page_count > 1 { <data_table.Footer table={@table}/> }
  <p>
    "Knowing the weather, the best list earns "
    <strong>{@best.with_noun("point", "points")}</strong> "."
  </p>
}
