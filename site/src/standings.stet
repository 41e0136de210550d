// Every trainee's night, side by side.
import fields
import extra/data_table
import ../../share/hours { Hour }
import ../../share/job { points_label }
import ../../share/odds { ExactPoints, expected_points, with_sign }
import ../../src/nights { Debrief }
import ./chart { Chart, SkyRow, WorkStrip, is_crowded }
import ./replay { best_list, final_luck, name_of, replay }

data Standing {
  id: Text,
  place: Int,
  name: Text,
  points: Int,
  expected: ExactPoints,
  judgment: Int,
  luck: ExactPoints?,
  order: List<Text>,
}

Standing is fields.Fields

// `expected` has each entry's expected points. Equals share a place, by either measure.
fn standings(debrief: Debrief, expected: [ExactPoints], now: Hour) -> List<Standing> {
  points = debrief.entries.map(entry => replay(debrief, entry.order, until: now).points())
  var rows = List<Standing>()
  for i, entry in debrief.entries {
    rows.push(Standing {
      id: entry.trainee.id,
      place: 1 + points.count(others => others > points[i]),
      name: name_of(entry),
      points: points[i],
      expected: expected[i],
      judgment: 1 + expected.count(others => others > expected[i]),
      luck: final_luck(debrief, now, points[i], expected[i]),
      order: entry.order,
    })
  }

  rows
}

// `on.choose` gives the id of a trainee whose timeline is wanted.
pub view Standings(debrief: Debrief, now: Hour, on.choose: Text) {
  live hours = debrief.sheet.outline.hours
  live best = replay(debrief, best_list(debrief)).points()

  // These don't follow the clock, so they're only worked out once.
  live expected = debrief.entries.map(entry => expected_points(debrief.sheet, entry.order))
  live columns = [
    data_table.column("name", "Trainee", cell_class: "wrap"),
    data_table.column("place", "Place"),
    data_table.column("points", "Points"),
    data_table.column("expected", "Expected"),
    data_table.column("judgment", "Judgment"),
    data_table.column("luck", "Luck", numeric: true),
    data_table.column("night", "Hour by hour", cell_class: "night", has_data: false),
  ]
  live table = data_table.table(
    standings(debrief, @expected, now),
    row => row.id,
    @columns,
    default_sort: "place",
  )

  <div class="stack standings" class.short={not is_crowded(@hours)}>
    <Chart hours={@hours}>
      <SkyRow label="Actual sky" hours={@hours} weather={debrief.actual} until={now}/>
    </Chart>
    <data_table.Table table={@table} label="Standings" empty="Nobody handed in a list.">
      view cell(row, field) {
        match field {
          "name" => <button class="link" on.click={on.choose(row.id)}>{row.name}</button>
          "expected" => "{row.expected}"
          "luck" => if row.luck is some(luck) { {with_sign(luck)} }
          "night" => <WorkStrip timeline={replay(debrief, row.order, until: now)} mood={:did}/>
          else => "{@table.cell_text(row, field)}"
        }
      }
    </data_table.Table>
  </div>
  if @table.page_count > 1 { <data_table.Footer table={@table}/> }
  <p>
    "Knowing the weather, the best list earns "
    <strong>{points_label(@best)}</strong> "."
  </p>
  <p class="muted">
    "Expected points weigh a list by the chances of the forecast and each outlook. Judgment is the place by those, and luck is what the list earned beyond them."
  </p>
}
