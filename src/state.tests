// These tests break each rule in `State.rules` and `State.invariants` on purpose. The mutations
// never do, so nothing else would notice if a rule were weakened or removed.
import ../share/hours { Span }
import ../share/job { Job }
import ../share/outlook { Chance, Outlook }
import ../share/scheduling { job_of, weather_of }
import ../share/sheet { Outline }

fn night_at(stage: Stage) -> Night {
  outline = Outline { title: "First light", briefing: "", hours: Span { from: 0, to: 1 } }
  jobs: List<Job> = [job_of("a", 1, 0, 1), job_of("b", 2, 0, 1)]
  Night {
    sheet: Sheet { outline, jobs, forecast: weather_of([:clear]) },
    stage,
    since: Moment.epoch(),
  }
}

// A State with one night, whose id is "night".
fn state_at(stage: Stage) -> State {
  var db = State {}
  db.nights.insert("night", night_at(stage))
  db.skies.insert("night", sealed(weather_of([:hazy])))
  db
}

// Whether the rules let someone make this edit. Ines is an instructor, and the rest are trainees.
fn allows(before: State, user_id: Str, make_edit: fn(edit State)) -> Bool {
  role = if user_id == "ines" { Role.instructor } else { Role.trainee }
  var after = copy before, tx = saved_state.fake_tx(user_id, Moment.epoch(), role.rank())
  make_edit(edit after)
  saved_state.run_rules(before, after, edit tx)
  tx.broken_rule is none
}

test "only an instructor changes a name" {
  expect allows(State {}, "ines", db => db.names.put(each("ann", "ines"), "Ann"))
  expect not allows(State {}, each("ann", "bo"), db => db.names.put("ann", "Ann"))
}

test "nobody is given a name that someone else has, though repeats may stay" {
  var before = State {}
  for id in ["zoe", "other zoe"] { before.names.put(id, "Zoë") }
  before.names.put("bo", "Bo")
  taken = each("Zoë ", "ZOË", "Zoe\u{308}")
  expect not allows(before, "ines", db => db.names.put(each("new", "bo", "zoe"), taken))
  expect allows(before, "ines", db => db.names.put(each("new", "bo", "zoe"), "Zoe"))
  expect allows(before, "ines", db => db.names.put("bo", "BO"))
}

test "only an instructor changes a night" {
  (draft, user) = (state_at(:draft), each("ines", "ann"))
  expect allows(draft, user, db => db.nights.put("another", night_at(:draft))) == (user == "ines")
  expect allows(draft, user, db => db.nights.remove("night")) == (user == "ines")
  expect allows(draft, user, db => db.skies.remove("night")) == (user == "ines")
}

test "a night can't skip a stage, and a reveal can't be undone" {
  (from, to) = (each(Stage.all), each(Stage.all))
  is_refused = (from, to) is (:draft, :revealed) | (:revealed, :draft) | (:revealed, :open)
  expect allows(state_at(from), "ines", db => db.nights.put("night", night_at(to))) != is_refused
  expect allows(state_at(from), "ines", db => db.nights.remove("night")) == (from is :draft)
  expect allows(State {}, "ines", db => db.nights.put("night", night_at(to))) == (to is :draft)
}

test "only a draft's jobs and weather change" {
  stage = each(Stage.all)
  var changed = night_at(stage)
  changed.sheet.forecast[0] = :pristine
  expect allows(state_at(stage), "ines", db => db.nights.put("night", changed)) == (stage is :draft)
  expect allows(state_at(stage), "ines", db => db.skies.put("night", sealed(weather_of([:clear]))))
    == (stage is :draft)
}

test "only a draft's outlooks change" {
  stage = each(Stage.all)
  var before = state_at(stage), night = night_at(stage)
  night.sheet.outlooks = [outlook_of("Haze", 30)]
  before.nights.put("night", night)
  match each(0..4) {
    0 => night.sheet.outlooks.clear()
    1 => night.sheet.outlooks.push(outlook_of("Cloud", 5))
    2 => night.sheet.outlooks[0].chance = 31
    else => night.sheet.outlooks[0].weather[0] = :overcast
  }

  expect allows(before, "ines", db => db.nights.put("night", night)) == (stage is :draft)
  if stage is :open {
    night.stage = :revealed
    expect not allows(before, "ines", db => db.nights.put("night", night))
  }
}

test "the sky can't be rewritten as part of the reveal" {
  expect not allows(state_at(:open), "ines", db => {
    db.nights.put("night", night_at(:revealed))
    db.skies.put("night", sealed(weather_of([:clear])))
  })
}

test "only the first night starts with an actual sky" {
  (is_first, is_blank) = (each(true, false), each(true, false))
  before = if is_first { State {} } else { state_at(:revealed) }
  is_allowed = allows(before, "ines", db => {
    db.nights.put("another", night_at(:draft))
    db.skies.put("another", sealed(if is_blank { Weather() } else { weather_of([:hazy]) }))
  })

  expect is_allowed == (is_first or is_blank)
}

test "a night opens only when it's complete" {
  var draft = state_at(:draft)
  draft.skies.put("night", sealed(Map()))
  expect not allows(draft, "ines", db => db.nights.put("night", night_at(:open)))
}

test "a night opens only when each outlook has every hour" {
  var draft = state_at(:draft), night = night_at(:draft)
  is_written = each(true, false)
  night.sheet.outlooks = [outlook_of("Haze", 30), outlook_of("Cloud", 5)]
  if not is_written { night.sheet.outlooks[1].weather = Map() }
  draft.nights.put("night", night)
  night.stage = :open
  expect allows(draft, "ines", db => db.nights.put("night", night)) == is_written
}

fn put_list(edit db: State, trainee_id: Str, order: List<Text>) {
  db.lists.put(("night", trainee_id), Private(trainee_id, SavedList { order }))
}

fn with_anns_list(stage: Stage) -> State {
  var db = state_at(stage)
  put_list(edit db, "ann", ["a", "b"])
  db
}

test "a night that has a list isn't taken back" {
  expect not allows(with_anns_list(:open), "ines", db => db.nights.put("night", night_at(:draft)))
}

test "a list changes only while its night is open" {
  (stage, user) = (each(Stage.all), each("ann", "bo"))
  expect allows(with_anns_list(stage), user, db => put_list(edit db, user, ["b", "a"]))
    == (stage is :open)
  expect not allows(with_anns_list(:revealed), "ann", db => db.lists.remove(("night", "ann")))
}

test "only its trainee changes a list" {
  open = with_anns_list(:open)
  expect not allows(open, each("bo", "ines"), db => put_list(edit db, "ann", ["b", "a"]))
  expect not allows(open, "ines", db => put_list(edit db, "ines", ["b", "a"]))
}

test "nobody who is barred changes a list" {
  var open = with_anns_list(:open)
  open.barred.put("night", ["ines", "ann", "bo"])
  user = each("ann", "bo", "cy")
  expect allows(open, user, db => put_list(edit db, user, ["b", "a"])) == (user == "cy")
}

test "a bar lasts as long as its night" {
  var draft = state_at(:draft)
  draft.barred.put("night", ["ines", "ann"])
  expect allows(draft, "ines", db => db.barred.put("night", ["bo", "ann", "ines"]))
  expect not allows(draft, "ines", db => db.barred.put("night", ["ines", "bo"]))
  expect not allows(draft, "ines", db => db.barred.remove("night"))
  expect allows(draft, "ines", db => {
    db.nights.remove("night")
    db.barred.remove("night")
  })
}

test "a list has each job exactly once" {
  order = each("", "a", "a a", "a b a", "a b c").words().list().map(id => Text(id))
  expect not allows(state_at(:open), "ann", db => put_list(edit db, "ann", order))
}

// Whether an instructor may save a draft that has these jobs, and the hours from 10 to 16.
fn allows_jobs(jobs: List<Job>) -> Bool {
  var night = night_at(:draft)
  night.sheet.outline.hours = Span { from: 10, to: 16 }
  night.sheet.jobs = jobs
  allows(state_at(:draft), "ines", db => db.nights.put("night", night))
}

test "a night has at most 50 jobs" {
  count = each(0, 50, 51)
  expect allows_jobs(List.filled_by(count, i => job_of("{i}", 1, 10, 16))) == (count <= 50)
}

test "a job's window lies within its night, whichever of the two changes" {
  expect not allows_jobs([job_of("a", 1, 10, 16), job_of("b", 1, 9, 16)])
  expect not allows_jobs([job_of("a", 1, 10, 17), job_of("b", 1, 10, 16)])
  expect not allows_jobs(night_at(:draft).sheet.jobs)
}

test "a job's id and its name are its own" {
  (comet, nova) = (job_of("Comète", 1, 10, 16), job_of("Nova", 1, 10, 16))
  expect allows_jobs([comet, nova, Job { ..comet, id: "new", name: "Comete" }])
  expect not allows_jobs([comet, nova, Job { ..comet, name: "Moon" }])

  name = each("Comète", " COMÈTE ", "Come\u{300}te")
  expect not allows_jobs([comet, nova, Job { ..comet, id: "new", name }])
}

fn outlook_of(name: Str, chance: Chance) -> Outlook {
  Outlook { id: name, name, chance, weather: weather_of([:hazy]) }
}

// Whether an instructor may save a draft that has these outlooks.
fn allows_outlooks(outlooks: List<Outlook>) -> Bool {
  var night = night_at(:draft)
  night.sheet.outlooks = outlooks
  allows(state_at(:draft), "ines", db => db.nights.put("night", night))
}

test "a night has at most four outlooks" {
  count = each(0, 4, 5)
  expect allows_outlooks(List.filled_by(count, i => outlook_of("{i}", 1))) == (count <= 4)
}

test "the forecast has a chance of at least 1%" {
  chance = each(94, 95, 96)
  expect allows_outlooks([outlook_of("Haze", chance), outlook_of("Cloud", 5)]) == (chance == 94)
}

test "an outlook's id and its name are its own" {
  haze = outlook_of("Haze", 30)
  expect not allows_outlooks([haze, Outlook { ..haze, name: "Cloud" }])
  expect not allows_outlooks([haze, outlook_of(each(" HAZE ", "forecast", "Actual Sky "), 5)])
}
