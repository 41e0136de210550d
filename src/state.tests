// These tests break each rule in `State.rules` on purpose. The mutations never do, so nothing else
// would notice if a rule were weakened or removed.
import ../share/hours { Span }
import ../share/sheet { Outline }

fn night_at(stage: Stage) -> Night {
  outline = Outline { title: "First light", briefing: "", hours: Span { from: 8, to: 9 } }
  Night { sheet: Sheet { outline }, stage, since: Moment.epoch() }
}

// A State with one night, whose id is "night".
fn state_at(stage: Stage) -> State {
  var db = State {}
  db.nights.insert("night", night_at(stage))
  db
}

// Whether the rules let someone make this edit. Ines is an instructor, and the rest are trainees.
fn allows(before: State, user_id: Str, make_edit: fn(edit State)) -> Bool {
  role = if user_id == "ines" { Role.instructor } else { Role.trainee }
  var after = copy before, tx = saved_state.fake_tx(user_id, Moment.epoch(), role.rank())
  make_edit(edit after)
  saved_state.run_rules(before, after, edit tx)
  tx.broken_rule is none
}

test "only an instructor can set someone else's name" {
  expect allows(State {}, each("ann", "ines"), db => db.names.put("ann", "Ann"))
  expect not allows(State {}, "bo", db => db.names.put("ann", "Ann"))
}

test "only an instructor changes a night" {
  (draft, user) = (state_at(:draft), each("ines", "ann"))
  expect allows(draft, user, db => db.nights.put("another", night_at(:draft))) == (user == "ines")
  expect allows(draft, user, db => db.nights.remove("night")) == (user == "ines")
}
