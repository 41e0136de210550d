// What the server saves, and the rules that it follows. Rows are held in memory, and each change is
// synced to a log on disk before the reply is sent.
import unicode
import server/members
import server/private_rows { Private }
import server/saved_state
import server/store
import ../share/outlook { reserved_names }
import ../share/sheet { Sheet, max_jobs, max_outlooks }
import ../share/sky { Weather }
import ./roles { Role }

// A form shows the message that follows each `where`.
pub type UserName = Text
  where not it.is_blank() and it.char_count() <= 100, "Enter a name of up to 100 characters."

pub type Stage = draft | open | revealed

// `since` is when the night reached its stage. `revision` counts its changes of stage, so that a
// late request can't take a night that has been reopened for the one that it saw.
pub data Night { sheet: Sheet, stage: Stage, since: Moment, revision: Int = 0 }

pub data SkyRecord { weather: Weather }

pub fn sealed(weather: Weather) -> Private<SkyRecord> {
  Private("instructors", SkyRecord { weather })
}

// A trainee's list has the jobs' ids, with the highest priority first. `revision` goes up each time
// that it's handed in, even in an order that it has had before.
pub data SavedList { order: List<Text>, revision: Int = 0 }

pub type State {
  // By user id. Show these to others, and not email addresses.
  pub names: store.Table<Text, UserName> = store.Table(),
  pub nights: store.Table<Text, Night> = store.Table(),  // by id

  // Each night's actual sky, by the night's id.
  pub skies: store.Table<Text, Private<SkyRecord>> = store.Table(),

  // By the night's id and then the trainee's, who owns the row.
  pub lists: store.Table<(Text, Text), Private<SavedList>> = store.Table(),

  // By the night's id, the ids of all who have been instructors or admins since it was created.
  // Only they are shown its sealed sky, and none of them can hand in a list for it.
  pub barred: store.Table<Text, List<Text>> = store.Table(),
}

pub State is store.Tables

pub spec fn State.bars(self, night_id: Str, user_id: Str) -> Bool {
  @barred.row(night_id) is some(ids) and ids.has(user_id)
}

// The ids of all who have this name. Names are compared as jobs' names are.
pub fn State.people_named(self, name: Str) -> List<Text> {
  claim every id: Text {
    result.has(id)
      == (@names.row(id) is some(other) and unicode.name_key(other) == unicode.name_key(name))
  }

  key = unicode.name_key(name)
  @names.all().to_list().filter(((_, other)) => unicode.name_key(other) == key).map(((id, _)) => id)
}

// Each night, with those of today's instructors and admins who have yet to be barred from it.
pub fn State.missing_bars(self, accounts: members.Members) -> List<(Text, List<Text>)> {
  staff = accounts.list().items.filter(member => member.role >= Role.instructor.rank())
  staff_ids = staff.map(member => member.id)
  @nights.keys_in(:all).filter_map(night_id => {
    ids = @barred.get(night_id) else []
    missing = staff_ids.filter(id => not ids.has(id))
    if missing.is_empty() { none } else { some((night_id, missing)) }
  })
}

pub fn State.bar_staff(edit self, accounts: members.Members) {
  claim identical(self, State { ..old self, barred: @barred })
  claim @keeps_bars_of(old self)

  for (night_id, missing) in @missing_bars(accounts) {
    invariant @keeps_bars_of(old self)

    @barred.put(night_id, (@barred.get(night_id) else []) + missing)
  }
}

spec fn State.keeps_bars_of(self, earlier: State) -> Bool {
  every night_id: Text {
    every user_id in earlier.barred.row(night_id) else [] { @bars(night_id, user_id) }
  }
}

pub spec fn State.holds_sky(self, night_id: Str, weather: Weather) -> Bool {
  stored = @skies.row(night_id) else return weather.size == 0
  stored == Private(stored.owner, SkyRecord { weather })
}

pub spec fn State.holds_saved_list(self, night_id: Str, trainee_id: Str, saved: SavedList) -> Bool {
  @lists.row((night_id, trainee_id)) == Private(trainee_id, saved)
}

pub spec fn State.holds_list(self, night_id: Str, trainee_id: Str, order: List<Text>) -> Bool {
  any revision: Int {
    @holds_saved_list(night_id, trainee_id, SavedList { order, revision })
  }
}

pub const database = saved_state.Database<State>.new()

// Users sign in with an email address that they've shown is theirs. Their session is in a cookie.
pub const store_options: saved_state.Options = saved_state.Options {
  members: members.Options {
    token_transport: :cookie,
    names: :confirmed_emails,
    // Any admin can demote or disable the rest, so that one who leaves can be removed.
    top_role: Role.admin.rank(),
  },
}

pub State is saved_state.Stored {
  keeps_members = true
  keeps_jobs = true
  staff_role = Role.instructor.rank()  // The lowest rank for an export that takes `Staff`.

  // This is part of every change, so no way of adding a night or giving a role can leave it out.
  fn add_to_change(before: State, edit after: State, edit tx: saved_state.Tx) {
    adds_night = not after.nights.all_changes(before.nights, (_, was, _) => was is not none)
    promotes = tx.members.new_roles().any(given => given.role >= Role.instructor.rank())
    if adds_night or promotes { after.bar_staff(tx.members) }
  }

  // This runs after every change, whether a mutation, the mailer or the start-up made it. If a rule
  // is broken, nothing is saved. Each `keeps_rule` is also proved of every mutation.
  fn rules(before: State, after: State, edit tx: saved_state.Tx) {
    // A new table won't compile until it's listed here.
    State { names, nights, skies, lists, barred } = after
    is_instructor = tx.role >= Role.instructor.rank()

    leaves_names_alone = names.all_changes(before.names, (_, _, _) => false)
    tx.guard_rule("only an instructor changes a name", is_instructor or leaves_names_alone)

    // This isn't an invariant, since an earlier release may have saved one name for two people.
    names_are_free = names.all_changes(before.names, (member_id, _, now) => {
      name = now else return true
      after.people_named(name).all(id => id == member_id)
    })

    kept_names = tx.keeps_rule("nobody is given a name that someone else has", names_are_free)
    proved require kept_names

    leaves_nights_alone = nights.all_changes(before.nights, (_, _, _) => false)
      and skies.all_changes(before.skies, (_, _, _) => false)
    kept_authors =
      tx.keeps_rule("only an instructor changes a night", is_instructor or leaves_nights_alone)
    proved require kept_authors

    in_order = nights.all_changes(before.nights, (_, was, now) => may_move(was?.stage, now?.stage))
    kept_order = tx.keeps_rule("a night goes from draft to open to revealed", in_order)
    proved require kept_order

    only_drafts_change = nights.all_changes(before.nights, (_, was, now) => {
      now is none or now?.stage == :draft or now?.sheet == was?.sheet
    }) and skies.all_changes(before.skies, (id, _, _) => after.stage_of(id) is none | some(:draft))

    kept_fixed = tx.keeps_rule("only a draft's jobs and weather change", only_drafts_change)
    proved require kept_fixed

    starts_blank = before.nights.size() == 0 or skies.all_changes(before.skies, (id, _, now) => {
      stored = now else return true
      before.nights.has(id) or stored.read(private_rows.read_as(stored.owner))?.weather.size == 0
    })

    kept_blank = tx.keeps_rule("only the first night starts with an actual sky", starts_blank)
    proved require kept_blank

    opens_complete = nights.all_changes(before.nights, (id, was, now) => {
      opened = now else return true
      if was?.stage != :draft or opened.stage != :open { return true }
      stored = skies.get(id) else return false
      record = stored.read(private_rows.read_as(stored.owner)) else return false
      opened.sheet.missing_part(record.weather) is none
    })

    kept_complete = tx.keeps_rule("a night opens only when it's complete", opens_complete)
    proved require kept_complete

    drafts_have_no_lists = nights.all_changes(before.nights, (id, was, now) => {
      was?.stage != :open or now?.stage != :draft or lists.count_under(id) == 0
    })

    kept_no_lists = tx.keeps_rule("a night that has a list isn't taken back", drafts_have_no_lists)
    proved require kept_no_lists

    only_while_open = lists.all_changes(before.lists, (key, _, _) => after.stage_of(key.0) == :open)
    kept_only_while_open =
      tx.keeps_rule("a list changes only while its night is open", only_while_open)
    proved require kept_only_while_open

    only_own_list = lists.all_changes(before.lists, (key, _, now) => {
      not is_instructor and key.1 == tx.user_id and now?.owner == tx.user_id
    })

    kept_own_list = tx.keeps_rule("only its trainee changes a list", only_own_list)
    proved require kept_own_list

    none_barred = lists.all_changes(before.lists, (key, _, _) => {
      before.barred.get(key.0)?.has(key.1) != true
    })

    kept_none_barred = tx.keeps_rule("nobody who is barred changes a list", none_barred)
    proved require kept_none_barred

    bars_last = barred.all_changes(before.barred, (id, was, now) => {
      not nights.has(id) or (was else []).all(user_id => now?.has(user_id) == true)
    })

    kept_bars = tx.keeps_rule("a bar lasts as long as its night", bars_last)
    proved require kept_bars

    ranks_every_job = lists.all_changes(before.lists, (key, _, now) => {
      stored = now else return true
      saved = stored.read(private_rows.read_as(stored.owner)) else return false
      nights.get(key.0) is some(night) and night.sheet.is_ranked_by(saved.order)
    })

    kept_every_job = tx.keeps_rule("a list has each job exactly once", ranks_every_job)
    proved require kept_every_job

    if not tx.skips_proof {
      proved require if before.is_valid() { after.is_valid() }
    }
  }

  // This runs after every change too, and on all the rows that a new release starts with.
  fn invariants(before: State, after: State, edit checks: saved_state.Checks) {
    has_room = all_new_sheets(before, after, sheet => sheet.jobs.size <= max_jobs)
    checks.guard_rule("a night has at most 50 jobs", has_room)

    windows_fit = all_new_sheets(before, after, sheet => {
      sheet.jobs.all(job => sheet.outline.hours.covers(job.window))
    })

    checks.guard_rule("a job's window lies within its night", windows_fit)

    ids_differ = all_new_sheets(before, after, ids_are_distinct)
    checks.guard_rule("a job's id is its own", ids_differ)

    names_differ = all_new_sheets(before, after, sheet => {
      are_distinct(sheet.jobs.map(job => unicode.name_key(job.name)))
    })

    checks.guard_rule("a job's name is its own", names_differ)

    few_outlooks = all_new_sheets(before, after, sheet => sheet.outlooks.size <= max_outlooks)
    checks.guard_rule("a night has at most four outlooks", few_outlooks)

    chance_is_left = all_new_sheets(before, after, sheet => sheet.forecast_chance() >= 1)
    checks.guard_rule("the forecast has a chance of at least 1%", chance_is_left)

    outlooks_differ = all_new_sheets(before, after, sheet => {
      names = reserved_names + sheet.outlooks.map(outlook => Text(outlook.name))
      are_distinct(sheet.outlooks.map(outlook => outlook.id))
        and are_distinct(names.map(name => unicode.name_key(name)))
    })

    checks.guard_rule("an outlook's id and its name are its own", outlooks_differ)
    proved require if before.is_valid() and checks.have_passed() { after.is_valid() }
  }
}

// The invariants that every mutation is proved to keep. Ids and names are only guarded.
spec fn State.is_valid(self) -> Bool {
  every id: Text {
    if @nights.row(id) is some(night) { jobs_fit(night.sheet) and outlooks_fit(night.sheet) }
  }
}

spec fn jobs_fit(sheet: Sheet) -> Bool {
  sheet.jobs.size <= 50 and every job in sheet.jobs {
    sheet.outline.hours.from <= job.window.from and job.window.to <= sheet.outline.hours.to
  }
}

spec fn outlooks_fit(sheet: Sheet) -> Bool {
  sheet.outlooks.size <= 4 and sheet.outlooks.sum(outlook => Int(outlook.chance)) <= 99
}

pub proof fn new_state_is_valid() { claim State {}.is_valid() }

fn all_new_sheets(before: State, after: State, rule: fn(Sheet) -> Bool) -> Bool {
  after.nights.all_new_values(before.nights, night => night.sheet, sheet => rule(sheet))
}

fn ids_are_distinct(sheet: Sheet) -> Bool {
  claim result == sheet.has_distinct_ids()  // The proof of `play_list` rests on this.

  are_distinct(sheet.jobs.map(job => job.id))
}

fn are_distinct(keys: [Text]) -> Bool {
  claim result == keys.all_distinct(key => key)

  for i, key in keys {
    if keys[..i].has(key) { return false }
  }

  true
}

// A night that doesn't exist has no stage. No row leads on from `:revealed`.
table may_move(from: Stage?, to: Stage?) -> Bool {
  none         | some(:draft)                        => true
  some(:draft) | none or some(:draft) or some(:open) => true
  some(:open)  | some(:draft) or some(:revealed)     => true
  _            | _                                   => false
}

fn State.stage_of(self, night_id: Str) -> Stage? { @nights.get(night_id)?.stage }
