// What the screens read about nights.
import server/backend { User }
import ../share/hours { Span }
import ../share/playing { play_list }
import ../share/sheet { Sheet }
import ../share/sky { Weather }
import ./access
import ./state { Night, SavedList, State }

pub type Stage = state.Stage

// Where the user stands with a night. An instructor is told how many lists it has.
pub type Progress = no_list | barred | handed_in | earned(points: Int) | collected(lists: Int)

pub data ListedNight {
  key id: Text,
  title: Text,
  hours: Span,
  job_count: Int,
  outlook_count: Int,
  stage: Stage,
  since: Moment,
  forecast: Weather,
  progress: Progress,
}

// The night that reached its stage last comes first.
export query list(user: User, db: State) -> List<ListedNight> {
  claim succeeds

  listed = access.nights(db, user).map(((id, night)) => ListedNight {
    id,
    title: night.sheet.outline.title,
    hours: night.sheet.outline.hours,
    job_count: night.sheet.jobs.size,
    outlook_count: night.sheet.outlooks.size,
    stage: night.stage,
    since: night.since,
    forecast: night.sheet.forecast,
    progress: progress(db, user, id, night),
  })

  listed.sorted_by(night => night.since).reversed()
}

pub fn progress(db: State, user: User, id: Str, night: Night) -> Progress {
  claim if db.nights.row(id)?.stage == night.stage { succeeds }
  claim if succeeds and result is :earned(points) {
    access.list(db, user, id, user.id) is some(saved)
      and points == play_list(night.sheet, saved.order, access.actual_sky(db, user, id)).points()
  }

  if access.is_instructor(user) { return :collected(access.entrants(db, user, id).size) }
  saved = access.list(db, user, id, user.id) else {
    return if night.stage == :open and access.is_barred(db, user, id) { :barred } else { :no_list }
  }

  if night.stage != :revealed { return :handed_in }

  actual = access.actual_sky(db, user, id)
  :earned(play_list(night.sheet, saved.order, actual).points())
}

// A night as its instructors have written it.
pub data Script { id: Text, stage: Stage, revision: Int, sheet: Sheet, actual: Weather }

pub fn script(db: State, user: User, id: Str) -> Script {
  night = access.night(db, user, id)
  actual = access.actual_sky(db, user, id)
  Script { id, stage: night.stage, revision: night.revision, sheet: night.sheet, actual }
}

// An open night as a trainee sees it, with the list that they've handed in and its revision.
pub data Desk { id: Text, sheet: Sheet, order: List<Text>?, revision: Int, is_barred: Bool }

pub fn desk(db: State, user: User, id: Str) -> Desk {
  (night, saved) = (access.night(db, user, id), access.list(db, user, id, user.id))
  Desk {
    id,
    sheet: night.sheet,
    order: saved?.order,
    revision: saved?.revision else 0,
    is_barred: access.is_barred(db, user, id),
  }
}

pub data Trainee { key id: Text, name: Text }

// An open night as an instructor sees it, which doesn't include what's in the lists.
pub data Collection { script: Script, handed_in: List<Trainee>, barred_ids: List<Text> }

fn entrants(db: State, user: User, night_id: Str) -> List<Trainee> {
  access.entrants(db, user, night_id).map(id => Trainee { id, name: access.name_of(db, id) })
}

pub data Entry { trainee: Trainee, is_mine: Bool, order: List<Text> }

// A revealed night has no secrets. The page plays each list from this.
pub data Debrief {
  id: Text,
  sheet: Sheet,
  actual: Weather,
  entries: List<Entry>,
  is_instructor: Bool,
}

fn debrief(db: State, user: User, id: Str) -> Debrief {
  // The proofs in privacy.stet can follow a secret that's read in `map`, but not in `filter_map`.
  lists = entrants(db, user, id).map(trainee => (trainee, access.list(db, user, id, trainee.id)))
  Debrief {
    id,
    sheet: access.night(db, user, id).sheet,
    actual: access.actual_sky(db, user, id),
    entries: entries_of(lists, user),
    is_instructor: access.is_instructor(user),
  }
}

fn entries_of(lists: [(Trainee, SavedList?)], user: User) -> List<Entry> {
  lists.filter_map(((trainee, saved)) => {
    some(Entry { trainee, is_mine: trainee.id == user.id, order: try saved?.order })
  })
}

// What a night's screen shows, which depends on its stage and on who is asking.
pub type NightView = writing(Script) | collecting(Collection) | ranking(Desk) | revealed(Debrief)

export query get(user: User, db: State, id: Text) -> NightView {
  claim if db.nights.row(id)?.stage == :revealed {
    succeeds and result is :revealed(shown) and shows_what_was_saved(shown, db, id)
  }

  // A list is rehearsed on the saved sheet too, so it expects the same before the reveal as after.
  claim if succeeds {
    db.nights.row(id)?.sheet == match result {
      :writing(shown) => shown.sheet
      :collecting(shown) => shown.script.sheet
      :ranking(shown) => shown.sheet
      :revealed(shown) => shown.sheet
    }
  }

  match access.night(db, user, id).stage {
    :draft => :writing(script(db, user, id))
    :revealed => :revealed(debrief(db, user, id))
    :open if access.is_instructor(user) => :collecting(Collection {
      script: script(db, user, id),
      handed_in: entrants(db, user, id),
      barred_ids: access.barred(db, user, id),
    })
    :open => :ranking(desk(db, user, id))
  }
}

spec fn shows_what_was_saved(shown: Debrief, db: State, id: Str) -> Bool {
  db.nights.row(id)?.sheet == shown.sheet
    and db.holds_sky(id, shown.actual)
    and (every entry in shown.entries { db.holds_list(id, entry.trainee.id, entry.order) })
    and every trainee_id: Text {
      if db.lists.row((id, trainee_id))?.owner == trainee_id {
        any entry in shown.entries { entry.trainee.id == trainee_id }
      }
    }
}
