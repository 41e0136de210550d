// What the screens read about nights.
import server/backend { User }
import ../share/hours { Span }
import ./access
import ./state { State }

pub type Stage = state.Stage

pub data ListedNight { key id: Text, title: Text, hours: Span, stage: Stage, since: Moment }

// The night that reached its stage last comes first.
export query list(user: User, db: State) -> List<ListedNight> {
  listed = access.nights(db, user).map(((id, night)) => ListedNight {
    id,
    title: night.sheet.outline.title,
    hours: night.sheet.outline.hours,
    stage: night.stage,
    since: night.since,
  })

  listed.sorted_by(night => night.since).reversed()
}
