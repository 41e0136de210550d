// The order that a trainee's moves have made, until she hands it in or leaves its night. A view
// can't keep that, since Back shows a screen as it last was, and starts it over when news comes.
import router

data Moves { night_id: Text, order: List<Text> }

var latest: Moves? = none

task forget_on_leaving {
  run while @latest is some(moves) and not is_address_of(router.shown_url(), moves.night_id)

  forget()
}

pub fn order_for(night_id: Str) -> List<Text>? {
  if @latest is some(moves) and moves.night_id == night_id { some(copy moves.order) } else { none }
}

pub fn keep(night_id: Str, order: List<Text>) { @latest = Moves { night_id, order } }

pub fn forget() { @latest = none }

// A screen stays until the next one has loaded, and by then it's too late to ask.
pub fn is_leaving(night_id: Str) -> Bool { not is_address_of(router.url, night_id) }

fn is_address_of(address: Str, night_id: Str) -> Bool { address.contains("/nights/{night_id}") }
