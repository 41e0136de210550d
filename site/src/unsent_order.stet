// The order that a trainee has made and hasn't handed in. This file alone keeps it, forgets it, and
// asks or warns her about it.
import json { Json }
import page { Window }
import router
import storage
import widgets/toasts
import ../../share/sheet { Sheet }
import ../../src/lists
import ../../src/nights { Debrief, Desk, NightView }

// Each move is written in two places, which last for different times.
//
// This one lasts until she hands the order in, leaves its night or reloads. A view can't keep it,
// since Back shows a screen as it last was, and starts it over when news comes.
var last_move: Move? = none

data Move { night_id: Text, order: List<Text> }

// This one lasts as long as the tab, and only counts on a screen that has shown her with no list.
// Until a night has a list it can be taken back, which removes her screen without asking.
data RememberedOrder { job_ids: List<Text> = [] }

RememberedOrder is Json

task forget_on_leaving {
  run while @last_move is some(move) and not is_address_of(router.shown_url(), move.night_id)

  @last_move = none
}

// A night's screen has one of these, which lasts from stage to stage.
pub helper unsent_order(night_id: Str, night: NightView) {
  live remembered = storage.slot("order {night_id}", RememberedOrder {}, area: :session)
  live desk: Desk? = if night is :ranking(open) { some(copy open) } else { none }
  live has_no_list = @desk is some(desk) and desk.order is none
  var had_no_list = false

  // The jobs may change again before this screen hears of the reveal.
  var last_sheet: Sheet? = none

  // This is none while her screen just follows her saved list.
  live unsent: List<Text>? = if @last_move is some(move) and move.night_id == night_id {
    some(copy move.order)
  } else if @has_no_list or @had_no_list {
    @remembered.found?.job_ids
  } else {
    none
  }

  // What's on her screen while the night is open.
  pub live order: List<Text> = match @desk {
    some(desk) => desk.sheet.ranked_ids(@unsent else desk.order else [])
    none => []
  }

  pub fn reorder(moved: List<Text>) {
    // A screen stays until the next one has loaded, and by then it's too late to ask.
    if not is_address_of(router.url, night_id) {
      toasts.show("You're leaving this night, so that move wasn't made.", kind: :warning)
      return
    }

    @last_move = Move { night_id, order: moved }
    @remembered.set(RememberedOrder { job_ids: moved })
  }

  // Whether the reveal found her with an order other than the list that was played, if any.
  pub fn was_missed(played: List<Text>?) -> Bool {
    ids = @unsent else return false
    played != (@last_sheet?.ranked_ids(ids) else ids)
  }

  task note_what_she_saw {
    run while @desk is some(desk)
    restart on desk.sheet, @has_no_list

    @last_sheet = copy desk.sheet
    if @has_no_list { @had_no_list = true }
  }

  // Once the order is in, her screen follows the saved list, which another device may replace.
  live is_handed_in = @desk?.order == @order and Server.lists.hand_in.pending.is_empty()
  live is_instructor = night is :writing(_) | :collecting(_)

  task forget {
    run while @unsent is not none and (@is_handed_in or @is_instructor)

    (@last_move, @had_no_list) = (none, false)
  }

  task ask_before_leaving {
    run while @unsent is not none
      and @desk is some(desk)
      and desk.order != @order
      and not desk.is_barred

    await router.ask_before_leaving("You haven't handed in this order. Leave anyway?")
  }
}

// Says on a revealed night that she had no list, or that her earlier one was played.
pub view NotPlayedAlert(debrief: Debrief, unsent: unsent_order) {
  live played = debrief.entries.first_where(entry => entry.is_mine)?.order
  live was_missed = unsent.was_missed(@played)

  // She may have been anywhere on the page.
  task scroll_to_alert {
    run while @was_missed

    Window.scroll_to("not-played")
  }

  if @played is none and not debrief.is_instructor {
    <p id="not-played" class="alert">"You hadn't handed in a list when this night was revealed."</p>
  } else if @played is not none and @was_missed {
    <p id="not-played" class="alert warning" role="status">
      "You hadn't handed in the order that was on your screen, so your earlier order was played."
    </p>
  }
}

fn is_address_of(address: Str, night_id: Str) -> Bool { address.contains("/nights/{night_id}") }
