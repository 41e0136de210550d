// Where a trainee puts the jobs in order, rehearses that, and hands it in.
import calls
import icons { Icon }
import json { Json }
import router
import storage
import widgets/toasts
import ../../src/lists
import ../../src/nights { Desk }
import ./chart { Outlooks }
import ./night_header { NightHeader }
import ./rehearsal { Rehearsal }
import ./unsent_moves

data RememberedOrder { job_ids: List<Text> = [] }

RememberedOrder is Json

// `on.arrange` gives the order on screen, or none while that just follows what's saved.
pub view Ranking(desk: Desk, on.arrange: List<Text>?) {
  // Until a night has a list it can be taken back, which removes this view without asking. So the
  // tab remembers the order for a trainee who has yet to hand one in.
  live remembered = storage.slot("order {desk.id}", RememberedOrder {}, area: :session)

  // This is none unless the trainee has an order that isn't handed in.
  var rearranged: List<Text>? = unsent_moves.order_for(desk.id)
    else (if desk.order is none { @remembered.found?.job_ids } else { none })

  live order = desk.sheet.ranked(@rearranged else desk.order else []).map(job => job.id)

  fn reorder(moved: List<Text>) {
    if unsent_moves.is_leaving(desk.id) {
      toasts.show("You're leaving this night, so that move wasn't made.", kind: :warning)
      return
    }

    @rearranged = moved
    unsent_moves.keep(desk.id, moved)
    @remembered.set(RememberedOrder { job_ids: moved })
  }

  // Once an order is in, the screen follows the saved list, which another device may replace.
  task forget_sent_order {
    run while @rearranged is not none
      and desk.order == @order
      and Server.lists.hand_in.pending.is_empty()

    @rearranged = none
    unsent_moves.forget()
  }

  task report_order {
    restart on @rearranged, @order

    on.arrange(if @rearranged is none { none } else { some(@order) })
  }

  task keep_unsent_order {
    run while @rearranged is not none and desk.order != @order and not desk.is_barred

    await router.ask_before_leaving("You haven't handed in this order. Leave anyway?")
  }

  <NightHeader outline={desk.sheet.outline} stage={:open}>
    if not desk.sheet.outlooks.is_empty() {
      <a class="button" href="#outlooks">
        <Icon name={icons.arrow_down}/>"Compare the forecast and outlooks"
      </a>
    }
  </NightHeader>
  if desk.is_barred {
    <p class="alert warning">
      "You can't hand in a list for this night. You were an instructor or admin at some point after it was created, so you were allowed to see its actual sky."
    </p>
  }
  <Rehearsal
    heading="Drag the jobs into priority order"
    sheet={desk.sheet}
    order={@order}
    on.reorder={reorder(value)}
  >
    <HandInControls desk={desk} order={@order}/>
  </Rehearsal>
  <Outlooks sheet={desk.sheet}/>
}

view HandInControls(desk: Desk, order: List<Text>) {
  live decision = calls.deciding_on(desk)

  <span class="end" role="status">
    if desk.is_barred and desk.order is none {
      <span class="status">"You can only rehearse."</span>
    } else if desk.is_barred {
      <span class="status">"The list that you handed in earlier still counts."</span>
    } else if desk.order is none {
      <span class="status warning">"Not handed in yet"</span>
    } else if desk.order == order {
      <span class="status success">"Handed in. You can change it until the reveal."</span>
    } else {
      <span class="status warning">"This isn't the order that you handed in."</span>
    }
  </span>
  if not desk.is_barred {
    <button
      class="primary"
      disabled={desk.order == order}
      on.click={await Server.lists.hand_in(@decision.seen, order)}
    >
      <Icon name={icons.send}/>"Hand in this list"
    </button>
  }
}
