// Where a trainee puts the jobs in order, rehearses that, and hands it in.
import calls
import icons { Icon }
import ../../src/lists
import ../../src/nights { Desk }
import ./chart { Outlooks }
import ./night_header { NightHeader }
import ./rehearsal { Rehearsal }
import ./sky_choices { as_forecast, rehearsal_skies, sky_picker }

pub view Ranking(desk: Desk, order: List<Text>, on.reorder: List<Text>) {
  live picker = sky_picker(rehearsal_skies(desk.sheet), as_forecast(desk.sheet))

  <NightHeader outline={desk.sheet.outline} stage={:open}>
    if not desk.sheet.outlooks.is_empty() {
      <a class="button" href="#outlooks">
        <Icon name={icons.arrow_down}/>"Compare the forecast and outlooks"
      </a>
    }
  </NightHeader>
  if desk.is_barred {
    <p class="alert warning">
      "You can't hand in a list for this night. You were an instructor or admin at some point after it was created, so you were allowed to see its actual sky."
    </p>
  }
  <Rehearsal
    heading="Drag the jobs into priority order"
    sheet={desk.sheet}
    order={order}
    picker={@picker}
    on.reorder={on.reorder(value)}
  >
    <HandInControls desk={desk} order={order}/>
  </Rehearsal>
  <Outlooks sheet={desk.sheet}/>
}

view HandInControls(desk: Desk, order: List<Text>) {
  live decision = calls.deciding_on(desk)

  <span class="end" role="status">
    if desk.is_barred and desk.order is none {
      <span class="status">"You can only rehearse."</span>
    } else if desk.is_barred {
      <span class="status">"The list that you handed in earlier still counts."</span>
    } else if desk.order is none {
      <span class="status warning">"Not handed in yet"</span>
    } else if desk.order == order {
      <span class="status success">"Handed in. You can change it until the reveal."</span>
    } else {
      <span class="status warning">"This isn't the order that you handed in."</span>
    }
  </span>
  if not desk.is_barred {
    <button
      class="primary"
      disabled={desk.order == order}
      on.click={await Server.lists.hand_in(@decision.seen, order)}
    >
      <Icon name={icons.send}/>"Hand in this list"
    </button>
  }
}
