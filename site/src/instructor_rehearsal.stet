// An instructor's rehearsal, which can be under the actual sky while she peeks. It hands in
// nothing, and her order lasts as long as this view.
import ../../src/nights { Script }
import ./rehearsal { Rehearsal }
import ./sky_choices { SkyChoice, actual_sky, as_forecast, rehearsal_skies, sky_picker }

// From her first move under the actual sky, her order would hint at that sky on a projector. So
// it's secret from then on: it's only shown during the peek, and ends with it.
helper order_with_peek(is_peeking: Bool) {
  var harmless = List<Text>()
  var secret: List<Text>? = none
  pub live shown = if is_peeking { @secret else @harmless } else { @harmless }

  // The list keeps its last move for a screen reader, so it has to start over without a secret one.
  pub var attempt = 0

  pub fn reorder(moved: List<Text>, is_under_actual: Bool) {
    if is_under_actual or @secret is not none { @secret = moved } else { @harmless = moved }
  }

  task end_with_peek {
    run while not is_peeking and @secret is not none

    @secret = none
    @attempt += 1
  }
}

pub view InstructorRehearsal(script: Script, is_peeking: Bool) {
  live is_ready = script.sheet.missing_part(script.actual) is none
  live skies = if @is_ready { offered_skies(script, is_peeking) } else { [] }
  live picker = sky_picker(@skies, as_forecast(script.sheet))
  live is_under_actual = @picker.chosen.id is :actual
  live order = order_with_peek(is_peeking)

  if @is_ready {
    <Rehearsal
      key={@order.attempt}
      heading="Rehearse a list"
      sheet={script.sheet}
      order={script.sheet.ranked_ids(@order.shown)}
      picker={@picker}
      on.reorder={@order.reorder(value, @is_under_actual)}
    >
      view note() {
        if @is_under_actual { " Moves under it are undone when the peek ends." }
      }
      <span class="status end">"This hands in nothing."</span>
    </Rehearsal>
  }
}

fn offered_skies(script: Script, is_peeking: Bool) -> List<SkyChoice> {
  var skies = rehearsal_skies(script.sheet)
  if is_peeking { skies.push(actual_sky(script.actual)) }
  skies
}
