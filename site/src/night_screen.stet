// A night has one address, and what's there follows it from stage to stage.
import ../../src/nights
import ./collecting { Collecting }
import ./debriefing { Debriefing }
import ./layout { Shell }
import ./night_frame { NightFrame }
import ./ranking { Ranking }
import ./unsent_order { NotPlayedAlert, unsent_order }
import ./writing { Writing }

view NightScreen(id: Text) at "/nights/{id}" in Shell {
  live night = await Server.nights.get(id)
  var was_sealed_on_arrival = @night is not :revealed(_)
  live unsent = unsent_order(id, @night)

  <NightFrame>
    match @night {
      :writing(script) => <Writing script={script}/>
      :collecting(open) => <Collecting
        script={open.script}
        handed_in={open.handed_in}
        barred_ids={open.barred_ids}
      />
      :ranking(desk) => <Ranking
        desk={desk}
        order={@unsent.order}
        on.reorder={@unsent.reorder(value)}
      />
      :revealed(debrief) => <Debriefing
        debrief={debrief}
        was_just_revealed={@was_sealed_on_arrival}
      >
        <NotPlayedAlert debrief={debrief} unsent={@unsent}/>
      </Debriefing>
    }
  </NightFrame>
}
