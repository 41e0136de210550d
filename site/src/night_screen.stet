// A night has one address, and what's there follows it from stage to stage.
import ../../src/nights
import ./collecting { Collecting }
import ./debriefing { Debriefing }
import ./layout { Shell }
import ./night_frame { NightFrame }
import ./ranking { Ranking }
import ./unsent_moves
import ./writing { Writing }

view NightScreen(id: Text) at "/nights/{id}" in Shell {
  live night = await Server.nights.get(id)
  var was_sealed_on_arrival = @night is not :revealed(_)

  // The order on a trainee's screen, if they've rearranged it. It outlasts that screen, so that
  // the reveal can say if another was played.
  var last_arranged: List<Text>? = unsent_moves.order_for(id)

  task forget_order_on_promotion {
    run while @night is :writing(_) | :collecting(_)

    @last_arranged = none
    unsent_moves.forget()
  }

  <NightFrame>
    match @night {
      :writing(script) => <Writing script={script}/>
      :collecting(open) => <Collecting
        script={open.script}
        handed_in={open.handed_in}
        barred_ids={open.barred_ids}
      />
      :ranking(desk) => <Ranking desk={desk} on.arrange={@last_arranged = value}/>
      :revealed(debrief) => <Debriefing
        debrief={debrief}
        was_just_revealed={@was_sealed_on_arrival}
        last_arranged={@last_arranged}
      />
    }
  </NightFrame>
}
