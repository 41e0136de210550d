// A revealed night.
import ../../src/nights { Debrief }
import ./night_header { NightHeader, ReuseButton }
import ./playback { Playback }

pub view Debriefing(debrief: Debrief, was_just_revealed: Bool) {
  live own = debrief.entries.first_where(entry => entry.is_mine)

  <NightHeader outline={debrief.sheet.outline} stage={:revealed}>
    if debrief.is_instructor { <ReuseButton night_id={debrief.id}/> }
  </NightHeader>
  if @own is some(own) {
    <Playback
      debrief={debrief}
      ranked={debrief.sheet.ranked(own.order)}
      starts_playing={was_just_revealed}
    />
  } else if not debrief.is_instructor {
    <p class="alert">"You hadn't handed in a list when this night was revealed."</p>
  }
}
