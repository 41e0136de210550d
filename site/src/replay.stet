// What a revealed night's views work out from its debrief.
import ../../share/hindsight { best_order }
import ../../share/hours { Hour }
import ../../share/odds { ExactPoints, luck }
import ../../share/playing { play_list }
import ../../share/timeline { Timeline }
import ../../src/nights { Debrief, Entry }

// Plays a list under the actual sky.
pub fn replay(debrief: Debrief, order: [Text], until: Hour = 24) -> Timeline {
  play_list(debrief.sheet, order, debrief.actual, until: until)
}

// Returns none until the night is over, when the points so far are all that the list earns.
pub fn final_luck(debrief: Debrief, now: Hour, points: Int, expected: ExactPoints) -> ExactPoints? {
  if now < debrief.sheet.outline.hours.to { none } else { luck(points, expected) }
}

pub fn best_list(debrief: Debrief) -> List<Text> {
  best_order(debrief.sheet.jobs, debrief.sheet.outline.hours, debrief.actual).map(job => job.id)
}

pub fn name_of(entry: Entry) -> Text {
  if entry.is_mine { "{entry.trainee.name} (you)" } else { entry.trainee.name }
}
