// An observing job takes one hour. A form shows the message that follows each `where`.
import fields
import ./hours { Span }
import ./sky { Sky }

pub type JobName = Text
  where not it.is_blank() and it.char_count() <= 60, "Enter a name of up to 60 characters."

pub type Points = Int where 1 <= it <= 999, "Enter a value from 1 to 999."

// `with_noun` would put a comma in 1998, and the screens write points without one.
pub fn points_label(points: Int) -> Text {
  if points == 1 { "1 point" } else { "{points} points" }
}

expect [0, 1, 1998].map(points_label) == ["0 points", "1 point", "1998 points"]

pub type Need = Sky where it != :overcast, "The dome stays shut while it's overcast."

// `needs` is the worst sky that will do.
pub data Job { key id: Text, name: JobName, value: Points, window: Span, needs: Need }

pub Job is fields.Fields

// The parts of a job that an instructor types.
pub data JobDetails { name: JobName, value: Points, window: Span, needs: Need }

pub fn Job.new(id: Str, details: JobDetails) -> Job {
  JobDetails { name, value, window, needs } = details
  Job { id, name, value, window, needs }
}

pub fn Job.details(self) -> JobDetails {
  JobDetails { name: @name, value: @value, window: @window, needs: @needs }
}
