// A night's sheet is all that trainees are told before they rank its jobs. A form shows the message
// that follows each `where`.
import ./hours { Span }
import ./job { Job }
import ./sky { Weather }

// This is far more than a night has hours for, and about as many as anyone could rank.
pub const max_jobs = 50

pub type Title = Text
  where not it.is_blank() and it.char_count() <= 80, "Enter a title of up to 80 characters."

pub type Briefing = Text where it.char_count() <= 2_000, "Keep the briefing to 2,000 characters."

pub data Outline { title: Title, briefing: Briefing, hours: Span }

pub data Sheet { outline: Outline, jobs: List<Job> = [], forecast: Weather = Map() }
