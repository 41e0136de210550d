// A night's sheet is all that trainees are told before they rank its jobs. A form shows the message
// that follows each `where`.
import ./hours { Span }
import ./job { Job }
import ./outlook { Outlook }
import ./sky { Weather, is_written }

// This is far more than a night has hours for, and about as many as anyone could rank.
pub const max_jobs = 50

pub const max_outlooks = 4

pub type Title = Text
  where not it.is_blank() and it.char_count() <= 80, "Enter a title of up to 80 characters."

pub type Briefing = Text where it.char_count() <= 2_000, "Keep the briefing to 2,000 characters."

pub data Outline { title: Title, briefing: Briefing, hours: Span }

pub data Sheet {
  outline: Outline,
  jobs: List<Job> = [],
  forecast: Weather = Map(),
  outlooks: List<Outlook> = [],
}

// In percent.
pub fn Sheet.forecast_chance(self) -> Int {
  claim result + @outlooks.sum(outlook => Int(outlook.chance)) == 100

  100 - @outlooks.sum(outlook => Int(outlook.chance))
}

// Says what an instructor still has to write before the night can open.
pub fn Sheet.missing_part(self, actual: Weather) -> Text? {
  claim (result is none)
    == (@jobs.size > 0 and every hour in @outline.hours.from..@outline.hours.to {
      @forecast.has(hour)
        and actual.has(hour)
        and every outlook in @outlooks { outlook.weather.has(hour) }
    })

  if @jobs.is_empty() { return "Add a job before you open the night." }
  if not is_written(@forecast, @outline.hours) {
    return "Give every hour a forecast before you open the night."
  }

  for outlook in @outlooks {
    if not is_written(outlook.weather, @outline.hours) {
      return "“{outlook.name}” lacks an hour. Give it a sky for every hour before you open the night."
    }
  }

  if not is_written(actual, @outline.hours) {
    return "Give every hour an actual sky before you open the night."
  }

  none
}

pub spec fn Sheet.has_distinct_ids(self) -> Bool { @jobs.all_distinct(job => job.id) }

// Whether `order` has the id of each job exactly once, and nothing else.
pub fn Sheet.is_ranked_by(self, order: [Text]) -> Bool {
  // A mutation and a rule both call this, so only these claims would notice a mistake in it.
  claim if result {
    every job in @jobs { order.has(job.id) }
  }

  claim if result {
    every id in order {
      order.count(other => other == id) == 1 and any job in @jobs { job.id == id }
    }
  }

  // Every such order is accepted.
  claim if @has_distinct_ids() and is_permutation(order, @jobs.map(job => job.id)) { result }

  order.all(id => @jobs.any(job => job.id == id))
    and @jobs.all(job => order.count(id => id == job.id) == 1)
}

// The jobs in the order of these ids. Any that `order` leaves out come last.
pub fn Sheet.ranked(self, order: [Text]) -> List<Job> {
  claim is_permutation(result, @jobs)

  // A list that can be handed in is played in exactly its own order.
  claim if @has_distinct_ids() and @is_ranked_by(order) { result.map(job => job.id) == order }

  sorted = @jobs.sorted_by(job => place_in(order, job.id))
  prove if @has_distinct_ids() and @is_ranked_by(order) { sorted.map(job => job.id) == order } by {
    sorting_restores(order, sorted.map(job => job.id))
  }

  sorted
}

pub fn Sheet.ranked_ids(self, order: [Text]) -> List<Text> { @ranked(order).map(job => job.id) }

fn place_in(order: [Text], id: Str) -> Int { order.find(id) else order.size }

// If a list has no repeats, then sorting its items by their places in it gives that list back.
proof fn sorting_restores(order: [Text], ids: [Text]) {
  require order.all_distinct(id => id), ids.all_distinct(id => id)
  require every id in ids { order.has(id) }
  require every id in order { ids.has(id) }
  require every i in 1..ids.size { place_in(order, ids[i - 1]) <= place_in(order, ids[i]) }
  claim ids == order

  same_members_sorted(ids, order, (a, b) => place_in(order, a) < place_in(order, b))
}
