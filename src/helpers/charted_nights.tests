// The nights that scenes use. Answers are worked out by hand from the charts here.
import server/scenarios { TestClient }
import ../../share/hours { Span }
import ../../share/scheduling { job_of }
import ../../share/sheet { Outline }
import ../../share/sky { Sky }
import ../drafts
import ../jobs
import ../skies
import ./accounts { new_trainee }
import ./requests { add_by, hand_in_by, open_by, outlooks_of, write_sky }

// ## First light

// From 22:00 to 04:00.
pub const first_light = Outline {
  title: "First light",
  briefing: "",
  hours: Span { from: 10, to: 16 },
}

// Opens the night that most scenes use, and returns its id. An x marks each hour of a window.
//
//                      22     23     00        01        02     03
//   Forecast           clear  clear  pristine  pristine  clear  hazy
//   Actual             hazy   clear  overcast  clear     hazy   pristine
//   Comet  30 clear    x      x
//   Nova   50 clear    x      x      x         x
//   Quasar 80 pristine               x         x
//   Pulsar 40 clear                                      x
//   Flats  10 hazy     x      x      x         x         x      x
pub fn open_first_light(instructor: TestClient) -> Text {
  id = draft_first_light(instructor)
  open_by(instructor, id)
  id
}

pub fn draft_first_light(instructor: TestClient) -> Text {
  id = instructor.send(Server.drafts.create(first_light))
  listed = [
    job_of("Comet", 30, 10, 12, :clear),
    job_of("Nova", 50, 10, 14, :clear),
    job_of("Quasar", 80, 12, 14, :pristine),
    job_of("Pulsar", 40, 14, 15, :clear),
    job_of("Flats", 10, 10, 16, :hazy),
  ]
  for job in listed { instructor.send(Server.jobs.add(id, job.details())) }

  forecast: [Sky] = [:clear, :clear, :pristine, :pristine, :clear, :hazy]
  actual: [Sky] = [:hazy, :clear, :overcast, :clear, :hazy, :pristine]
  for i in 0..6 {
    instructor.send(Server.skies.set_hour(id, :forecast, 10 + i, forecast[i]))
    instructor.send(Server.skies.set_hour(id, :actual, 10 + i, actual[i]))
  }

  id
}

pub const by_value = "Quasar Nova Pulsar Comet Flats"
pub const comet_first = "Comet Nova Quasar Pulsar Flats"

// ## Two hours

pub const two_hours = Outline { title: "Two hours", briefing: "", hours: Span { from: 10, to: 12 } }

// Drafts the night that the scenes about odds use, and returns its id.
//
//                       22        23
//   Forecast 65%        pristine  pristine
//   Haze     30%        pristine  hazy
//   Cloud     5%        overcast  overcast
//   Actual              pristine  pristine
//   Quasar 90 pristine  x         x
//   Comet  40 clear     x
//   Survey 20 hazy      x         x
pub fn draft_two_hours(instructor: TestClient) -> Text {
  id = instructor.send(Server.drafts.create(two_hours))
  listed = [
    job_of("Quasar", 90, 10, 12, :pristine),
    job_of("Comet", 40, 10, 11, :clear),
    job_of("Survey", 20, 10, 12, :hazy),
  ]
  for job in listed { instructor.send(Server.jobs.add(id, job.details())) }

  write_sky(instructor, id, :forecast, [:pristine, :pristine])
  write_sky(instructor, id, :actual, [:pristine, :pristine])
  add_by(instructor, id, "Haze", 30)
  add_by(instructor, id, "Cloud", 5)
  saved = outlooks_of(instructor, id)
  write_sky(instructor, id, :outlook(saved[0].id), [:pristine, :hazy])
  write_sky(instructor, id, :outlook(saved[1].id), [:overcast, :overcast])
  id
}

pub fn open_two_hours(instructor: TestClient) -> Text {
  id = draft_two_hours(instructor)
  open_by(instructor, id)
  id
}

// Returns Ann.
pub fn hand_in_four_lists(id: Str) -> TestClient {
  ann = new_trainee("ann")
  hand_in_by(ann, id, "Comet Quasar Survey")
  hand_in_by(new_trainee("bo"), id, "Quasar Comet Survey")
  hand_in_by(new_trainee("cy"), id, "Survey Quasar Comet")
  hand_in_by(new_trainee("di"), id, "Quasar Survey Comet")
  ann
}

// ## The sample, which is in src/sample.stet

pub fn open_sample(instructor: TestClient) -> Text {
  id = instructor.send(Server.drafts.load_sample())
  open_by(instructor, id)
  id
}
