// What instructors and trainees ask of the server about a night, without a page.
//
// `Server.FILE.NAME(…)` makes the call that the page would. A client's `send` sends it and returns
// the result, or fails as it would on the page. `post_call` returns the whole reply.
import calls { Edit, ExportCall, Seen }
import server/scenarios { TestClient }
import ../../share/outlook { Chance, Outlook, OutlookDetails }
import ../../share/sky { Sky }
import ../lists
import ../nights { Desk, Script }
import ../outlooks
import ../skies { Record }
import ../stages

// ## An instructor's

pub fn script_of(instructor: TestClient, id: Str) -> Script {
  match instructor.send(Server.nights.get(id)) {
    :writing(script) => script
    :collecting(collection) => collection.script
    else => panic("that isn't an instructor's view")
  }
}

pub fn outlooks_of(instructor: TestClient, id: Str) -> List<Outlook> {
  script_of(instructor, id).sheet.outlooks
}

// Writes the hours from 22:00 on.
pub fn write_sky(instructor: TestClient, id: Str, record: Record, hourly: [Sky]) {
  for i, sky in hourly {
    instructor.send(Server.skies.set_hour(id, record, 10 + i, sky))
  }
}

pub fn add_by(instructor: TestClient, id: Str, name: Str, chance: Chance) {
  instructor.send(Server.outlooks.add(id, OutlookDetails { name, chance }))
}

pub fn change_first(instructor: TestClient, id: Str, name: Str, chance: Chance) {
  first = copy outlooks_of(instructor, id)[0]
  change = Edit.of(first.details(), OutlookDetails { name, chance })
  _ = instructor.send(Server.outlooks.change(id, first.id, change))
}

pub fn open_by(instructor: TestClient, id: Str) {
  instructor.send(Server.stages.open(Seen.of(script_of(instructor, id))))
}

pub fn take_back_by(instructor: TestClient, id: Str) {
  instructor.send(Server.stages.take_back(Seen.of(script_of(instructor, id))))
}

pub fn reveal_by(instructor: TestClient, id: Str) {
  instructor.send(Server.stages.reveal_night(Seen.of(script_of(instructor, id))))
}

// ## A trainee's

pub fn desk_of(trainee: TestClient, id: Str) -> Desk {
  :ranking(desk) = trainee.send(Server.nights.get(id)) else panic("that isn't a trainee's view")
  desk
}

// The call that hands in the jobs that have these names, in this order.
pub fn handing_in(desk: Desk, names: Str) -> ExportCall<()> {
  ids = names.words()
    .list()
    .map(name => desk.sheet.jobs.first_where(job => job.name == name)?.id else Text(name))
  Server.lists.hand_in(Seen.of(desk), ids)
}

pub fn hand_in_by(trainee: TestClient, id: Str, names: Str) {
  trainee.send(handing_in(desk_of(trainee, id), names))
}

// Hands in the jobs in the order that the night lists them.
pub fn hand_in_first_order(trainee: TestClient, id: Str) {
  desk = desk_of(trainee, id)
  trainee.send(Server.lists.hand_in(Seen.of(desk), desk.sheet.jobs.map(job => job.id)))
}

pub fn hand_in_reverse_order(trainee: TestClient, id: Str) {
  desk = desk_of(trainee, id)
  trainee.send(Server.lists.hand_in(Seen.of(desk), desk.sheet.jobs.reversed().map(job => job.id)))
}

pub fn saved_list(trainee: TestClient, id: Str) -> Text? {
  desk = desk_of(trainee, id)
  desk.sheet.ranked(try desk.order).map(job => Text(job.name)).join(" ")
}
