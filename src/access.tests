import calls { Edit, Seen }
import server/access_test { Customer }
import server/scenarios { TestClient, anonymous }
import server/two_worlds
import ../share/job { JobDetails }
import ../share/outlook { OutlookDetails }
import ./drafts
import ./helpers/accounts { invited, new_trainee, signed_in }
import ./helpers/charted_nights {
  by_value, comet_first, draft_first_light, draft_two_hours, open_first_light,
}
import ./helpers/requests {
  desk_of, hand_in_by, handing_in, open_by, outlooks_of, reveal_by, script_of, take_back_by,
}
import ./jobs
import ./main { play }
import ./nights
import ./outlooks
import ./people
import ./skies
import ./stages

// This fails if a user can see or change what's another's, or use what's only for staff. It finds
// each export by itself. What the app is meant to share is listed here.
test "each route keeps users apart" with scenarios {
  set_time_limit(5m)
  access_test.run(play, set_up_users, [
    :shared("/_calls/account/join"),
    :shared("/_calls/reset/*"),

    // Every trainee ranks the same nights. The tests below cover what those keep secret.
    :shared("/_calls/nights/*"),
    :shared("/_calls/lists/hand_in"),
  ])
}

// The test above lets a `:shared` route send anything. This one plays a scene twice, changing only
// a secret, and fails if any route then sends an outsider something different.
test "only staff can tell what a member's email address is" with scenarios {
  set_time_limit(5m)
  two_worlds.run(play, worlds => {
    (admin, (bo, _)) = (signed_in("admin"), invited("bo"))
    _ = worlds.secretly_either(
      owner: admin,
      outsiders: [bo, anonymous()],
      () => admin.post_call(Server.people.invite("Ann", "ann@example.com", :trainee)),
      () => admin.post_call(Server.people.invite("Ann", "amy@example.com", :trainee)),
    )

    hold_a_whole_night(admin)
  })
}

test "nothing that a trainee reads or does depends on the sealed sky" with scenarios {
  set_time_limit(5m)
  two_worlds.run(play, worlds => {
    (ines, ann) = (signed_in("admin"), new_trainee("ann"))
    id = draft_first_light(ines)
    _ = worlds.secretly_either(
      owner: ines,
      outsiders: [ann, anonymous()],
      () => ines.post_call(Server.skies.set_hour(id, :actual, 12, :pristine)),
      () => ines.post_call(Server.skies.set_hour(id, :actual, 12, :hazy)),
    )

    open_by(ines, id)
    hand_in_by(ann, id, by_value)

    // These calls compare a sky with the saved one, and Ann's guess is right in just one world.
    var guess = script_of(ines, id)
    guess.actual[12] = :pristine
    _ = ann.post_call(Server.stages.take_back(Seen.of(guess)))
    _ = ann.post_call(Server.stages.reveal_night(Seen.of(guess)))

    // Ines tries to run the night again, with this one's sky as an outlook.
    _ = ines.post_call(Server.drafts.reuse_with_sky(id))
    for night in ines.send(Server.nights.list()).filter(night => night.stage is :draft) {
      ines.send(Server.skies.fill_from_forecast(night.id))
      open_by(ines, night.id)
    }

    hold_a_whole_night(ines)
  })
}

test "before the reveal, a trainee can't tell that another has handed in a list" with scenarios {
  set_time_limit(5m)
  two_worlds.run(play, worlds => {
    (ann, bo, id) = (new_trainee("ann"), new_trainee("bo"), open_first_light(signed_in("admin")))
    desk = desk_of(bo, id)
    _ = worlds.secretly(
      owner: bo,
      outsiders: [ann, anonymous()],
      () => bo.post_call(handing_in(desk, by_value)),
    )
    hand_in_by(ann, id, by_value)
    hold_a_whole_night(signed_in("admin"))
  })
}

test "before the reveal, nobody else can tell what's in a list, not even staff" with scenarios {
  set_time_limit(15m)
  two_worlds.run(play, worlds => {
    (admin, (ines, _)) = (signed_in("admin"), invited("ines", :instructor))
    (ann, bo, id) = (new_trainee("ann"), new_trainee("bo"), open_first_light(ines))
    desk = desk_of(bo, id)
    _ = worlds.secretly_either(
      owner: bo,
      outsiders: [admin, ines, ann],
      () => bo.post_call(handing_in(desk, by_value)),
      () => bo.post_call(handing_in(desk, comet_first)),
    )

    // These calls take the whole night, so two_worlds wouldn't aim them at this one.
    for staff in [admin, ines] {
      seen = Seen.of(script_of(staff, id))
      _ = staff.post_call(Server.stages.take_back(seen))
      _ = staff.post_call(Server.stages.open(seen))
      _ = staff.post_call(Server.drafts.delete(seen))
      _ = staff.post_call(handing_in(desk, by_value))
    }

    hand_in_by(ann, id, by_value)
    hold_a_whole_night(ines)
  })
}

test "a trainee can't tell that there's a draft" with scenarios {
  set_time_limit(5m)
  two_worlds.run(play, worlds => {
    (ines, ann) = (signed_in("admin"), new_trainee("ann"))
    _ = worlds.secretly(
      owner: ines,
      outsiders: [ann, anonymous()],
      () => ines.post_call(Server.drafts.load_sample()),
    )

    id = open_first_light(ines)
    hand_in_by(ann, id, by_value)
    hold_a_whole_night(ines)
  })
}

test "a trainee can't tell that another is barred, even after the reveal" with scenarios {
  set_time_limit(5m)
  two_worlds.run(play, worlds => {
    (admin, ann, (bo, bo_id)) = (signed_in("admin"), new_trainee("ann"), invited("bo"))
    ids = [open_first_light(admin), open_first_light(admin)]
    for id in ids { hand_in_by(bo, id, by_value) }
    _ = worlds.secretly(owner: admin, outsiders: [ann, anonymous()], () => {
      admin.send(Server.people.set_role(bo_id, :instructor))
      admin.post_call(Server.people.set_role(bo_id, :trainee))
    })

    hand_in_by(ann, ids[0], by_value)
    reveal_by(admin, ids[1])
    hold_a_whole_night(admin)
  })
}

// Gives a scene a revealed night, and shows two_worlds the calls that it can't make up by itself.
fn hold_a_whole_night(instructor: TestClient) {
  id = open_first_light(instructor)
  take_back_by(instructor, id)
  job = copy script_of(instructor, id).sheet.jobs[0]
  revalued = Edit.of(job.details(), JobDetails { ..job.details(), value: 35 })
  _ = instructor.send(Server.jobs.change(id, job.id, revalued))
  instructor.send(Server.outlooks.add(id, OutlookDetails { name: "Haze", chance: 30 }))
  instructor.send(Server.outlooks.remove(id, Seen.of(outlooks_of(instructor, id)[0])))
  open_by(instructor, id)
  hand_in_by(invited("zoe").0, id, by_value)
  reveal_by(instructor, id)
  _ = instructor.send(Server.drafts.reuse_with_sky(id))
}

test "before the reveal, an instructor's screen doesn't depend on what's in a list" with scenarios {
  play(() => {
    (ines, ann) = (signed_in("admin"), new_trainee("ann"))
    id = open_first_light(ines)
    hand_in_by(ann, id, by_value)
    before = ines.send(Server.nights.get(id))
    hand_in_by(ann, id, comet_first)
    expect ines.send(Server.nights.get(id)) == before
  })
}

test "a trainee who is made an instructor sees the sky, and can't change their list"
    with scenarios {
  play(() => {
    (admin, (ann, ann_id)) = (signed_in("admin"), invited("ann"))
    id = open_first_light(admin)
    hand_in_by(ann, id, by_value)
    desk = desk_of(ann, id)
    admin.send(Server.people.set_role(ann_id, :instructor))
    expect script_of(ann, id).actual.size == 6
    expect ann.send(handing_in(desk, comet_first)) fails e and e.kind is :forbidden
  })
}

// List what a lower role may use after `except`, so that a route that's added later is refused too.
const only_for_admins = """
  /_calls/people/* except /_calls/people/list /_calls/people/invite /_calls/people/withdraw
  /_calls/people/set_disabled /_calls/people/rename
  """

// This is called for each of two users, on one server. If the test can't make an export work, it
// prints a line to add here, and a release waits for that.
fn set_up_users(name: Str) -> Customer {
  (user, signed_out, admin) = (new_trainee(name), new_trainee("old-{name}"), signed_in("admin"))
  expect signed_out.post("/_calls/sign_out", "").status() == 204
  ((clerk, _), (leaver, leaver_id)) =
    (invited("clerk-{name}", :instructor), invited("left-{name}", :instructor))
  hand_in_by(user, open_first_light(clerk), by_value)
  _ = draft_two_hours(clerk)
  Customer {
    people: [user],
    staff: [copy admin, copy clerk],  // They may see every user's data.
    staff_only: [
      "/_calls/drafts/*", "/_calls/jobs/*", "/_calls/outlooks/*", "/_calls/people/*",
      "/_calls/skies/*", "/_calls/stages/*",
    ],
    refused: [(signed_out, "/_calls/account/my_name"), (clerk, only_for_admins)],
    leavers: [(leaver, admin.new_call(Server.people.set_disabled(leaver_id, true)))],
  }
}
