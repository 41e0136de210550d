import calls { Edit, ExportCall }
import test_tabs { css }
import server/scenarios { TestClient, wait }
import ../share/scheduling { job_of }
import ./drafts
import ./helpers/accounts { invited, new_trainee, signed_in }
import ./helpers/charted_nights { by_value, draft_first_light, first_light, open_first_light }
import ./helpers/requests { hand_in_by, open_by, reveal_by, script_of, take_back_by }
import ./jobs
import ./main { play }
import ./people
import ./skies

with scenarios

test "an instructor is told what's missing from a night that can't open yet" {
  play(() => {
    ines = signed_in("admin")
    id = ines.send(Server.drafts.create(first_light))
    expect refusal_to_open(ines, id) == "Add a job before you open the night."
    ines.send(Server.jobs.add(id, job_of("Comet", 1, 10, 16).details()))
    for hour in 10..15 {
      ines.send(Server.skies.set_hour(id, :forecast, hour, :clear))
    }

    ines.send(Server.skies.fill_from_forecast(id))
    expect refusal_to_open(ines, id) == "Give every hour a forecast before you open the night."
    ines.send(Server.skies.set_hour(id, :forecast, 15, :clear))
    expect refusal_to_open(ines, id) == "Give every hour an actual sky before you open the night."
    ines.send(Server.skies.set_hour(id, :actual, 15, :clear))
    expect refusal_to_open(ines, id) is none
  })
}

fn refusal_to_open(instructor: TestClient, id: Str) -> Text? {
  open_by(instructor, id) catch e { return e.message }

  none
}

test "a night isn't opened with a sky that its instructor hasn't seen" {
  play(() => {
    ines = signed_in("admin")
    id = draft_first_light(ines)
    stale = script_of(ines, id)
    ines.send(Server.skies.set_hour(id, :actual, 10, :overcast))
    expect ines.send(Server.stages.open(Seen.of(stale))) fails e and e.code == "changed_elsewhere"
  })
}

test "an open night can't be edited until it's taken back" {
  play(() => {
    ines = signed_in("admin")
    id = open_first_light(ines)
    script = script_of(ines, id)
    comet = script.sheet.jobs[0]
    replies = [
      ines.post_call(Server.drafts.set_outline(id, Edit.of(first_light, first_light))),
      ines.post_call(Server.drafts.delete(Seen.of(script))),
      ines.post_call(Server.jobs.add(id, job_of("Moon", 1, 10, 16).details())),
      ines.post_call(Server.jobs.change(id, comet.id, Edit.of(comet.details(), comet.details()))),
      ines.post_call(Server.jobs.remove(id, Seen.of(comet))),
      ines.post_call(Server.skies.set_hour(id, :actual, 10, :clear)),
      ines.post_call(Server.skies.fill_from_forecast(id)),
    ]
    for reply in replies { expect reply.contains("This night has been opened") }

    ines.send(Server.stages.take_back(Seen.of(script)))
    ines.send(Server.skies.set_hour(id, :actual, 10, :clear))
  })
}

test "only an instructor reveals a night, only once it's open, and for good" {
  play(() => {
    (ines, ann) = (signed_in("admin"), new_trainee("ann"))
    expect reveal_by(ines, draft_first_light(ines)) fails e
      and e.message == "This night isn't open."

    seen = Seen.of(script_of(ines, open_first_light(ines)))
    expect ann.send(Server.stages.reveal_night(seen)) fails e and e.kind is :forbidden
    ines.send(Server.stages.reveal_night(seen))
    expect ines.send(Server.stages.take_back(seen)) fails e
      and e.message.contains("has been revealed")
  })
}

test "a late request doesn't reveal a night that has since been taken back and reopened" {
  play(() => {
    ines = signed_in("admin")
    id = open_first_light(ines)
    late = Server.stages.reveal_night(Seen.of(script_of(ines, id)))
    take_back_by(ines, id)
    open_by(ines, id)
    expect ines.send(late) fails e and e.code == "changed_elsewhere"
  })
}

test "once a night has changed stage, no decision from before is accepted" {
  play(() => {
    ines = signed_in("admin")
    id = draft_first_light(ines)
    var held_up = List<ExportCall<()>>()
    for _ in 0..5 {
      seen = Seen.of(script_of(ines, id))
      (open, take_back) = (Server.stages.open(seen), Server.stages.take_back(seen))
      held_up += [open, take_back, Server.stages.reveal_night(seen), Server.drafts.delete(seen)]
      ines.send(if seen.value.stage is :draft { open } else { take_back })
      for late in held_up { expect ines.send(late) fails e and e.kind is :invalid }
    }
  })
}

test "an instructor opens a night, watches a list come in, and reveals it" with test_tabs {
  play(() => {
    (ines, ann, _, _) =
      (signed_in("admin"), new_trainee("ann"), new_trainee("bo"), new_trainee("cy"))
    id = draft_first_light(ines)
    ines.send(Server.people.set_disabled(invited("gone").1, true))
    tab = ines.open_tab("/nights/{id}")
    tab.click("Open to trainees")
    tab.click("Back to draft")
    tab.click("Open to trainees")

    hand_in_by(ann, id, by_value)
    wait(3s)
    expect tab.texts(css("[aria-label='Handed in'] .name")) == ["ann"]
    expect tab.texts(css("[aria-label='Still to come'] .name")) == ["bo", "cy"]
    expect tab.is_visible("Still to come (2)") and not tab.is_visible("Back to draft")

    actual_sky = css("[aria-label='Actual sky'] small")
    expect tab.texts(actual_sky).is_empty()
    tab.click("Peek at the actual sky")
    expect tab.texts(actual_sky) == ["Hazy", "Clear", "Overcast", "Clear", "Hazy", "Pristine"]

    tab.click("Reveal the night")
    expect tab.has_text(css("dialog"), "1 list has been handed in.")
    tab.click("Reveal it")
    expect ann.send(Server.nights.list())[0].stage is :revealed
  })
}
