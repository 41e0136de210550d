import calls { ExportCall }
import tasks
import test_tabs { css }
import server/scenarios { anonymous, kill, start, wait }
import ./helpers/accounts { new_trainee, signed_in }
import ./helpers/charted_nights { by_value, comet_first, open_first_light }
import ./helpers/requests { desk_of, hand_in_by, handing_in, reveal_by, saved_list, script_of }
import ./helpers/screens { move_up }
import ./main { play }
import ./stages

with scenarios

test "a trainee may replace their list until the reveal, and not after it" {
  play(() => {
    (ines, ann, bo) = (signed_in("admin"), new_trainee("ann"), new_trainee("bo"))
    id = open_first_light(ines)
    hand_in_by(ann, id, comet_first)
    hand_in_by(ann, id, by_value)
    expect saved_list(ann, id) == by_value and saved_list(bo, id) is none

    (anns, bos) = (desk_of(ann, id), desk_of(bo, id))
    reveal_by(ines, id)
    expect ann.send(handing_in(anns, comet_first)) fails e
      and e.message.contains("has been revealed")
    expect bo.send(handing_in(bos, comet_first)) fails e and e.message.contains("has been revealed")
  })
}

test "a list that leaves out, repeats or makes up a job is refused" {
  play(() => {
    ann = new_trainee("ann")
    desk = desk_of(ann, open_first_light(signed_in("admin")))
    wrong: [Text] = ["", "Nova Nova Nova Nova Nova", "{by_value} Nova", "{by_value} Moon"]
    for names in wrong {
      expect ann.send(handing_in(desk, names)) fails e and e.message.contains("exactly once")
    }
  })
}

test "an instructor or a visitor can't hand in a list" {
  play(() => {
    ines = signed_in("admin")
    call = handing_in(desk_of(new_trainee("ann"), open_first_light(ines)), by_value)
    expect ines.send(call) fails e and e.kind is :forbidden
    expect anonymous().send(call) fails e and e.kind is :signed_out
  })
}

test "a request that arrives late doesn't undo a newer list" {
  play(() => {
    (ann, id) = (new_trainee("ann"), open_first_light(signed_in("admin")))
    late = handing_in(desk_of(ann, id), comet_first)
    hand_in_by(ann, id, by_value)
    expect ann.send(late) fails e and e.code == "changed_elsewhere"
    expect saved_list(ann, id) == by_value
  })
}

test "a late request doesn't undo a newer list that's the same as the one that it saw" {
  play(() => {
    (ann, id) = (new_trainee("ann"), open_first_light(signed_in("admin")))
    hand_in_by(ann, id, by_value)
    late = handing_in(desk_of(ann, id), comet_first)
    hand_in_by(ann, id, "Flats Comet Nova Pulsar Quasar")
    hand_in_by(ann, id, by_value)
    expect ann.send(late) fails e and e.code == "changed_elsewhere"
    expect saved_list(ann, id) == by_value
  })
}

test "whatever a trainee hands in, no request from before it is accepted afterward" {
  play(() => {
    (ann, id) = (new_trainee("ann"), open_first_light(signed_in("admin")))
    var held_up = List<ExportCall<()>>()
    for _ in 0..4 {
      held_up.push(handing_in(desk_of(ann, id), "Flats Comet Nova Pulsar Quasar"))
      hand_in_by(ann, id, each(by_value, comet_first))
      for late in held_up {
        expect ann.send(late) fails e and e.code == "changed_elsewhere"
      }
    }
  })
}

test "when a list races with taking the night back, just one of them succeeds" {
  play(() => {
    simulate(only: [], () => {
      (ines, ann) = (signed_in("admin"), new_trainee("ann"))
      id = open_first_light(ines)
      racers = [
        (copy ann, handing_in(desk_of(ann, id), by_value)),
        (copy ines, Server.stages.take_back(Seen.of(script_of(ines, id)))),
      ]
      replies = tasks.map_index(2, i => racers[i].0.post_call(racers[i].1))
      expect replies.count(reply => reply.status() == 200) == 1
      expect replies[0].contains("taken it back") or replies[1].contains("can't be taken back")
    })
  })
}

test "when lists race with the reveal, exactly those that were accepted are played" {
  play(() => {
    simulate(only: [], () => {
      ines = signed_in("admin")
      (id, names) = (open_first_light(ines), ["ann", "bo", "cy"])
      var racers = names.map(name => {
        trainee = new_trainee(name)
        (copy trainee, handing_in(desk_of(trainee, id), by_value))
      })

      racers.push((copy ines, Server.stages.reveal_night(Seen.of(script_of(ines, id)))))
      replies = tasks.map_index(4, i => racers[i].0.post_call(racers[i].1))

      :revealed(debrief) = ines.send(Server.nights.get(id)) else panic("it wasn't revealed")
      for i, name in names {
        is_played = debrief.entries.any(entry => entry.trainee.name == name)
        expect if is_played {
          replies[i].status() == 200
        } else {
          replies[i].contains("has been revealed")
        }
      }
    })
  })
}

test "a list survives a crash, a failing disk and a restart" {
  play(() => {
    (ann, id) = (new_trainee("ann"), open_first_light(signed_in("admin")))
    (retrying, call) =
      (ann.with_header("idempotency-key", "k1"), handing_in(desk_of(ann, id), by_value))
    _ = simulate(() => retrying.post_call(call))
    retrying.send(call)
    kill()
    start([])
    expect saved_list(ann, id) == by_value
  })
}

// ## Through the page

test "a trainee moves a job, hands the list in, and finds it there later" with test_tabs {
  play(() => {
    (ann, id) = (new_trainee("ann"), open_first_light(signed_in("admin")))
    tab = ann.open_tab("/nights/{id}")
    move_up(tab, "Quasar")
    expect tab.is_visible("Not handed in yet")
    tab.click("Hand in this list")
    expect saved_list(ann, id) == "Comet Quasar Nova Pulsar Flats"

    tab.reload()
    expect tab.texts(css(".job-name")) == ["Comet", "Quasar", "Nova", "Pulsar", "Flats"]
    expect tab.texts(css(".rank")) == ["1", "2", "3", "4", "5"]
    expect tab.is_disabled("Hand in this list")

    // A test's tab declines to leave when it's asked.
    move_up(tab, "Flats")
    tab.click("Nights")
    expect tab.is_visible("This isn't the order that you handed in.")
  })
}

test "a rehearsal goes by the forecast, or by a sky that's a step from it" with test_tabs {
  play(() => {
    (ann, id) = (new_trainee("ann"), open_first_light(signed_in("admin")))
    hand_in_by(ann, id, "Flats Nova Comet Quasar Pulsar")
    tab = ann.open_tab("/nights/{id}")
    expect tab.texts(css(".sky")) == ["Clear", "Clear", "Pristine", "Pristine", "Clear", "Hazy"]
    expect tab.is_visible("180 points from 4 jobs")
    expect tab.texts(css(".fate"))
      == ["Would run", "Would run", "Would be outranked", "Would run", "Would run"]
    expect tab.texts(css(".legend > span")) == [
      "Would be observed",
      "Would go to a higher job",
      "Sky would be too poor",
      "Would already be done",
    ]
    expect tab.name_of(css("li:first-child .mark-done")) == "22:00: Would be observed"
    tab.click("A step worse")
    expect tab.is_visible("60 points from 2 jobs")
      and tab.count(css(".fate", text: "Would be weathered out")) == 3
    tab.click("A step better")
    expect tab.texts(css(".sky"))[9..] == ["Pristine", "Pristine", "Clear"]
  })
}

test "a list is handed in whatever the network does" with test_tabs {
  play(() => {
    (ann, id) = (new_trainee("ann"), open_first_light(signed_in("admin")))
    tab = ann.open_tab("/nights/{id}")
    tab.set_network(each(:lost_request(1), :lost_reply(1), :repeat(5s)))
    tab.click("Hand in this list")
    wait(45s)
    expect tab.is_visible("Handed in. You can change it until the reveal.")
    expect not tab.has_text(css("body"), "changed since")
  })
}
