// Whoever has been an instructor or an admin since a night was created is barred from it.
import random
import test_tabs { BrowserTab, css }
import server/scenarios {
  TestClient, checkpoint, kill, power_loss, set_disk_fault, start, wait, write,
}
import ./drafts
import ./helpers/accounts { accepted, id_of, invited, signed_in }
import ./helpers/charted_nights {
  by_value, comet_first, draft_first_light, open_first_light, open_sample,
}
import ./helpers/requests {
  desk_of, hand_in_by, hand_in_first_order, hand_in_reverse_order, handing_in, open_by, reveal_by,
  saved_list, script_of, take_back_by,
}
import ./helpers/screens { move_up }
import ./main { play }
import ./nights
import ./people
import ./roles { Role }
import ./skies

with scenarios

test "a trainee who has been an instructor can't replace her list, and it's played as usual" {
  play(() => {
    (admin, (ann, ann_id)) = (signed_in("admin"), invited("ann"))
    id = open_sample(admin)
    hand_in_first_order(ann, id)

    admin.send(Server.people.set_role(ann_id, each(:instructor, :admin)))
    admin.send(Server.people.set_role(ann_id, :trainee))
    if each(false, true) {
      kill()
      start([])
    }

    expect hand_in_reverse_order(ann, id) fails e and e.kind is :forbidden

    reveal_by(admin, id)
    expect ann.send(Server.nights.list())[0].progress == :earned(360)
  })
}

test "an admin who is added at start-up is shown the nights that exist, and barred from them" {
  play(() => {
    admin = signed_in("admin")
    id = open_first_light(admin)
    start(["ADMIN_EMAIL=second@example.com"])
    second = signed_in("second")
    expect script_of(second, id).actual.size == 6
    admin.send(Server.people.set_role(id_of(admin, "second"), :trainee))
    expect hand_in_by(second, id, by_value) fails e and e.kind is :forbidden
  })
}

test "a server with nobody left to bar starts even on a full disk" {
  play(() => {
    admin = signed_in("admin")
    id = open_first_light(admin)
    power_loss()
    set_disk_fault(:full)
    start([])
    expect script_of(admin, id).actual.size == 6
  })
}

// Sends a request's headers, and holds back its body. The server reads the caller's role here.
fn begin_request(client: TestClient, path: Str) {
  head = [
    "POST {path} HTTP/1.1",
    "host: 127.0.0.1",
    "cookie: {client.login_cookies[0].cut(';').0}",
    "idempotency-key: held",
    "content-type: application/json",
    "content-length: 4000",
  ].join("\r\n")
  expect write("held", "{head}\r\n\r\n", 1s)[0].end is :gave_up  // There is no reply yet.
}

// Sends that body, and returns the reply's status.
fn finish_request(body: Str) -> Int { write("held", body.pad_end(4000), 1s)[0].status() }

test "a request that began before a promotion can't bring a list that was made after it" {
  play(() => {
    (admin, (ann, ann_id), cy) = (signed_in("admin"), invited("ann"), invited("cy").0)
    earlier = open_first_light(admin)
    begin_request(ann, "/_calls/lists/hand_in")
    admin.send(Server.people.set_role(ann_id, :instructor))

    id = if each(false, true) { open_first_light(admin) } else { earlier }
    expect script_of(ann, id).actual.size == 6
    expect finish_request(ann.new_call(handing_in(desk_of(cy, id), by_value)).body) == 403
  })
}

test "a request that began before a demotion can't read the sky of a night that came after it" {
  play(() => {
    (admin, (bo, bo_id)) = (signed_in("admin"), invited("bo", :instructor))
    begin_request(bo, "/_calls/nights/get")
    admin.send(Server.people.set_role(bo_id, :trainee))

    id = open_first_light(admin)
    expect finish_request(bo.new_call(Server.nights.get(id)).body) == 403
    hand_in_by(bo, id, by_value)
  })
}

type Step = give_a_role | disable_and_enable | copy_a_night | open_or_take_back | hand_in | restart

// One night, by the rule on bars in NOTES.md. Each list has an item for each person.
data ModelNight { id: Text, is_open: Bool, has_been_staff: List<Bool>, lists: List<Text?> }

test "whatever happens to roles and nights, just those who were trainees throughout can hand in" {
  set_time_limit(5m)
  play(() => {
    var rng = random.new(each(0..12))
    var roles: List<Role> = [:trainee, :trainee, :instructor]
    var people = List.filled_by(3, i => invited("p{i}", roles[i]))
    admin = signed_in("admin")
    var model: List<ModelNight> = [
      ModelNight {
        id: open_first_light(admin),
        is_open: true,
        has_been_staff: roles.map(role => role != :trainee),
        lists: [none, none, none],
      },
    ]

    for _ in 0..30 {
      (who, at) = (rng.below(3), rng.below(model.size))
      match Step.all[rng.below(Step.all.size)] {
        :give_a_role => {
          roles[who] = [Role.trainee, Role.trainee, Role.instructor, Role.admin][rng.below(4)]
          admin.send(Server.people.set_role(people[who].1, roles[who]))
        }
        :disable_and_enable => {
          admin.send(Server.people.set_disabled(people[who].1, true))
          admin.send(Server.people.set_disabled(people[who].1, false))
          people[who].0 = signed_in("p{who}")
        }
        :copy_a_night => {
          id = admin.send(Server.drafts.reuse(model[at].id))
          admin.send(Server.skies.fill_from_forecast(id))
          has_been_staff = List.filled(3, false)
          model.push(ModelNight { id, is_open: false, has_been_staff, lists: [none, none, none] })
        }
        :open_or_take_back => if model[at].lists.all(list => list is none) {
          toggle_open(admin, edit model[at])
        }
        :hand_in => if model[at].is_open and roles[who] is :trainee {
          try_list(people[who].0, who, edit model[at], [by_value, comet_first][rng.below(2)])
        }
        :restart => {
          kill()
          start([])
        }
      }

      for edit night in model {
        for i, role in roles {
          if role != :trainee { night.has_been_staff[i] = true }
        }
      }
    }

    for (_, id) in people { admin.send(Server.people.set_role(id, :trainee)) }
    for edit night in model {
      if not night.is_open { toggle_open(admin, edit night) }
      for who, (person, _) in people {
        expect saved_list(person, night.id) == night.lists[who]
        try_list(person, who, edit night, "Flats Comet Nova Pulsar Quasar")
      }
    }
  })
}

fn toggle_open(instructor: TestClient, edit night: ModelNight) {
  if night.is_open { take_back_by(instructor, night.id) } else { open_by(instructor, night.id) }
  night.is_open = not night.is_open
}

fn try_list(trainee: TestClient, who: Int, edit night: ModelNight, names: Str) {
  status = trainee.post_call(handing_in(desk_of(trainee, night.id), names)).status()
  expect status == if night.has_been_staff[who] { 403 } else { 200 }
  if status == 200 { night.lists[who] = Text(names) }
  expect saved_list(trainee, night.id) == night.lists[who]
}

// ## Through the page

const reason = "You can't hand in a list for this night. You were an instructor or admin at some point after it was created, so you were allowed to see its actual sky."

fn still_to_come(tab: BrowserTab) -> List<Text> {
  wait(3s)
  tab.texts(css("[aria-label='Still to come'] .name"))
}

test "a former instructor can only rehearse a night, and can enter its copy" with test_tabs {
  set_time_limit(2m)
  play(() => {
    (admin, (bo, bo_id), (cy, _)) = (signed_in("admin"), invited("bo", :instructor), invited("cy"))
    id = draft_first_light(admin)
    admin.send(Server.people.set_role(bo_id, :trainee))
    office = admin.open_tab("/nights/{id}")
    office.click("Open to trainees")
    if each(false, true) {
      office.click("Back to draft")
      office.click("Open to trainees")
    }

    expect still_to_come(office) == ["cy"]
    expect bo.send(handing_in(desk_of(bo, id), by_value)) fails e and e.kind is :forbidden
    hand_in_by(cy, id, by_value)
    expect not cy.open_tab("/nights/{id}").is_visible(reason)

    tab = bo.open_tab("/nights/{id}")
    expect tab.is_visible(reason) and not tab.is_visible("Hand in this list")
    expect tab.is_visible("210 points from 5 jobs")
    move_up(tab, "Nova")
    tab.click("A step worse")
    expect tab.is_visible("60 points from 2 jobs") and tab.texts(css(".job-name"))[0] == "Nova"

    // A test's tab would decline to leave if it were asked.
    tab.click("Nights")
    expect tab.address() == "/" and tab.texts(css(".status")) == ["You can only rehearse"]

    copied = admin.send(Server.drafts.reuse(id))
    admin.send(Server.skies.fill_from_forecast(copied))
    office.visit("/nights/{copied}")
    office.click("Open to trainees")
    expect still_to_come(office) == ["bo", "cy"]
    tab.visit("/nights/{copied}")
    tab.click("Hand in this list")
    expect saved_list(bo, copied) == "Comet Nova Quasar Pulsar Flats"
  })
}

test "open screens follow a bar, and say that an earlier list still counts" with test_tabs {
  play(() => {
    (admin, (ann, ann_id), (_, bo_id)) = (signed_in("admin"), invited("ann"), invited("bo"))
    id = open_first_light(admin)
    hand_in_by(ann, id, by_value)
    (office, tab) = (admin.open_tab("/nights/{id}"), ann.open_tab("/nights/{id}"))
    move_up(tab, "Nova")
    expect still_to_come(office) == ["bo"]
    for person in [ann_id, bo_id] {
      admin.send(Server.people.set_role(person, :instructor))
      admin.send(Server.people.set_role(person, :trainee))
    }

    expect still_to_come(office).is_empty()
    expect office.texts(css("[aria-label='Handed in'] .name")) == ["ann"]
    expect tab.is_visible(reason) and not tab.is_visible("Hand in this list")
    expect tab.is_visible("The list that you handed in earlier still counts.")
    tab.click("Nights")
    expect tab.texts(css(".status")) == ["Your list is in"]
  })
}

fn role_of(staff: TestClient, name: Str) -> Role? {
  staff.send(Server.people.list()).first_where(person => person.name == name)?.role
}

test "an admin is warned before making a trainee staff, and can back out" with test_tabs {
  play(() => {
    (admin, (cy, _), role) = (signed_in("admin"), invited("cy"), each(Role.instructor, Role.admin))
    id = open_first_light(admin)
    hand_in_by(cy, id, by_value)
    office = admin.open_tab("/people")
    office.click("Make cy@example.com {role.name}")
    expect office.has_text(css("dialog"), "never be able to hand in or replace a list")
    office.click("Cancel")
    expect role_of(admin, "cy") == :trainee
    hand_in_by(cy, id, comet_first)

    office.click("Make cy@example.com {role.name}")
    office.click(css("dialog button", text: "Make {role.name}"))
    expect role_of(admin, "cy") == role
  })
}

test "inviting a trainee again as an instructor warns too, and bars them for good" with test_tabs {
  play(() => {
    admin = signed_in("admin")
    id = open_first_light(admin)
    admin.send(Server.people.invite("fay", "fay@example.com", :trainee))
    office = admin.open_tab("/people")
    office.type("Their name", "fay")
    office.type("Their email", "Fay@example.com")
    office.type("Their role", "instructor")
    office.click("Invite")
    office.click("Cancel")
    expect role_of(admin, "fay") == :trainee and office.value("Their name") == "fay"

    office.click("Invite")
    office.click(css("dialog button", text: "Make instructor"))
    expect role_of(admin, "fay") == :instructor and office.value("Their name") == ""
    wait(20s)
    expect desk_of(invited("fay", :trainee).0, id).is_barred
  })
}

test "deleting an instructor's invitation lets that address start afresh as a trainee"
    with test_tabs {
  play(() => {
    ines = signed_in("admin")
    id = open_sample(ines)
    ines.send(Server.people.invite("Fay", "fay@example.com", :instructor))
    ines.send(Server.people.withdraw(id_of(ines, "fay")))
    wait(20s)
    since = checkpoint()
    ines.send(Server.people.invite("Fay", "fay@example.com", :trainee))
    expect still_to_come(ines.open_tab("/nights/{id}")) == ["Fay"]

    fay = accepted("fay", since)
    expect not desk_of(fay, id).is_barred
    hand_in_first_order(fay, id)
    reveal_by(ines, id)
    expect fay.send(Server.nights.list())[0].progress == :earned(360)
  })
}
