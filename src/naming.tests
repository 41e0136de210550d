// The standings show only names, so each has to be one person's.
import calls { Edit, ExportCall }
import tasks
import test_tabs { css }
import server/scenarios { TestClient, checkpoint, start, wait }
import ./account { UserName }
import ./helpers/accounts { id_of, invited, mailed_code, signed_in }
import ./helpers/charted_nights { by_value, comet_first, open_first_light }
import ./helpers/requests { hand_in_by, reveal_by }
import ./helpers/screens { shown_order }
import ./main { play }
import ./people
import ./roles { Role }

with scenarios

fn names(staff: TestClient) -> List<Text> {
  staff.send(Server.people.list()).map(person => person.name)
}

test "nobody is invited under the name of someone else, even one who is disabled or invited" {
  play(() => {
    ines = invited("ines", :instructor).0
    ines.send(Server.people.set_disabled(invited("Ann").1, true))
    ines.send(Server.people.invite("Fay", "fay@example.com", :trainee))
    wait(1m)

    since = checkpoint()
    inviting = Server.people.invite(each(" ann ", "FAY", "admin"), "new@example.com", :trainee)
    expect ines.send(inviting) fails e and e.message == "Someone else has that name."
    wait(1m)
    expect since.outgoing_calls("MAIL").is_empty()
      and names(ines) == ["Admin", "ines", "Ann", "Fay"]
  })
}

test "an invitee can be invited again by their own name, and deleting them frees it" {
  play(() => {
    ines = invited("ines", :instructor).0
    for _ in 0..2 {
      since = checkpoint()
      ines.send(Server.people.invite("Fay", "fay@example.com", :trainee))
      _ = mailed_code("fay", since)
    }

    ines.send(Server.people.withdraw(id_of(ines, "fay")))
    ines.send(Server.people.invite("Fay", "new@example.com", :trainee))
    expect names(ines) == ["Admin", "ines", "Fay"]
  })
}

test "an admin who is added at start-up gets a name that nobody has" {
  play(() => {
    signed_in("admin").send(Server.people.invite(" ADMIN 2", "other@example.com", :trainee))
    start(["ADMIN_EMAIL=second@example.com"])
    expect names(signed_in("second")) == ["Admin", " ADMIN 2", "Admin 3"]
  })
}

fn renaming(id: Str, was: UserName, now: UserName) -> ExportCall<UserName> {
  Server.people.rename(id, Edit.of(was, now))
}

test "a corrected name shows in a revealed night, with the same place, points and list"
    with test_tabs {
  play(() => {
    ((ines, _), (eve, _), (cy, _)) = (invited("ines", :instructor), invited("Evee"), invited("Cy"))
    id = open_first_light(ines)
    hand_in_by(eve, id, by_value)
    hand_in_by(cy, id, comet_first)
    reveal_by(ines, id)
    (office, tab) = (ines.open_tab("/people"), cy.open_tab("/nights/{id}"))
    tab.click("Standings")

    office.click("Rename evee@example.com")
    office.type("Name", "cy")
    office.click("Save")
    expect office.has_text(css("dialog"), "Someone else has that name.")
    expect names(ines) == ["Admin", "ines", "Evee", "Cy"]
    office.type("Name", "Eve")
    office.click("Save")
    wait(3s)
    expect tab.texts(css("tbody td:nth-child(-n+3)")) == ["Cy (you)", "1", "90", "Eve", "2", "60"]
    tab.click("Eve")
    expect shown_order(tab) == by_value

    office.click("Rename evee@example.com")
    expect office.value("Name") == "Eve"
    office.type("Name", "EVE")
    office.click("Save")
    expect office.count(css("dialog[open]")) == 0 and eve.send(Server.account.my_name()) == "EVE"
  })
}

table may_correct(editor: Role, other: Role) -> Bool {
  :admin      | _        => true
  :instructor | :trainee => true
  _           | _        => false
}

test "staff correct their own names and those of whom they may disable, and trainees none"
    with test_tabs {
  play(() => {
    (role, other_role) = (each(Role.all), each(Role.all))
    ((ann, ann_id), (_, bo_id)) = (invited("ann", role), invited("bo", other_role))
    (is_staff, is_allowed) = (role != :trainee, may_correct(role, other_role))
    tab = ann.open_tab("/people")
    expect tab.is_visible("Rename ann@example.com") == is_staff
    expect tab.is_visible("Rename bo@example.com") == is_allowed

    calls = [
      (renaming(ann_id, "ann", "Anna"), is_staff),
      (renaming(bo_id, "bo", "Bob"), is_allowed),
    ]
    for (call, works) in calls {
      expect ann.post_call(call).status() == if works { 200 } else { 403 }
    }

    expect (ann.send(Server.people.set_disabled(bo_id, true)) succeeds) == is_allowed
    expect names(signed_in("admin"))
      == ["Admin", if is_staff { "Anna" } else { "ann" }, if is_allowed { "Bob" } else { "bo" }]
  })
}

test "a late correction doesn't undo a newer one, or name someone who has been deleted" {
  play(() => {
    admin = signed_in("admin")
    admin.send(Server.people.invite("Fay", "fay@example.com", :trainee))
    id = id_of(admin, "fay")
    _ = admin.send(renaming(id, "Fay", "Faye"))
    expect admin.send(renaming(id, "Fay", "Fae")) fails e and e.code == "changed_elsewhere"
    admin.send(Server.people.withdraw(id))
    expect admin.send(renaming(id, "Faye", "Fae")) fails e and e.kind is :not_found
  })
}

test "when an invitation and two corrections race for a name, just one gets it" {
  play(() => {
    simulate(only: [], () => {
      (admin, (_, ann_id), (_, bo_id)) = (signed_in("admin"), invited("ann"), invited("bo"))
      racers = [
        admin.new_call(renaming(ann_id, "ann", "Di")),
        admin.new_call(renaming(bo_id, "bo", "di")),
        admin.new_call(Server.people.invite("DI", "di@example.com", :trainee)),
      ]
      replies = tasks.map_index(3, i => racers[i].send())
      expect replies.count(reply => reply.contains("Someone else has that name.")) == 2
      expect names(admin).count(name => name.lower_ascii() == "di") == 1
    })
  })
}
