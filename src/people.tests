import test_tabs { css }
import server/scenarios { checkpoint }
import ./helpers/accounts { accepted, id_of, invited, signed_in }
import ./main { play }

test "an admin invites an instructor, demotes them, and disables them" with scenarios, test_tabs {
  play(() => {
    (office, since) = (signed_in("admin").open_tab("/account"), checkpoint())
    office.click("People")
    office.type("Their name", "ann")
    office.type("Their email", "ann@example.com")
    office.type("Their role", "instructor")
    office.click("Invite")

    ann = accepted("ann", since)
    expect ann.send(Server.people.list()).size == 2
    office.click("Make ann@example.com trainee")
    expect ann.send(Server.people.list()) fails e and e.kind is :forbidden
    office.click("Disable ann@example.com")
    expect ann.send(Server.people.list()) fails e and e.kind is :signed_out
  })
}

test "instructors can't give a role, or change their equals or an admin" with scenarios {
  play(() => {
    ((ann, _), _) = (invited("ann", :instructor), invited("bo", :instructor))
    inviting = Server.people.invite("cy", "cy@example.com", :instructor)
    expect ann.send(inviting) fails e and e.kind is :forbidden
    for person in ann.send(Server.people.list()) {
      expect ann.send(Server.people.set_disabled(person.id, true)) fails e and e.kind is :forbidden
    }
  })
}

test "an admin can disable another, even the first, but not themselves" with scenarios {
  play(() => {
    ((ann, ann_id), first) = (invited("ann", :admin), signed_in("admin"))
    ann.send(Server.people.set_disabled(id_of(ann, "admin"), true))
    expect first.send(Server.people.list()) fails e and e.kind is :signed_out
    expect ann.send(Server.people.set_disabled(ann_id, true)) fails e and e.kind is :forbidden
  })
}

test "on a phone, each person's buttons are together below their name" with scenarios, test_tabs {
  play(() => {
    _ = invited("ann")
    tab = signed_in("admin").open_tab("/people")
    tab.resize(each(320, 390), 800)
    for row in ["li:first-child", "li:last-child"] {
      name = tab.bounding_box(css("main {row} > div"))
      buttons = tab.bounding_boxes(css("main {row} button"))
      expect buttons[0].x == name.x and buttons.all(button => button.y >= name.y + name.height)
    }

    expect not tab.overflows_horizontally(css("main"))
  })
}
