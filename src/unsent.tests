// A trainee's order that isn't handed in, when she leaves its screen and comes back.
import test_tabs { BrowserTab, css }
import server/scenarios { TestClient, wait }
import ./helpers/accounts { invited, new_trainee, signed_in }
import ./helpers/charted_nights { by_value, open_first_light, open_sample }
import ./helpers/requests { hand_in_by, hand_in_reverse_order, reveal_by, saved_list }
import ./helpers/screens {
  earlier_was_played, is_in_view, move_up, no_list, points_shown, shown_order,
}
import ./main { play }
import ./nights
import ./people
import ./roles { Role }

with scenarios

// A test's tab declines to leave when it's asked.
fn asks_before_leaving(tab: BrowserTab) -> Bool {
  tab.click("Nights")
  tab.address() != "/"
}

// Back shows the night as it was, and she moves a job before the news has come.
fn go_back_and_move_the_quasar(tab: BrowserTab, is_offline: Bool) {
  if is_offline {
    tab.set_network(:offline)
  } else {
    tab.set_network(:late_reply(5s), only: "nights/get")
  }

  tab.back()
  for _ in 0..2 { move_up(tab, "Lensed quasar") }
  expect tab.texts(css(".job-name"))[2] == "Lensed quasar"
  tab.set_network(:ok)
  wait(1m)
}

fn points_of(trainee: TestClient) -> Int? {
  :earned(points) = trainee.send(Server.nights.list())[0].progress else return none
  points
}

test "moves that are made after Back outlast a list from another device" with test_tabs {
  set_time_limit(2m)
  play(() => {
    (ines, ann) = (signed_in("admin"), new_trainee("ann"))
    id = open_sample(ines)
    tab = ann.open_tab("/nights/{id}")
    if each(true, false) { tab.click("Hand in this list") }
    tab.click("Nights")
    hand_in_reverse_order(ann, id)

    go_back_and_move_the_quasar(tab, each(true, false))
    expect tab.texts(css(".job-name"))[..3]
      == ["Comet low in the west", "Variable star survey", "Lensed quasar"]
    expect tab.is_visible("This isn't the order that you handed in.") and asks_before_leaving(tab)
    reveal_by(ines, id)
    expect points_of(ann) == 270
  })
}

test "a trainee who moves a job after Back, and after the reveal, is told that it wasn't played"
    with test_tabs {
  set_time_limit(2m)
  play(() => {
    (ines, ann) = (signed_in("admin"), new_trainee("ann"))
    id = open_sample(ines)
    tab = ann.open_tab("/nights/{id}")
    tab.click("Hand in this list")
    tab.click("Nights")
    reveal_by(ines, id)

    go_back_and_move_the_quasar(tab, each(true, false))
    expect tab.texts(css(".alert")) == [earlier_was_played]
    expect is_in_view(tab, css(".alert"), 800)
    expect points_shown(tab) == "360"
  })
}

type News = nothing | list_from_phone | reveal_alone | list_and_reveal

test "however a trainee's screen fell behind, her moves are kept or she's told, and no others are"
    with test_tabs {
  set_time_limit(5m)
  play(() => {
    (ines, ann) = (signed_in("admin"), new_trainee("ann"))
    id = open_first_light(ines)
    var saved: Text? = each(none, some(Text("Comet Nova Quasar Pulsar Flats")))
    if saved is some(names) { hand_in_by(ann, id, names) }
    tab = ann.open_tab("/nights/{id}")

    (has_left, news, has_moved) = (each(true, false), each(News.all), each(true, false))
    if has_left { tab.click("Nights") }
    tab.set_network(:offline)
    if news is :list_from_phone | :list_and_reveal {
      hand_in_by(ann, id, by_value)
      saved = Text(by_value)
    }

    is_revealed = news is :reveal_alone | :list_and_reveal
    if is_revealed { reveal_by(ines, id) }
    if has_left { tab.back() }
    if has_moved { move_up(tab, "Flats") }
    tab.set_network(:ok)
    wait(10s)

    if not is_revealed {
      unmoved = saved else "Comet Nova Quasar Pulsar Flats"
      expect shown_order(tab) == if has_moved { "Comet Nova Quasar Flats Pulsar" } else { unmoved }
      expect saved_list(ann, id) == saved and asks_before_leaving(tab) == has_moved
    } else if has_moved {
      expect tab.texts(css(".alert")) == [if saved is none { no_list } else { earlier_was_played }]
      expect is_in_view(tab, css(".alert"), 800)
    } else {
      expect not tab.is_visible(earlier_was_played)
    }
  })
}

test "a trainee is told if she moves a job while a slow link is taking her away" with test_tabs {
  play(() => {
    (ann, id) = (new_trainee("ann"), open_first_light(signed_in("admin")))
    hand_in_by(ann, id, by_value)
    tab = ann.open_tab("/nights/{id}")
    tab.set_network(:late_reply(5s), only: "nights/list")
    tab.click("Nights")
    move_up(tab, "Flats")
    expect tab.is_visible("You're leaving this night, so that move wasn't made.")
    expect shown_order(tab) == by_value
  })
}

// Only a barred trainee can leave without being asked, and a test's tab can't say yes.
test "an order lasts only until its screen is left" with test_tabs {
  play(() => {
    (ines, (ann, ann_id)) = (signed_in("admin"), invited("ann"))
    id = open_first_light(ines)
    hand_in_by(ann, id, by_value)
    for role in [Role.instructor, Role.trainee] { ines.send(Server.people.set_role(ann_id, role)) }
    tab = ann.open_tab("/nights/{id}")
    move_up(tab, "Flats")
    expect shown_order(tab) == "Quasar Nova Pulsar Flats Comet"
    tab.click("Nights")
    tab.back()
    expect shown_order(tab) == by_value
  })
}
