// A trainee's order that isn't handed in, when she leaves its screen and comes back.
import calls { Seen }
import test_tabs { BrowserTab, css }
import server/scenarios { TestClient, wait }
import ./account { joined, signed_in }
import ./judging { earlier_was_played }
import ./lists { desk_of, move_up }
import ./main { play }
import ./stages { reveal_by }
import ./windows { is_in_view, open_sample }
import ./nights

with scenarios

// A test's tab declines to leave when it's asked.
fn asks_before_leaving(tab: BrowserTab) -> Bool {
  tab.click("Nights")
  tab.address() != "/"
}

// Back shows the night as it was, and she moves a job before the news has come.
fn go_back_and_move_the_quasar(tab: BrowserTab, is_offline: Bool) {
  if is_offline {
    tab.set_network(:offline)
  } else {
    tab.set_network(:late_reply(5s), only: "nights/get")
  }

  tab.back()
  for _ in 0..2 { move_up(tab, "Lensed quasar") }
  expect tab.texts(css(".job-name"))[2] == "Lensed quasar"
  tab.set_network(:ok)
  wait(1m)
}

fn points_of(trainee: TestClient) -> Int? {
  :earned(points) = trainee.send(Server.nights.list())[0].progress else return none
  points
}

test "moves that are made after Back outlast a list from another device" with test_tabs {
  set_time_limit(2m)
  play(() => {
    (ines, ann) = (signed_in("admin"), joined("ann"))
    id = open_sample(ines)
    tab = ann.open_tab("/nights/{id}")
    if each(true, false) { tab.click("Hand in this list") }
    tab.click("Nights")
    desk = desk_of(ann, id)
    ann.send(Server.lists.hand_in(Seen.of(desk), desk.sheet.jobs.reversed().map(job => job.id)))

    go_back_and_move_the_quasar(tab, each(true, false))
    expect tab.texts(css(".job-name"))[..3]
      == ["Comet low in the west", "Variable star survey", "Lensed quasar"]
    expect tab.is_visible("This isn't the order that you handed in.") and asks_before_leaving(tab)
    reveal_by(ines, id)
    expect points_of(ann) == 270
  })
}

test "a trainee who moves a job after Back, and after the reveal, is told that it wasn't played"
    with test_tabs {
  set_time_limit(2m)
  play(() => {
    (ines, ann) = (signed_in("admin"), joined("ann"))
    id = open_sample(ines)
    tab = ann.open_tab("/nights/{id}")
    tab.click("Hand in this list")
    tab.click("Nights")
    reveal_by(ines, id)

    go_back_and_move_the_quasar(tab, each(true, false))
    expect tab.texts(css(".alert")) == [earlier_was_played]
    expect is_in_view(tab, css(".alert"), 800)
    expect tab.texts(css(".stats dt + dd"))[0] == "360"
  })
}
