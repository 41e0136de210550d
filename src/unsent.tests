// A trainee's order that isn't handed in yet: when it's kept, and when she's asked or told.
import calls { Edit, Seen }
import random
import test_tabs { BrowserTab, css }
import server/scenarios { TestClient, kill, start, wait }
import ../share/scheduling { job_of }
import ../share/sheet { Outline }
import ./drafts
import ./helpers/accounts { invited, new_trainee, signed_in }
import ./helpers/charted_nights {
  by_value, hand_in_four_lists, open_first_light, open_sample, open_two_hours,
}
import ./helpers/requests {
  hand_in_by, hand_in_first_order, hand_in_reverse_order, open_by, reveal_by, saved_list, script_of,
  take_back_by,
}
import ./helpers/screens {
  earlier_was_played, figures, is_in_view, move_to_top, move_up, no_list, points_shown, prospects,
  scroll_to, shown_order, standings,
}
import ./jobs
import ./main { play }
import ./nights
import ./people
import ./roles { Role }
import ./sample
import ./skies

with scenarios

// ## While she stays on its screen

test "an order that isn't handed in yet outlasts the night's being taken back" with test_tabs {
  play(() => {
    (ines, ann) = (signed_in("admin"), new_trainee("ann"))
    id = open_first_light(ines)
    tab = ann.open_tab("/nights/{id}")
    move_up(tab, "Quasar")

    take_back_by(ines, id)
    ines.send(Server.jobs.remove(id, Seen.of(script_of(ines, id).sheet.jobs[3])))
    ines.send(Server.jobs.add(id, job_of("Moon", 5, 10, 16).details()))
    wait(1s)
    expect tab.is_visible("That night isn't here. An instructor may have taken it back.")
    if each(false, true) { tab.reload() }

    open_by(ines, id)
    wait(5s)
    expect shown_order(tab) == "Comet Quasar Nova Flats Moon"
    tab.click("Hand in this list")
    expect saved_list(ann, id) == "Comet Quasar Nova Flats Moon"
  })
}

test "a tab whose order was handed in follows a list from another device" with test_tabs {
  play(() => {
    (ann, id) = (new_trainee("ann"), open_first_light(signed_in("admin")))
    tab = ann.open_tab("/nights/{id}")
    move_up(tab, "Quasar")
    tab.click("Hand in this list")
    hand_in_by(ann, id, by_value)
    wait(1s)
    expect shown_order(tab) == by_value and tab.is_disabled("Hand in this list")
  })
}

test "a move that's made while a list is on its way isn't undone by the reply" with test_tabs {
  play(() => {
    (ann, id) = (new_trainee("ann"), open_first_light(signed_in("admin")))
    hand_in_by(ann, id, by_value)
    tab = ann.open_tab("/nights/{id}")
    move_up(tab, "Nova")
    tab.set_network(each(:late_request(10s), :late_reply(10s)))
    tab.click("Hand in this list")
    move_up(tab, "Quasar")
    wait(15s)
    expect saved_list(ann, id) == "Nova Quasar Pulsar Comet Flats" and shown_order(tab) == by_value
    expect tab.is_visible("This isn't the order that you handed in.")
  })
}

type RankingStep =
  | move_a_job
  | hand_it_in
  | hand_in_elsewhere
  | take_back_and_reopen
  | outage
  | restart

test "whatever happens around a trainee, her screen has the order that she last chose"
    with test_tabs {
  set_time_limit(5m)
  play(() => {
    (ines, ann) = (signed_in("admin"), new_trainee("ann"))
    id = open_first_light(ines)
    tab = ann.open_tab("/nights/{id}")

    var rng = random.new(each(0..12)), saved: Text? = none
    var chosen: List<Text> = ["Comet", "Nova", "Quasar", "Pulsar", "Flats"]
    var has_unsent = false, has_news = false
    for _ in 0..12 {
      match RankingStep.all[rng.below(RankingStep.all.size)] {
        :move_a_job => {
          at = 1 + rng.below(4)
          move_up(tab, chosen[at])
          chosen.swap(at - 1, at)
          has_unsent = true
        }
        :hand_it_in => if saved != chosen.join(" ") {
          // The first press after another device's list is stopped, in case she missed it.
          if has_news {
            tab.click("Hand in this list")
            expect saved_list(ann, id) == saved
            wait(1s)
          }

          tab.click("Hand in this list")
          has_news = false
          saved = chosen.join(" ")
        }
        :hand_in_elsewhere => {
          var other = copy chosen
          rng.shuffle(edit other)
          hand_in_by(ann, id, other.join(" "))
          if saved != other.join(" ") { has_news = true }
          saved = other.join(" ")
          if not has_unsent { chosen = other }
        }
        :take_back_and_reopen => if saved is none {
          take_back_by(ines, id)
          wait(1s)
          open_by(ines, id)
        }
        :outage => {
          tab.set_network(:offline)
          wait(5s)
          tab.set_network(:ok)
        }
        :restart => {
          kill()
          start([])
        }
      }

      if saved == chosen.join(" ") { has_unsent = false }
      wait(5s)
      expect shown_order(tab) == chosen.join(" ") and saved_list(ann, id) == saved
      expect tab.is_disabled("Hand in this list") == (saved == chosen.join(" "))
    }
  })
}

// ## When she leaves, and comes back

// A test's tab declines to leave when it's asked.
fn asks_before_leaving(tab: BrowserTab) -> Bool {
  tab.click("Nights")
  tab.address() != "/"
}

test "a trainee who is asked and chooses to stay can go on moving jobs" with test_tabs {
  play(() => {
    ines = signed_in("admin")
    id = open_sample(ines)
    tab = new_trainee("ann").open_tab("/nights/{id}")
    move_up(tab, "Variable star survey")
    expect asks_before_leaving(tab)
    move_to_top(tab, "Supernova spectrum")
    expect not tab.has_text(css("body"), "You're leaving")
    expect tab.texts(css(".job-name"))[..3]
      == ["Supernova spectrum", "Variable star survey", "Comet low in the west"]
    expect prospects(tab) == "495 280 355 409.50"

    tab.click("Hand in this list")
    reveal_by(ines, id)
    wait(15s)
    expect points_shown(tab) == "385" and figures(tab).ends_with(" −24.50")
    expect tab.count(css(".alert")) == 0
  })
}

test "a tab remembers the order of a trainee who has no list, for that night alone" with test_tabs {
  play(() => {
    (ines, (ann, ann_id)) = (signed_in("admin"), invited("ann", :instructor))
    id = open_sample(ines)
    copied = ines.send(Server.drafts.reuse(id))
    ines.send(Server.skies.fill_from_forecast(copied))
    open_by(ines, copied)
    ines.send(Server.people.set_role(ann_id, :trainee))

    tab = ann.open_tab("/nights/{id}")
    first_order = sample.night.jobs.map(job => Text(job.name)).join(" ")
    move_to_top(tab, "Variable star survey")
    moved = shown_order(tab)
    expect moved.starts_with("Variable star survey Comet low in the west")
    for (night, order) in [(copy copied, copy first_order), (copy id, copy moved)] {
      tab.click("Nights")
      tab.click(css("a[href='/nights/{night}']"))
      expect shown_order(tab) == order
    }

    tab.reload()
    expect shown_order(tab) == moved and shown_order(ann.open_tab("/nights/{id}")) == first_order
  })
}

// Back shows the night as it was, and she moves a job before the news has come.
fn go_back_and_move_the_quasar(tab: BrowserTab, is_offline: Bool) {
  if is_offline {
    tab.set_network(:offline)
  } else {
    tab.set_network(:late_reply(5s), only: "nights/get")
  }

  tab.back()
  for _ in 0..2 { move_up(tab, "Lensed quasar") }
  expect tab.texts(css(".job-name"))[2] == "Lensed quasar"
  tab.set_network(:ok)
  wait(1m)
}

fn points_of(trainee: TestClient) -> Int? {
  :earned(points) = trainee.send(Server.nights.list())[0].progress else return none
  points
}

test "moves that are made after Back outlast a list from another device" with test_tabs {
  set_time_limit(2m)
  play(() => {
    (ines, ann) = (signed_in("admin"), new_trainee("ann"))
    id = open_sample(ines)
    tab = ann.open_tab("/nights/{id}")
    if each(true, false) { tab.click("Hand in this list") }
    tab.click("Nights")
    hand_in_reverse_order(ann, id)

    go_back_and_move_the_quasar(tab, each(true, false))
    expect tab.texts(css(".job-name"))[..3]
      == ["Comet low in the west", "Variable star survey", "Lensed quasar"]
    expect tab.is_visible("This isn't the order that you handed in.") and asks_before_leaving(tab)
    reveal_by(ines, id)
    expect points_of(ann) == 270
  })
}

test "a trainee who moves a job after Back, and after the reveal, is told that it wasn't played"
    with test_tabs {
  set_time_limit(2m)
  play(() => {
    (ines, ann) = (signed_in("admin"), new_trainee("ann"))
    id = open_sample(ines)
    tab = ann.open_tab("/nights/{id}")
    tab.click("Hand in this list")
    tab.click("Nights")
    reveal_by(ines, id)

    go_back_and_move_the_quasar(tab, each(true, false))
    expect tab.texts(css(".alert")) == [earlier_was_played]
    expect is_in_view(tab, css(".alert"), 800)
    expect points_shown(tab) == "360"
  })
}

type News = nothing | list_from_phone | reveal_alone | list_and_reveal

test "however a trainee's screen fell behind, her moves are kept or she's told, and no others are"
    with test_tabs {
  set_time_limit(5m)
  play(() => {
    (ines, ann) = (signed_in("admin"), new_trainee("ann"))
    id = open_first_light(ines)
    var saved: Text? = each(none, some(Text("Comet Nova Quasar Pulsar Flats")))
    if saved is some(names) { hand_in_by(ann, id, names) }
    tab = ann.open_tab("/nights/{id}")

    (has_left, news, has_moved) = (each(true, false), each(News.all), each(true, false))
    if has_left { tab.click("Nights") }
    tab.set_network(:offline)
    if news is :list_from_phone | :list_and_reveal {
      hand_in_by(ann, id, by_value)
      saved = Text(by_value)
    }

    is_revealed = news is :reveal_alone | :list_and_reveal
    if is_revealed { reveal_by(ines, id) }
    if has_left { tab.back() }
    if has_moved { move_up(tab, "Flats") }
    tab.set_network(:ok)
    wait(10s)

    if not is_revealed {
      unmoved = saved else "Comet Nova Quasar Pulsar Flats"
      expect shown_order(tab) == if has_moved { "Comet Nova Quasar Flats Pulsar" } else { unmoved }
      expect saved_list(ann, id) == saved and asks_before_leaving(tab) == has_moved
    } else if has_moved {
      expect tab.texts(css(".alert")) == [if saved is none { no_list } else { earlier_was_played }]
      expect is_in_view(tab, css(".alert"), 800)
    } else {
      expect not tab.is_visible(earlier_was_played)
    }
  })
}

test "a trainee is told if she moves a job while a slow link is taking her away" with test_tabs {
  play(() => {
    (ann, id) = (new_trainee("ann"), open_first_light(signed_in("admin")))
    hand_in_by(ann, id, by_value)
    tab = ann.open_tab("/nights/{id}")
    tab.set_network(:late_reply(5s), only: "nights/list")
    tab.click("Nights")
    move_up(tab, "Flats")
    expect tab.is_visible("You're leaving this night, so that move wasn't made.")
    expect shown_order(tab) == by_value
  })
}

// Only a barred trainee can leave without being asked, and a test's tab can't say yes.
test "an order lasts only until its screen is left" with test_tabs {
  play(() => {
    (ines, (ann, ann_id)) = (signed_in("admin"), invited("ann"))
    id = open_first_light(ines)
    hand_in_by(ann, id, by_value)
    for role in [Role.instructor, Role.trainee] { ines.send(Server.people.set_role(ann_id, role)) }
    tab = ann.open_tab("/nights/{id}")
    move_up(tab, "Flats")
    expect shown_order(tab) == "Quasar Nova Pulsar Flats Comet"
    tab.click("Nights")
    tab.back()
    expect shown_order(tab) == by_value
  })
}

test "a remembered order outlasts a first list from another device only on the screen that had it"
    with test_tabs {
  play(() => {
    (ines, ann) = (signed_in("admin"), new_trainee("ann"))
    id = open_first_light(ines)
    tab = ann.open_tab("/nights/{id}")
    move_up(tab, "Flats")
    tab.reload()
    hand_in_by(ann, id, by_value)
    wait(3s)
    expect shown_order(tab) == "Comet Nova Quasar Flats Pulsar" and asks_before_leaving(tab)

    is_reloaded = each(false, true)
    if is_reloaded {
      tab.reload()
      expect shown_order(tab) == by_value
    }

    reveal_by(ines, id)
    wait(3s)
    expect tab.is_visible(earlier_was_played) != is_reloaded
  })
}

test "after a spell as an instructor, she has her list, or else her remembered order"
    with test_tabs {
  play(() => {
    (ines, (ann, ann_id), has_list) = (signed_in("admin"), invited("ann"), each(true, false))
    id = open_first_light(ines)
    tab = ann.open_tab("/nights/{id}")
    move_up(tab, "Flats")
    if has_list { hand_in_by(ann, id, by_value) }
    for role in [Role.instructor, Role.trainee] {
      ines.send(Server.people.set_role(ann_id, role))
      wait(3s)
    }

    expect shown_order(tab) == if has_list { by_value } else { "Comet Nova Quasar Flats Pulsar" }
  })
}

// ## When the reveal comes too soon for it

test "a trainee who moved a job after handing in is told that her earlier order was played"
    with test_tabs {
  play(() => {
    ines = signed_in("admin")
    id = open_two_hours(ines)
    tab = hand_in_four_lists(id).open_tab("/nights/{id}")
    move_up(tab, "Quasar")
    if each(false, true) {
      // She hands it in, but too late.
      tab.set_network(:late_request(2s))
      tab.click("Hand in this list")
    }

    reveal_by(ines, id)
    wait(10s)
    expect tab.is_visible(earlier_was_played)
    expect tab.texts(css(".job-name")) == ["Comet", "Quasar", "Survey"]
    expect standings(tab)[0] == "ann (you) | 1 | 130 | 102.50 | 3 | +27.50"
    tab.click("Nights")
    expect tab.address() == "/"
  })
}

type Sequel = moves_it_back | hands_it_in | reply_is_late | replaces_it_elsewhere | is_promoted

test "she isn't told so if that order was played, or is no longer on her screen" with test_tabs {
  set_time_limit(2m)
  play(() => {
    (ines, (ann, ann_id)) = (signed_in("admin"), invited("ann"))
    id = open_two_hours(ines)
    hand_in_by(ann, id, "Comet Quasar Survey")
    tab = ann.open_tab("/nights/{id}")
    move_up(tab, "Quasar")
    match each(Sequel.all) {
      :moves_it_back => move_up(tab, "Comet")
      :hands_it_in => tab.click("Hand in this list")
      :reply_is_late => {
        tab.set_network(:late_reply(5s))
        tab.click("Hand in this list")
      }
      :replaces_it_elsewhere => {
        tab.click("Hand in this list")
        hand_in_by(ann, id, "Survey Quasar Comet")
      }
      :is_promoted => ines.send(Server.people.set_role(ann_id, :instructor))
    }

    wait(3s)
    reveal_by(ines, id)
    wait(15s)
    expect tab.is_visible("Revealed") and not tab.is_visible(earlier_was_played)
  })
}

test "the reveal goes by the order that her screen showed, even if a job has been added since"
    with test_tabs {
  play(() => {
    (ines, ann, has_seen_it) = (signed_in("admin"), new_trainee("ann"), each(true, false))
    id = open_first_light(ines)
    tab = ann.open_tab("/nights/{id}")
    move_up(tab, "Flats")
    if not has_seen_it { tab.set_network(:offline) }
    take_back_by(ines, id)
    ines.send(Server.jobs.add(id, job_of("Moon", 5, 10, 16).details()))
    open_by(ines, id)
    wait(5s)

    tab.set_network(:offline)
    hand_in_by(ann, id, "Comet Nova Quasar Flats Pulsar Moon")
    reveal_by(ines, id)
    tab.set_network(:ok)
    wait(10s)
    expect tab.is_visible("Revealed") and tab.is_visible(earlier_was_played) != has_seen_it
  })
}

test "a trainee who moved a job and never handed in is only told that she had no list"
    with test_tabs {
  play(() => {
    ines = signed_in("admin")
    id = open_two_hours(ines)
    tab = new_trainee("ann").open_tab("/nights/{id}")
    move_up(tab, "Comet")
    reveal_by(ines, id)
    wait(1s)
    expect tab.texts(css(".alert")) == [no_list]
  })
}

test "a trainee who has scrolled down sees that her earlier order was played" with test_tabs {
  set_time_limit(2m)
  play(() => {
    (ines, ann) = (signed_in("admin"), new_trainee("ann"))
    id = open_sample(ines)
    tab = ann.open_tab("/nights/{id}")
    ((width, height), has_moved) = (each((1366, 768), (390, 664)), each(true, false))
    tab.resize(width, height)
    tab.click("Hand in this list")
    if has_moved { move_up(tab, "Gamma-ray burst afterglow") }
    reveal_by(ines, id)
    for pause in [1s, 14s] {
      wait(pause)
      expect tab.texts(css(".alert")) == if has_moved { [earlier_was_played] } else { [] }
      if has_moved { expect is_in_view(tab, css(".alert"), height) }
    }

    expect points_shown(tab) == "360"
  })
}

test "wherever she is on the page, a trainee sees that the order on her screen wasn't played"
    with test_tabs {
  set_time_limit(5m)
  play(() => {
    (ines, ann) = (signed_in("admin"), new_trainee("ann"))
    (has_list, (width, height)) = (each(true, false), each((1366, 768), (390, 664), (667, 320)))
    tab = ann.open_tab("/")
    tab.resize(width, height)

    // The longest briefing puts the warning far from both ends of the page.
    wordy = Outline { ..sample.night.outline, briefing: "Read all of this.\n".repeat(111) }
    for target in ["h1", ".chart li:nth-child(6)", "#outlooks h2"] {
      id = ines.send(Server.drafts.load_sample())
      _ = ines.send(Server.drafts.set_outline(id, Edit.of(sample.night.outline, wordy)))
      ines.send(Server.skies.fill_from_forecast(id))
      open_by(ines, id)
      if has_list { hand_in_first_order(ann, id) }
      tab.visit("/nights/{id}")
      move_up(tab, "Lensed quasar")
      scroll_to(tab, css(target))
      reveal_by(ines, id)
      wait(2s)
      expect tab.texts(css(".alert")) == [if has_list { earlier_was_played } else { no_list }]
      expect is_in_view(tab, css(".alert"), height)
    }
  })
}
