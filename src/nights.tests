import test_tabs { BrowserTab, css }
import server/scenarios { anonymous, wait }
import ./drafts
import ./helpers/accounts { new_trainee, signed_in }
import ./helpers/charted_nights { by_value, comet_first, open_first_light }
import ./helpers/requests { hand_in_by, reveal_by }
import ./helpers/screens { figures, no_list, shown_order }
import ./main { play }

with scenarios

test "a new server has no nights, and doesn't tell a visitor even that" with test_tabs {
  play(() => {
    expect new_trainee("ann").open_tab("/").is_visible("No nights yet")
    expect anonymous().send(Server.nights.list()) fails e and e.kind is :signed_out
  })
}

// The answers here were worked out by hand, from the chart of "First light".
test "a trainee's timeline shows work done, idle hours and chances lost" with test_tabs {
  play(() => {
    (ines, ann) = (signed_in("admin"), new_trainee("ann"))
    id = open_first_light(ines)
    hand_in_by(ann, id, by_value)
    reveal_by(ines, id)
    tab = ann.open_tab("/nights/{id}")

    expect figures(tab) == "60 2 4 3 210.00 −150.00"
    expect tab.texts(css(".stats > :not(.verdict) dd + dd")) == [
      "210 if the forecast had held",
      "of 5 on the list",
      "1 with the dome shut",
      "1 outranked, 2 weathered out",
    ]
    expect tab.texts(css("[aria-label=Forecast] small")).join(" ")
      == "Clear Clear Pristine Pristine Clear Hazy"
    expect tab.texts(css(".telescope .mark")) == ["10", "50", "idle", "idle", "idle", "idle"]
    expect shown_order(tab) == by_value
    expect tab.texts(css(".worth strong")) == ["80", "50", "40", "30", "10"]
    expect tab.texts(css(".job-name + small"))[..2]
      == ["Pristine 00:00–02:00", "Clear or better 22:00–02:00"]
    expect tab.texts(css(".fate"))
      == ["Weathered out", "Done", "Weathered out", "Outranked", "Done"]
    expect tab.name_of(css(".track .mark-passed_over")) == "23:00: Went to a higher job"
    expect tab.count(css(".track .mark-sky_too_poor")) == 5
    expect tab.texts(css("[aria-label='Night log'] li > *")) == [
      "22:00",
      "Flats",
      "+10",
      "23:00",
      "Nova",
      "+50",
      "00:00",
      "Idle. It was overcast, so the dome stayed shut.",
      "01:00",
      "Idle. Each waiting job needed a better sky.",
      "02:00",
      "Idle. Each waiting job needed a better sky.",
      "03:00",
      "Idle. No unfinished job was in its window.",
    ]
    expect tab.texts(css("[aria-label='Chances lost'] small")) == [
      "It needed a pristine sky during 00:00–02:00.",
      "It needed a clear sky during 02:00–03:00.",
      "23:00 went to Nova.",
    ]
  })
}

test "the night plays by itself for a trainee who is there for the reveal" with test_tabs {
  play(() => {
    (ines, ann) = (signed_in("admin"), new_trainee("ann"))
    id = open_first_light(ines)
    hand_in_by(ann, id, by_value)
    tab = ann.open_tab("/nights/{id}")
    reveal_by(ines, id)
    wait(1s)
    expect figures(tab) == "0 0 0 0 210.00 "
    wait(3s)
    tab.click("Pause")
    wait(10s)
    expect figures(tab) == "60 2 0 1 210.00 " and tab.texts(css("output")) == ["00:00"]
    expect tab.texts(css("[aria-label='Actual sky'] small")) == ["Hazy", "Clear"]

    tab.click("Play the night")
    wait(10s)
    expect figures(tab) == "60 2 4 3 210.00 −150.00" and tab.is_visible("Play the night")
    tab.type("Time", "11")
    expect figures(tab) == "10 1 0 0 210.00 "
  })
}

test "a trainee whose list arrives just after the reveal is told so" with test_tabs {
  play(() => {
    ines = signed_in("admin")
    id = open_first_light(ines)
    tab = new_trainee("ann").open_tab("/nights/{id}")
    tab.set_network(:late_request(2s))
    tab.click("Hand in this list")
    reveal_by(ines, id)
    wait(6s)
    expect tab.has_text(css("body"), "This night has been revealed, so nothing in it can change.")
    expect tab.is_visible(no_list)
  })
}

// Ann earns 60 points, and Bo and Cy earn 90 each. Returns Ann's tab.
fn reveal_to_a_class() -> BrowserTab {
  (ines, ann) = (signed_in("admin"), new_trainee("ann"))
  (id, another) = (open_first_light(ines), open_first_light(ines))
  hand_in_by(ann, id, by_value)
  hand_in_by(new_trainee("bo"), id, comet_first)
  hand_in_by(new_trainee("cy"), id, "Flats Comet Nova Pulsar Quasar")
  hand_in_by(new_trainee("di"), another, by_value)
  reveal_by(ines, id)
  ann.open_tab("/nights/{id}")
}

fn column(tab: BrowserTab, number: Int) -> List<Text> {
  tab.texts(css("tbody td:nth-child({number})"))
}

test "the standings share a place between equals, and follow the clock" with test_tabs {
  play(() => {
    tab = reveal_to_a_class()
    tab.click("Standings")
    expect tab.is_visible("Knowing the weather, the best list earns 90 points.")
    expect column(tab, 1) == ["bo", "cy", "ann (you)"]
    expect column(tab, 2) == ["1", "1", "3"] and column(tab, 3) == ["90", "90", "60"]
    expect tab.texts(css("tbody .mark"))[..6] == ["10", "30", "idle", "50", "idle", "idle"]

    tab.type("Time", "12")
    expect column(tab, 1) == ["ann (you)", "bo", "cy"] and column(tab, 3) == ["60", "40", "40"]
  })
}

test "after the reveal a trainee can play anyone's list, or the best one" with test_tabs {
  play(() => {
    tab = reveal_to_a_class()
    tab.click("Standings")
    tab.click("bo")
    expect shown_order(tab) == comet_first and figures(tab) == "90 3 3 2 210.00 −120.00"
    tab.type("Whose list", "The best list, in hindsight")
    expect tab.texts(css(".job-name")) == ["Flats", "Comet", "Nova", "Quasar", "Pulsar"]
  })
}

test "each job shows how the class ranked it, and how many got it done" with test_tabs {
  play(() => {
    tab = reveal_to_a_class()
    tab.click("Jobs")
    expect column(tab, 1) == ["Quasar", "Nova", "Pulsar", "Comet", "Flats"]
    expect column(tab, 3) == ["3.0", "2.3", "3.7", "2.3", "3.7"]
    expect column(tab, 4) == ["0 of 3", "3 of 3", "0 of 3", "2 of 3", "3 of 3"]
    expect column(tab, 5) == ["Weathered out", "Done", "Weathered out", "Done", "Done"]

    tab.type("Time", "12")
    expect column(tab, 4) == ["0 of 3", "1 of 3", "0 of 3", "2 of 3", "3 of 3"]
  })
}

test "a night that nobody entered can still be looked over" with test_tabs {
  play(() => {
    ines = signed_in("admin")
    id = open_first_light(ines)
    reveal_by(ines, id)
    tab = ines.open_tab("/nights/{id}")
    expect tab.is_visible("Nobody handed in a list.")
    tab.click("Jobs")
    expect column(tab, 3)[0] == "–"
    tab.click("Timeline")
    expect figures(tab) == "90 3 3 2 210.00 −120.00"
  })
}

test "the first screen says where each person stands with each night" with test_tabs {
  play(() => {
    (ines, ann) = (signed_in("admin"), new_trainee("ann"))
    ids = List.filled_by(4, _ => open_first_light(ines))
    for id in ids[1..3] { hand_in_by(ann, id, by_value) }
    hand_in_by(new_trainee("bo"), ids[1], comet_first)
    for id in ids[..2] { reveal_by(ines, id) }
    _ = ines.send(Server.drafts.load_sample())

    tab = ann.open_tab("/")
    expect tab.texts(css("[aria-label='Open for lists'] .status"))
      == ["Waiting for your list", "Your list is in"]
    expect tab.texts(css("[aria-label=Revealed] .status"))
      == ["You earned 60 points", "You had no list"]
    expect tab.texts(css(".forecast > span"))[..3] == ["Clear", "Clear", "Pristine"]
    expect ines.open_tab("/").texts(css(".status")) == [
      "0 lists handed in",
      "1 list handed in",
      "Hidden from trainees",
      "2 lists handed in",
      "0 lists handed in",
    ]
  })
}

test "no screen breaks under random clicks and typing" with test_tabs {
  set_time_limit(2m)
  play(() => {
    (ines, ann) = (signed_in("admin"), new_trainee("ann"))
    (draft, revealed) = (ines.send(Server.drafts.load_sample()), open_first_light(ines))
    hand_in_by(ann, revealed, by_value)
    reveal_by(ines, revealed)
    ines.open_tab("/nights/{draft}").run_random_steps(60)
    ann.open_tab("/nights/{revealed}").run_random_steps(60)
  })
}
