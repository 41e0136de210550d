// Telling judgment from luck after the reveal, mostly on the night "Two hours".
import calls { Seen }
import test_tabs { BrowserTab, css }
import server/scenarios { kill, start, wait }
import ../share/scheduling { job_of }
import ./drafts
import ./helpers/accounts { new_trainee, signed_in }
import ./helpers/charted_nights {
  draft_two_hours, hand_in_four_lists, open_sample, open_two_hours, two_hours,
}
import ./helpers/requests {
  change_first, hand_in_first_order, hand_in_reverse_order, open_by, outlooks_of, reveal_by,
  write_sky,
}
import ./helpers/screens { figures, points_shown, standings }
import ./jobs
import ./main { play }
import ./outlooks

with scenarios

const under_a_pristine_sky: List<Text> = [
  "ann | 1 | 130 | 102.50 | 3 | +27.50",
  "bo | 2 | 110 | 104.50 | 1 | +5.50",
  "cy | 2 | 110 | 77.50 | 4 | +32.50",
  "di | 2 | 110 | 104.50 | 1 | +5.50",
]

// Returns the instructor's tab.
fn reveal_four_lists() -> BrowserTab {
  ines = signed_in("admin")
  id = open_two_hours(ines)
  _ = hand_in_four_lists(id)
  reveal_by(ines, id)
  ines.open_tab("/nights/{id}")
}

test "the standings give expected points and judgment, and luck once the night is over"
    with test_tabs {
  play(() => {
    tab = reveal_four_lists()
    expect standings(tab) == under_a_pristine_sky
    expect tab.texts(css("th"))[..6]
      == ["Trainee", "Place", "Points", "Expected", "Judgment", "Luck"]
    tab.type("Time", "11")
    expect standings(tab) == [
      "bo | 1 | 90 | 104.50 | 1 | ",
      "di | 1 | 90 | 104.50 | 1 | ",
      "ann | 3 | 40 | 102.50 | 3 | ",
      "cy | 4 | 20 | 77.50 | 4 | ",
    ]

    tab.type("Time", "12")
    kill()
    start([])
    tab.reload()
    expect standings(tab) == under_a_pristine_sky
  })
}

fn sorted_by(tab: BrowserTab, heading: Str) -> Text {
  tab.click(css("th button", text: heading))
  tab.texts(css("tbody td:first-child")).join(" ")
}

test "the standings sort by expected points, judgment and luck as numbers" with test_tabs {
  play(() => {
    tab = reveal_four_lists()
    expect sorted_by(tab, "Expected") == "cy ann bo di"
    expect sorted_by(tab, "Judgment") == "bo di ann cy"
    expect sorted_by(tab, "Luck") == "bo di ann cy"
    expect sorted_by(tab, "Luck") == "cy ann bo di"
  })
}

test "another actual sky changes points and luck, but not expected points or judgment"
    with test_tabs {
  play(() => {
    ines = signed_in("admin")
    id = ines.send(Server.drafts.reuse(open_two_hours(ines)))
    write_sky(ines, id, :actual, [:clear, :overcast])
    open_by(ines, id)
    _ = hand_in_four_lists(id)
    reveal_by(ines, id)
    tab = ines.open_tab("/nights/{id}")
    expect standings(tab) == [
      "ann | 1 | 40 | 102.50 | 3 | −62.50",
      "bo | 1 | 40 | 104.50 | 1 | −64.50",
      "cy | 3 | 20 | 77.50 | 4 | −57.50",
      "di | 3 | 20 | 104.50 | 1 | −84.50",
    ]
    expect sorted_by(tab, "Luck") == "di bo ann cy"
  })
}

test "expected points that differ by less than a point don't share a place" with test_tabs {
  play(() => {
    ines = signed_in("admin")
    id = draft_two_hours(ines)
    change_first(ines, id, "Haze", 27)
    open_by(ines, id)
    _ = hand_in_four_lists(id)
    reveal_by(ines, id)
    expect standings(ines.open_tab("/nights/{id}"))[..2]
      == ["ann | 1 | 130 | 104.60 | 1 | +25.40", "bo | 2 | 110 | 104.50 | 2 | +5.50"]
  })
}

// An earlier release saved the sample with no outlooks, as test/data_before_outlooks.py shows.
test "the sample's own order is unlucky, and more so with no outlooks" with test_tabs {
  play(() => {
    (ines, ann, has_outlooks) = (signed_in("admin"), new_trainee("ann"), each(true, false))
    id = ines.send(Server.drafts.load_sample())
    if not has_outlooks {
      for outlook in outlooks_of(ines, id) {
        ines.send(Server.outlooks.remove(id, Seen.of(outlook)))
      }
    }

    open_by(ines, id)
    hand_in_first_order(ann, id)
    reveal_by(ines, id)
    odds = if has_outlooks { "388.25 | 1 | −28.25" } else { "470.00 | 1 | −110.00" }
    expect standings(ines.open_tab("/nights/{id}")) == ["ann | 1 | 360 | {odds}"]
  })
}

test "points are written without a comma on every screen" with test_tabs {
  play(() => {
    ines = signed_in("admin")
    id = ines.send(Server.drafts.create(two_hours))
    for name in ["Comet", "Nova"] {
      ines.send(Server.jobs.add(id, job_of(name, 999, 10, 12).details()))
    }

    write_sky(ines, id, :forecast, [:clear, :clear])
    write_sky(ines, id, :actual, [:clear, :clear])
    open_by(ines, id)
    tab = new_trainee("ann").open_tab("/nights/{id}")
    expect tab.is_visible("1998 points from 2 jobs")
    expect tab.texts(css(".prospects dd")) == ["1998", "1998.00"]
    tab.click("Hand in this list")

    reveal_by(ines, id)
    wait(10s)
    expect figures(tab) == "1998 2 0 0 1998.00 0.00"
    expect tab.is_visible("1998 if the forecast had held")
    expect standings(tab) == ["ann (you) | 1 | 1998 | 1998.00 | 1 | 0.00"]
    expect tab.is_visible("Knowing the weather, the best list earns 1998 points.")
    tab.click("Nights")
    expect tab.is_visible("You earned 1998 points")
  })
}

// ## A list's timeline

test "a timeline gives its list's expected points, and its luck once the night is over"
    with test_tabs {
  play(() => {
    tab = reveal_four_lists()
    tab.click("ann")
    expect figures(tab) == "130 2 0 1 102.50 +27.50"
    tab.type("Time", "11")
    expect figures(tab) == "40 1 0 0 102.50 "
    tab.type("Time", "12")
    tab.type("Whose list", "The best list, in hindsight")
    expect figures(tab) == "130 2 0 1 102.50 +27.50"
  })
}

test "a list is replayed under an outlook as what might have been" with test_tabs {
  play(() => {
    tab = reveal_four_lists()
    tab.click("cy")
    expect figures(tab) == "110 2 0 1 77.50 +32.50"
    expect not tab.has_text(css("main"), "might have been")
      and not tab.has_text(css("main"), "ould")

    tab.click(css("button", text: "Haze 30%"))
    expect tab.has_text(
      css(".alert"),
      "What might have been: this is what the list would do under “Haze”",
    )
    expect figures(tab) == "20 1 1 2 77.50 +32.50"
    expect tab.texts(css(".stats dt"))[..4] == [
      "Points it would earn",
      "Jobs it would do",
      "Hours it would idle",
      "Chances it would lose",
    ]
    expect tab.texts(css(".fate")) == ["Would run", "Would be outranked", "Would be outranked"]
    expect tab.texts(css("[aria-label='Night log'] div"))
      == ["Survey", "Idle. Each waiting job would need a better sky."]
    expect tab.texts(css("[aria-label='Chances lost'] small"))[0] == "22:00 would go to Survey."

    tab.click(css("button", text: "Cloud 5%"))
    expect figures(tab) == "0 0 2 3 77.50 +32.50"
    expect tab.count(
      css("li > div", text: "Idle. It would be overcast, so the dome would stay shut.")
    ) == 2
    expect tab.is_visible("It would need a hazy sky during 22:00–00:00.")

    tab.click(css("button", text: "Forecast 65%"))
    expect figures(tab) == "110 2 0 1 77.50 +32.50" and tab.has_text(css(".alert"), "“Forecast”")

    tab.click(css("button", text: "Haze 30%"))
    expect standings(tab) == under_a_pristine_sky
    tab.click("cy")
    expect figures(tab) == "110 2 0 1 77.50 +32.50" and tab.count(css(".alert")) == 0
  })
}

test "the sky that's chosen stays when another list is" with test_tabs {
  play(() => {
    (ines, ann) = (signed_in("admin"), new_trainee("ann"))
    id = open_sample(ines)
    hand_in_first_order(ann, id)
    hand_in_reverse_order(new_trainee("cy"), id)
    reveal_by(ines, id)
    tab = ann.open_tab("/nights/{id}")
    tab.click(css("button", text: "Haze lingers 15%"))
    expect points_shown(tab) == "355"

    tab.type("Whose list", "cy")
    expect tab.has_text(
      css(".alert"),
      "What might have been: this is what the list would do under “Haze lingers”",
    )
    expect points_shown(tab) == "230" and figures(tab).ends_with(" 305.00 −35.00")

    tab.type("Whose list", "The best list, in hindsight")
    tab.click(css("button", text: "Actual sky"))
    expect points_shown(tab) == "395" and not tab.has_text(css("main"), "might have been")
  })
}
