// Rehearsing a list against the odds, on the night that's charted in outlooks.tests.
import calls { Seen }
import test_tabs { BrowserTab, css }
import server/scenarios
import ./account { joined, signed_in }
import ./lists { move_up }
import ./main { play }
import ./outlooks { draft_two_hours, open_by, open_two_hours, outlooks_of }
import ./people { invited }

with scenarios

// The points under the forecast and each outlook, and then the expected points.
fn prospects(tab: BrowserTab) -> Text { tab.texts(css(".prospects dd")).join(" ") }

fn chances(tab: BrowserTab) -> Text {
  percents = tab.texts(css(".chance"))
  var shown = List<Text>()
  for i, name in tab.texts(css(".job-name")) {
    shown.push("{name} {percents[i].replace(" chance of running", "")}")
  }

  shown.join(", ")
}

test "a trainee, barred or not, sees the odds of her list as she moves its jobs" with test_tabs {
  play(() => {
    (ines, (ann, ann_id)) = (signed_in("admin"), invited("ann", each(:trainee, :instructor)))
    id = open_two_hours(ines)
    ines.send(Server.people.set_role(ann_id, :trainee))
    tab = ann.open_tab("/nights/{id}")
    move_up(tab, "Comet")
    expect tab.texts(css(".prospects dt")) == ["Forecast 65%", "Haze 30%", "Cloud 5%", "Expected"]

    skies = [
      ("As forecast", "130 points from 2 jobs"),
      ("A step worse", "60 points from 2 jobs"),
      ("A step better", "130 points from 2 jobs"),
      ("Cloud 5%", "0 points from 0 jobs"),
      ("Haze 30%", "60 points from 2 jobs"),
    ]
    for (sky, outcome) in skies {
      tab.click(css("button", text: sky))
      expect tab.is_visible(outcome) and prospects(tab) == "130 60 0 102.50"
      expect chances(tab) == "Comet 95%, Quasar 65%, Survey 30%"
    }

    expect tab.texts(css(".fate")) == ["Would run", "Would be outranked", "Would run"]
    move_up(tab, "Quasar")
    expect prospects(tab) == "110 110 0 104.50" and tab.is_visible("110 points from 2 jobs")
    expect chances(tab) == "Quasar 95%, Comet 0%, Survey 95%"
  })
}

test "a step from the forecast isn't a step from the outlook that was chosen" with test_tabs {
  play(() => {
    tab = joined("ann").open_tab("/nights/{open_two_hours(signed_in("admin"))}")
    tab.click(css("button", text: "Cloud 5%"))
    tab.click("A step worse")
    expect tab.texts(css("[aria-label='A step worse'] small")) == ["Clear", "Clear"]
  })
}

test "the chance of an outlook that was removed goes back to the forecast" with test_tabs {
  play(() => {
    ines = signed_in("admin")
    id = draft_two_hours(ines)
    ines.send(Server.outlooks.remove(id, Seen.of(outlooks_of(ines, id)[1])))
    open_by(ines, id)
    tab = joined("ann").open_tab("/nights/{id}")
    move_up(tab, "Comet")
    expect tab.is_visible("Forecast 70%") and prospects(tab) == "130 60 109.00"
  })
}
