// Rehearsing a list against the odds, on the night "Two hours".
import calls { Edit, Seen }
import random
import test_tabs { BrowserTab, css }
import server/scenarios { wait }
import ../share/hours { Span }
import ../share/sheet { Outline }
import ./drafts
import ./helpers/accounts { invited, new_trainee, signed_in }
import ./helpers/charted_nights { draft_two_hours, open_sample, open_two_hours, two_hours }
import ./helpers/requests { open_by, outlooks_of, script_of, write_sky }
import ./helpers/screens {
  add_job_by_form, chosen_sky, move_to_top, move_up, prospects, save_outlook, set_dawn, shown_order,
}
import ./main { play }
import ./nights
import ./outlooks
import ./people
import ./sample

with scenarios

// Each job, with its chance of running.
fn running_chances(tab: BrowserTab) -> Text {
  percents = tab.texts(css(".chance"))
  var shown = List<Text>()
  for i, name in tab.texts(css(".job-name")) {
    shown.push("{name} {percents[i].replace(" chance of running", "")}")
  }

  shown.join(", ")
}

test "a trainee, barred or not, sees the odds of her list as she moves its jobs" with test_tabs {
  play(() => {
    (ines, (ann, ann_id)) = (signed_in("admin"), invited("ann", each(:trainee, :instructor)))
    id = open_two_hours(ines)
    ines.send(Server.people.set_role(ann_id, :trainee))
    tab = ann.open_tab("/nights/{id}")
    move_up(tab, "Comet")
    expect tab.texts(css(".prospects dt")) == ["Forecast 65%", "Haze 30%", "Cloud 5%", "Expected"]

    skies = [
      ("As forecast", "130 points from 2 jobs"),
      ("A step worse", "60 points from 2 jobs"),
      ("A step better", "130 points from 2 jobs"),
      ("Cloud 5%", "0 points from 0 jobs"),
      ("Haze 30%", "60 points from 2 jobs"),
    ]
    for (sky, outcome) in skies {
      tab.click(css("button", text: sky))
      expect tab.is_visible(outcome) and prospects(tab) == "130 60 0 102.50"
      expect running_chances(tab) == "Comet 95%, Quasar 65%, Survey 30%"
    }

    expect tab.texts(css(".fate")) == ["Would run", "Would be outranked", "Would run"]
    move_up(tab, "Quasar")
    expect prospects(tab) == "110 110 0 104.50" and tab.is_visible("110 points from 2 jobs")
    expect running_chances(tab) == "Quasar 95%, Comet 0%, Survey 95%"
  })
}

test "a step from the forecast isn't a step from the outlook that was chosen" with test_tabs {
  play(() => {
    tab = new_trainee("ann").open_tab("/nights/{open_two_hours(signed_in("admin"))}")
    tab.click(css("button", text: "Cloud 5%"))
    tab.click("A step worse")
    expect tab.texts(css("[aria-label='A step worse'] small")) == ["Clear", "Clear"]
  })
}

test "the chance of an outlook that was removed goes back to the forecast" with test_tabs {
  play(() => {
    ines = signed_in("admin")
    id = draft_two_hours(ines)
    ines.send(Server.outlooks.remove(id, Seen.of(outlooks_of(ines, id)[1])))
    open_by(ines, id)
    tab = new_trainee("ann").open_tab("/nights/{id}")
    move_up(tab, "Comet")
    expect tab.is_visible("Forecast 70%") and prospects(tab) == "130 60 109.00"
  })
}

// ## On a laptop

// Whether all of the target shows, below the top bar and above the height that's given.
fn shows_above(tab: BrowserTab, target: Str, bottom: F64) -> Bool {
  (bar, box) = (tab.bounding_box(css(".shell > header")), tab.bounding_box(target))
  bar.y + bar.height <= box.y and box.y + box.height <= bottom
}

const compare = "Compare the forecast and outlooks"

test "a trainee sees the top of the sample's list at once, and its outlooks with one click"
    with test_tabs {
  play(() => {
    ines = signed_in("admin")
    id = open_sample(ines)
    tab = new_trainee("ann").open_tab("/")
    tab.resize(1366, 768)
    tab.click("A front from the west")
    dock = tab.bounding_box(css(".dock"))
    for rank in 1..=2 {
      expect shows_above(tab, css(".chart li:nth-child({rank})"), dock.y)
    }

    for target in [css(".expected"), "Hand in this list", compare] {
      expect shows_above(tab, target, 768)
    }

    // The link works each time, and doesn't count as leaving an order that isn't handed in.
    for first in ["Variable star survey", "Comet low in the west"] {
      move_up(tab, first)
      tab.click(compare)
      wait(1s)
      for sky in ["Forecast", "The front comes south", "Haze lingers"] {
        row = css("#outlooks [aria-label='{sky}']")
        expect shows_above(tab, row, 768)
        expect not tab.bounding_box(row).overlaps(tab.bounding_box(css(".dock")))
        expect tab.count(css("#outlooks [aria-label='{sky}'] [role=img]")) == 9
      }

      expect tab.texts(css(".job-name"))[0] == first and tab.browser_messages().is_empty()
    }
  })
}

// ## An instructor's rehearsal

fn skies_offered(tab: BrowserTab) -> Text { tab.texts(css(".segmented button")).join(", ") }

const public_skies = "A step worse, As forecast, A step better, Haze 30%, Cloud 5%"

test "an instructor rehearses under the actual sky only while she peeks" with test_tabs {
  play(() => {
    ines = signed_in("admin")
    id = draft_two_hours(ines)
    write_sky(ines, id, :actual, [:clear, :overcast])
    if each(false, true) { open_by(ines, id) }
    tab = ines.open_tab("/nights/{id}")
    move_up(tab, "Comet")
    expect prospects(tab) == "130 60 0 102.50" and skies_offered(tab) == public_skies

    covered = tab.screen()
    tab.click("Peek at the actual sky")
    tab.click(css("button", text: "Actual sky"))
    expect tab.is_visible("40 points from 1 job") and prospects(tab) == "130 60 0 102.50"
    expect running_chances(tab) == "Comet 95%, Quasar 65%, Survey 30%"

    tab.click("Peek at the actual sky")
    expect tab.is_visible("130 points from 2 jobs") and tab.screen() == covered
    tab.click("Peek at the actual sky")
    expect chosen_sky(tab) == ["As forecast"]
  })
}

test "an order that was worked out under the actual sky doesn't outlast the peek" with test_tabs {
  play(() => {
    ines = signed_in("admin")
    tab = ines.open_tab("/nights/{open_two_hours(ines)}")
    tab.click("Peek at the actual sky")
    move_up(tab, "Comet")
    tab.click(css("button", text: "Actual sky"))
    for _ in 0..2 { move_up(tab, "Survey") }
    if each(false, true) { tab.click("As forecast") }
    expect tab.texts(css(".job-name")) == ["Survey", "Comet", "Quasar"]
    expect tab.screen().contains("Dropped Survey")  // This is for a screen reader.

    tab.click("Peek at the actual sky")
    expect not tab.screen().contains("Dropped Survey")
    expect tab.texts(css(".job-name")) == ["Comet", "Quasar", "Survey"]
    expect prospects(tab) == "130 60 0 102.50"
    move_up(tab, "Quasar")
    expect prospects(tab) == "110 110 0 104.50"
  })
}

test "moves under the actual sky are undone even if the draft wasn't ready to open meanwhile"
    with test_tabs {
  play(() => {
    ines = signed_in("admin")
    tab = ines.open_tab("/nights/{ines.send(Server.drafts.load_sample())}")
    tab.click("Peek at the actual sky")
    tab.click(css("button", text: "Actual sky"))
    move_to_top(tab, "Lensed quasar")
    expect tab.texts(css(".job-name"))[0] == "Lensed quasar"

    set_dawn(tab, "06:00")
    if each(true, false) {
      tab.click("Peek at the actual sky")
      set_dawn(tab, "05:00")
    } else {
      records = ["forecast", "outlook The front comes south", "outlook Haze lingers", "actual"]
      for record in records { tab.click("05:00 {record}: Clear") }
      tab.click("Peek at the actual sky")
    }

    expect tab.texts(css(".job-name")) == sample.night.jobs.map(job => Text(job.name))
    expect tab.texts(css(".prospects dd"))[0] == "470"
  })
}

test "an order from under the actual sky follows the draft's jobs, and still ends with the peek"
    with test_tabs {
  play(() => {
    ines = signed_in("admin")
    tab = ines.open_tab("/nights/{ines.send(Server.drafts.load_sample())}")
    tab.click("Peek at the actual sky")
    tab.click(css("button", text: "Actual sky"))
    move_to_top(tab, "Lensed quasar")
    tab.click("Remove Comet low in the west")
    tab.click("Remove it")
    add_job_by_form(tab, "Moon", "5")
    expect shown_order(tab).starts_with("Lensed quasar") and shown_order(tab).ends_with("Moon")

    tab.click("Peek at the actual sky")
    expect chosen_sky(tab) == ["As forecast"] and prospects(tab) == "495 280 355 409.50"
    expect tab.texts(css(".job-name"))
      == sample.night.jobs[1..].map(job => Text(job.name)) + [Text("Moon")]
  })
}

type RehearsalStep = peek | move_under_forecast | move_under_actual | lengthen_or_shorten_elsewhere

test "whatever happens to a draft, its covered rehearsal has no move that the actual sky led to"
    with test_tabs {
  set_time_limit(5m)
  play(() => {
    ines = signed_in("admin")
    id = draft_two_hours(ines)
    three_hours = Outline { ..two_hours, hours: Span { from: 10, to: 13 } }
    tab = ines.open_tab("/nights/{id}")

    var rng = random.new(each(0..6)), is_peeking = false, is_ready = true, has_used_actual = false
    var order: List<Text> = ["Quasar", "Comet", "Survey"]
    var harmless_order = copy order
    for _ in 0..30 {
      step = RehearsalStep.all[rng.below(RehearsalStep.all.size)]
      match step {
        :peek => {
          tab.click("Peek at the actual sky")
          (is_peeking, has_used_actual) = (not is_peeking, false)
          order = copy harmless_order
        }
        :move_under_forecast | :move_under_actual => {
          is_under_actual = step is :move_under_actual
          if not is_ready or (is_under_actual and not is_peeking) { continue }
          tab.click(css("button", text: if is_under_actual { "Actual sky" } else { "As forecast" }))
          at = 1 + rng.below(2)
          move_up(tab, order[at])
          order.swap(at - 1, at)
          if is_under_actual { has_used_actual = true }
          if not has_used_actual { harmless_order = copy order }
        }
        :lengthen_or_shorten_elsewhere => {
          (from, to) = if is_ready { (two_hours, three_hours) } else { (three_hours, two_hours) }
          _ = ines.send(Server.drafts.set_outline(id, Edit.of(from, to)))
          is_ready = not is_ready
        }
      }

      wait(1s)
      expect tab.texts(css(".job-name")) == if is_ready { copy order } else { [] }
    }
  })
}

test "a rehearsal under the actual sky ends with the peek, however that ends" with test_tabs {
  play(() => {
    ines = signed_in("admin")
    id = draft_two_hours(ines)
    write_sky(ines, id, :actual, [:clear, :overcast])
    tab = ines.open_tab("/nights/{id}")
    tab.click("Peek at the actual sky")
    tab.click(css("button", text: "Actual sky"))
    expect tab.is_visible("40 points from 1 job")
    match each(0..3) {
      0 => tab.reload()
      1 => open_by(ines, id)
      else => {
        tab.click("Nights")
        tab.back()
      }
    }

    wait(1s)
    expect tab.is_visible("110 points from 2 jobs") and skies_offered(tab) == public_skies
  })
}

test "a tooltip about the actual sky doesn't outlast the peek" with test_tabs {
  play(() => {
    ines = signed_in("admin")
    id = draft_two_hours(ines)
    write_sky(ines, id, :actual, [:clear, :overcast])
    tab = ines.open_tab("/nights/{id}")
    tab.click("Peek at the actual sky")
    tab.click(css("button", text: "Actual sky"))
    tab.focus("Peek at the actual sky")
    tab.hover(css("li:first-child [aria-label^='22:00']"))
    wait(2s)
    expect tab.texts(css("[role=tooltip]")) == ["22:00: Sky would be too poor"]
    tab.press("enter")
    wait(1s)
    expect not tab.has_text(css("body"), "22:00: Sky would be too poor")
  })
}

test "an instructor's rehearsal hands in nothing, so the night can be taken back" with test_tabs {
  play(() => {
    ines = signed_in("admin")
    id = draft_two_hours(ines)
    tab = ines.open_tab("/nights/{id}")
    tab.click("Open to trainees")
    move_up(tab, "Comet")
    expect prospects(tab) == "130 60 0 102.50" and not tab.is_visible("Hand in this list")
    expect ines.send(Server.nights.list())[0].progress == :collected(0)
    tab.click("Back to draft")
    expect script_of(ines, id).stage is :draft
  })
}

test "a draft's rehearsal follows its edits, for as long as it's ready to open" with test_tabs {
  play(() => {
    ines = signed_in("admin")
    tab = ines.open_tab("/nights/{draft_two_hours(ines)}")
    tab.click(css("button", text: "Cloud 5%"))
    tab.click("22:00 outlook Cloud: Clear")
    expect prospects(tab) == "110 110 40 106.50" and tab.is_visible("40 points from 1 job")
    tab.click("Remove the outlook Cloud")
    tab.click("Remove it")
    expect prospects(tab) == "110 110 110.00" and tab.is_visible("110 points from 2 jobs")

    // A copy has no actual sky yet.
    tab.click("Make a copy")
    expect not tab.is_visible("Rehearse a list")
    tab.click("Fill the blanks from the forecast")
    expect tab.is_visible("Rehearse a list")
  })
}

test "an outlook that's renamed is still the sky that's chosen" with test_tabs {
  play(() => {
    ines = signed_in("admin")
    tab = ines.open_tab("/nights/{ines.send(Server.drafts.load_sample())}")
    tab.click(css("button", text: "Haze lingers 15%"))
    tab.click("Edit the outlook Haze lingers")
    save_outlook(tab, "Thin cloud", "20")
    expect chosen_sky(tab) == ["Thin cloud 20%"] and tab.is_visible("355 points from 7 jobs")
    expect prospects(tab) == "470 255 355 382.50"
  })
}
