import random
import test_tabs { BrowserTab, css }
import server/scenarios { TestClient, wait }
import ../share/hours { clock }
import ../share/scheduling { job_of }
import ./drafts
import ./helpers/accounts { invited, signed_in }
import ./helpers/charted_nights {
  draft_first_light, draft_two_hours, first_light, open_first_light, open_sample,
}
import ./helpers/requests { open_by, reveal_by, script_of, take_back_by }
import ./jobs
import ./main { play }

with scenarios

test "an instructor writes a forecast and a surprise, and fills in the rest" with test_tabs {
  play(() => {
    ines = signed_in("admin")
    id = ines.send(Server.drafts.create(first_light))
    tab = ines.open_tab("/nights/{id}")
    tab.click("22:00 forecast: Hazy")
    tab.click("23:00 forecast: Pristine")
    tab.click("Peek at the actual sky")
    tab.click("23:00 actual: Overcast")
    tab.click("Fill the blanks from the forecast")

    tab.reload()
    tab.click("Peek at the actual sky")
    expect tab.count(css("input:checked")) == 4
    expect tab.is_checked("22:00 forecast: Hazy") and tab.is_checked("23:00 forecast: Pristine")
    expect tab.is_checked("22:00 actual: Hazy") and tab.is_checked("23:00 actual: Overcast")
    expect script_of(ines, id).actual.get(11) == Sky.overcast
  })
}

test "a click shows at once, and goes back if it can't be saved" with test_tabs {
  play(() => {
    ines = signed_in("admin")
    tab = ines.open_tab("/nights/{ines.send(Server.drafts.create(first_light))}")
    tab.click("22:00 forecast: Hazy")
    tab.set_network(:offline)
    tab.click("22:00 forecast: Clear")
    expect tab.is_checked("22:00 forecast: Clear")
    wait(1m)
    expect tab.is_checked("22:00 forecast: Hazy")
  })
}

test "an hour outside the night has no sky" {
  play(() => {
    ines = signed_in("admin")
    id = ines.send(Server.drafts.create(first_light))
    expect ines.send(Server.skies.set_hour(id, :actual, 16, :clear)) fails e
      and e.message == "That hour isn't part of the night."
  })
}

// ## Keeping the actual sky off a projector

test "a peek is over once the screen has been left or reloaded" with test_tabs {
  play(() => {
    ines = signed_in("admin")
    tab = ines.open_tab("/nights/{open_first_light(ines)}")
    tab.click("Peek at the actual sky")
    expect tab.is_visible("Overcast")
    if each(true, false) {
      tab.reload()
    } else {
      tab.click("Nights")
      tab.back()
    }

    expect tab.is_visible("Peek at the actual sky") and not tab.is_visible("Overcast")
  })
}

test "taking a night back doesn't uncover its sky on another screen" with test_tabs {
  play(() => {
    ines = signed_in("admin")
    id = open_first_light(ines)
    projector = ines.open_tab("/nights/{id}")
    take_back_by(ines, id)
    wait(1s)
    expect projector.is_visible("Draft") and not projector.is_visible("00:00 actual: Overcast")
    projector.click("Peek at the actual sky")
    expect projector.is_checked("00:00 actual: Overcast")
  })
}

const actual_hours = "input[name^='sky-actual']"

fn night_on(tab: BrowserTab) -> Text { tab.address().replace("/nights/", "") }

// Takes the tab from the revealed sample to a new draft that lacks only its actual sky.
fn start_draft(tab: BrowserTab, instructor: TestClient, button: Str) -> Text {
  if button != "New night" {
    tab.click(button)
    return night_on(tab)
  }

  tab.click("Nights")
  tab.click(button)
  tab.type("Title", "From nothing")
  tab.click("Start the draft")
  id = night_on(tab)
  instructor.send(Server.jobs.add(id, job_of("Comet", 30, 8, 17).details()))
  for hour in 8..17 {
    instructor.send(Server.skies.set_hour(id, :forecast, hour, :clear))
  }

  id
}

test "a new draft stays covered while another instructor writes its sky" with test_tabs {
  play(() => {
    (ines, (bo, _)) = (signed_in("admin"), invited("bo", :instructor))
    sample_id = open_sample(ines)
    reveal_by(ines, sample_id)
    tab = ines.open_tab("/nights/{sample_id}")
    id = start_draft(tab, ines, each("Copy with its sky as an outlook", "Make a copy", "New night"))
    for hour in 8..17 { bo.send(Server.skies.set_hour(id, :actual, hour, :hazy)) }
    wait(2s)
    expect tab.is_visible("Rehearse a list") and tab.count(css(actual_hours)) == 0
    expect tab.count(css("button", text: "Actual sky")) == 0

    tab.click("Peek at the actual sky")
    expect tab.count(css("{actual_hours}[aria-label$=Hazy]:checked")) == 9
    expect tab.count(css("button", text: "Actual sky")) == 1
  })
}

test "a copy's sky can be filled in unseen, or written during one peek" with test_tabs {
  play(() => {
    ines = signed_in("admin")
    tab = ines.open_tab("/nights/{ines.send(Server.drafts.load_sample())}")
    tab.click("Make a copy")
    tab.click("Fill the blanks from the forecast")
    expect tab.count(css(actual_hours)) == 0
    tab.click("Open to trainees")
    expect tab.is_visible("Open for lists")

    tab.click("Make a copy")
    tab.click("Peek at the actual sky")
    for hour in 8..17 { tab.click("{clock(hour)} actual: Hazy") }
    expect tab.count(css("{actual_hours}[aria-label$=Hazy]:checked")) == 9
    expect tab.is_enabled("Open to trainees")
  })
}

type ScreenStep = peek | reload | leave_and_go_back | visit_again | open_or_take_back_elsewhere

fn take_step(step: ScreenStep, tab: BrowserTab, instructor: TestClient, id: Str) {
  match step {
    :peek => tab.click("Peek at the actual sky")
    :reload => tab.reload()
    :leave_and_go_back => {
      tab.click("Nights")
      tab.back()
    }
    :visit_again => tab.visit("/nights/{id}")
    :open_or_take_back_elsewhere => {
      is_draft = script_of(instructor, id).stage is :draft
      if is_draft { open_by(instructor, id) } else { take_back_by(instructor, id) }
      wait(1s)
    }
  }
}

// This compares the screens of two nights that differ only in their actual sky, so it doesn't
// matter which view would show that, or how.
test "an instructor's screen depends on the sealed sky just while they peek" with test_tabs {
  set_time_limit(5m)
  play(() => {
    ines = signed_in("admin")
    ids = [draft_first_light(ines), draft_first_light(ines)]
    ines.send(Server.skies.set_hour(ids[1], :actual, 12, :pristine))
    for id in ids { open_by(ines, id) }
    tabs = ids.map(id => ines.open_tab("/nights/{id}"))

    var rng = random.new(each(0..8)), is_peeking = false
    for _ in 0..20 {
      // A peek is the likeliest, so that each other step often follows one.
      step = if rng.below(3) == 0 { ScreenStep.peek } else { ScreenStep.all[rng.below(5)] }
      for i, id in ids { take_step(step, tabs[i], ines, id) }
      is_peeking = step is :peek and not is_peeking
      expect (tabs[0].screen().replace(ids[0], ids[1]) != tabs[1].screen()) == is_peeking
    }
  })
}

type DraftStep = peek | reload | make_a_copy | write_an_hour_elsewhere | fill_the_blanks

// The same comparison, for drafts whose skies are blank at first and written as the screen watches.
test "a draft's screen depends on the sealed sky just during a peek, whenever that was written"
    with test_tabs {
  set_time_limit(5m)
  play(() => {
    (ines, (bo, _)) = (signed_in("admin"), invited("bo", :instructor))
    original = draft_two_hours(ines)
    tabs = List.filled_by(2, _ => {
      ines.open_tab("/nights/{ines.send(Server.drafts.reuse(original))}")
    })

    var rng = random.new(each(0..6)), is_peeking = false, do_skies_differ = false
    for _ in 0..12 {
      (step, hour) = (DraftStep.all[rng.below(DraftStep.all.size)], 10 + rng.below(2))
      for i, tab in tabs {
        match step {
          :peek => tab.click("Peek at the actual sky")
          :reload => tab.reload()
          :make_a_copy => tab.click("Make a copy")
          :write_an_hour_elsewhere => {
            bo.send(Server.skies.set_hour(night_on(tab), :actual, hour, Sky.all[i]))
          }
          :fill_the_blanks => bo.send(Server.skies.fill_from_forecast(night_on(tab)))
        }
      }

      if step is :peek { is_peeking = not is_peeking }
      if step is :reload | :make_a_copy { is_peeking = false }
      if step is :make_a_copy { do_skies_differ = false }
      if step is :write_an_hour_elsewhere { do_skies_differ = true }
      wait(1s)
      screens = tabs.map(tab => tab.screen().replace(night_on(tab), ""))
      expect (screens[0] != screens[1]) == (is_peeking and do_skies_differ)
    }
  })
}
