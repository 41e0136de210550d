// Copying a night with its sky as an outlook, mostly from the night "Two hours", but with an actual
// sky of clear, overcast.
import calls { Seen }
import tasks
import test_tabs { css }
import server/scenarios { TestClient, kill, start, wait }
import ../share/outlook { Chance }
import ../share/sheet { Sheet }
import ./drafts
import ./helpers/accounts { invited, new_trainee, signed_in }
import ./helpers/charted_nights { draft_two_hours, open_sample }
import ./helpers/requests {
  add_by, change_first, hand_in_by, open_by, outlooks_of, reveal_by, script_of, take_back_by,
  write_sky,
}
import ./helpers/screens { move_up, outlook_chances, prospects, save_outlook, set_dawn, standings }
import ./main { play }
import ./nights
import ./outlooks
import ./stages

with scenarios

fn draft_original(instructor: TestClient) -> Text {
  id = draft_two_hours(instructor)
  write_sky(instructor, id, :actual, [:clear, :overcast])
  id
}

fn hold(instructor: TestClient, trainee: TestClient, id: Str) {
  open_by(instructor, id)
  hand_in_by(trainee, id, "Comet Quasar Survey")
  reveal_by(instructor, id)
}

fn hold_original(instructor: TestClient, trainee: TestClient) -> Text {
  id = draft_original(instructor)
  hold(instructor, trainee, id)
  id
}

fn copy_with_sky(instructor: TestClient, id: Str) -> Text {
  instructor.send(Server.drafts.reuse_with_sky(id))
}

fn odds_of(instructor: TestClient, id: Str) -> Text {
  sheet = script_of(instructor, id).sheet
  listed = sheet.outlooks.map(outlook => Text(", {outlook.name} {outlook.chance}%"))
  "Forecast {sheet.forecast_chance()}%{listed.join("")}"
}

fn last_outlook(instructor: TestClient, id: Str) -> Text {
  sheet = script_of(instructor, id).sheet
  weather = sheet.outlooks[sheet.outlooks.size - 1].weather
  var skies = List<Text>()
  for hour in sheet.outline.hours.from..sheet.outline.hours.to {
    skies.push(weather.get(hour)?.name else "blank")
  }

  skies.join(" ")
}

fn expect_refusal(instructor: TestClient, id: Str, reason: Str) {
  before = instructor.send(Server.nights.list())
  expect copy_with_sky(instructor, id) fails e and e.message == reason
  expect instructor.send(Server.nights.list()) == before
}

const still_sealed =
  "Trainees see outlooks, so this night's sky can't become one until it has been revealed."

const no_room = "This night already has 4 outlooks, so a copy has no room for another."
const no_chance = "This night's forecast has only 1%, so it has none to give another outlook."

test "a copy with its sky is the plain copy with one more outlook, and a restart keeps it" {
  play(() => {
    (ines, ann) = (signed_in("admin"), new_trainee("ann"))
    id = hold_original(ines, ann)
    (copied, plain) = (copy_with_sky(ines, id), ines.send(Server.drafts.reuse(id)))
    kill()
    start([])
    expect odds_of(ines, copied) == "Forecast 55%, Haze 30%, Cloud 5%, Last time 10%"
    expect last_outlook(ines, copied) == "clear overcast"
    expect odds_of(ines, plain) == "Forecast 65%, Haze 30%, Cloud 5%"

    script = script_of(ines, copied)
    expect Sheet { ..script.sheet, outlooks: script.sheet.outlooks[..2] }
      == script_of(ines, plain).sheet
    expect script.stage is :draft and script.actual.is_empty()
    expect ines.send(Server.nights.list()).first_where(night => night.id == copied)?.progress
      == :collected(0)
    expect open_by(ines, copied) fails e
      and e.message == "Give every hour an actual sky before you open the night."
  })
}

test "a trainee can't copy a night with its sky" {
  play(() => {
    (ines, ann) = (signed_in("admin"), new_trainee("ann"))
    expect copy_with_sky(ann, hold_original(ines, ann)) fails e and e.kind is :forbidden
    expect ines.send(Server.nights.list()).size == 1
  })
}

test "a sky that's still sealed doesn't become an outlook, which trainees would see" {
  play(() => {
    ines = signed_in("admin")
    id = draft_original(ines)
    expect_refusal(ines, id, still_sealed)
    open_by(ines, id)
    expect_refusal(ines, id, still_sealed)
    take_back_by(ines, id)
    expect_refusal(ines, id, still_sealed)
    expect_refusal(ines, ines.send(Server.drafts.reuse(id)), still_sealed)
  })
}

test "each run adds an outlook, until the night has four" {
  play(() => {
    (ines, ann) = (signed_in("admin"), new_trainee("ann"))
    second = copy_with_sky(ines, hold_original(ines, ann))
    write_sky(ines, second, :actual, [:hazy, :hazy])
    hold(ines, ann, second)

    third = copy_with_sky(ines, second)
    four_outlooks = "Forecast 45%, Haze 30%, Cloud 5%, Last time 10%, Last time 2 10%"
    expect odds_of(ines, third) == four_outlooks and last_outlook(ines, third) == "hazy hazy"
    write_sky(ines, third, :actual, [:clear, :clear])
    hold(ines, ann, third)

    expect_refusal(ines, third, no_room)
    expect odds_of(ines, ines.send(Server.drafts.reuse(third))) == four_outlooks
  })
}

test "the new outlook leaves the forecast at least 1%" {
  play(() => {
    (ines, ann) = (signed_in("admin"), new_trainee("ann"))
    cases: List<(Chance, Text?)> = [
      (83, "Forecast 2%, Haze 83%, Cloud 5%, Last time 10%"),
      (84, "Forecast 1%, Haze 84%, Cloud 5%, Last time 10%"),
      (85, "Forecast 1%, Haze 85%, Cloud 5%, Last time 9%"),
      (89, "Forecast 1%, Haze 89%, Cloud 5%, Last time 5%"),
      (93, "Forecast 1%, Haze 93%, Cloud 5%, Last time 1%"),
      (94, none),
    ]
    for (haze, odds) in cases {
      id = draft_original(ines)
      change_first(ines, id, "Haze", haze)
      hold(ines, ann, id)
      if odds is none {
        expect_refusal(ines, id, no_chance)
      } else {
        expect odds_of(ines, copy_with_sky(ines, id)) == odds
      }
    }
  })
}

test "the new outlook gets the first name that's free, whatever the case or the spaces" {
  play(() => {
    (ines, ann) = (signed_in("admin"), new_trainee("ann"))
    cases = [
      (["Haze", "LAST TIME", "Fog"], "Last time 2"),
      (["Last time 2", "Last time 3", "Lasttime"], "Last time"),
      (["Last time 3", " last time ", "Fog"], "Last time 2"),
      (["Last time 3", "last TIME 2", "Last time"], "Last time 4"),
    ]
    for (names, free) in cases {
      id = draft_original(ines)
      for outlook in outlooks_of(ines, id) {
        ines.send(Server.outlooks.remove(id, Seen.of(outlook)))
      }

      for name in names { add_by(ines, id, name, 5) }
      hold(ines, ann, id)
      expect outlooks_of(ines, copy_with_sky(ines, id))[3].name == free
    }
  })
}

test "an instructor who joined after the reveal can copy a night with its sky" {
  play(() => {
    id = hold_original(signed_in("admin"), new_trainee("ann"))
    (bo, _) = invited("bo", :instructor)
    expect last_outlook(bo, copy_with_sky(bo, id)) == "clear overcast"
  })
}

test "copies that race the reveal are each whole or refused" {
  play(() => {
    simulate(only: [], () => {
      ines = signed_in("admin")
      id = draft_original(ines)
      open_by(ines, id)
      seen = Seen.of(script_of(ines, id))
      replies = tasks.map_index(3, i => {
        if i == 1 {
          ines.post_call(Server.stages.reveal_night(seen))
        } else {
          ines.post_call(Server.drafts.reuse_with_sky(id))
        }
      })

      copies = ines.send(Server.nights.list()).filter(night => night.stage is :draft)
      expect copies.size + replies.count(reply => reply.contains(still_sealed)) == 2
      for copied in copies {
        expect odds_of(ines, copied.id) == "Forecast 55%, Haze 30%, Cloud 5%, Last time 10%"
        expect last_outlook(ines, copied.id) == "clear overcast"
      }
    })
  })
}

// ## Through the page

const with_sky = "Copy with its sky as an outlook"

test "an instructor is taken to the copy, and a trainee has neither button" with test_tabs {
  play(() => {
    (ines, ann) = (signed_in("admin"), new_trainee("ann"))
    id = hold_original(ines, ann)
    anns_tab = ann.open_tab("/nights/{id}")
    expect anns_tab.is_visible("Revealed")
    expect not anns_tab.is_visible("Make a copy") and not anns_tab.is_visible(with_sky)

    tab = ines.open_tab("/nights/{id}")
    tab.set_network(each(:ok, :lost_reply(1)))
    tab.click(with_sky)
    wait(10s)
    listed = ines.send(Server.nights.list())
    expect listed.size == 2 and tab.address() == "/nights/{listed[0].id}"
    expect outlook_chances(tab) == ["Forecast 55%", "Haze 30%", "Cloud 5%", "Last time 10%"]
    expect tab.is_checked("22:00 outlook Last time: Clear")
      and tab.is_checked("23:00 outlook Last time: Overcast")
    expect tab.is_visible("Draft") and tab.is_disabled("Open to trainees")

    tab.back()
    tab.click("Make a copy")
    expect outlook_chances(tab) == ["Forecast 65%", "Haze 30%", "Cloud 5%"]
  })
}

test "only a revealed night offers a copy with its sky" with test_tabs {
  play(() => {
    ines = signed_in("admin")
    id = draft_original(ines)
    tab = ines.open_tab("/nights/{id}")
    for stage in ["Draft", "Open for lists"] {
      expect tab.is_visible(stage)
        and tab.is_visible("Make a copy")
        and not tab.is_visible(with_sky)
      expect_refusal(ines, id, still_sealed)
      if stage == "Draft" { open_by(ines, id) } else { reveal_by(ines, id) }
      wait(1s)
    }

    expect tab.is_visible("Make a copy") and tab.is_visible(with_sky)
  })
}

test "an instructor is told why no copy was made" with test_tabs {
  play(() => {
    (ines, reason) = (signed_in("admin"), each(no_room, no_chance))
    id = draft_original(ines)
    if reason == no_chance { change_first(ines, id, "Haze", 94) }
    if reason == no_room {
      for name in ["Fog", "Smoke"] { add_by(ines, id, name, 1) }
    }

    open_by(ines, id)
    reveal_by(ines, id)
    tab = ines.open_tab("/nights/{id}")
    tab.click(with_sky)
    expect tab.is_visible(reason) and tab.address() == "/nights/{id}"
    expect ines.send(Server.nights.list()).size == 1
  })
}

test "a trainee rehearses under last time's sky, and it counts toward her luck" with test_tabs {
  play(() => {
    (ines, ann) = (signed_in("admin"), new_trainee("ann"))
    second = copy_with_sky(ines, hold_original(ines, ann))
    write_sky(ines, second, :actual, [:hazy, :hazy])
    open_by(ines, second)
    tab = ann.open_tab("/nights/{second}")
    move_up(tab, "Comet")
    expect prospects(tab) == "130 60 0 40 93.50"
    tab.click("Hand in this list")
    reveal_by(ines, second)
    wait(10s)
    expect standings(tab) == ["ann (you) | 1 | 20 | 93.50 | 1 | −73.50"]

    third = copy_with_sky(ines, second)
    write_sky(ines, third, :actual, [:clear, :clear])
    open_by(ines, third)
    tab.visit("/nights/{third}")
    move_up(tab, "Comet")
    expect prospects(tab) == "130 60 0 40 20 82.50"
  })
}

test "the new outlook is edited and removed like any other, and the original stays as it was"
    with test_tabs {
  play(() => {
    (ines, ann) = (signed_in("admin"), new_trainee("ann"))
    id = hold_original(ines, ann)
    original = ann.send(Server.nights.get(id))
    tab = ines.open_tab("/nights/{copy_with_sky(ines, id)}")
    expect ann.send(Server.nights.get(id)) == original

    tab.click("Edit the outlook Last time")
    save_outlook(tab, "Cloud at 23:00", "20")
    tab.click("22:00 outlook Cloud at 23:00: Hazy")
    expect outlook_chances(tab) == ["Forecast 45%", "Haze 30%", "Cloud 5%", "Cloud at 23:00 20%"]
    expect tab.is_checked("22:00 outlook Cloud at 23:00: Hazy")
    expect ann.send(Server.nights.get(id)) == original

    tab.click("Remove the outlook Cloud at 23:00")
    tab.click("Remove it")
    expect outlook_chances(tab) == ["Forecast 65%", "Haze 30%", "Cloud 5%"]
    expect ann.send(Server.nights.get(id)) == original

    anns_tab = ann.open_tab("/nights/{id}")
    expect standings(anns_tab) == ["ann (you) | 1 | 40 | 102.50 | 1 | −62.50"]
    expect anns_tab.texts(css("[aria-label='Actual sky'] small")) == ["Clear", "Overcast"]
  })
}

test "the sample is copied with its sky" with test_tabs {
  play(() => {
    ines = signed_in("admin")
    id = open_sample(ines)
    reveal_by(ines, id)
    copied = copy_with_sky(ines, id)
    expect last_outlook(ines, copied)
      == "hazy clear pristine pristine overcast hazy clear clear hazy"

    tab = ines.open_tab("/nights/{copied}")
    tab.click("Fill the blanks from the forecast")
    expect outlook_chances(tab)[0] == "Forecast 45%" and prospects(tab) == "470 255 355 360 377.25"
  })
}

test "last time's sky has an hour that was cut off from the original" with test_tabs {
  play(() => {
    ines = signed_in("admin")
    tab = ines.open_tab("/nights/{ines.send(Server.drafts.load_sample())}")
    set_dawn(tab, "06:00")
    tab.click("Peek at the actual sky")
    tab.click("05:00 actual: Pristine")
    set_dawn(tab, "05:00")
    for button in ["Open to trainees", "Reveal the night", "Reveal it", with_sky] {
      tab.click(button)
    }

    set_dawn(tab, "06:00")
    expect tab.is_checked("05:00 outlook Last time: Pristine")
    expect tab.count(css("[aria-label='05:00']")) == 4
      and tab.count(css("[aria-label='05:00'] :checked")) == 1
  })
}
