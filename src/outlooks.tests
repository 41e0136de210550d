import tasks
import test_tabs { css }
import server/scenarios
import ../share/sky { Sky }
import ./drafts
import ./helpers/accounts { new_trainee, signed_in }
import ./helpers/charted_nights { draft_two_hours, open_first_light, open_two_hours }
import ./helpers/requests {
  add_by, change_first, desk_of, hand_in_by, open_by, outlooks_of, reveal_by, script_of, write_sky,
}
import ./helpers/screens { outlook_chances, save_outlook, set_dawn }
import ./main { play }
import ./skies

with scenarios

test "the forecast keeps a chance of at least 1%" {
  play(() => {
    ines = signed_in("admin")
    id = draft_two_hours(ines)
    reason = "The outlooks would total 100%. Leave the forecast at least 1%."
    expect change_first(ines, id, "Haze", 95) fails e and e.message == reason
    change_first(ines, id, "Haze", 94)
    expect script_of(ines, id).sheet.forecast_chance() == 1
    expect add_by(ines, id, "Fog", 1) fails e and e.message == reason
  })
}

test "a request with a chance or a name that the form wouldn't send is refused" {
  play(() => {
    ines = signed_in("admin")
    id = draft_two_hours(ines)
    call = ines.new_call(Server.outlooks.add(id, OutlookDetails { name: "Fog", chance: 7 }))
    adding = ines.with_header("idempotency-key", "k1")
    body = each(
      call.body.replace(":7", ":0"),
      call.body.replace(":7", ":2.5"),
      call.body.replace("Fog", " "),
      call.body.replace("Fog", "é".repeat(41)),
    )

    expect adding.post("/_calls/outlooks/add", body).status() == 400
    expect outlooks_of(ines, id).size == 2
    add_by(ines, id, "é".repeat(40), 7)
  })
}

test "an outlook's name isn't another's, or that of the forecast or the actual sky" {
  play(() => {
    ines = signed_in("admin")
    id = draft_two_hours(ines)
    taken = "Another outlook has that name."
    expect add_by(ines, id, " haze ", 1) fails e and e.message == taken
    expect change_first(ines, id, "CLOUD", 30) fails e and e.message == taken
    expect add_by(ines, id, "forecast", 1) fails e
      and e.message == "An outlook can't be named “Forecast”."
    expect change_first(ines, id, " actual SKY", 30) fails e
      and e.message == "An outlook can't be named “Actual sky”."

    before = outlooks_of(ines, id)
    change_first(ines, id, "HAZE", 30)
    expect outlooks_of(ines, id) == [Outlook { ..before[0], name: "HAZE" }, before[1]]
  })
}

test "a night has at most four outlooks" {
  play(() => {
    ines = signed_in("admin")
    id = draft_two_hours(ines)
    for name in ["Fog", "Smoke"] { add_by(ines, id, name, 1) }
    expect add_by(ines, id, "Dust", 1) fails e
      and e.message == "A night can have at most 4 outlooks."
  })
}

test "when two outlooks race for the last of the chance, just one is added" {
  play(() => {
    simulate(only: [], () => {
      ines = signed_in("admin")
      id = draft_two_hours(ines)
      replies = tasks.map_index(2, i => {
        ines.post_call(Server.outlooks.add(id, OutlookDetails { name: "Fog {i}", chance: 40 }))
      })

      expect replies.count(reply => reply.contains("Leave the forecast at least 1%.")) == 1
      expect script_of(ines, id).sheet.forecast_chance() == 25
    })
  })
}

test "only an instructor changes an outlook, and only in a draft" {
  play(() => {
    (ines, ann) = (signed_in("admin"), new_trainee("ann"))
    id = draft_two_hours(ines)
    saved = outlooks_of(ines, id)
    (haze, fog) = (saved[0], OutlookDetails { name: "Fog", chance: 1 })
    is_open = each(false, true)
    if is_open {
      open_by(ines, id)
      hand_in_by(ann, id, "Comet Quasar Survey")
      expect desk_of(ann, id).sheet.outlooks == saved
    }

    sender = if is_open { ines } else { ann }
    replies = [
      sender.post_call(Server.outlooks.add(id, fog)),
      sender.post_call(Server.outlooks.change(id, haze.id, Edit.of(haze.details(), fog))),
      sender.post_call(Server.outlooks.remove(id, Seen.of(haze))),
      sender.post_call(Server.skies.set_hour(id, :outlook(haze.id), 10, :clear)),
    ]
    for reply in replies {
      expect if is_open { reply.contains("has been opened") } else { reply.status() == 403 }
    }

    expect outlooks_of(ines, id) == saved
  })
}

test "a screen that's out of date can't undo another instructor's change to an outlook" {
  play(() => {
    ines = signed_in("admin")
    id = draft_two_hours(ines)
    stale = copy outlooks_of(ines, id)[0]
    late = Server.outlooks.change(id, stale.id, Edit.of(stale.details(), OutlookDetails {
      name: "Fog",
      chance: 1,
    }))

    change_first(ines, id, "Haze", 40)
    expect ines.send(late) fails e and e.code == "changed_elsewhere"
    expect ines.send(Server.outlooks.remove(id, Seen.of(stale))) fails e
      and e.code == "changed_elsewhere"

    ines.send(Server.outlooks.remove(id, Seen.of(outlooks_of(ines, id)[0])))
    gone = "That outlook has been removed."
    expect ines.send(late) fails e and e.message == gone
    expect write_sky(ines, id, :outlook(stale.id), [:clear]) fails e and e.message == gone
    expect outlooks_of(ines, id).map(outlook => Text(outlook.name)) == ["Cloud"]
  })
}

test "a copy keeps the outlooks, which then change separately" {
  play(() => {
    ines = signed_in("admin")
    id = open_two_hours(ines)
    (saved, copied) = (outlooks_of(ines, id), ines.send(Server.drafts.reuse(id)))
    expect outlooks_of(ines, copied) == saved and script_of(ines, copied).actual.is_empty()
    write_sky(ines, copied, :outlook(saved[0].id), [:clear])
    expect outlooks_of(ines, id) == saved and outlooks_of(ines, copied) != saved
  })
}

// ## Through the page

test "an instructor edits, adds and removes outlooks, and is told why one is refused"
    with test_tabs {
  play(() => {
    ines = signed_in("admin")
    tab = ines.open_tab("/nights/{draft_two_hours(ines)}")
    expect outlook_chances(tab) == ["Forecast 65%", "Haze 30%", "Cloud 5%"]

    tab.click("Edit the outlook Haze")
    save_outlook(tab, "Haze", "95")
    expect tab.is_visible("The outlooks would total 100%. Leave the forecast at least 1%.")
    save_outlook(tab, "Haze", "0")
    expect tab.is_visible("Enter a whole percent from 1 to 99.")
    save_outlook(tab, "Haze", "2.5")
    expect tab.is_visible("Enter a whole number.")
    save_outlook(tab, "Haze", "94")
    expect outlook_chances(tab) == ["Forecast 1%", "Haze 94%", "Cloud 5%"]

    tab.click("Edit the outlook Haze")
    save_outlook(tab, "Haze", "30")
    tab.click("Add an outlook")
    save_outlook(tab, " haze ", "1")
    expect tab.is_visible("Another outlook has that name.")
    save_outlook(tab, "Fog", "1")
    expect outlook_chances(tab) == ["Forecast 64%", "Haze 30%", "Cloud 5%", "Fog 1%"]

    for name in ["Cloud", "Fog"] {
      tab.click("Remove the outlook {name}")
      tab.click("Remove it")
    }

    expect outlook_chances(tab) == ["Forecast 70%", "Haze 30%"]
  })
}

test "a lengthened night opens only when every outlook has every hour" with test_tabs {
  play(() => {
    (ines, lacks_an_hour) = (
      signed_in("admin"),
      "“Cloud” lacks an hour. Give it a sky for every hour before you open the night.",
    )
    id = draft_two_hours(ines)
    tab = ines.open_tab("/nights/{id}")
    set_dawn(tab, "01:00")
    tab.click("Peek at the actual sky")
    for record in ["forecast", "actual", "outlook Haze"] { tab.click("00:00 {record}: Clear") }
    expect tab.is_visible(lacks_an_hour) and tab.is_disabled("Open to trainees")
    expect open_by(ines, id) fails e and e.message == lacks_an_hour

    // A new outlook starts as the forecast, and doesn't follow it.
    tab.click("Add an outlook")
    save_outlook(tab, "Fog", "1")
    tab.click("00:00 forecast: Hazy")
    expect outlooks_of(ines, id)[2].weather.values() == [Sky.pristine, Sky.pristine, Sky.clear]
    expect tab.is_checked("00:00 outlook Fog: Clear") and tab.is_checked("00:00 forecast: Hazy")

    // An hour that's cut off comes back.
    set_dawn(tab, "00:00")
    set_dawn(tab, "01:00")
    expect tab.is_checked("00:00 outlook Haze: Clear")
    set_dawn(tab, "00:00")
    tab.click("Open to trainees")
    expect script_of(ines, id).stage is :open
  })
}

test "whoever can see the forecast sees the outlooks and their chances" with test_tabs {
  play(() => {
    (ines, ann) = (signed_in("admin"), new_trainee("ann"))
    id = open_two_hours(ines)
    is_revealed = each(false, true)
    if is_revealed { reveal_by(ines, id) }
    for viewer in [ines, ann] {
      tab = viewer.open_tab("/nights/{id}")
      if is_revealed { tab.click("Timeline") }
      rows = tab.texts(css("[role=group] > strong:has(.odds)"))
      expect Set.of(rows) == Set.of([Text("Forecast 65%"), "Haze 30%", "Cloud 5%"])
      expect tab.texts(css("[aria-label=Haze] small")) == ["Pristine", "Hazy"]
      expect tab.texts(css("[aria-label=Cloud] small")) == ["Overcast", "Overcast"]
    }
  })
}

test "a night's card counts its outlooks, and with none its forecast is at 100%" with test_tabs {
  play(() => {
    ines = signed_in("admin")
    (_, plain) = (open_two_hours(ines), open_first_light(ines))
    tab = new_trainee("ann").open_tab("/")
    expect tab.texts(css("small:has(+ .forecast)"))
      == ["Forecast · 0 outlooks", "Forecast · 2 outlooks"]
    tab.visit("/nights/{plain}")
    expect tab.texts(css("[role=group] > strong")) == ["Forecast 100%"]
    expect not tab.is_visible("Compare the forecast and outlooks")
  })
}
