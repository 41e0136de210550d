import calls { Seen }
import test_tabs { css }
import server/scenarios { wait }
import ./account { signed_in }
import ./drafts { first_light, script_of }
import ./main { play }
import ./stages { open_first_light }

with scenarios

test "an instructor writes a forecast and a surprise, and fills in the rest" with test_tabs {
  play(() => {
    ines = signed_in("admin")
    id = ines.send(Server.drafts.create(first_light))
    tab = ines.open_tab("/nights/{id}")
    tab.click("22:00 forecast: Hazy")
    tab.click("23:00 forecast: Pristine")
    tab.click("23:00 actual: Overcast")
    tab.click("Fill the blanks from the forecast")

    tab.reload()
    expect tab.count(css("input:checked")) == 4
    expect tab.is_checked("22:00 forecast: Hazy") and tab.is_checked("23:00 forecast: Pristine")
    expect tab.is_checked("22:00 actual: Hazy") and tab.is_checked("23:00 actual: Overcast")
    expect script_of(ines, id).actual.get(11) == Sky.overcast
  })
}

test "a click shows at once, and goes back if it can't be saved" with test_tabs {
  play(() => {
    ines = signed_in("admin")
    tab = ines.open_tab("/nights/{ines.send(Server.drafts.create(first_light))}")
    tab.click("22:00 forecast: Hazy")
    tab.set_network(:offline)
    tab.click("22:00 forecast: Clear")
    expect tab.is_checked("22:00 forecast: Clear")
    wait(1m)
    expect tab.is_checked("22:00 forecast: Hazy")
  })
}

test "an hour outside the night has no sky" {
  play(() => {
    ines = signed_in("admin")
    id = ines.send(Server.drafts.create(first_light))
    expect ines.send(Server.skies.set_hour(id, :actual, 16, :clear)) fails e
      and e.message == "That hour isn't part of the night."
  })
}

// ## Keeping the actual sky off a projector

test "a peek is over once the screen has been left or reloaded" with test_tabs {
  play(() => {
    ines = signed_in("admin")
    tab = ines.open_tab("/nights/{open_first_light(ines)}")
    tab.click("Peek at the actual sky")
    expect tab.is_visible("Overcast")
    if each(true, false) {
      tab.reload()
    } else {
      tab.click("Nights")
      tab.back()
    }

    expect tab.is_visible("Peek at the actual sky") and not tab.is_visible("Overcast")
  })
}

test "taking a night back doesn't uncover its sky on another screen" with test_tabs {
  play(() => {
    ines = signed_in("admin")
    id = open_first_light(ines)
    projector = ines.open_tab("/nights/{id}")
    ines.send(Server.stages.take_back(Seen.of(script_of(ines, id))))
    wait(1s)
    expect projector.is_visible("Draft") and not projector.is_visible("00:00 actual: Overcast")
    projector.click("Peek at the actual sky")
    expect projector.is_checked("00:00 actual: Overcast")
  })
}
