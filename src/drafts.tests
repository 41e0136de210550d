import test_tabs { css }
import server/scenarios
import ./helpers/accounts { new_trainee, signed_in }
import ./helpers/charted_nights { first_light }
import ./helpers/requests { open_by, reveal_by, script_of }
import ./main { play }

with scenarios

test "an instructor starts a draft, changes its details and deletes it" with test_tabs {
  play(() => {
    tab = signed_in("admin").open_tab("/")
    tab.click("New night")
    tab.type("Title", "First light")
    tab.click("Start the draft")
    expect tab.title() == "First light" and tab.is_visible("20:00–05:00")

    tab.click("Edit details")
    tab.type("Dusk", "06:00")
    tab.click("Save")
    expect tab.has_text(css("dialog"), "Choose an end that's after the start.")
    tab.type("Dusk", "23:00")
    tab.type("Briefing", "The moon sets early.")
    tab.click("Save")
    expect tab.is_visible("23:00–05:00") and tab.is_visible("The moon sets early.")

    tab.click("Delete")
    tab.click("Delete it")
    expect tab.address() == "/" and tab.is_visible("No nights yet")
  })
}

test "what's typed in a dialog is dropped by Cancel" with test_tabs {
  play(() => {
    ines = signed_in("admin")
    id = ines.send(Server.drafts.load_sample())
    (before, tab) = (script_of(ines, id), ines.open_tab("/nights/{id}"))
    edits = [
      ("Edit Lensed quasar", "Value in points", "1", "90"),
      ("Edit the outlook Haze lingers", "Chance in percent", "1", "15"),
      ("Edit details", "Title", "Other", "A front from the west"),
    ]
    for (button, field, typed, _) in edits {
      tab.click(button)
      tab.type(field, typed)
      tab.click("Cancel")
    }

    expect script_of(ines, id) == before
    for (button, field, _, saved) in edits {
      tab.click(button)
      expect tab.value(field) == saved
      tab.click("Cancel")
    }
  })
}

test "a trainee can't see a draft, or write one" with test_tabs {
  play(() => {
    (ines, ann) = (signed_in("admin"), new_trainee("ann"))
    id = ines.send(Server.drafts.create(first_light))
    expect ann.send(Server.nights.list()).is_empty()
    expect ann.send(Server.nights.get(id)) fails e and e.kind is :not_found
    expect not ann.open_tab("/").is_visible("New night")
    expect ann.send(Server.drafts.create(first_light)) fails e and e.kind is :forbidden
  })
}

test "a screen that's out of date can't undo or delete another instructor's edit" {
  play(() => {
    ines = signed_in("admin")
    id = ines.send(Server.drafts.create(first_light))
    stale = script_of(ines, id)
    _ = ines.send(Server.drafts.set_outline(id, Edit.of(first_light, Outline {
      ..first_light,
      title: "A",
    })))

    late = Edit.of(first_light, Outline { ..first_light, title: "B" })
    expect ines.send(Server.drafts.set_outline(id, late)) fails e and e.code == "changed_elsewhere"
    expect ines.send(Server.drafts.delete(Seen.of(stale))) fails e and e.code == "changed_elsewhere"
  })
}

test "a copy of the sample has its jobs, forecast and outlooks, but not its actual sky"
    with test_tabs {
  play(() => {
    ines = signed_in("admin")
    tab = ines.open_tab("/")
    tab.click("Load a sample night")
    tab.click("Peek at the actual sky")
    expect tab.count(css("tbody tr")) == 12 and tab.count(css("input:checked")) == 36
    tab.click("Make a copy")
    tab.click("Peek at the actual sky")
    expect tab.count(css("tbody tr")) == 12 and tab.count(css("input:checked")) == 27
    expect tab.is_checked("20:00 forecast: Hazy") and ines.send(Server.nights.list()).size == 2
  })
}

test "a revealed sample doesn't give away the sky of another, whenever that was loaded" {
  play(() => {
    ines = signed_in("admin")
    first = ines.send(Server.drafts.load_sample())
    earlier = ines.send(Server.drafts.load_sample())
    open_by(ines, first)
    reveal_by(ines, first)
    later = ines.send(Server.drafts.load_sample())
    for id in [earlier, later] {
      script = script_of(ines, id)
      expect script.sheet == sample.night and script.actual.is_empty()
    }
  })
}
