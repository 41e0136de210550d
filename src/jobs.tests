import test_tabs { css }
import server/scenarios
import ../share/hours { Span }
import ../share/scheduling { job_of }
import ../share/sheet { Outline }
import ./drafts
import ./helpers/accounts { signed_in }
import ./helpers/charted_nights { first_light }
import ./helpers/requests { script_of }
import ./helpers/screens { add_job_by_form }
import ./main { play }

with scenarios

test "an instructor adds, edits and removes jobs" with test_tabs {
  play(() => {
    ines = signed_in("admin")
    tab = ines.open_tab("/nights/{ines.send(Server.drafts.create(first_light))}")
    add_job_by_form(tab, "Comet", "30")
    add_job_by_form(tab, "Nova", "50")
    tab.click("Edit Nova")
    tab.type("Window opens", "01:00")
    tab.type("Worst sky that will do", "Pristine")
    tab.click("Save the job")
    expect tab.texts(css("tbody td")).join("|")
      == "Comet|30|22:00–04:00|Clear or better||Nova|50|01:00–04:00|Pristine|"

    tab.click("Remove Comet")
    tab.click("Remove it")
    expect tab.texts(css("tbody td:first-child")) == ["Nova"]
    expect tab.count(css(".bar .open")) == 3 and tab.count(css(".bar .open:nth-child(n+4)")) == 3
    tab.click("Nights")
    expect tab.is_visible("22:00–04:00 · 1 job")
  })
}

test "a mistake in a job is explained" with test_tabs {
  play(() => {
    ines = signed_in("admin")
    tab = ines.open_tab("/nights/{ines.send(Server.drafts.create(first_light))}")
    add_job_by_form(tab, "Comet", "30")
    add_job_by_form(tab, " comet", "0")
    expect tab.is_visible("Enter a value from 1 to 999.")
    tab.type("Value in points", "5")
    tab.click("Save the job")
    expect tab.is_visible("Another job has that name.")
  })
}

test "a window stays within the night, whichever of the two changes" {
  play(() => {
    ines = signed_in("admin")
    id = ines.send(Server.drafts.create(first_light))
    expect ines.send(Server.jobs.add(id, job_of("Comet", 1, 9, 12).details())) fails e
      and e.message == "Keep the window within the night, which is 22:00–04:00."

    ines.send(Server.jobs.add(id, job_of("Comet", 1, 10, 16).details()))
    shorter = Outline { ..first_light, hours: Span { from: 10, to: 15 } }
    expect ines.send(Server.drafts.set_outline(id, Edit.of(first_light, shorter))) fails e
      and e.message.contains("cut off the window of “Comet”")
  })
}

test "an edit can't give a job another's name, or a window outside the night" {
  play(() => {
    ines = signed_in("admin")
    id = ines.send(Server.drafts.create(first_light))
    for name in ["Comet", "Nova"] {
      ines.send(Server.jobs.add(id, job_of(name, 1, 10, 16).details()))
    }

    comet = copy script_of(ines, id).sheet.jobs[0]

    renaming = Edit.of(comet.details(), job_of("NOVA", 1, 10, 16).details())
    expect ines.send(Server.jobs.change(id, comet.id, renaming)) fails e
      and e.message == "Another job has that name."

    widening = Edit.of(comet.details(), job_of("Comet", 1, 10, 17).details())
    expect ines.send(Server.jobs.change(id, comet.id, widening)) fails e
      and e.message == "Keep the window within the night, which is 22:00–04:00."
  })
}

test "an edit to a job that another instructor has removed doesn't bring it back" {
  play(() => {
    ines = signed_in("admin")
    id = ines.send(Server.drafts.create(first_light))
    ines.send(Server.jobs.add(id, job_of("Comet", 1, 10, 16).details()))
    comet = copy script_of(ines, id).sheet.jobs[0]
    ines.send(Server.jobs.remove(id, Seen.of(comet)))
    expect ines.send(
      Server.jobs.change(id, comet.id, Edit.of(comet.details(), comet.details()))
    ) fails e and e.message == "That job has been removed."
  })
}

test "a night has at most 50 jobs" {
  play(() => {
    ines = signed_in("admin")
    id = ines.send(Server.drafts.create(first_light))
    for number in 1..=50 {
      ines.send(Server.jobs.add(id, job_of("{number}", 1, 10, 16).details()))
    }

    expect ines.send(Server.jobs.add(id, job_of("51", 1, 10, 16).details())) fails e
      and e.message == "A night can have at most 50 jobs."
  })
}
