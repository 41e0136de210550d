// What can be seen in windows of different sizes, mostly with the sample.
import test_tabs { BrowserTab, css }
import server/scenarios { TestClient, wait }
import ../share/scheduling { job_of }
import ./helpers/accounts { new_trainee, signed_in }
import ./helpers/charted_nights { draft_two_hours, open_sample }
import ./helpers/requests { add_by, hand_in_first_order, open_by, reveal_by }
import ./helpers/screens { is_in_view, points_shown, scroll_to }
import ./jobs
import ./main { play }

with scenarios

const rows = ".chart li, .chart > .track"

fn row_of(name: Str) -> Text { css(rows, showing: name) }

fn expect_each_job_to_show(tab: BrowserTab, count: Int, height: Int) {
  names = tab.texts(css(".job-name"))
  expect names.size == count
  for name in names {
    scroll_to(tab, row_of(name))
    expect is_in_view(tab, row_of(name), height)
  }
}

// Drags a job over the one above it with the mouse, without the page having to scroll.
fn drag_up(tab: BrowserTab, name: Str, above: Str) {
  scroll_to(tab, row_of(above))
  tab.point_at(row_of(name), 100.0, 10.0)
  tab.pointer_down()
  tab.point_at(row_of(name), 100.0, 0.0)
  tab.point_at(row_of(above), 100.0, 5.0)
  tab.pointer_up()
  wait(1s)
}

test "in a short window, a trainee can see and move each job, and then see her timeline"
    with test_tabs {
  set_time_limit(3m)
  play(() => {
    ines = signed_in("admin")
    id = open_sample(ines)
    tab = new_trainee("ann").open_tab("/nights/{id}")
    (width, height) = each((683, 325), (667, 331), (740, 360))
    tab.resize(width, height)
    tab.click(css("button", text: "Haze lingers 15%"))
    expect tab.is_visible("355 points from 7 jobs")
    expect_each_job_to_show(tab, 12, height)

    drag_up(tab, "Lensed quasar", "Exoplanet transit")
    expect tab.texts(css(".job-name"))[3..5] == ["Lensed quasar", "Exoplanet transit"]
    tab.hover(css(".expected"))
    tab.click("Hand in this list")
    reveal_by(ines, id)
    wait(15s)
    expect_each_job_to_show(tab, 12, height)
    expect points_shown(tab) == "360"
  })
}

// Opens the night of two hours, with names that take as much room as names can.
fn open_wordy_night(instructor: TestClient) -> Text {
  id = draft_two_hours(instructor)
  for number in 1..=3 {
    job = job_of("{number}{"W".repeat(59)}", 999, 10, 12, :clear)
    instructor.send(Server.jobs.add(id, job.details()))
  }

  for number in 1..=2 { add_by(instructor, id, "{number}{"W".repeat(39)}", 10) }
  open_by(instructor, id)
  id
}

type Viewer = trainee | instructor | trainee_after_the_reveal

// The tallest job is the hardest to fit, and the last choice of sky leaves it the least room.
test "the tallest job can be scrolled wholly into view, in any window that's 320 pixels or more"
    with test_tabs {
  set_time_limit(5m)
  play(() => {
    (ines, ann, viewer) = (signed_in("admin"), new_trainee("ann"), each(Viewer.all))
    id = if each(false, true) { open_wordy_night(ines) } else { open_sample(ines) }
    hand_in_first_order(ann, id)
    if viewer is :trainee_after_the_reveal { reveal_by(ines, id) }
    tab = if viewer is :instructor {
      ines.open_tab("/nights/{id}")
    } else {
      ann.open_tab("/nights/{id}")
    }

    if viewer is :instructor { tab.click("Peek at the actual sky") }
    if viewer is not :trainee_after_the_reveal { tab.click(css(".segmented > :last-child")) }

    names = tab.texts(css(".job-name"))
    for width in [320, 390, 667, 768, 1024] {
      for height in [320, 400, 480, 560, 664, 768] {
        tab.resize(width, height)
        wait(100ms)
        heights = tab.bounding_boxes(css(rows)).map(box => box.height)
        tallest = row_of(names[heights.find(heights.max() else 0.0) else 0])
        scroll_to(tab, tallest)
        expect is_in_view(tab, tallest, height)
      }
    }
  })
}

test "on a laptop or an upright phone, the sky and the points stay in view beside any job"
    with test_tabs {
  play(() => {
    tab = new_trainee("ann").open_tab("/nights/{open_sample(signed_in("admin"))}")
    tab.click(css("button", text: "Haze lingers 15%"))
    for (width, height) in [
      (1366, 768), (1366, 650), (1280, 560), (768, 1024), (390, 664), (360, 640),
    ] {
      tab.resize(683, 325)
      tab.resize(width, height)
      wait(100ms)
      scroll_to(tab, row_of("Lensed quasar"))
      for pinned in [".shell > header", ".head:has(.sky)", ".dock"] {
        box = tab.bounding_box(css(pinned))
        expect 0.0 <= box.y and box.y + box.height <= F64(height)
      }

      expect not tab.bounding_box(css(".shell nav")).overlaps(tab.bounding_box("Hand in this list"))
    }
  })
}
