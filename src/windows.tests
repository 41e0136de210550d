// What can be seen in windows of different sizes, mostly with the sample.
import test_tabs { BoundingBox, BrowserTab, css }
import server/scenarios { TestClient, wait }
import ./account { joined, signed_in }
import ./main { play }
import ./outlooks { open_by }
import ./stages { reveal_by }
import ./drafts

with scenarios

pub fn open_sample(instructor: TestClient) -> Text {
  id = instructor.send(Server.drafts.load_sample())
  open_by(instructor, id)
  id
}

// Whatever may stay put while the page scrolls under it.
fn bars(tab: BrowserTab) -> List<BoundingBox> {
  tab.bounding_boxes(css(".shell > header, .shell nav, .head, .dock"))
}

// Whether all of the target is in a window of this height, with nothing over it.
pub fn is_in_view(tab: BrowserTab, target: Str, height: Int) -> Bool {
  box = tab.bounding_box(target)
  0.0 <= box.y and box.y + box.height <= F64(height) and not bars(tab).any(bar => bar.overlaps(box))
}

// Turns the wheel until the target is just below whatever is at the top of the window.
fn scroll_to(tab: BrowserTab, target: Str) {
  tab.scroll_by(css("body"), 0.0, tab.bounding_box(target).y - 2.0)
  for _ in 0..2 {
    box = tab.bounding_box(target)
    above = bars(tab).filter(bar => bar.y < 60.0 and bar.overlaps(box))
    bottom = above.map(bar => bar.y + bar.height).max() else return
    tab.scroll_by(css("body"), 0.0, box.y - bottom - 2.0)
  }
}

fn row_of(name: Str) -> Text { css(".chart li, .chart > .track", showing: name) }

fn expect_each_job_to_show(tab: BrowserTab, count: Int, height: Int) {
  names = tab.texts(css(".job-name"))
  expect names.size == count
  for name in names {
    scroll_to(tab, row_of(name))
    expect is_in_view(tab, row_of(name), height)
  }
}

// Drags a job over the one above it with the mouse, without the page having to scroll.
fn drag_up(tab: BrowserTab, name: Str, above: Str) {
  scroll_to(tab, row_of(above))
  tab.point_at(row_of(name), 100.0, 10.0)
  tab.pointer_down()
  tab.point_at(row_of(above), 100.0, 30.0)
  tab.point_at(row_of(above), 100.0, 5.0)
  tab.pointer_up()
  wait(1s)
}

test "in a short window, a trainee can see and move each job, and then see her timeline"
    with test_tabs {
  set_time_limit(3m)
  play(() => {
    ines = signed_in("admin")
    id = open_sample(ines)
    tab = joined("ann").open_tab("/nights/{id}")
    (width, height) = each((683, 325), (667, 331), (740, 360))
    tab.resize(width, height)
    tab.click(css("button", text: "Haze lingers 15%"))
    expect tab.is_visible("355 points from 7 jobs")
    expect_each_job_to_show(tab, 12, height)

    drag_up(tab, "Lensed quasar", "Exoplanet transit")
    expect tab.texts(css(".job-name"))[3..5] == ["Lensed quasar", "Exoplanet transit"]
    tab.hover(css(".expected"))
    tab.click("Hand in this list")
    reveal_by(ines, id)
    wait(15s)
    expect_each_job_to_show(tab, 12, height)
    expect tab.texts(css(".stats dt + dd"))[0] == "360"
  })
}
