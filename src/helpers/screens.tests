// Working a night's screens, and reading them back.
import test_tabs { BoundingBox, BrowserTab, css }

// ## A draft

pub fn set_dawn(tab: BrowserTab, time: Str) {
  tab.click("Edit details")
  tab.type("Dawn", time)
  tab.click("Save")
}

pub fn add_job_by_form(tab: BrowserTab, name: Str, value: Str) {
  tab.click("Add a job")
  tab.type("Name", name)
  tab.type("Value in points", value)
  tab.click("Save the job")
}

pub fn save_outlook(tab: BrowserTab, name: Str, chance: Str) {
  tab.type("Name", name)
  tab.type("Chance in percent", chance)
  tab.click("Save the outlook")
}

// The headings of the forecast and each outlook, as in "Haze 30%".
pub fn outlook_chances(tab: BrowserTab) -> List<Text> {
  tab.texts(css("h2:has(.odds), h3:has(.odds)"))
}

// ## A rehearsal

pub fn move_up(tab: BrowserTab, name: Str) {
  tab.press_in("Move {name}", "space")
  tab.press("up")
  tab.press("space")
}

pub fn move_to_top(tab: BrowserTab, name: Str) {
  above = tab.texts(css(".job-name")).find(name) else panic("that job isn't shown")
  for _ in 0..above { move_up(tab, name) }
}

pub fn shown_order(tab: BrowserTab) -> Text { tab.texts(css(".job-name")).join(" ") }

pub fn chosen_sky(tab: BrowserTab) -> List<Text> {
  tab.texts(css(".segmented [aria-pressed=true]"))
}

// The points under the forecast and each outlook, and then the expected points.
pub fn prospects(tab: BrowserTab) -> Text { tab.texts(css(".prospects dd")).join(" ") }

// ## A revealed night

// The points, jobs done, idle hours, chances lost, expected points and luck.
pub fn figures(tab: BrowserTab) -> Text { tab.texts(css(".stats dt + dd")).join(" ") }

pub fn points_shown(tab: BrowserTab) -> Text { copy tab.texts(css(".stats dt + dd"))[0] }

// Each row has the trainee, place, points, expected points, judgment and luck.
pub fn standings(tab: BrowserTab) -> List<Text> {
  tab.click("Standings")
  tab.texts(css("tbody td:not(.night)")).chunks(6).map(row => row.join(" | "))
}

// The reveal's two warnings.
pub const earlier_was_played =
  "You hadn't handed in the order that was on your screen, so your earlier order was played."

pub const no_list = "You hadn't handed in a list when this night was revealed."

// ## What's in view

// Whatever may stay put while the page scrolls under it.
fn bars(tab: BrowserTab) -> List<BoundingBox> {
  tab.bounding_boxes(css(".shell > header, .shell nav, .head, .dock"))
}

// Whether all of the target is in a window of this height, with nothing over it.
pub fn is_in_view(tab: BrowserTab, target: Str, height: Int) -> Bool {
  box = tab.bounding_box(target)
  0.0 <= box.y and box.y + box.height <= F64(height) and not bars(tab).any(bar => bar.overlaps(box))
}

// Turns the wheel until the target is just below whatever is at the top of the window.
pub fn scroll_to(tab: BrowserTab, target: Str) {
  tab.scroll_by(css("body"), 0.0, tab.bounding_box(target).y - 2.0)
  for _ in 0..2 {
    box = tab.bounding_box(target)
    above = bars(tab).filter(bar => bar.y < 60.0 and bar.overlaps(box))
    bottom = above.map(bar => bar.y + bar.height).max() else return
    tab.scroll_by(css("body"), 0.0, box.y - bottom - 2.0)
  }
}
