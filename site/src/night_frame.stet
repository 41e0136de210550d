// A chart's head and a screen's dock stay in view while the jobs scroll between them, but only if
// that leaves room for every job. Names wrap, so that has to be measured.
import browser
import page { Window }

// In pixels. Without this, a job might show at just one scroll position.
const leeway = 16.0

pub view NightFrame(children: view()) {
  var is_cramped = false

  task measure {
    // A large window has room for any job. Measuring it would move every page test to Chromium.
    while Window.matches_media("(min-width: 64rem) and (min-height: 48rem)") {
      await Window.wait_for(["resize"])
    }

    ResizeObserver(_ => @is_cramped = lacks_room()).observe(document.document_element)
    window.on_resize(_ => @is_cramped = lacks_room())
  }

  <main class="flow" class.cramped={@is_cramped}>children()</main>
}

fn lacks_room() -> Bool {
  // A phone has the navigation in a bar of its own.
  parts = [".shell > header", ".shell nav", ".head", ".dock", ".chart li, .track"]
  var needed = leeway
  for part in parts {
    heights = document.query_selector_all(part).map(it => it.get_bounding_client_rect().height)
    needed += heights.max() else 0.0
  }

  needed > window.inner_height
}
