import icons { Icon }
import router
import widgets/toasts
import ../../share/sheet { Outline }
import ../../src/drafts
import ../../src/nights { Stage }

// The top of each of a night's screens. The children are its buttons.
pub view NightHeader(outline: Outline, stage: Stage, children: view()) {
  <title>{outline.title}</title>
  <header>
    <hgroup>
      <h1>{outline.title}</h1>
      <p class="row">
        match stage {
          :draft => <span class="badge">"Draft"</span>
          :open => <span class="badge primary">"Open for lists"</span>
          :revealed => <span class="badge success">"Revealed"</span>
        }
        <span>{outline.hours.label()}</span>
      </p>
    </hgroup>
    <div class="row">children()</div>
  </header>
  if not outline.briefing.is_blank() { <p class="briefing">{outline.briefing}</p> }
}

pub view CopyButton(night_id: Str) {
  <button
    class="ghost"
    on.click={
      id = await Server.drafts.reuse(night_id)
      toasts.show("This is a new draft. Its actual sky is blank.")
      router.push("/nights/{id}")
    }
  >
    <Icon name={icons.copy_plus}/>"Make a copy"
  </button>
}

pub view CopyWithSkyButton(night_id: Str) {
  <button
    class="ghost"
    on.click={
      id = await Server.drafts.reuse_with_sky(night_id)
      toasts.show(
        "This is a new draft. Its last outlook is the original's sky. Its actual sky is blank."
      )
      router.push("/nights/{id}")
    }
  >
    <Icon name={icons.cloud_moon}/>"Copy with its sky as an outlook"
  </button>
}
