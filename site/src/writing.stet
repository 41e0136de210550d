// Where an instructor writes a draft.
import calls
import icons { Icon }
import router
import widgets/dialog
import ../../src/drafts
import ../../src/nights { Script }
import ./night_header { NightHeader }
import ./outline_forms { OutlineDialog }

pub view Writing(script: Script) {
  live decision = calls.deciding_on(script)
  live outline = script.sheet.outline
  var is_editing = false

  action delete() {
    skip if running

    if await dialog.confirm("Delete this draft?", accept: "Delete it", is_destructive: true) {
      await Server.drafts.delete(@decision.seen)
      router.push("/")
    }
  }

  <NightHeader outline={@outline} stage={:draft}>
    <button class="ghost" on.click={delete()}><Icon name={icons.trash_2}/>"Delete"</button>
    <button class="ghost" on.click={@is_editing = true}>
      <Icon name={icons.pencil}/>"Edit details"
    </button>
  </NightHeader>
  if @is_editing {
    <OutlineDialog night_id={script.id} outline={@outline} on.close={@is_editing = false}/>
  }
}
