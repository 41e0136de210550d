// Adding, editing and removing a draft's outlooks.
import calls
import editing { Draft }
import icons { Icon }
import widgets/dialog
import ../../share/outlook { Outlook, OutlookDetails }
import ../../src/outlooks
import ./layout { Field }

pub view OutlookButtons(night_id: Str, outlook: Outlook) {
  live decision = calls.deciding_on(outlook)
  var is_editing = false

  <button
    class="ghost icon small end"
    aria-label="Edit the outlook {outlook.name}"
    on.click={@is_editing = true}
  >
    <Icon name={icons.pencil}/>
  </button>
  <button
    class="ghost icon small"
    aria-label="Remove the outlook {outlook.name}"
    on.click={
      if await dialog.confirm(
        "Remove “{outlook.name}”?",
        accept: "Remove it",
        is_destructive: true,
      ) {
        await Server.outlooks.remove(night_id, @decision.seen)
      }
    }
  >
    <Icon name={icons.trash_2}/>
  </button>
  if @is_editing {
    <OutlookDialog night_id={night_id} outlook={outlook} on.close={@is_editing = false}/>
  }
}

pub view NewOutlookDialog(night_id: Str, on.close) {
  var draft = Draft<OutlookDetails>.blank()

  <dialog.AlertDialog aria-label="A new outlook" on.close={on.close()}>
    <h2>"A new outlook"</h2>
    <p class="muted">"It starts with the forecast's skies, and then changes separately."</p>
    <form
      edits={edit @draft}
      key={night_id}
      on.submit={
        await Server.outlooks.add(night_id, form)
        on.close()
      }
    >
      <OutlookFields outlook={edit @draft} on.cancel={on.close()}/>
    </form>
  </dialog.AlertDialog>
}

view OutlookDialog(night_id: Str, outlook: Outlook, on.close) {
  var draft = Draft.of(outlook.details())

  <dialog.AlertDialog aria-label="Edit an outlook" on.close={on.close()}>
    <h2>"Edit an outlook"</h2>
    <form
      edits={edit @draft}
      key={outlook.id}
      on.submit={
        await Server.outlooks.change(night_id, outlook.id, form)
        on.close()
      }
    >
      <OutlookFields outlook={edit @draft} on.cancel={on.close()}/>
    </form>
  </dialog.AlertDialog>
}

view OutlookFields(edit outlook: Draft<OutlookDetails>, on.cancel) {
  <Field label="Name" value={edit @outlook.name} required autofocus autocomplete="off"/>
  <Field label="Chance in percent" inputmode="numeric" value={edit @outlook.chance} required/>
  <footer>
    <button type="button" on.click={on.cancel()}>"Cancel"</button>
    <button class="primary">"Save the outlook"</button>
  </footer>
}
