// Adding, editing and removing a draft's outlooks.
import calls
import editing { Draft }
import icons { Icon }
import widgets/dialog
import ../../share/outlook { Outlook, OutlookDetails }
import ../../src/outlooks
import ./form_dialog { FormDialog }
import ./layout { Field }

pub view OutlookButtons(night_id: Str, outlook: Outlook) {
  live decision = calls.deciding_on(outlook)
  var is_editing = false

  <button
    class="ghost icon small end"
    aria-label="Edit the outlook {outlook.name}"
    on.click={@is_editing = true}
  >
    <Icon name={icons.pencil}/>
  </button>
  <button
    class="ghost icon small"
    aria-label="Remove the outlook {outlook.name}"
    on.click={
      if await dialog.confirm(
        "Remove “{outlook.name}”?",
        accept: "Remove it",
        is_destructive: true,
      ) {
        await Server.outlooks.remove(night_id, @decision.seen)
      }
    }
  >
    <Icon name={icons.trash_2}/>
  </button>
  if @is_editing {
    <OutlookDialog night_id={night_id} outlook={outlook} on.close={@is_editing = false}/>
  }
}

pub view NewOutlookDialog(night_id: Str, on.close) {
  var draft = Draft<OutlookDetails>.blank()

  <FormDialog
    heading="A new outlook"
    save_label="Save the outlook"
    on.close={on.close()}
    edits={edit @draft}
    key={night_id}
    on.submit={
      await Server.outlooks.add(night_id, form)
      on.close()
    }
  >
    view intro() {
      <p class="muted">"It starts with the forecast's skies, and then changes separately."</p>
    }
    <OutlookFields outlook={edit @draft}/>
  </FormDialog>
}

view OutlookDialog(night_id: Str, outlook: Outlook, on.close) {
  var draft = Draft.of(outlook.details())

  <FormDialog
    heading="Edit an outlook"
    save_label="Save the outlook"
    on.close={on.close()}
    edits={edit @draft}
    key={outlook.id}
    on.submit={
      await Server.outlooks.change(night_id, outlook.id, form)
      on.close()
    }
  >
    <OutlookFields outlook={edit @draft}/>
  </FormDialog>
}

view OutlookFields(edit outlook: Draft<OutlookDetails>) {
  <Field label="Name" value={edit @outlook.name} required autofocus autocomplete="off"/>
  <Field label="Chance in percent" inputmode="numeric" value={edit @outlook.chance} required/>
}
