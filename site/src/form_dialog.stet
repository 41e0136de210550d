// The frame of each dialog that has a form.
import widgets/dialog { AlertDialog }

// The children are the fields. Any other attributes go to the form.
pub view FormDialog(
  heading: Str,
  save_label: Str,
  on.close,
  intro: view(),
  children: view(),
  ...form,
) {
  <AlertDialog aria-label={heading} on.close={on.close()}>
    <h2>{heading}</h2>
    intro()
    <form ...>
      children()
      <footer>
        <button type="button" on.click={on.close()}>"Cancel"</button>
        <button class="primary">{save_label}</button>
      </footer>
    </form>
  </AlertDialog>
}
