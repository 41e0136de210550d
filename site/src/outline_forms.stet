// The forms for a night's title, briefing and hours.
import editing { Draft }
import router
import ../../share/hours { Span, clock }
import ../../share/sheet { Outline }
import ../../src/drafts
import ./form_dialog { FormDialog }
import ./layout { Field }

const noon_to_noon = Span { from: 0, to: 24 }
const usual_hours = Span { from: 8, to: 17 }

pub view NewNightDialog(on.close) {
  var draft = Draft<Outline>.blank().preset((edit new) => new.hours.set(usual_hours))

  <FormDialog
    heading="A new night"
    save_label="Start the draft"
    on.close={on.close()}
    edits={edit @draft}
    key={1}
    on.submit={
      id = await Server.drafts.create(form)
      router.push("/nights/{id}")
    }
  >
    <OutlineFields outline={edit @draft}/>
  </FormDialog>
}

pub view OutlineDialog(night_id: Str, outline: Outline, on.close) {
  var draft = Draft.of(outline)

  <FormDialog
    heading="The night's details"
    save_label="Save"
    on.close={on.close()}
    edits={edit @draft}
    key={night_id}
    on.submit={
      await Server.drafts.set_outline(night_id, form)
      on.close()
    }
  >
    <OutlineFields outline={edit @draft}/>
  </FormDialog>
}

view OutlineFields(edit outline: Draft<Outline>) {
  <Field label="Title" value={edit @outline.title} required autofocus/>
  <SpanFields span={edit @outline.hours} within={noon_to_noon} from_label="Dusk" to_label="Dawn"/>
  <div>
    <label>
      "Briefing"
      <textarea
        rows="3"
        placeholder="Anything that trainees should know"
        value={edit @outline.briefing}
      ></textarea>
    </label>
  </div>
}

pub view SpanFields(edit span: Draft<Span>, within: Span, from_label: Str, to_label: Str) {
  <div class="pair">
    <div>
      <label>
        {from_label}
        <select value={edit @span.from}>
          for hour in within.from..within.to { <option value="{hour}">{clock(hour)}</option> }
        </select>
      </label>
    </div>
    <div>
      <label>
        {to_label}
        <select value={edit @span.to}>
          for hour in within.from + 1..=within.to { <option value="{hour}">{clock(hour)}</option> }
        </select>
      </label>
    </div>
  </div>
}
