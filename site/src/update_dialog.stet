// Shows a farmer what the current cut list would do to a side, and asks whether to go ahead.
import widgets/dialog
import ../../src/section_update { Preview }
import ./update_wording

pub view UpdateDialog(preview: Preview, on.confirm, on.close) {
  <dialog.Dialog aria-label="Update this side's sections?" on.close={on.close()}>
    <div class="stack update-preview">
      // The focus starts here, so that a long preview opens at its top.
      <h2 tabindex="-1" autofocus>"Update this side's sections?"</h2>
      <p><strong>{update_wording.approvals_note(preview)}</strong></p>
      for effect in update_wording.effects(preview) {
        <div>
          <h3>{effect.section}</h3>
          <ul>
            for i, point in effect.points key i { <li>{point}</li> }
          </ul>
        </div>
      }
      <p>{update_wording.order_note(preview)}</p>
      <div class="row">
        <button class="end" on.click={on.close()}>"Cancel"</button>
        <button class="primary" on.click={on.confirm()}>"Update"</button>
      </div>
    </div>
  </dialog.Dialog>
}
