// What a farmer can do from a side's screen.
import calls
import editing { Draft }
import icons { Icon }
import router
import widgets/dialog
import widgets/menus { Menu, MenuItem }
import ../../src/farm
import ../../src/section_update { Preview }
import ../../src/sheet { Sheet }
import ../../src/summary { Summary }
import ./layout { Field }
import ./prices_form { PricesDialog }
import ./update_dialog { UpdateDialog }

pub view FarmerTools(proposal: Sheet) {
  side = proposal.side

  <div class="row">
    if not side.stage.is_locked { <ChangeButtons proposal={proposal}/> }
    if side.stage is :approved or side.stage.is_locked {
      <a class="button primary" href="/sides/{side.id}/butcher">
        <Icon name={icons.file_check}/>"Butcher's sheet"
      </a>
    }
  </div>
}

view ChangeButtons(proposal: Sheet) {
  live side = proposal.side
  live has_newer_cut_list = Server.farm.has_newer_cut_list(@side.id)
  live decision = calls.deciding_on(@side)
  var is_editing = false
  var is_pricing = false

  // This isn't live, since it mustn't change while the farmer is reading it.
  var preview: Preview? = none

  fn update_sections() {
    shown = @preview.take() else return

    // allow(unchecked-edit): no refresh changes a preview, so this is just what was read.
    await Server.farm.use_current_cut_list(calls.Seen.of(shown.basis))
  }

  fn remove() {
    detail = if proposal.prices is none {
      "Everything that its customers have entered goes with it."
    } else {
      "Everything that its customers have entered goes with it, and so do its payments and refunds."
    }

    if await dialog.confirm(
      "Remove {@side.details.title}?",
      detail: detail,
      accept: "Remove",
      is_destructive: true,
    ) {
      await Server.farm.remove_side(@decision.seen)
      router.replace("/")
    }
  }

  if @has_newer_cut_list == true {
    <button on.click={@preview = await Server.farm.preview_cut_list(@side.id)}>
      <Icon name={icons.refresh_cw}/>"Use the newer cut list"
    </button>
  }
  <Menu>
    view label() { "Manage" <Icon name={icons.chevron_down}/> }
    <MenuItem on.click={@is_editing = true}>"Edit details"</MenuItem>
    <MenuItem on.click={@is_pricing = true}>
      if proposal.prices is none { "Set prices" } else { "Change prices" }
    </MenuItem>
    <MenuItem on.click={await remove()}>"Remove this side"</MenuItem>
  </Menu>
  if @preview is some(preview) {
    <UpdateDialog
      preview={preview}
      on.confirm={await update_sections()}
      on.close={@preview = none}
    />
  }
  if @is_editing {
    <DetailsDialog side={@side} on.close={@is_editing = false}/>
  }
  if @is_pricing {
    <PricesDialog proposal={proposal} on.close={@is_pricing = false}/>
  }
}

view DetailsDialog(side: Summary, on.close) {
  var draft = Draft.of(side.details)

  <dialog.Dialog aria-label="Edit details" on.close={on.close()}>
    <form
      edits={edit @draft}
      key={side.id}
      on.submit={
        await Server.farm.update_details(side.id, form)
        on.close()
      }
    >
      <h2>"Edit details"</h2>
      <Field label="Name of the side" value={edit @draft.title} required/>
      <Field label="Butcher date" type="date" value={edit @draft.butcher_date} required/>
      <Field label="Butcher (optional)" value={edit @draft.butcher}/>
      <footer>
        <button type="button" on.click={on.close()}>"Cancel"</button>
        <button class="primary">"Save"</button>
      </footer>
    </form>
  </dialog.Dialog>
}
