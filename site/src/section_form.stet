// The dialogs in which a farmer adds a section to the cut list, or edits one.
import editing { Draft }
import icons { Icon }
import widgets/dialog
import ../../share/cuts { Cut, Region, Section, Style }
import ../../src/cut_list { ListedSection }
import ./layout { Field }

pub view NewSectionDialog(on.close) {
  var draft = Draft<Section>.blank().preset((edit blank) => blank.cuts.add().id.set(0))

  <dialog.AlertDialog class="section-dialog" aria-label="Add a section" on.close={on.close()}>
    <form
      edits={edit @draft}
      key={1}
      on.submit={
        _ = await Server.cut_list.add(form)
        on.close()
      }
    >
      <h2>"Add a section"</h2>
      <SectionFields section={edit @draft} on.cancel={on.close()}/>
    </form>
  </dialog.AlertDialog>
}

pub view EditSectionDialog(listed: ListedSection, on.close) {
  var draft = Draft.of(listed.section)

  <dialog.AlertDialog class="section-dialog" aria-label="Edit a section" on.close={on.close()}>
    <form
      edits={edit @draft}
      key={listed.id}
      on.submit={
        await Server.cut_list.update(listed.id, form)
        on.close()
      }
    >
      <h2>"Edit {listed.section.name}"</h2>
      <SectionFields section={edit @draft} on.cancel={on.close()}/>
    </form>
  </dialog.AlertDialog>
}

view SectionFields(edit section: Draft<Section>, on.cancel) {
  <div class="section-fields">
    <Field label="Section" value={edit @section.name} required autofocus/>
    <label>
      "Part of the animal"
      <select value={edit @section.region}>
        for region in Region.all { <option value={region.name}>{region.label}</option> }
      </select>
    </label>
    <Field label="Pounds per side" inputmode="numeric" value={edit @section.pounds} required/>
  </div>
  <Field label="Advice for customers" value={edit @section.description}/>
  <h3>"Ways to cut it"</h3>
  for i, cut in @section.cuts {
    <CutFields
      cut={edit @section.cuts[i]}
      number={i + 1}
      is_only={@section.cuts.size == 1}
      on.remove={_ = @section.cuts.remove(i)}
    />
  }
  <div>
    <button
      type="button"
      disabled={@section.cuts.size >= cuts.max_cuts}
      on.click={@section.cuts.add().id.set(Random.below(1 << 50))}
    >
      <Icon name={icons.plus}/>"Add a cut"
    </button>
  </div>
  <footer>
    <button type="button" on.click={on.cancel()}>"Cancel"</button>
    <button class="primary">"Save"</button>
  </footer>
}

view CutFields(edit cut: Draft<Cut>, number: Int, is_only: Bool, on.remove) {
  <div class="cut-fields">
    <div>
      <input
        aria-label="Name of cut {number}"
        placeholder="Name of the cut"
        value={edit @cut.name}
        required
      />
    </div>
    <select aria-label="Kind of cut {number}" value={edit @cut.style}>
      for style in Style.all { <option value={style.name}>{style.label}</option> }
    </select>
    <div class="instructions">
      <input
        aria-label="Instructions for cut {number}"
        placeholder="Instructions for the butcher"
        value={edit @cut.instructions}
      />
    </div>
    <button
      type="button"
      class="ghost icon"
      aria-label="Remove cut {number}"
      disabled={is_only}
      on.click={on.remove()}
    >
      <Icon name={icons.x}/>
    </button>
  </div>
}
