// The farmer's list of sections, and the ways that each can be cut.
import calls
import icons { Icon }
import extra/sortable { Sortable }
import widgets/dialog
import ../../src/cut_list { ListedSection }
import ./layout { Shell }
import ./section_form { EditSectionDialog, NewSectionDialog }

view CutListScreen() at "/cut-list" in Shell {
  live sections = await Server.cut_list.sections()
  var is_adding = false
  var editing_id: Text? = none

  <title>"Cut list"</title>
  <header>
    <hgroup>
      <h1>"Cut list"</h1>
      <p>
        "The sections of a side, and the ways you offer to cut each. Every new side starts from this."
      </p>
    </hgroup>
    <button class.primary={not @sections.is_empty()} on.click={@is_adding = true}>
      <Icon name={icons.plus}/>"Add a section"
    </button>
  </header>
  if @sections.is_empty() {
    <EmptyList/>
  } else {
    <SectionList sections={@sections} on.edit={@editing_id = value}/>
  }
  if @is_adding { <NewSectionDialog on.close={@is_adding = false}/> }
  if @sections.first_where(it => it.id == @editing_id) is some(listed) {
    <EditSectionDialog key={listed.id} listed={listed} on.close={@editing_id = none}/>
  }
}

view EmptyList() {
  <div class="empty">
    <Icon name={icons.slice}/>
    <h2>"Your cut list is empty"</h2>
    <p>"Start with the nine usual sections, and change whatever your butcher does differently."</p>
    <button class="primary" on.click={await Server.cut_list.load_standard()}>
      "Use the standard list"
    </button>
  </div>
}

view SectionList(sections: List<ListedSection>, on.edit: Text) {
  // A row stays where it was dropped while its move is being saved.
  live shown = {
    var rows = copy sections
    for call in Server.cut_list.move.pending {
      from = rows.find_where(row => row.id == call.args.id) else continue
      moved = rows.remove(from)
      rows.insert(rows.find_where(row => row.id == call.args.before_id) else rows.size, moved)
    }

    rows
  }

  <Sortable
    items={@shown}
    id={listed => listed.id}
    name={listed => listed.section.name}
    label="Sections"
    by_handle_only
    on.move={Server.cut_list.move(value.id, value.before)}
  >
    view row(listed) {
      <SectionRow listed={listed} on.edit={on.edit(listed.id)}/>
    }
  </Sortable>
  <p class="muted">
    "About {sections.sum(listed => Int(listed.section.pounds))} lb of beef from each side. Drag the sections into the order your butcher likes."
  </p>
}

view SectionRow(listed: ListedSection, on.edit) {
  live section = listed.section
  live decision = calls.deciding_on(listed)

  fn remove() {
    detail = "Sides that are already open will keep it."
    if await dialog.confirm(
      "Remove {@section.name}?",
      detail: detail,
      accept: "Remove",
      is_destructive: true,
    ) {
      await Server.cut_list.remove(@decision.seen)
    }
  }

  <div class="listed-section">
    <div><h2>{@section.name}</h2><small class="muted">"About {@section.pounds} lb"</small></div>
    <div class="row offered">
      for cut in @section.cuts {
        <span class="badge style-{cut.style.name}">{cut.name}</span>
      }
    </div>
    <div class="row tools">
      <button class="ghost icon" aria-label="Edit {@section.name}" on.click={on.edit()}>
        <Icon name={icons.pencil}/>
      </button>
      <button class="ghost icon" aria-label="Remove {@section.name}" on.click={await remove()}>
        <Icon name={icons.trash}/>
      </button>
    </div>
  </div>
}
