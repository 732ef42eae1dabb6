// Puts into words what the current cut list would do to a side.
import ../../share/cuts { Cut, Section }
import ../../share/seats { Seat }
import ../../src/section_update { Preview }
import ../../src/side { Line }

// What happens to one section.
pub data Effect { key section_id: Text, section: Text, points: List<Text> }

// Has each section that's removed, and then each that's added or altered.
pub fn effects(preview: Preview) -> List<Effect> {
  var found = List<Effect>()
  for line in preview.before {
    if find_line(preview.after, line.section_id) is not none { continue }
    var points: List<Text> = ["Is removed, with {quoted(cut_names(line.section))}."]
    points.append(lost_rankings(preview, line, none))
    found.push(Effect { section_id: line.section_id, section: line.section.name, points })
  }

  for index, line in preview.after {
    if find_line(preview.before, line.section_id) is some(was) {
      if was == line { continue }
      points = alterations(was.section, line.section) + lost_rankings(preview, was, line)
      found.push(Effect { section_id: line.section_id, section: was.section.name, points })
    } else {
      var points: List<Text> = ["Is added, as section {index + 1} of {preview.after.size}."]
      points.append(line.section.cuts.map(gain))
      found.push(Effect { section_id: line.section_id, section: line.section.name, points })
    }
  }

  found
}

pub fn order_note(preview: Preview) -> Text {
  (was, now) = (preview.before.map(it => it.section_id), preview.after.map(it => it.section_id))
  if not is_reordered(was, now) { return "The order of the sections stays the same." }
  "The order of the sections changes, to {quoted(preview.after.map(it => Text(it.section.name)))}."
}

pub fn approvals_note(preview: Preview) -> Text {
  if preview.after == preview.before { return "This side is up to date, so nothing will change." }
  customers = Seat.all.map(seat => copy preview.basis.side.customers.at(seat))
  match customers.filter(it => it.approved_at is not none) {
    [] => "There are no approvals to clear."
    [only] => "{only.name}'s approval will be cleared."
    else => "Both approvals will be cleared: {customers[0].name}'s and {customers[1].name}'s."
  }
}

fn find_line(lines: [Line], section_id: Str) -> Line? {
  lines.first_where(line => line.section_id == section_id)
}

// `now` is none if the section is removed.
fn lost_rankings(preview: Preview, was: Line, now: read Line?) -> List<Text> {
  Seat.all.filter_map(seat => {
    lost =
      was.rankings.at(seat).filter(cut => not (now is some(it) and it.rankings.at(seat).has(cut)))
    if lost.is_empty() { return none }
    "{preview.basis.side.customers.at(seat).name} loses {quoted(lost)} from their ranking."
  })
}

fn alterations(was: Section, now: Section) -> List<Text> {
  Section { name, region, pounds, description, cuts: offered } = now  // A new field has to be here.
  var points = change("Its name", was.name, name)
    + change("Its place on the animal", was.region.label, region.label)
    + change("Its weight", "{was.pounds} lb", "{pounds} lb")
    + change("Its description", was.description, description)

  for cut in was.cuts {
    if not now.offers(cut.name) { points.push("Loses “{cut.name}”.") }
  }

  for cut in offered {
    if was.cut_named(cut.name) is some(earlier) {
      points.append(change("For “{cut.name}”, the kind", earlier.style.label, cut.style.label))
      points.append(
        change("For “{cut.name}”, the instruction", earlier.instructions, cut.instructions)
      )
    } else {
      points.push(gain(cut))
    }
  }

  if is_reordered(cut_names(was), cut_names(now)) {
    points.push("The order of its cuts changes, to {quoted(cut_names(now))}.")
  }

  // A cut that's removed and typed in again has a new id.
  if points.is_empty() { points.push("Has been edited, but reads the same.") }
  points
}

fn change(what: Str, was: Str, now: Str) -> List<Text> {
  if was == now { return [] }
  ["{what} changes from {quoted_or_blank(was)} to {quoted_or_blank(now)}."]
}

fn gain(cut: Cut) -> Text {
  instructions = if cut.instructions.is_blank() { "" } else { ": {cut.instructions}" }
  "Gains “{cut.name}” ({cut.style.label}{instructions})."
}

// Whether the items that are in both lists come in another order.
fn is_reordered(was: [Text], now: [Text]) -> Bool {
  was.filter(it => now.has(it)) != now.filter(it => was.has(it))
}

fn cut_names(section: Section) -> List<Text> { section.cuts.map(cut => Text(cut.name)) }

fn quoted(names: [Text]) -> Text { names.map(name => "“{name}”").join(", ") }

fn quoted_or_blank(text: Str) -> Text {
  if text.is_empty() { "blank" } else { "“{text}”" }
}
