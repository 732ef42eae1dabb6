// Sides that were saved before an approval recorded its sections' ids.
import ../share/cuts { Cut }
import ./agreement
import ./changes { Renaming }
import ./side_rules

const noon = Moment.epoch() + 12h

fn blank_line(section_id: Text, name: Name) -> Line {
  Line { section_id, section: Section { name, pounds: 20, cuts: [Cut { id: 1, name: "Roast" }] } }
}

fn roasts(sections: [Text]) -> List<Order> {
  sections.map(section => Order { section, cut: "Roast", instructions: "" })
}

// Ann's approval stands. Bo's was cleared, and was given while the sections had each other's names.
fn earlier_side() -> SideV1 {
  rankings: Pair<Ranking> = Pair { first: ["Roast"], second: ["Roast"] }
  SideV1 {
    details: Details { title: "Steer 1", butcher_date: time.date(noon) },
    customer_ids: Pair { first: "ann", second: "bo" },
    lines: [blank_line("1", "Chuck"), blank_line("2", "Rib")].map(it => Line { ..it, rankings }),
    approvals: Pair { first: noon, second: none },
    last_approved: Pair { first: roasts(["Chuck", "Rib"]), second: roasts(["Rib", "Chuck"]) },
  }
}

test "an earlier approval that stands follows a renamed section, and a cleared one goes by names" {
  var saved = Side.upgrade(earlier_side())
  expect side_rules.approvals_are_current(saved) and saved.approvals.first == noon
  expect changes.cuts_since_approval(saved, :second)?.size == 0

  agreement.replace_sections(edit saved, [blank_line("1", "Shoulder"), blank_line("2", "Rib")])
  expect changes.cuts_since_approval(saved, :first)?.size == 0
  expect changes.renamings_since_approval(saved, :first)
    == [Renaming { was: "Chuck", now: "Shoulder" }]

  expect (changes.cuts_since_approval(saved, :second) else []).map(it => it.label)
    == ["Chuck", "Shoulder"]
  expect changes.renamings_since_approval(saved, :second).is_empty()
}

test "an upgrade doesn't make an earlier approval fit a sheet that it wasn't for" {
  var earlier = earlier_side()
  earlier.approvals.second = noon
  expect not side_rules.approvals_are_current(Side.upgrade(earlier))
}
