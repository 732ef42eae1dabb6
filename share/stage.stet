// How far along a side is. `tone` is the class that colors its badge.
pub table Stage | label: Str          | tone: Literal | is_locked: Bool {
  ranking       | "Being ranked"      | "neutral"     | false
  disputed      | "No common choice"  | "danger"      | false
  approving     | "Awaiting approval" | "warning"     | false
  approved      | "Approved by both"  | "success"     | false
  locked        | "With the butcher"  | "hue-1"       | true
  paid_up       | "Paid up"           | "hue-4"       | true
}
