// How far along a side is. `tone` is the class that colors its badge.
pub table Stage | label: Str          | tone: Literal {
  ranking       | "Being ranked"      | "neutral"
  disputed      | "No common choice"  | "danger"
  approving     | "Awaiting approval" | "warning"
  approved      | "Approved by both"  | "success"
  locked        | "With the butcher"  | "hue-1"
}
