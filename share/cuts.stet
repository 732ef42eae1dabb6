// What a farm offers: the sections of a side of beef, and the ways that each can be cut. A form
// shows the message that follows each `where`.
import unicode

// Where on the animal a section comes from.
pub table Region | label: Str {
  chuck          | "Chuck"
  rib            | "Rib"
  short_loin     | "Short loin"
  sirloin        | "Sirloin"
  round          | "Round"
  brisket        | "Brisket"
  plate          | "Plate"
  flank          | "Flank"
  shank          | "Shank"
  other          | "Somewhere else"
}

// What kind of meat a cut puts in the freezer.
pub table Style | label: Str {
  steaks        | "Steaks"
  roasts        | "Roasts"
  ground        | "Ground"
  other         | "Other cuts"
}

pub type Name = Text
  where not it.is_blank() and it.char_count() <= 60, "Enter a name of up to 60 characters."

pub type Note = Text where it.char_count() <= 200, "Keep this to 200 characters."
pub type Pounds = Int where 1 <= it <= 500, "Enter a whole number of pounds, from 1 to 500."

// Rankings know a cut by its name. The id only tells a form's rows apart.
pub data Cut { key id: Int, name: Name, style: Style = :steaks, instructions: Note = "" }

pub const max_cuts = 8

// `pounds` is what the section usually yields from one side, for both customers together.
pub data Section {
  name: Name,
  region: Region = :other,
  pounds: Pounds,
  description: Note = "",
  cuts: List<Cut>,
} where 1 <= cuts.size <= max_cuts, "List from 1 to 8 ways to cut this section."

pub fn Section.cut_named(self, name: Str) -> Cut? { @cuts.first_where(cut => cut.name == name) }

pub fn Section.offers(self, name: Str) -> Bool { @cuts.any(cut => cut.name == name) }

// Whether a ranking has only this section's cuts, each once.
pub fn Section.allows(self, ranking: [Text]) -> Bool {
  ranking.all(name => @offers(name) and ranking.count(other => other == name) == 1)
}

// People would take two names for the same thing if they differ only in capitals, in spacing or in
// characters that aren't drawn.
pub fn is_same_name(one: Str, another: Str) -> Bool { as_read(one) == as_read(another) }

fn as_read(name: Str) -> Text {
  drawn = unicode.split_where(name, unicode.is_default_ignorable).join("")
  unicode.name_key(unicode.words(drawn).join(" "))
}
