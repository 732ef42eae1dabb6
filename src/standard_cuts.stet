// A usual American cut list, for a farmer to start from. The weights suit a side that hangs at
// about 375 lb.
import ../share/cuts { Cut, Name, Note, Section, Style }

fn cut(id: Int, name: Name, style: Style, instructions: Note) -> Cut {
  Cut { id, name, style, instructions }
}

const ground = cut(0, "Ground beef", :ground, "1 lb packs")

pub const sections: List<Section> = [
  Section {
    name: "Chuck",
    region: :chuck,
    pounds: 58,
    description: "The shoulder. Rich and well marbled, and best cooked slowly.",
    cuts: [
      cut(1, "Chuck roasts", :roasts, "3 lb each"),
      cut(2, "Chuck steaks", :steaks, "1 in thick, 2 to a pack"),
      cut(3, "Stew meat", :other, "1 in cubes, 1 lb packs"),
      ground,
    ],
  },
  Section {
    name: "Rib",
    region: :rib,
    pounds: 20,
    description: "The most marbled meat on the animal.",
    cuts: [
      cut(1, "Ribeye steaks", :steaks, "Boneless, 1 in thick, 2 to a pack"),
      cut(2, "Bone-in rib steaks", :steaks, "1¼ in thick, 1 to a pack"),
      cut(3, "Prime rib roasts", :roasts, "Bone in, 2 equal roasts"),
    ],
  },
  Section {
    name: "Short loin",
    region: :short_loin,
    pounds: 17,
    description: "A T-bone is a strip and a filet on one bone, so it's one or the other.",
    cuts: [
      cut(1, "T-bone steaks", :steaks, "1 in thick, 2 to a pack"),
      cut(2, "Strips and filets", :steaks, "Strips 1 in, filets 1½ in, 2 to a pack"),
      cut(3, "Loin roasts", :roasts, "Strip loin and tenderloin, each halved"),
    ],
  },
  Section {
    name: "Sirloin",
    region: :sirloin,
    pounds: 19,
    description: "Lean, with plenty of flavor. Good on the grill.",
    cuts: [
      cut(1, "Sirloin steaks", :steaks, "1 in thick, 1 to a pack"),
      cut(2, "Sirloin roasts", :roasts, "3 lb each, tri-tip left whole"),
      cut(3, "Kabob cubes", :other, "1½ in cubes, 1 lb packs"),
      ground,
    ],
  },
  Section {
    name: "Round",
    region: :round,
    pounds: 50,
    description: "The hind leg. Very lean, so braise it or slice it thin.",
    cuts: [
      cut(1, "Rump and round roasts", :roasts, "3 lb each"),
      cut(2, "Round steaks", :steaks, "¾ in thick, 1 to a pack"),
      cut(3, "Cube steaks", :steaks, "Tenderized, 4 to a pack"),
      ground,
    ],
  },
  Section {
    name: "Brisket",
    region: :brisket,
    pounds: 10,
    description: "For the smoker, or a long afternoon in the oven.",
    cuts: [cut(1, "Brisket halves", :roasts, "2 equal pieces, fat cap on"), ground],
  },
  Section {
    name: "Plate",
    region: :plate,
    pounds: 16,
    description: "The belly, under the ribs. Fatty and rich.",
    cuts: [
      cut(1, "Short ribs", :other, "English cut, 2 lb packs"),
      cut(2, "Flanken ribs", :other, "½ in across the bone, 2 lb packs"),
      ground,
    ],
  },
  Section {
    name: "Flank",
    region: :flank,
    pounds: 6,
    description: "Thin and lean. Marinate it, and cook it fast.",
    cuts: [
      cut(1, "Flank steaks", :steaks, "2 equal packs"),
      cut(2, "Stir-fry strips", :other, "1 lb packs"),
      ground,
    ],
  },
  Section {
    name: "Shank",
    region: :shank,
    pounds: 14,
    description: "The legs. Full of marrow, for broth and braises.",
    cuts: [
      cut(1, "Osso buco", :other, "1½ in cross cuts, 2 to a pack"),
      cut(2, "Soup bones", :other, "Meaty, 3 lb packs"),
      ground,
    ],
  },
]
