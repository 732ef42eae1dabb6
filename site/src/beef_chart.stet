// A butcher's chart of a steer, whose parts fill with color as their sections get a cut.
import ../../share/cuts { Region, Style }
import ../../src/sheet { SheetLine }
import ./wording

type Shading = not_offered | open | disputed | settled(Style)

pub view BeefChart(lines: List<SheetLine>) {
  // A disputed part is drawn last, so that its neighbors don't cover its outline.
  live parts = Region.all
    .map(region => (region, shading(lines.filter(line => line.section.region == region))))
    .sorted_by(((_, shade)) => shade is :disputed)

  <Steer label="A steer, with each settled section colored by its kind of cut">
    for (region, shade) in @parts key region {
      match shade {
        :not_offered => <Part region={region} class="not-offered"/>
        :open => <Part region={region} class="open"/>
        :disputed => <Part region={region} class="disputed"/>
        :settled(style) => <Part region={region} class="settled style-{style.name}"/>
      }
    }
  </Steer>
}

// The same steer with no sheet behind it, as a picture for visitors.
pub view SampleChart() {
  <Steer label="A butcher's chart of a steer">
    for region in Region.all {
      <Part region={region} class="settled style-{usual_style(region).name}"/>
    }
  </Steer>
}

table usual_style(region: Region) -> Style {
  :rib or :short_loin or :sirloin => :steaks
  :chuck or :round or :brisket    => :roasts
  :plate or :flank                => :ground
  else                            => :other
}

// Where several sections share a region, a problem with any shows, or else the heaviest one's cut.
fn shading(lines: [SheetLine]) -> Shading {
  if lines.any(line => line.outcome is :no_common_cut) { return :disputed }
  if lines.any(line => line.outcome is :unranked) { return :open }
  heaviest = lines.max_by(line => line.section.pounds) else return :not_offered
  if wording.chosen_cut(heaviest) is some(cut) { :settled(cut.style) } else { :open }
}

view Steer(label: Str, children: view()) {
  <svg class="steer" viewBox="8 12 384 214" role="img" aria-label={label}>
    for index, outline in trimmings key index { <path class="trimming" d={outline}/> }
    <circle class="eye" cx="47" cy="58" r="2.6"/>
    children()
  </svg>
}

view Part(region: Region, ...g) {
  shape = shape_of(region) else return

  <g ...>
    <path d={shape.outline}/>
    for index, word in region.label.split(' ').list() key index {
      <text x={shape.label_x} y={shape.label_y + index * 15}>{word}</text>
    }
  </g>
}

// These are the far legs, the tail, the horn, the head and the ear.
const trimmings: [Literal] = [
  "M160 156L184 158C180 172 177 180 177 188L177 210L179 219H160L163 209L161 186Z",
  "M296 140L324 160C330 168 332 174 331 182L325 210L326 219H307L312 208L313 182C306 170 298 156 296 140Z",
  "M358 41C378 46 381 70 381 96L382 132C389 142 389 156 382 168C375 157 374 143 378 132L376 96C376 74 373 58 364 50Z",
  "M52 36C43 33 38 25 40 15C45 23 52 27 62 33Z",
  "M78 42C70 32 55 30 46 36C38 44 30 62 18 80C13 88 18 98 28 99C42 100 55 97 66 96C76 82 80 60 78 42Z",
  "M66 40C70 27 82 22 94 24C92 35 82 43 66 40Z",
]

data Shape { label_x: Int, label_y: Int, outline: Literal }

fn Shape.new(label_x: Int, label_y: Int, outline: Literal) -> Shape {
  Shape { label_x, label_y, outline }
}

table shape_of(region: Region) -> Shape? {
  :chuck      => Shape(119, 78, "M78 42C98 43 116 32 136 34L162 37L160 106L78 110L66 96Q80 74 78 42Z")
  :rib        => Shape(185, 78, "M162 37Q186 41 208 41V105L160 106Z")
  :short_loin => Shape(232, 71, "M208 41Q234 41 256 37L257 104L208 105Z")
  :sirloin    => Shape(284, 78, "M256 37Q290 32 312 33L310 103L257 104Z")
  :round      => Shape(339, 96, "M312 33Q350 33 362 46C384 76 356 126 360 154L322 158L300 138L310 103Z")
  :brisket    => Shape(126, 135, "M78 110L160 106L158 156H107C96 152 88 132 78 110Z")
  :plate      => Shape(194, 135, "M160 106L228 104.6V158Q195 162 158 156Z")
  :flank      => Shape(264, 131, "M228 104.6L310 103L300 138Q268 154 228 158Z")
  :shank      => Shape(133, 170, both_shanks)
  :other      => none
}

const both_shanks: Literal = "M107 156H158Q160 178 147 190L145 212L147 222H124L128 210L126 190Q107 180 107 156ZM322 158L360 154Q368 168 367 178L364 212L365 222H344L348 210L346 184Q336 168 322 158Z"
