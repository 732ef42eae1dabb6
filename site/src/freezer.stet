// What the settled sections come to for each customer. This is also the key to the chart's colors.
import ../../share/cuts { Style }
import ../../src/sheet { SheetLine }
import ./wording

pub view Freezer(lines: List<SheetLine>) {
  <div class="freezer">
    <dl>
      for style in Style.all {
        <div class="style-{style.name}">
          <dt>{style.label}</dt><dd>{half_of(pounds_cut_as(lines, style))}</dd>
        </div>
      }
    </dl>
    <small class="muted">"Roughly what goes in each freezer."</small>
  </div>
}

fn pounds_cut_as(lines: [SheetLine], style: Style) -> Int {
  lines
    .filter(line => wording.chosen_cut(line)?.style == style)
    .sum(line => Int(line.section.pounds))
}

fn half_of(pounds: Int) -> Text {
  if pounds % 2 == 0 { "{pounds / 2} lb" } else { "{pounds / 2}.5 lb" }
}
