// Opening a side's screens, and reading them.
import test_tabs { BrowserTab, css }
import server/scenarios { TestClient }
import ./scene { Scene }

pub fn open_bill(reader: TestClient, here: Scene) -> BrowserTab {
  reader.open_tab("{here.address()}?show=bill")
}

// Each line of the cards that match, as in "Total: $2,074.01".
pub fn lines_of(tab: BrowserTab, card: Str) -> List<Text> {
  tab.texts(css("{card} dt, {card} dd")).chunks(2).map(line => line.join(": "))
}

pub fn open_on_phone(reader: TestClient, here: Scene) -> BrowserTab {
  tab = reader.open_tab("{here.address()}?show=sheet")
  tab.resize(390, 800)
  tab
}

// A farmer's links are in a bar along the bottom, which hides what's under it.
pub fn is_on_first_screen(tab: BrowserTab, target: Str) -> Bool {
  bar = css(".shell nav")
  bottom = if tab.count(bar) > 0 { tab.bounding_box(bar).y } else { 800.0 }
  tab.bounding_boxes(target)
    .all(it => it.y >= 0.0 and it.y + it.height <= bottom and it.x + it.width <= 390.0)
}

pub const stage_badge = css("aside .badge")
pub const first_section = css("tbody tr:first-child")
