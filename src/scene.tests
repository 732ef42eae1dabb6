// The farm that most scenes start from. Ann and Bo share a side that has three sections.
import calls { ExportCall }
import time
import server/scenarios { TestClient }
import ../share/cuts { Cut, Name, Section }
import ./account { signed_in }
import ./cut_list
import ./farm
import ./matching { Ranking }
import ./people { invited }
import ./sheet { Sheet }
import ./side { Details }
import ./sides

pub data Scene {
  farmer: TestClient,
  ann: TestClient,
  bo: TestClient,
  ann_id: Text,
  bo_id: Text,
  side_id: Text,
}

const steaks = Cut { id: 1, name: "Steaks", style: :steaks, instructions: "1 in thick" }
const roast = Cut { id: 2, name: "Roast", style: :roasts, instructions: "3 lb each" }
const ground = Cut { id: 3, name: "Ground", style: :ground, instructions: "1 lb packs" }

const sections: List<Section> = [
  Section { name: "Chuck", region: :chuck, pounds: 55, cuts: [steaks, roast, ground] },
  Section { name: "Rib", region: :rib, pounds: 20, cuts: [steaks, roast] },
  Section { name: "Round", region: :round, pounds: 48, cuts: [steaks, roast, ground] },
]

pub fn Scene.new() -> Scene {
  (farmer, (ann, ann_id), (bo, bo_id)) = (signed_in("admin"), invited("ann"), invited("bo"))
  add_sections(farmer)
  side_id = farmer.send(Server.farm.open_side(details("Steer 1"), ann_id, bo_id))
  Scene { farmer, ann, bo, ann_id, bo_id, side_id }
}

pub fn add_sections(farmer: TestClient) {
  for section in sections { farmer.send(Server.cut_list.add(section)) }
}

// A scene starts on 2027-03-01.
pub fn details(title: Name, day: Str = "2027-03-15") -> Details {
  Details {
    title,
    butcher: "Hill Meats",
    butcher_date: time.Date.parse(day) else panic("not a date"),
  }
}

pub fn Scene.address(self) -> Text { "/sides/{@side_id}" }

pub fn Scene.sheet(self) -> Sheet { @farmer.send(Server.sides.get(@side_id)) }

// The call that a customer's page would make now to rank a section.
pub fn Scene.ranking_call(
  self,
  customer: TestClient,
  section: Str,
  ranking: Ranking,
) -> ExportCall<()> {
  seen = customer.send(Server.sides.get(@side_id))
  line = seen.lines.first_where(it => it.section.name == section) else panic("no such section")
  was = line.rankings.at(seen.side.my_seat else panic("not a customer"))
  Server.sides.rank(@side_id, line.section_id, was, ranking)
}

pub fn Scene.rank(self, customer: TestClient, section: Str, ranking: Ranking) {
  customer.send(@ranking_call(customer, section, ranking))
}
