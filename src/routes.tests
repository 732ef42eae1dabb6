// A page that's open during a deploy goes on calling the new server. It's refused as out of date if
// an export has moved to another file, or if a field that it sends or reads has another name.
import calls { ExportCall }
import server/scenarios { TestClient }
import ./bills
import ./conversation
import ./farm
import ./helpers/scene { Scene, details, usual_prices }
import ./main { play }
import ./sides

// These were copied from a browser's requests on 2027-01-08. The hashes stand for the fields'
// names.
const earlier_addresses: List<Text> = [
  "/_calls/bills/balances?stet-names=228ad1.4f6dad.7b3c11",
  "/_calls/bills/get?stet-names=12275b.5d700e.6575c5.7b3c11.b1338a.cb2cdc.d5e757",
  "/_calls/conversation/latest?stet-names=7b3c11.ad7b10.c1ab62",
  "/_calls/farm/butcher_sheet?stet-names=0eec23.356875.408052.535d32.7b3c11.f25628",
  "/_calls/farm/has_newer_cut_list?stet-names=7b3c11",
  "/_calls/farm/lock?stet-names=044dc8.136dc9.224f78.329a14.3bf6a7.4b731f.4edda5.5bc375.a2092b.ab8b9e.f325dc",
  "/_calls/farm/open_side?stet-names=224f78.329a14.865cee.b3dde4.f325dc",
  "/_calls/farm/preview_cut_list?stet-names=0aa4f6.0eec23.0f6095.14b781.356875.408052.4a55e1.6403fb.7b3c11.86598c.f25628",
  "/_calls/farm/record_payment?stet-names=329a14.bf0235.f325dc",
  "/_calls/farm/remove_side?stet-names=044dc8.136dc9.224f78.329a14.3bf6a7.5bc375.a0b754.a82204.ab8b9e.f325dc",
  "/_calls/farm/set_prices?stet-names=329a14.865cee.db84b3.f325dc",
  "/_calls/farm/set_weight?stet-names=329a14.921816.f325dc",
  "/_calls/farm/update_details?stet-names=329a14.5db698.f325dc-757305",
  "/_calls/farm/use_current_cut_list?stet-names=044dc8.136dc9.224f78.329a14.3bf6a7.4b731f.4edda5.5bc375.ab8b9e.c5bd2f.f325dc",
  "/_calls/sides/approve?stet-names=329a14.532f38.865cee.b3dde4.f325dc",
  "/_calls/sides/get?stet-names=0aa4f6.0eec23.14b781.1c35ed.356875.3d724e.408052.4a55e1.7b3c11.7cdcc3.836bde.86598c.ab20e4.b0ec01.d56bb3.e65b2e.f25628.fb9733",
  "/_calls/sides/list?stet-names=173c28.356875.408052.7b3c11.f25628",
  "/_calls/sides/rank?stet-names=329a14.f325dc",
  "/_calls/sides/withdraw_approval?stet-names=329a14.f325dc",
]

fn send_from_earlier_page<T: Owned>(caller: TestClient, call: ExportCall<T>) {
  path = call.path.cut('?').0
  address = earlier_addresses.first_where(it => it.cut('?').0 == path) else panic("it has moved")
  expect caller.post(address, call.body).status() == 200
}

test "a page from an earlier release can still make its calls about a side" with scenarios {
  play(() => {
    here = Scene.three_sections_agreed()
    (farmer, ann, id) = (here.farmer, here.ann, here.side_id)
    send_from_earlier_page(ann, Server.sides.list())
    send_from_earlier_page(ann, Server.sides.get(id))
    send_from_earlier_page(ann, Server.conversation.latest(id))
    send_from_earlier_page(ann, Server.bills.get(id))
    send_from_earlier_page(ann, Server.bills.balances())
    send_from_earlier_page(ann, here.withdrawal_call(ann))
    send_from_earlier_page(ann, here.approval_call(ann))
    send_from_earlier_page(ann, here.ranking_call(ann, "Rib", ["Roast", "Steaks"]))

    send_from_earlier_page(farmer, Server.farm.has_newer_cut_list(id))
    send_from_earlier_page(farmer, Server.farm.preview_cut_list(id))
    send_from_earlier_page(farmer, here.update_call())
    send_from_earlier_page(farmer, here.details_call(details("Ox")))
    send_from_earlier_page(farmer, here.pricing_call(usual_prices))
    send_from_earlier_page(farmer, here.weighing_call(400))
    send_from_earlier_page(farmer, here.payment_call(:first, 200))
    send_from_earlier_page(farmer, Server.farm.butcher_sheet(id))
    send_from_earlier_page(farmer, here.lock_call())
    send_from_earlier_page(farmer, here.with_another_side("Bull", none).removal_call())
    send_from_earlier_page(farmer, Server.farm.open_side(details("Cow"), here.ann_id, here.bo_id))
  })
}
