// Payments and refunds, by calls to the server.
import sim
import tasks
import server/scenarios { checkpoint, stored_rows, wait }
import ../share/seats { Seat }
import ./farm
import ./helpers/accounts { invited }
import ./helpers/scene { Scene, usual_prices }
import ./main { play }

with scenarios

test "a side is only removed once all of its money is refunded, and its payments go with it" {
  play(() => {
    (here, seat) = (Scene.standard_priced(), each(Seat.all))
    here.pay(seat, 200)
    expect here.remove() fails e and e.message.contains("holds a customer's money")
    expect here.refund(seat, 200.01) fails e and e.message.contains("more than the $200.00")
    expect here.refund(seat.other(), 0.01) fails e and e.message.contains("more than the $0.00")
    here.refund(seat, 150)
    expect here.remove() fails e and e.message.contains("holds a customer's money")
    here.refund(seat, 50)
    expect stored_rows("ledgers").size == 1
    here.remove()
    expect stored_rows("ledgers").is_empty() and stored_rows("sides").is_empty()
  })
}

test "a payment is refused on a side without prices" {
  play(() => {
    here = Scene.standard()
    expect here.pay(:first, 200) fails e and e.message.contains("This side has no prices")
    here.set_prices(usual_prices)
    here.pay(:first, 200)
  })
}

test "a payment is neither listed nor emailed, and outdates no approval or lock" {
  play(() => {
    here = Scene.standard_priced()
    here.approve_both()
    wait(5m)
    before = (here.sheet(), here.history())
    (locking, since) = (here.lock_call(), checkpoint())
    here.pay(:first, 100_000)
    here.refund(:first, 0.01)
    wait(5m)
    expect (here.sheet(), here.history()) == before and since.outgoing_calls("MAIL").is_empty()
    here.farmer.send(locking)
  })
}

test "a payment is refused if that customer's payments have changed, even if they net the same" {
  play(() => {
    here = Scene.standard_priced()
    (from_ann, from_bo) = (here.payment_call(:first, 200), here.payment_call(:second, 300))
    here.pay(:first, 200)
    here.refund(:first, 200)
    here.weigh(400)
    expect here.farmer.send(from_ann) fails e and e.message.contains("payments have changed")
    here.farmer.send(from_bo)
    expect here.statement(:first).paid == 0 and here.statement(:second).paid == 300
  })
}

test "a customer's payments for one side don't count on another" {
  play(() => {
    here = Scene.standard_priced()
    opening = Server.farm.open_side(scene.details("Ox"), here.bo_id, here.ann_id, usual_prices)
    other = Scene { ..here, side_id: here.farmer.send(opening) }
    here.pay(:first, 200)
    expect other.refund(:second, 1) fails e and e.message.contains("more than the $0.00")
    other.remove()
    expect here.statement(:first).paid == 200
  })
}

test "when two farmers record the same check at once, it counts once" (_seed: sim.Seed) {
  play(() => {
    (here, (gus, _)) = (Scene(), invited("gus", :farmer))
    here.set_prices(usual_prices)
    (farmers, deposit) = ([copy here.farmer, gus], here.payment_call(:first, 200))
    simulate(only: [], () => {
      statuses = tasks.map_index(2, i => farmers[i].post_call(deposit).status())
      expect statuses.sorted() == [200, 400] and here.statement(:first).paid == 200
    })
  })
}
