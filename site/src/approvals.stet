// Who has approved a sheet, and a customer's buttons for their own approval.
import avatar { Avatar }
import calls
import icons { Icon }
import widgets/relative_time { RelativeTime }
import ../../share/seats { Seat }
import ../../src/sheet { Sheet, Version }
import ../../src/sides
import ../../src/summary { Summary }

pub view ApprovalList(side: Summary) {
  <ul class="list approvals">
    for seat in Seat.all {
      customer = side.customers.at(seat)
      <li>
        <Avatar name={customer.name}/>
        <div>
          {customer.name}
          <small>
            if customer.approved_at is some(moment) {
              "Approved " <RelativeTime at={moment} is_past={true}/>
            } else if customer.unranked_count > 0 {
              "{customer.unranked_count.with_noun("section", "sections")} to rank"
            } else {
              "Not approved"
            }
          </small>
        </div>
        if customer.approved_at is not none { <Icon name={icons.badge_check} class="success"/> }
      </li>
    }
  </ul>
}

pub view ApprovalBar(proposal: Sheet, seat: Seat) {
  live side = proposal.side
  live decision = calls.deciding_on(Version { side_id: @side.id, revision: proposal.revision })
  live decision_count = proposal.decision_counts.at(seat)

  <div class="action-bar">
    if proposal.prices is some(prices) {
      <p class="prices">
        <strong>"Prices: "</strong>"{prices.in_words()}. You each pay half, by hanging weight."
      </p>
    }
    if @side.customers.at(seat).approved_at is not none {
      <p>"You've approved this sheet. You can take that back until the farm locks it."</p>
      <button on.click={await Server.sides.withdraw_approval(@side.id, @decision_count)}>
        "Withdraw approval"
      </button>
    } else if @side.stage is :approving {
      if proposal.prices is none {
        <p>
          "Happy with every cut? If either of you changes a ranking, you'll both approve again."
        </p>
      } else {
        <p>
          "Happy with the cuts and the prices? If a ranking or a price changes, you'll both approve again."
        </p>
      }
      <button
        class="primary"
        on.click={await Server.sides.approve(@decision.seen, @decision_count, proposal.prices)}
      >
        <Icon name={icons.check}/>"Approve this sheet"
      </button>
    } else {
      <p>"You can approve once every section has a cut that you both accept."</p>
    }
  </div>
}
