// What a courier's connection has been shown. It's compared with the State to find what to send, so
// nothing queues up for a slow courier, who just skips the offers that ended in the meantime.
import ./clock { Time }
import ./orders { Name, OrderId }
import ./protocol { Message, OfferDetails, Withdrawal, Withdrawn }
import ./state { Offer, State }

pub type Screen { courier: Name, shown: Map<OrderId, Offer> = Map() }

pub fn Screen.new(courier: Name) -> Screen { Screen { courier } }

// An offer that has run out is left out, even if the timer hasn't reached it yet.
fn Screen.standing_offers(self, state: State, now: Time) -> Map<OrderId, Offer> {
  claim every id, offer in result {
    state.offers.row((@courier, id)) == offer and now <= offer.claim_by
  }

  var standing = Map<OrderId, Offer>()
  for row in state.offers.all().under(@courier) {
    offer = row.value()
    if now <= offer.claim_by { standing[row.key().1] = offer }
  }

  standing
}

pub fn Screen.is_behind(self, state: State, now: Time) -> Bool {
  @standing_offers(state, now) != @shown
}

// Returns the messages that bring the courier up to date.
pub fn Screen.catch_up(edit self, state: State, now: Time) -> List<Message> {
  // Each offer that they were shown, and that another courier has won, is withdrawn.
  claim every id, _ in old @shown {
    if state.offers.row((@courier, id)) is none
        and state.orders.row(id)?.status is some(:won(winner))
        and winner != @courier {
      any message in result { message is :withdrawn(notice) and notice.order == id }
    }
  }

  standing = @standing_offers(state, now)
  var messages = List<Message>()
  for id, _ in @shown {
    if standing.has(id) { continue }
    reason = withdrawal(state, @courier, id, if_open: :no_longer_fits) else continue
    messages.push(:withdrawn(Withdrawn { order: id, reason }))
  }

  for id, offer in standing {
    if @shown.get(id) == offer { continue }
    messages.push(:offer(OfferDetails {
      order: id,
      delivery: state.order(id).delivery,
      detour: offer.detour,
      claim_by: offer.claim_by,
    }))
  }

  @shown = standing
  messages
}

// Says what became of an offer that an earlier connection was sent, and that ended with it.
pub fn Screen.settle_old_offer(self, state: State, id: OrderId) -> Message {
  reason = withdrawal(state, @courier, id, if_open: :disconnected)
    else return protocol.won(id, state.record_of_winner(@courier))
  :withdrawn(Withdrawn { order: id, reason })
}

// Why a courier no longer has an offer, or none if they won it.
fn withdrawal(state: State, courier: Name, id: OrderId, if_open: Withdrawal) -> Withdrawal? {
  order = state.orders.get(id) else return :unknown_order
  match order.status {
    :open => if state.declines.has((id, courier)) { :declined } else { if_open }
    :won(winner) => if winner == courier { none } else { :taken }
    :expired => :expired
  }
}
