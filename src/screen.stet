// What a courier's connection has been shown. It's compared with the State to find what to send, so
// nothing queues up for a slow courier, who just skips the offers that ended in the meantime.
import ./clock { Time }
import ./insertion
import ./orders { Name, OrderId }
import ./protocol { Message, OfferDetails, Withdrawal, Withdrawn }
import ./state { Offer, State }

// What a courier sees of an offer. One that's made again on the same terms isn't sent again. The
// revision stands for the delivery's ready time.
data Terms { detour: Int, wait: Int, claim_by: Time, revision: Size }

fn terms_of(offer: Offer) -> Terms {
  Terms {
    detour: offer.detour,
    wait: offer.wait,
    claim_by: offer.claim_by,
    revision: offer.revision,
  }
}

pub type Screen { courier: Name, shown: Map<OrderId, Terms> = Map() }

pub fn Screen.new(courier: Name) -> Screen { Screen { courier } }

// The terms that the courier should have on screen. An offer that has run out is about to be
// renewed or ended by the timer, so until then it's neither sent nor withdrawn.
spec fn Screen.due_offer(self, state: State, id: OrderId, now: Int) -> Terms? {
  offer = try state.offers.row((@courier, id))
  if now <= offer.claim_by { terms_of(offer) } else { @shown.get(id) }
}

fn Screen.due_offers(self, state: State, now: Time) -> Map<OrderId, Terms> {
  claim every id: OrderId { result.get(id) == @due_offer(state, id, now) }

  var due = Map<OrderId, Terms>()
  for row in state.offers.all().under(@courier) {
    invariant every id: OrderId {
      due.get(id)
        == if _rest.rows_left().has((@courier, id)) { none } else { @due_offer(state, id, now) }
    }

    id = row.key().1
    offer = row.value()
    if now <= offer.claim_by {
      due[id] = terms_of(offer)
    } else if @shown.get(id) is some(shown) {
      due[id] = shown
    }
  }

  due
}

pub fn Screen.is_behind(self, state: State, now: Time) -> Bool {
  claim result == any id: OrderId { @shown.get(id) != @due_offer(state, id, now) }

  @due_offers(state, now) != @shown
}

// Returns the messages that bring the courier up to date.
pub fn Screen.catch_up(edit self, state: State, now: Time) -> List<Message> {
  // Every message is true.
  claim every message in result {
    match message {
      :offer(details) => is_stored(state, @courier, details, now)
      :withdrawn(notice) => (old @shown).get(notice.order) is some(shown)
        and if state.orders.row(notice.order)?.revision == shown.revision {
          is_reason(state, @courier, notice, if_open: :no_longer_fits)
        } else {
          is_reason(state, @courier, notice, if_open: :rescheduled)
        }
      else => false
    }
  }

  // No order is withdrawn that they could still claim.
  claim every message in result {
    if message is :withdrawn(notice) { state.offers.row((@courier, notice.order)) is none }
  }

  // They're never asked to take what they've declined, or what they couldn't fit in.
  claim if state.offers_fit() {
    every message in result {
      if message is :offer(details) { is_fair_to_ask(state, @courier, details, now) }
    }
  }

  // They're shown each offer that they hold, and told of each that has ended, unless they won it.
  claim every id: OrderId { @shown.get(id) == (old self).due_offer(state, id, now) }
  claim every id, offer in @shown {
    (old @shown).get(id) == offer
      or any message in result { message is :offer(details) and details.order == id }
  }

  claim every id, _ in old @shown {
    @shown.has(id)
      or state.orders.row(id)?.status == :won(@courier)
      or any message in result { message is :withdrawn(notice) and notice.order == id }
  }

  // An offer on an old ready time is replaced or withdrawn, unless they've won the order, or the
  // timer is about to renew or end the new offer.
  claim every id, shown in old @shown {
    if state.offers_fit()
        and state.orders.row(id) is some(order)
        and order.revision != shown.revision
        and order.status != :won(@courier)
        and (state.offers.row((@courier, id)) is not some(offer) or now <= offer.claim_by) {
      (any message in result { message is :offer(details) and details.order == id })
        or any message in result { message is :withdrawn(notice) and notice.order == id }
    }
  }

  // Each offer that they were shown, and that another courier has won, is withdrawn as taken.
  claim every id, _ in old @shown {
    if (state.offers_fit() or state.offers.row((@courier, id)) is none)
        and state.orders.row(id)?.status is some(:won(winner))
        and winner != @courier {
      any message in result {
        message is :withdrawn(notice) and notice.order == id and notice.reason is :taken
      }
    }
  }

  due = @due_offers(state, now)
  var messages = List<Message>()
  for id, shown in @shown {
    if due.has(id) { continue }
    has_new_time = state.orders.get(id)?.revision != shown.revision
    if_open: Withdrawal = if has_new_time { :rescheduled } else { :no_longer_fits }
    reason = withdrawal(state, @courier, id, if_open) else continue
    messages.push(:withdrawn(Withdrawn { order: id, reason }))
  }

  for id, offer in due {
    if @shown.get(id) == offer { continue }
    delivery = state.order(id).delivery
    messages.push(:offer(OfferDetails {
      order: id,
      delivery,
      detour: offer.detour,
      wait: if delivery.ready_at is none { none } else { offer.wait },
      claim_by: offer.claim_by,
    }))
  }

  @shown = due
  messages
}

// The message has the terms of an offer that the courier holds, and that order's delivery.
spec fn is_stored(state: State, courier: Name, details: OfferDetails, now: Int) -> Bool {
  state.offers.row((courier, details.order)) is some(offer)
    and now <= offer.claim_by
    and details.detour == offer.detour
    and details.wait == (if details.delivery.ready_at is none { none } else { some(offer.wait) })
    and details.claim_by == offer.claim_by
    and state.orders.row(details.order)?.delivery == details.delivery
}

// The order is open, they haven't declined it, and the delivery in the message fits their route
// up to the time that it gives, with the detour and the wait that it had when the offer was made.
spec fn is_fair_to_ask(state: State, courier: Name, details: OfferDetails, now: Int) -> Bool {
  state.orders.row(details.order)?.status is some(:open)
    and state.declines.row((details.order, courier)) is none
    and state.city_row() is some(city)
    and state.shifts.row(courier)?.route is some(route)
    and state.offers.row((courier, details.order)) is some(offer)
    and now <= details.claim_by
    and insertion.is_best_offer(
      city,
      route,
      details.delivery,
      offer.made_at,
      details.detour,
      details.wait else offer.wait,
      details.claim_by,
    )
}

spec fn is_reason(state: State, courier: Name, notice: Withdrawn, if_open: Withdrawal) -> Bool {
  status = state.orders.row(notice.order)?.status
  has_declined = state.declines.row((notice.order, courier)) is not none
  match notice.reason {
    :taken => status is some(:won(winner)) and winner != courier
    :expired => status is some(:expired)
    :declined => status is some(:open) and has_declined
    :unknown_order => status is none
    :no_longer_fits | :rescheduled | :disconnected =>
      status is some(:open) and not has_declined and notice.reason == if_open
  }
}

// Says what became of an offer that an earlier connection was sent, and that ended with it.
pub fn Screen.settle_old_offer(self, state: State, id: OrderId) -> Message {
  claim match result {
    :withdrawn(notice) =>
      notice.order == id and is_reason(state, @courier, notice, if_open: :disconnected)
    :won(won) => won.order == id and protocol.is_true_win(state, @courier, won)
    else => false
  }

  reason = withdrawal(state, @courier, id, if_open: :disconnected)
    else return protocol.won(id, state.record_of_winner(@courier))
  :withdrawn(Withdrawn { order: id, reason })
}

// Why a courier no longer has an offer, or none if they won it.
fn withdrawal(state: State, courier: Name, id: OrderId, if_open: Withdrawal) -> Withdrawal? {
  order = state.orders.get(id) else return :unknown_order
  match order.status {
    :open => if state.declines.has((id, courier)) { :declined } else { if_open }
    :won(winner) => if winner == courier { none } else { :taken }
    :expired => :expired
  }
}
