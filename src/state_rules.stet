// The rules that every change to the tables has to follow, by subject. All of them are proved.
// Those that go through `keeps_rule` are also checked on each change, and nothing is saved if one
// is broken. Those under `if not tx.skips_proof` can't be checked quickly, so they're only proved.
part of state

pub State is saved_state.Stored {
  fn rules(before: State, after: State, edit tx: Tx) {
    now = clock.time_of(tx.now)
    order_rules(before, after, now, edit tx)
    ready_time_rules(before, after, edit tx)
    first_wave_rules(before, after, now, edit tx)
    offer_rules(before, after, now, edit tx)
    win_rules(before, after, now, edit tx)
    decline_rules(before, after, edit tx)
    shift_rules(before, after, edit tx)

    // Once it's set, the city never changes. Keep this rule here: without a `proved require` of its
    // own, this function wouldn't pass the others on to be proved of each change.
    if not tx.skips_proof {
      proved require if before.city_row() is some(city) {
        after.city_row() is some(kept) and identical(kept, city)
      }
    }
  }
}

fn order_rules(before: State, after: State, now: Time, edit tx: Tx) {
  // Orders that were saved before this rule may be due much later.
  is_due_within_a_day = after.orders.all_changes(before.orders, (_, earlier, later) => {
    earlier is not none or later is not some(order) or order.delivery.deliver_by <= now + 86_400
  })

  kept_is_due_within_a_day = tx.keeps_rule("a new order is due within a day", is_due_within_a_day)
  proved require kept_is_due_within_a_day

  expiry_follows_deadline = after.orders.all_changes(before.orders, (_, _, later) => {
    later is not some(order) or order.status is not :expired or now > order.delivery.deliver_by
  })

  kept_expiry_follows_deadline =
    tx.keeps_rule("an order only expires after its deadline", expiry_follows_deadline)
  proved require kept_expiry_follows_deadline

  outcome_is_final = after.orders.all_changes(before.orders, (_, earlier, later) => {
    match (earlier, later) {
      (none, _) => true
      (some(was), none) => was.status is not :open and now > was.delivery.deliver_by
      (some(was), some(order)) => was.status is :open
        and order.delivery == Delivery { ..was.delivery, ready_at: order.delivery.ready_at }
    }
  })

  kept_outcome_is_final = tx.keeps_rule(
    "an order's trip and outcome are final, and outlast its deadline",
    outcome_is_final,
  )
  proved require kept_outcome_is_final
}

fn ready_time_rules(before: State, after: State, edit tx: Tx) {
  // The revision is what tells the offers on the new time from those on the old one.
  new_time_is_a_revision = after.orders.all_changes(before.orders, (_, earlier, later) => {
    match (earlier, later) {
      (some(was), some(order)) => if order.delivery.ready_at == was.delivery.ready_at {
        order.revision == was.revision
      } else {
        was.status is :open and order.status is :open and order.revision > was.revision
      }
      else => true
    }
  })

  kept_new_time_is_a_revision = tx.keeps_rule(
    "a ready time only changes on an open order, as a new revision",
    new_time_is_a_revision,
  )
  proved require kept_new_time_is_a_revision

  // This is why a request that has been superseded stays so.
  sequence_never_falls = after.orders.all_changes(before.orders, (_, earlier, later) => {
    match (earlier?.sequence, later) {
      (some(was), some(order)) => order.sequence is some(sequence) and sequence >= was
      else => true
    }
  })

  kept_sequence_never_falls = tx.keeps_rule("an order's sequence never falls", sequence_never_falls)
  proved require kept_sequence_never_falls
}

// These two are why nobody is offered an order before its first wave's time.
fn first_wave_rules(before: State, after: State, now: Time, edit tx: Tx) {
  first_wave_keeps_its_time = after.orders.all_changes(before.orders, (_, earlier, later) => {
    match (earlier, later) {
      (some(was), some(order)) => was.has_had_a_wave()
        or order.revision != was.revision
        or now >= was.next_wave
        or (not order.has_had_a_wave() and order.next_wave == was.next_wave)
      else => true
    }
  })

  kept_first_wave_keeps_its_time =
    tx.keeps_rule("only a new ready time moves a first wave", first_wave_keeps_its_time)
  proved require kept_first_wave_keeps_its_time

  offer_follows_first_wave = after.offers.all_changes(before.offers, (key, earlier, later) => {
    order = after.orders.get(key.1)
    is_new = earlier is none or order?.revision != before.orders.get(key.1)?.revision
    later is none or not is_new or order?.has_had_a_wave() == true
  })

  kept_offer_follows_first_wave =
    tx.keeps_rule("no offer comes before its order's first wave", offer_follows_first_wave)
  proved require kept_offer_follows_first_wave
}

fn offer_rules(before: State, after: State, now: Time, edit tx: Tx) {
  holder_may_be_asked = after.offers.all_changes(before.offers, (key, _, later) => {
    later is none or after.may_ask(key.0, key.1)
  })

  kept_holder_may_be_asked = tx.keeps_rule(
    "an offer is for an open order that the courier hasn't declined",
    holder_may_be_asked,
  )
  proved require kept_holder_may_be_asked

  terms_start_from_now = after.offers.all_changes(before.offers, (_, earlier, later) => {
    later is not some(offer) or later == earlier or offer.made_at == now
  })

  kept_terms_start_from_now =
    tx.keeps_rule("an offer's terms are worked out from the present time", terms_start_from_now)
  proved require kept_terms_start_from_now

  if not tx.skips_proof {
    proved require if before.offers_fit() { after.offers_fit() }
    proved require every name: Name {
      every id: OrderId { after.passes_nobody_over(before, name, id, now) }
    }
  }
}

fn win_rules(before: State, after: State, now: Time, edit tx: Tx) {
  winner_held_an_offer = after.orders.all_changes(before.orders, (id, _, later) => {
    later?.status is not some(:won(winner)) or before.offers.has((winner, id))
  })

  kept_winner_held_an_offer =
    tx.keeps_rule("an order is only won by a courier who held an offer", winner_held_an_offer)
  proved require kept_winner_held_an_offer

  // These two are why a report that was written before a win is refused ever after.
  win_is_counted = after.orders.all_changes(before.orders, (_, _, later) => {
    later?.status is not some(:won(winner)) or after.win_count(winner) > before.win_count(winner)
  })

  kept_win_is_counted = tx.keeps_rule("a win raises the winner's count", win_is_counted)
  proved require kept_win_is_counted

  count_only_rises = after.records.all_changes(before.records, (name, _, _) => {
    after.win_count(name) > before.win_count(name)
  })

  kept_count_only_rises =
    tx.keeps_rule("a record only changes as its count rises", count_only_rises)
  proved require kept_count_only_rises

  if not tx.skips_proof {
    proved require every id: OrderId { after.win_is_safe(before, id, now) }
  }
}

// If this order has been won since `before`, it was added to the winner's route in a way that works
// if they set out now, and that route was saved.
spec fn State.win_is_safe(self, before: State, id: OrderId, now: Int) -> Bool {
  order = @orders.row(id) else return true
  :won(winner) = order.status else return true
  if before.orders.row(id)?.status is some(:won(_)) { return true }
  @city_row() is some(city)
    and before.shifts.row(winner)?.route is some(earlier)
    and @shifts.row(winner)?.route is some(later)
    and @records.row(winner)?.route == later
    and insertion.is_safe_plan(city, earlier, later, order.delivery, now)
}

fn decline_rules(before: State, after: State, edit tx: Tx) {
  decline_is_kept = after.declines.all_changes(before.declines, (key, _, later) => {
    later is not none or not after.orders.has(key.0)
  })

  kept_decline_is_kept =
    tx.keeps_rule("a decline is kept for as long as its order", decline_is_kept)
  proved require kept_decline_is_kept

  decline_ends_offer = after.declines.all_changes(before.declines, (key, _, later) => {
    later is none or not after.offers.has((key.1, key.0))
  })

  kept_decline_ends_offer = tx.keeps_rule("a decline ends the courier's offer", decline_ends_offer)
  proved require kept_decline_ends_offer
}

fn shift_rules(before: State, after: State, edit tx: Tx) {
  session_never_falls = after.shifts.all_changes(before.shifts, (_, earlier, later) => {
    earlier is not some(was) or later is not some(shift) or shift.session >= was.session
  })

  kept_session_never_falls =
    tx.keeps_rule("a shift never passes to an earlier connection", session_never_falls)
  proved require kept_session_never_falls
}
