// Runs random shifts on both the broker and the model, and compares what the couriers see.
import error
import random
import server/saved_state
import ./city { City, CityFile, Leg, Place }
import ./model { Model }
import ./orders { Delivery }
import ./protocol { OfferDetails }
import ./samples { stop }
import ./screen { Screen }
import ./waves { Setup }

const names: List<Text> = ["ann", "bo", "cy", "di"]
const places: List<Place> = ["a", "b", "c"]

// A courier's app, which only knows what it has been sent.
data Phone { screen: Screen, offers: Map<OrderId, OfferDetails> = Map() }

data Trial {
  setup: Setup,
  has_waits: Bool,
  model: Model,
  state: State,
  phones: Map<Text, Phone> = Map(),
}

// Makes a change as the store does. Returns whether it was accepted.
fn change(edit state: State, now: Time, apply: fn(edit State) fails Refusal | error.Error) -> Bool {
  var draft = copy state, tx = saved_state.fake_tx("", Moment.from_seconds(now))
  apply(edit draft) catch _ { return false }
  saved_state.run_rules(state, draft, edit tx)
  expect tx.broken_rule is none
  state = draft
  true
}

fn Trial.take_step(edit self, edit rng: random.Rng) {
  courier = Courier { name: names[rng.below(names.size)], session: 1 }
  name = courier.name
  now = Time(@model.now)
  id = "luigi/{@model.orders.size - rng.below(3)}"
  is_online = @phones.has(name)
  match rng.below(if @has_waits { 23 } else { 20 }) {
    0 => {
      expect change(edit @state, now, draft => sign_out(edit draft, courier))
      @model.routes.swap_remove(name)
      @phones.swap_remove(name)
    }
    1..=4 => @report_route(edit rng, courier)
    5..=7 => @publish_order(edit rng)
    8..=11 => {
      // Half of the claims have a limit, which is within a second of the detour that's on screen.
      shown = @phones.get(name)?.offers.get(id)?.detour else 0
      limit = if rng.below(2) == 0 { some(shown + rng.below(3) - 1) } else { none }
      has_won = change(edit @state, now, draft => claim_order(edit draft, courier, id, now, limit))
      expect has_won == (is_online and @model.claim_order(name, id, limit))
    }
    12..=13 => {
      _ = change(edit @state, now, draft => decline(edit draft, courier, id))
      if is_online { @model.decline(name, id) }
    }
    14..=19 => @model.now += rng.below(3)
    else => @reschedule_order(edit rng, id)
  }
}

fn Trial.report_route(edit self, edit rng: random.Rng, courier: Courier) {
  now = Time(@model.now)
  if not @phones.has(courier.name) or rng.below(8) == 0 {
    expect change(edit @state, now, draft => sign_in(edit draft, courier, now))
    @model.connect(courier.name)
    @model.settle()
    @phones[courier.name] = Phone { screen: Screen(courier.name) }
  }

  stops = List.filled_by(rng.below(3), _ => {
    by = Time(now + rng.below(30))
    ready_at = if @has_waits { samples.draw_ready_at(edit rng, now, by) } else { none }
    stop(places[rng.below(3)], rng.below(4) - 2, by, ready_at)
  })

  route = Route { at: places[rng.below(3)], space: rng.below(4), stops }
  wins = @model.wins.get(courier.name) else 0
  expect change(edit @state, now, draft => report(edit draft, courier, wins, route, now))
  @model.set_route(courier.name, route)
}

fn Trial.publish_order(edit self, edit rng: random.Rng) {
  now = Time(@model.now)
  ticket = "{@model.orders.size + 1}"
  deliver_by = Time(now + if rng.below(8) == 0 { 86_399 + rng.below(4) } else { rng.below(25) })
  delivery = Delivery {
    from: places[rng.below(3)],
    to: places[rng.below(3)],
    size: 1 + rng.below(2),
    deliver_by,
    ready_at: if @has_waits {
      samples.draw_ready_at(edit rng, max(now - 3, 0), min(deliver_by, now + 25))
    } else {
      none
    },
  }

  is_accepted = change(edit @state, now, draft => {
    _ = dispatch.publish(edit draft, @setup, "luigi", ticket, delivery, now, room: :enough)
  })

  expect is_accepted == @model.publish("luigi/{ticket}", delivery)
}

fn Trial.reschedule_order(edit self, edit rng: random.Rng, id: OrderId) {
  now = Time(@model.now)
  repeated = if rng.below(4) == 0 { @model.orders.get(id)?.delivery.ready_at } else { none }
  ready_at = repeated else Time(max(now - 3, 0) + rng.below(20))
  sequence = orders.Sequence.of(rng.below(6) - 2)  // A third of them have none.
  is_accepted = change(edit @state, now, draft => {
    _ = dispatch.reschedule(
      edit draft,
      @setup,
      id,
      ready_at,
      now,
      room: :enough,
      sequence: sequence,
    )
  })

  expect is_accepted == @model.reschedule(id, ready_at, sequence)
}

type TimedJob = renew(Name, OrderId) | advance(OrderId)

// The timer's three loops run side by side, so their jobs may come in any order. The one that ends
// shifts has nothing to do here, since no sign-out fails.
fn Trial.run_timer(edit self, edit rng: random.Rng) {
  now = Time(@model.now)
  var jobs = @state.lapsed_offers(now).map(key => TimedJob.renew(key.0, key.1))
  jobs += @state.due_orders(now).map(id => TimedJob.advance(id))
  rng.shuffle(edit jobs)
  for job in jobs {
    expect change(edit @state, now, draft => match job {
      :renew(name, id) => offers.renew_offer(edit draft, name, id, now)
      :advance(id) => dispatch.advance(edit draft, @setup, id, now, room: :enough)
    })
  }

  @model.settle()
}

fn Phone.receive(edit self, name: Str, state: State, expected: Model) {
  now = Time(expected.now)
  for message in @screen.catch_up(state, now) {
    match message {
      :offer(offer) => @offers[offer.order] = offer
      :withdrawn(notice) => {
        shown = @offers.swap_remove(notice.order) else panic("that offer wasn't on screen")
        has_new_time = expected.orders.get(notice.order)?.delivery != shown.delivery
        expect (notice.reason is :rescheduled) == has_new_time
        if notice.reason is :no_longer_fits { expect expected.best(name, notice.order) is none }
      }
      else => panic("only offers and withdrawals are pushed")
    }
  }

  expect not @screen.is_behind(state, now)
}

fn Phone.compare(edit self, name: Str, expected: Model) {
  for id, order in expected.orders {
    // The reply to a winning claim ends that offer.
    if order.winner == name { @offers.swap_remove(id) }
    expect @offers.has(id) == order.holders.has(name)

    offer = @offers.get(id) else continue
    best = expected.best(name, id) else panic("the offer doesn't fit")
    offered = order.offered.get(name) else panic("a holder was sent a plan")
    expect offer.delivery == order.delivery and offer.detour == offered.detour

    // `claim_by` is the last second for that plan, and the detour is no longer then.
    later = Model { ..expected, now: offer.claim_by }
    last = later.best(name, id) else panic("the offer doesn't last")
    expect offer.claim_by >= expected.now and expected.can_follow(name, offered, offer.claim_by)
    expect not expected.can_follow(name, offered, offer.claim_by + 1)
    if order.delivery.ready_at is none {
      expect offer.wait is none and best.detour == offer.detour and last.detour == offer.detour
    } else {
      expect offer.wait == offered.wait
        and best.detour <= offer.detour
        and last.detour <= offer.detour
    }
  }
}

test "couriers see just what the model says that they should" (seed: u32) {
  var rng = random.new(seed)
  file = CityFile {
    places,
    seconds: List.filled_by(3, _ => List.filled_by(3, _ => Leg(rng.below(6)))),
  }

  lead_seconds = rng.below(16)
  var trial = Trial {
    setup: Setup { wave_size: model.wave_size, wave_seconds: model.wave_seconds, lead_seconds },
    has_waits: each(false, true),
    state: samples.state_in(City(file)),
    model: Model { file, lead_seconds },
  }

  for _ in 0..80 {
    trial.take_step(edit rng)

    // A phone may also hear from the broker before the timer has caught up.
    for name in names {
      edit phone = trial.phones.get(name) else continue
      if rng.below(2) == 0 { phone.receive(name, trial.state, trial.model) }
    }

    trial.run_timer(edit rng)
    for name in names {
      edit phone = trial.phones.get(name) else continue
      phone.receive(name, trial.state, trial.model)
      phone.compare(name, trial.model)
      expect trial.state.shifts.get(name)?.route == trial.model.routes.get(name)
    }
  }
}

test "a claim is checked at its own time, even if the timer hasn't withdrawn the offer yet" {
  setup = Setup { wave_size: 1, wave_seconds: 10, lead_seconds: 600 }
  ann = Courier { name: "ann", session: 1 }
  var state = samples.state_in(samples.street())
  sign_in(edit state, ann, 0)
  report(edit state, ann, 0, Route { at: "a", space: 1, stops: [] }, 0)
  delivery = Delivery { from: "a", to: "b", size: 1, deliver_by: 100 }
  _ = dispatch.publish(edit state, setup, "luigi", "1", delivery, 0, room: :enough)

  expect Screen("ann").is_behind(state, 40) and not Screen("ann").is_behind(state, 41)
  expect claim_order(edit state, ann, "luigi/1", 41) fails :no_longer_fits
  expect claim_order(edit state, ann, "luigi/1", 41, max_detour: 0) fails :no_longer_fits
  expect claim_order(edit state, Courier { ..ann, session: 0 }, "luigi/1", 40) fails :replaced
  claim_order(edit state, ann, "luigi/1", 40)
}

test "an offer that has run out isn't withdrawn while the order fits elsewhere in the route" {
  setup = Setup { wave_size: 1, wave_seconds: 10, lead_seconds: 600 }
  ann = Courier { name: "ann", session: 1 }
  var state = samples.state_in(samples.street()), screen = Screen("ann")
  sign_in(edit state, ann, 0)

  // She has 20 seconds in which to set out for c, d and b, and 40 for c, b and d.
  report(edit state, ann, 0, Route { at: "c", space: 1, stops: [stop("b", 0, 200)] }, 0)
  delivery = Delivery { from: "c", to: "d", size: 1, deliver_by: 220 }
  _ = dispatch.publish(edit state, setup, "luigi", "1", delivery, 0, room: :enough)
  expect screen.catch_up(state, 0) is [:offer(first)] and first.claim_by == 20

  expect screen.catch_up(state, 21) == []
  offers.renew_offer(edit state, "ann", "luigi/1", 21)
  expect screen.catch_up(state, 21) is [:offer(second)] and second.claim_by == 40
}

test "an offer that was renewed before the timer got to it isn't sent again as its wait shrinks" {
  setup = Setup { wave_size: 1, wave_seconds: 10, lead_seconds: 600 }
  ann = Courier { name: "ann", session: 1 }
  var state = samples.state_in(samples.street()), screen = Screen("ann")
  sign_in(edit state, ann, 0)
  report(edit state, ann, 0, Route { at: "c", space: 1, stops: [stop("b", 0, 80)] }, 0)
  delivery = Delivery { from: "c", to: "d", size: 1, deliver_by: 900, ready_at: 300 }
  _ = dispatch.publish(edit state, setup, "luigi", "1", delivery, 0, room: :enough)
  expect state.lapsed_offers(21) == [("ann", "luigi/1")]

  report(edit state, ann, 0, Route { at: "c", space: 1, stops: [] }, 21)
  expect screen.catch_up(state, 21) is [:offer(renewed)] and renewed.wait == 279
  offers.renew_offer(edit state, "ann", "luigi/1", 22)
  expect screen.catch_up(state, 22) == []
}

test "a slow phone is told of a reschedule, even if the time has been changed back since" {
  setup = Setup { wave_size: 1, wave_seconds: 10, lead_seconds: 600 }
  var state = samples.state_in(samples.street()), screen = Screen("bo")
  for name in ["ann", "bo"] {
    courier = Courier { name, session: 1 }
    sign_in(edit state, courier, 0)
    report(edit state, courier, 0, Route { at: "a", space: 1, stops: [] }, 0)
  }

  delivery = Delivery { from: "a", to: "b", size: 1, deliver_by: 900, ready_at: 300 }
  _ = dispatch.publish(edit state, setup, "luigi", "1", delivery, 0, room: :enough)
  dispatch.advance(edit state, setup, "luigi/1", 10, room: :enough)
  expect screen.catch_up(state, 10) is [:offer(_)]

  _ = dispatch.reschedule(edit state, setup, "luigi/1", 400, 10, room: :enough)
  _ = dispatch.reschedule(edit state, setup, "luigi/1", 300, 10, room: :enough)
  expect screen.catch_up(state, 10) is [:withdrawn(notice)] and notice.reason is :rescheduled
}
