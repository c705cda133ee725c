// Claiming and declining an offer.
import tasks
import server/scenarios { checkpoint, wait }
import ./helpers {
  after, brief, claim_order, claim_request, decline, exchange, is_bad_request,
  lose_power_and_restart, news, offer_to_rivals, ok, open_restaurant, open_with_ann, publish,
  publish_first_order, refusal, report, rivals, run_broker, send, sign_in, start_shift, status,
  street, town,
}

with scenarios

// ## Claims

test "the first claim wins, and the others who saw the offer get a withdrawal" {
  run_broker(street, ["--wave-size=2"], () => {
    for (name, at) in [("ann", "c"), ("bo", "b"), ("cy", "a")] { start_shift(name, at) }
    open_restaurant("luigi")
    deadline = after(3600)
    _ = publish("luigi", "1", deadline)
    for name in ["ann", "bo"] { expect news(name) == ["offer luigi/1"] }

    expect claim_order("cy") == [refusal("not_offered")]
    expect claim_order("bo", "luigi/2") == [refusal("unknown_order")]

    label = "'by':{deadline},'order':'luigi/1'"
    stops = "\{'place':'c','load':1,{label}},\{'place':'d','load':-1,{label}}"
    won =
      "\{'type':'won','order':'luigi/1','wins':1,'route':\{'at':'b','space':4,'stops':[{stops}]}}"
    expect claim_order("bo") == [won]
    expect claim_order("bo") == [won]
    expect news("ann") == ["withdrawn luigi/1 taken"]
    expect claim_order("ann") == [refusal("taken")]
    expect news("cy") == []
    assigned = "'type':'assigned','order':'luigi/1','courier':'bo'"
    expect exchange("luigi", "") == ["\{{assigned},'pushed':true}"]
    expect publish("luigi", "1", deadline) == ["\{{assigned}}"]
  })
}

test "of couriers who claim at once, exactly one wins" {
  run_broker(street, ["--wave-size=2"], () => {
    names = ["ann", "bo"]
    for name in names { start_shift(name, "c") }
    publish_first_order()
    for name in names { expect news(name) == ["offer luigi/1"] }

    replies = simulate(only: [], () => tasks.map(names, name => brief(claim_order(name)).sorted()))
    expect replies.sorted() == [["refused taken", "withdrawn luigi/1 taken"], ["won luigi/1"]]
  })
}

test "a winner who claims again gets their latest route, and the restaurant isn't told twice" {
  run_broker(town, () => {
    t = open_with_ann()
    _ = publish("luigi", "1", t + 3600, from: "square", to: "quay")
    expect brief(claim_order("ann")) == ["offer luigi/1", "won luigi/1"]
    expect news("luigi") == ["assigned luigi/1"]
    expect report("ann", "square", space: 1, wins: 1) == [ok]

    expect brief(publish("luigi", "2", t + 3600, from: "square", to: "hill")) == ["open luigi/2"]
    expect brief(claim_order("ann", "luigi/2")) == ["offer luigi/2", "won luigi/2"]
    expect news("luigi") == ["assigned luigi/2"]

    again = claim_order("ann", "luigi/1")
    expect brief(again, :terms) == ["won luigi/1 2: square hill"]
    expect again[0].count("'order':'luigi/2'") == 2
    expect news("luigi") == []
  })
}

// There's only time for one ride from c to d, and the bag holds one order.
fn offer_ann_two_orders_that_clash() {
  start_shift("ann", "c", space: 1)
  open_restaurant("luigi")
  for ticket in ["1", "2"] { _ = publish("luigi", ticket, after(150)) }
  expect news("ann") == ["offer luigi/1", "offer luigi/2"]
}

test "a courier can't win two orders that only fit one at a time" {
  run_broker(street, ["--wave-size=2"], () => {
    offer_ann_two_orders_that_clash()
    replies = send("ann", "{claim_request("luigi/1")}\n{claim_request("luigi/2")}")
    expect brief(replies)
      == ["won luigi/1", "withdrawn luigi/2 no_longer_fits", "refused not_offered"]
  })
}

test "a report that doesn't know of a win can't undo it, even after a power failure" {
  run_broker(street, ["--wave-size=2"], () => {
    offer_ann_two_orders_that_clash()
    _ = claim_order("ann")
    expect report("ann", "c") == [refusal("stale_route")]

    lose_power_and_restart()
    expect sign_in("again", "ann") is [welcome]
      and welcome.contains("'wins':1,")
      and welcome.count("'order':'luigi/1'") == 2
    expect report("again", "c") == [refusal("stale_route")]
    expect report("again", "d", space: 1, wins: 1) == [ok]
  })
}

// ## Limits on a detour

// Either order makes the other's detour longer for Ann.
fn offer_two_orders_from_the_square() {
  start_shift("ann", "square", space: 1)
  start_shift("bo", "hill", space: 1)
  open_restaurant("luigi")
  _ = publish("luigi", "1", after(3600), from: "square", to: "hill")
  _ = publish("luigi", "2", after(3600), from: "square", to: "quay")
  expect news("ann", :terms) == ["offer luigi/1 400", "offer luigi/2 120"]
  expect news("bo", :terms) == ["offer luigi/1 640", "offer luigi/2 360"]
}

fn claim_both_as_offered() {
  replies = send("ann", "{claim_request("luigi/1", "400")}\n{claim_request("luigi/2", "120")}")
  expect brief(replies, :terms)
    == ["won luigi/1 1: square hill", "offer luigi/2 240", "refused detour_too_long"]
  expect news("bo") == ["withdrawn luigi/1 taken"]
  expect news("luigi") == ["assigned luigi/1"]
  expect status("luigi", "2") == ["open luigi/2"]
}

test "a courier who claims two offers at once doesn't win the second on a longer detour" {
  run_broker(town, () => {
    offer_two_orders_from_the_square()
    claim_both_as_offered()

    expect claim_order("ann", "luigi/2", max_detour: 239) == [refusal("detour_too_long")]
    won = claim_order("ann", "luigi/2", max_detour: 240)
    expect brief(won, :terms) == ["won luigi/2 2: square quay square hill"]
    expect claim_order("ann", "luigi/2", max_detour: 0) == won
  })
}

test "a claim just after claim_by doesn't win on a longer detour" {
  run_broker(town, () => {
    open_restaurant("luigi")
    now = after(0)
    start_shift("ann", "square", space: 1, stops: "\{'place':'hill','load':0,'by':{now + 425}}")
    _ = publish("luigi", "3", now + 3600, from: "square", to: "quay")
    expect exchange("ann", "") is [offer] and offer.contains("'detour':20,'claim_by':{now + 5}}")

    // The claim gets there before the timer has renewed the offer, or after.
    is_renewed = each(false, true)
    wait(Duration.from_ms((now + 5) * 1000 + (if is_renewed { 500 } else { 1 }) - checkpoint().at))
    renewal: List<Text> = ["offer luigi/3 180"]
    refused: List<Text> = ["refused detour_too_long"]
    expect brief(claim_order("ann", "luigi/3", max_detour: 20) + exchange("ann", ""), :terms)
      == if is_renewed { renewal + refused } else { refused + renewal }
    expect brief(claim_order("ann", "luigi/3", max_detour: 180), :terms)
      == ["won luigi/3 1: square hill quay"]
  })
}

test "an order that was too far out of one courier's way is still open to the others" {
  run_broker(town, () => {
    offer_two_orders_from_the_square()
    claim_both_as_offered()

    expect brief(claim_order("bo", "luigi/2", max_detour: 360), :terms)
      == ["won luigi/2 1: square quay"]
    expect news("ann") == ["withdrawn luigi/2 taken"]
    expect claim_order("ann", "luigi/2", max_detour: 0) == [refusal("taken")]
  })
}

test "a claim that's over its limit doesn't stop one that's made at the same time" {
  run_broker(street, ["--wave-size=2"], () => {
    offer_to_rivals()
    for name in rivals { expect news(name, :terms) == ["offer luigi/1 60"] }

    claims = [("ann", 59), ("bo", 60)]
    replies = simulate(only: [], () => {
      tasks.map(claims, ((name, limit)) => brief(claim_order(name, "luigi/1", max_detour: limit)))
    })

    expect replies[1] == ["won luigi/1"]
    expect (replies[0] + news("ann")).sorted()
      is ["refused detour_too_long" | "refused taken", "withdrawn luigi/1 taken"]
  })
}

test "a claim with no limit wins on any detour, even after one that had a limit" {
  run_broker(town, () => {
    offer_two_orders_from_the_square()
    if each(false, true) {
      expect claim_order("ann", "luigi/2", max_detour: 0) == [refusal("detour_too_long")]
    }

    replies = send("ann", "{claim_request("luigi/1")}\n{claim_request("luigi/2")}")
    expect brief(replies, :terms) == [
      "won luigi/1 1: square hill",
      "offer luigi/2 240",
      "won luigi/2 2: square quay square hill",
    ]
  })
}

test "a limit has to be a whole number, and only a claim has one" {
  run_broker(town, () => {
    offer_two_orders_from_the_square()
    request = each(
      claim_request("luigi/1", "1.5"),
      claim_request("luigi/1", "'120'"),
      claim_request("luigi/1", "null"),
      claim_request("luigi/1", "true"),
      "\{'type':'decline','order':'luigi/1','max_detour':400}",
    )

    expect is_bad_request(send("ann", request))
    expect status("luigi", "1") == ["open luigi/1"]
  })
}

test "a limit is written as an integer, and fits in 64 bits" {
  run_broker(town, () => {
    for limit in ["120.0", "1e2", "9223372036854775808"] {
      _ = sign_in(limit, "ann")
      expect is_bad_request(send(limit, claim_request("luigi/9", limit)))
    }

    _ = sign_in("ann", "ann")
    expect claim_order("ann", "luigi/9", max_detour: 9_223_372_036_854_775_807)
      == [refusal("unknown_order")]
  })
}

test "a limit can be negative, for an order that makes a shortcut" {
  run_broker(`{"places":["a","b","c"],"seconds":[[0,100,500],[100,0,100],[100,100,0]]}`, () => {
    start_shift("ann", "a", space: 1, stops: "\{'place':'c','load':0,'by':{after(3600)}}")
    open_restaurant("luigi")
    _ = publish("luigi", "1", after(3600), from: "a", to: "b")
    expect news("ann", :terms) == ["offer luigi/1 -300"]
    expect claim_order("ann", "luigi/1", max_detour: -301) == [refusal("detour_too_long")]
    expect brief(claim_order("ann", "luigi/1", max_detour: -300), :terms)
      == ["won luigi/1 1: a b c"]
  })
}

// ## Declines

test "a decline ends the offer, and a win can't be declined" {
  run_broker(street, ["--wave-size=2"], () => {
    for name in ["ann", "bo"] { start_shift(name, "c") }
    publish_first_order()
    for name in ["ann", "bo"] { expect news(name) == ["offer luigi/1"] }

    expect decline("ann", "luigi/2") == ["refused unknown_order"]
    expect decline("ann") == ["ok", "withdrawn luigi/1 declined"]
    expect decline("ann") == ["ok"]
    expect claim_order("ann") == [refusal("not_offered")]
    expect brief(claim_order("bo")) == ["won luigi/1"]
    expect decline("bo") == ["refused already_won"]
  })
}

test "a courier who declined isn't asked again, even after a power failure" {
  run_broker(street, ["--wave-size=2"], () => {
    start_shift("ann", "c")
    publish_first_order()
    expect news("ann") == ["offer luigi/1"]
    _ = decline("ann")
    expect report("ann", "d") == [ok]
    wait(25s)
    expect news("ann") == []

    lose_power_and_restart()
    scenarios.close("ann")
    for name in ["ann", "bo"] { start_shift(name, "c") }
    wait(25s)
    expect news("ann") == []
    expect news("bo") == ["offer luigi/1"]
  })
}
