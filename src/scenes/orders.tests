// Publishing an order, how it ends, and what its restaurant is told.
import random
import server/scenarios { send_sigterm, start, wait }
import ./helpers {
  after, brief, claim_order, decline, exchange, is_bad_request, lose_power_and_restart, news,
  open_restaurant, open_with_ann, publish, publish_first_order, publish_from_the_square, refusal,
  reopen_restaurant, reschedule, reschedule_request, run_broker, send, start_shift, status, street,
  town, wait_until,
}

with scenarios

// ## Publishing

test "an order can be sent twice, even across a power failure, but can't be changed" {
  run_broker(street, ["--wave-size=2"], () => {
    deadline = after(3600)
    open_restaurant("luigi")
    expect publish("luigi", "1", deadline) == ["\{'type':'open','order':'luigi/1'}"]

    lose_power_and_restart()
    reopen_restaurant("luigi")
    expect publish("luigi", "1", deadline, size: 2) == [refusal("id_in_use")]
    expect publish("luigi", "1", deadline) == ["\{'type':'open','order':'luigi/1'}"]

    open_restaurant("sakura")
    expect publish("sakura", "1", deadline, size: 2) == ["\{'type':'open','order':'sakura/1'}"]
    expect publish("sakura", "2", after(-1)) == [refusal("too_late")]
  })
}

test "an order has to be between places in the city" {
  run_broker(street, ["--wave-size=2"], () => {
    open_restaurant("luigi")
    delivery = "\{'from':'c','to':'moon','size':1,'deliver_by':{after(60)}}"
    expect send("luigi", "\{'type':'publish','id':'1','delivery':{delivery}}")
      == [refusal("unknown_place")]
  })
}

test "an order that's due more than a day from now is refused, and leaves its id free" {
  run_broker(town, () => {
    start_shift("ann", "square", space: 1)
    open_restaurant("luigi")
    deadline = each(after(86_401), 253_402_300_799)
    expect publish("luigi", "1", deadline, from: "square", to: "hill") == [refusal("too_far")]
    expect news("ann") == []
    expect status("luigi", "1") == ["refused unknown_order"]
    expect publish("luigi", "1", after(86_401), from: "square", to: "moon")
      == [refusal("unknown_place")]

    for (ticket, seconds) in [("1", 3600), ("2", 86_400)] {
      expect brief(publish("luigi", ticket, after(seconds), from: "square", to: "hill"))
        == ["open luigi/{ticket}"]
    }
  })
}

test "a deadline in milliseconds isn't a time" {
  run_broker(town, () => {
    open_restaurant("luigi")
    expect is_bad_request(publish("luigi", "1", after(3600) * 1000, from: "square", to: "quay"))
  })
}

test "an order whose place has left the city stays open, but reaches nobody" {
  run_broker(town, ["--wave-seconds=1"], () => {
    open_restaurant("luigi")
    t = after(0)
    expect brief(publish("luigi", "1", t + 3600, from: "square", to: "hill")) == ["open luigi/1"]
    send_sigterm()
    scenarios.write_file("city.json", `{"places":["square","quay"],"seconds":[[0,120],[120,0]]}`)
    start([])
    start_shift("ann", "square", space: 1)

    reopen_restaurant("luigi")
    expect brief(publish("luigi", "1", t + 3600, from: "square", to: "hill")) == ["open luigi/1"]
    expect publish("luigi", "2", t + 3600, from: "square", to: "hill") == [refusal("unknown_place")]
    expect reschedule(t + 100) == ["open luigi/1"]
    wait(3s)
    expect claim_order("ann") == [refusal("not_offered")]
  })
}

// ## Expiring and forgetting

test "an order that nobody wins expires at its deadline" {
  run_broker(street, ["--wave-size=2"], () => {
    start_shift("ann", "h")
    open_restaurant("luigi")
    deadline = after(15)
    _ = publish("luigi", "1", deadline)
    wait(17s)
    expect news("luigi") == ["expired luigi/1"]
    expect claim_order("ann") == [refusal("expired")]
    expect brief(publish("luigi", "1", deadline)) == ["expired luigi/1"]
  })
}

test "an order is forgotten a week after its deadline, and a late retry doesn't reopen it" {
  run_broker(street, ["--wave-size=2"], () => {
    for name in ["ann", "bo"] { start_shift(name, "c") }
    open_restaurant("luigi")
    deadline = after(3600)
    _ = publish("luigi", "1", deadline)
    _ = decline("ann")
    _ = claim_order("bo")
    expect news("luigi") == ["assigned luigi/1"]

    scenarios.move_clock(scenarios.day * 7)
    wait(1s)
    expect status("luigi", "1") == ["assigned luigi/1"]
    scenarios.move_clock(1h)
    wait(1s)
    expect status("luigi", "1") == ["refused unknown_order"]
    expect scenarios.stored_rows("declines").is_empty()
    expect publish("luigi", "1", deadline) == [refusal("too_late")]
  })
}

// ## Statuses

test "a restaurant that reconnects can ask what it missed, and is told the rest" {
  run_broker(street, ["--wave-size=2"], () => {
    start_shift("ann", "c")
    publish_first_order()
    _ = publish("luigi", "2", after(3600))
    scenarios.close("luigi")
    _ = claim_order("ann", "luigi/1")

    for name in ["luigi", "sakura"] { open_restaurant(name) }
    expect status("luigi", "1") == ["assigned luigi/1"]
    _ = claim_order("ann", "luigi/2")
    expect news("luigi") == ["assigned luigi/2"]
    expect status("sakura", "1") == ["refused unknown_order"]
  })
}

test "a restaurant with two connections is told on both how an order ends" {
  run_broker(street, ["--wave-size=2"], () => {
    start_shift("ann", "c")
    open_restaurant("luigi", on: "kitchen")
    publish_first_order()
    _ = claim_order("ann")
    for connection in ["luigi", "kitchen"] { expect news(connection) == ["assigned luigi/1"] }
  })
}

test "a status that's pushed can't be taken for the reply to a reschedule" {
  run_broker(town, () => {
    t = open_with_ann()
    publish_from_the_square(t, "1")
    _ = claim_order("ann")
    assigned = "'type':'assigned','order':'luigi/1','courier':'ann'"
    expect send("luigi", reschedule_request("{t + 200}"))
      == ["\{{assigned},'pushed':true}", refusal("taken")]
    for request in ["\{'type':'status','id':'1'}", reschedule_request("{t + 100}")] {
      expect send("luigi", request) == ["\{{assigned}}"]
    }

    expect publish("luigi", "2", t + 2, from: "square", to: "quay")
      == ["\{'type':'open','order':'luigi/2'}"]
    wait_until(t + 4)
    expect send("luigi", "\{'type':'status','id':'2'}") == [
      "\{'type':'expired','order':'luigi/2','pushed':true}",
      "\{'type':'expired','order':'luigi/2'}",
    ]
  })
}

// Each connection's name, and the restaurant that signs in on it.
const terminals: List<(Text, Text)> = [("till", "luigi"), ("kitchen", "luigi"), ("bar", "sakura")]

// What each connection that's open has to be told, and what it has been.
data Outcomes { due: Map<Text, List<Text>> = Map(), told: Map<Text, List<Text>> = Map() }

fn Outcomes.record(edit self, restaurant: Str, outcome: Str) {
  for (connection, owner) in terminals {
    if owner == restaurant and edit @due.get(connection) is some(due) { due.push(outcome) }
  }
}

// Notes the lines that say that they were pushed, and returns the others.
fn Outcomes.listen(edit self, connection: Str, lines: [Text]) -> List<Text> {
  pushes = lines.filter(line => line.contains("'pushed':true"))
  @told.get_or_insert(connection, []).extend(brief(pushes))
  brief(lines.filter(line => not line.contains("'pushed'")))
}

fn Outcomes.check(edit self, connection: Str) {
  expect @listen(connection, exchange(connection, "")) == []
  expect @told.swap_remove(connection) == @due.swap_remove(connection)
}

test "each connection is told once of each of its restaurant's orders that ends" (seed: u32) {
  run_broker(street, ["--wave-size=2"], () => {
    var rng = random.new(seed), outcomes = Outcomes {}, open = List<(Text, Text)>()
    start_shift("ann", "c")
    for step in 0..20 {
      (connection, restaurant) = terminals[rng.below(terminals.size)]
      order = "{restaurant}/{step}"
      if not outcomes.due.has(connection) {
        open_restaurant(restaurant, on: connection)
        outcomes.due[connection] = []
        continue
      }

      match rng.below(6) {
        0 => {
          outcomes.check(connection)
          scenarios.close(connection)
        }
        1 => {
          lines = publish(connection, "{step}", after(0))
          expect outcomes.listen(connection, lines) == ["open {order}"]
          wait(2s)
          outcomes.record(restaurant, "expired {order}")
        }
        2..=3 => {
          lines = publish(connection, "{step}", after(3600))
          expect outcomes.listen(connection, lines) == ["open {order}"]
          open.push((restaurant, order))
        }
        else => {
          if open.is_empty() { continue }
          (owner, claimed) = open.swap_remove(rng.below(open.size))
          expect brief(claim_order("ann", claimed)).has("won {claimed}")
          outcomes.record(owner, "assigned {claimed}")
        }
      }
    }

    for connection in outcomes.due.keys() { outcomes.check(connection) }
  })
}
