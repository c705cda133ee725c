// Who is offered an order, and when.
import tasks
import server/scenarios { checkpoint, send_sigterm, wait }
import ./helpers {
  after, brief, claim_order, exchange, file_flags, news, ok, open_for_the_evening, open_restaurant,
  publish, publish_first_order, refusal, report, restart_with, run_broker, sign_in, start_shift,
  street, town, wait_until,
}

with scenarios

// ## Offers

test "a route has to stay in the city" {
  run_broker(street, ["--wave-size=2"], () => {
    start_shift("ann", "a")
    expect report("ann", "moon") == [refusal("unknown_place")]
    expect report("ann", "a", stops: "\{'place':'moon','load':0,'by':0}")
      == [refusal("unknown_place")]
  })
}

test "an order goes to the couriers with the smallest detours, among those whom it fits" {
  run_broker(street, ["--wave-size=2"], () => {
    start_shift("ann", "h")
    start_shift("bo", "c", space: 0)
    start_shift("cy", "a", stops: "\{'place':'h','load':-1,'by':{after(3000)}}")
    start_shift("di", "b")
    start_shift("ed", "c", stops: "\{'place':'a','load':-1,'by':{after(60)}}")
    open_restaurant("luigi")
    deadline = after(3600)
    _ = publish("luigi", "1", deadline)

    delivery = "\{'from':'c','to':'d','size':1,'deliver_by':{deadline}}"
    terms = "'detour':120,'claim_by':{deadline - 120}"
    expect exchange("di", "")
      == ["\{'type':'offer','order':'luigi/1','delivery':{delivery},{terms}}"]
    expect news("cy") == ["offer luigi/1"]
    for name in ["ann", "bo", "ed"] { expect news(name) == [] }
  })
}

test "an offer follows the courier's route, and is withdrawn once it doesn't fit" {
  run_broker(street, ["--wave-size=2"], () => {
    start_shift("ann", "a")
    publish_first_order()
    expect news("ann") == ["offer luigi/1"]
    expect report("ann", "a") == [ok]
    expect report("ann", "c") is [_, offer] and offer.contains("'detour':60,")
    expect brief(report("ann", "c", space: 0)) == ["ok", "withdrawn luigi/1 no_longer_fits"]
  })
}

test "an offer that runs out is renewed if the order fits elsewhere in the route, or else withdrawn" {
  run_broker(street, ["--wave-size=2"], () => {
    // She has 20 seconds in which to set out for c, d and b, and 40 for c, b and d.
    start_shift("ann", "c", stops: "\{'place':'b','load':0,'by':{after(200)}}")
    open_restaurant("luigi")
    _ = publish("luigi", "1", after(220))
    expect news("ann") == ["offer luigi/1"]
    wait(25s)
    expect news("ann") == ["offer luigi/1"]
    wait(20s)
    expect news("ann") == ["withdrawn luigi/1 no_longer_fits"]
  })
}

// ## Waves

test "every ten seconds, the next best couriers get the offer too" {
  run_broker(street, ["--wave-size=2"], () => {
    for (name, at) in [("ed", "c"), ("di", "d"), ("cy", "e"), ("bo", "f"), ("ann", "g")] {
      start_shift(name, at)
    }

    publish_first_order()
    for name in ["ed", "di"] { expect news(name) == ["offer luigi/1"] }
    wait(8s)
    expect news("cy") == []
    wait(2s)
    for name in ["cy", "bo"] { expect news(name) == ["offer luigi/1"] }
    for name in ["ed", "di", "ann"] { expect news(name) == [] }
    wait(10s)
    expect news("ann") == ["offer luigi/1"]

    expect brief(claim_order("ann")) == ["won luigi/1"]
    for name in ["bo", "cy", "di", "ed"] { expect news(name) == ["withdrawn luigi/1 taken"] }
  })
}

// Starts seven shifts, and returns the names in order of their detours.
fn line_up_couriers() -> List<Text> {
  names: List<Text> = ["gus", "ed", "flo", "di", "cy", "bo", "ann"]
  for index, at in ["c", "d", "b", "e", "f", "g", "h"] { start_shift(names[index], at) }
  names
}

// Which of these couriers have been sent an offer since they last looked.
fn newly_offered(names: [Text]) -> List<Text> {
  offered =
    tasks.map(names, name => if news(name) == ["offer luigi/1"] { some(name) } else { none })
  offered.filter_map(name => name)
}

test "by default, each wave adds three couriers" {
  run_broker(street, () => {
    names = line_up_couriers()
    publish_first_order()
    expect newly_offered(names) == names[..3]
    wait(8s)
    expect newly_offered(names) == []
    wait(2s)
    expect newly_offered(names) == names[3..6]
    wait(10s)
    expect newly_offered(names) == names[6..]
  })
}

test "the operator sets the time between waves" {
  seconds = each(3, 45)
  run_broker(street, ["--wave-size=1", "--wave-seconds={seconds}"], () => {
    names = line_up_couriers()
    publish_first_order()
    published = checkpoint().at
    expect newly_offered(names) == names[..1]
    for wave in 1..=2 {
      due = published + wave * seconds * 1000
      wait(Duration.from_ms(due - 1500 - checkpoint().at))
      expect newly_offered(names) == []
      wait(Duration.from_ms(due + 500 - checkpoint().at))
      expect newly_offered(names) == [names[wave]]
    }
  })
}

test "the broker won't start with waves that are empty or take no time" {
  run_broker(street, ["--wave-size=2"], () => {
    send_sigterm()
    flag = each("--wave-size", "--wave-seconds")
    outcome = scenarios.run_command("{file_flags.join(" ")} {flag}=0")
    expect outcome.exit_code == 2 and outcome.stderr.contains(flag)
  })
}

test "a courier who has left, or hasn't reported, takes no place in a wave" {
  run_broker(street, ["--wave-size=2"], () => {
    start_shift("ann", "c")
    scenarios.close("ann")
    _ = sign_in("bo", "bo")
    for name in ["cy", "di"] { start_shift(name, "h") }
    publish_first_order()
    for name in ["cy", "di"] { expect news(name) == ["offer luigi/1"] }
    expect news("bo") == []
  })
}

test "a tie goes to whoever has waited longest since signing in or winning" {
  run_broker(town, ["--wave-size=1"], () => {
    for name in ["bo", "ann"] {
      start_shift(name, "square", space: 1)
      wait(2s)
    }

    open_restaurant("luigi")
    deadline = after(3600)
    _ = publish("luigi", "1", deadline, from: "square", to: "quay")
    expect news("bo") == ["offer luigi/1"] and news("ann") == []
    expect brief(claim_order("bo")) == ["won luigi/1"]
    expect report("bo", "square", space: 1, wins: 1) == [ok]

    _ = publish("luigi", "2", deadline, from: "square", to: "quay")
    expect news("ann") == ["offer luigi/2"] and news("bo") == []
  })
}

test "a restart doesn't bring a wave forward, even with less time between waves" {
  run_broker(town, () => {
    t = open_for_the_evening()
    wait_until(t)
    _ = publish("luigi", "1", t + 3600, from: "square", to: "quay")
    restart_with(["--wave-seconds=1"])
    start_shift("ann", "square", space: 1)

    wait_until(t + 9)
    expect news("ann") == []
    wait_until(t + 11)
    expect news("ann") == ["offer luigi/1"]
  })
}
