// Signing in, reconnecting, and how a connection ends.
import net
import random
import tasks
import server/scenarios { checkpoint, send_sigterm, wait }
import ./helpers {
  after, brief, claim_order, decline, exchange, file_flags, news, offer_to_rivals, ok,
  open_restaurant, open_with_ann, problem, publish, publish_from_the_square, refusal, report,
  reschedule, run_broker, send, sign_in, start_shift, street, token_of, town, wait_until,
}

with scenarios

// ## Tokens

test "a token only works for its own kind of client" {
  run_broker(street, ["--wave-size=2"], () => {
    expect sign_in("luigi", "luigi") == [refusal("bad_token"), "closed"]
    expect send("ann", "\{'type':'restaurant','token':'{token_of("ann")}'}")
      == [refusal("bad_token"), "closed"]
  })
}

test "a wrong token closes the connection, and the lines after it aren't run" {
  run_broker(street, ["--wave-size=2"], () => {
    guess = `{'type':'restaurant','token':'guess'}`
    expect send("stranger", "{guess}\n{guess}") == [refusal("bad_token"), "closed"]
  })
}

// A scene's clients are all local, and only a public address has its guesses counted. The broker
// asks for the address three times on each connection.
fn sign_in_from_afar(connection: Str, token: Str) -> List<Text> {
  for _ in 0..3 {
    Net.peer_key.answer_next(some(net.PeerKey { network: 1, subnet: 1, is_public: true }))
  }

  send(connection, "\{'type':'courier','token':'{token}'}")
}

test "an address that guesses too often is told to try later, but a member there gets in" {
  run_broker(street, ["--wave-size=2"], () => {
    replies = List.filled_by(40, attempt => sign_in_from_afar("stranger {attempt}", "guess"))
    expect replies[..30].all(reply => reply == [refusal("bad_token"), "closed"])
    expect replies[30..].has([refusal("try_later"), "closed"])
    expect brief(sign_in_from_afar("ann", token_of("ann"))) == ["welcome"]

    wait(10s)
    expect sign_in_from_afar("later", "guess") == [refusal("bad_token"), "closed"]
  })
}

test "a token is never sent back, logged or saved, even with a request that's refused" {
  run_broker(street, ["--wave-size=2"], () => {
    since = checkpoint()
    token = token_of("ann")
    offer_to_rivals()
    var replies = claim_order("ann")
    replies += send("wrong kind", "\{'type':'restaurant','token':'{token}'}")
    replies += send("malformed", "\{'type':'courier','token':'{token}','showing':7}")
    replies += send("ann", "\{'type':'courier','token':'{token}'}")
    replies += exchange("luigi", "") + exchange("bo", "")

    expect replies.count(line => line == "closed") == 3
    expect not replies.any(line => line.contains(token))
    expect since.places_reached(token) == []
    expect scenarios.count_files_containing(token) == 1  // the operator's own
  })
}

// ## A courier's connections

test "a sign-in on a later connection takes over from the earlier one" {
  run_broker(street, ["--wave-size=2"], () => {
    start_shift("ann", "a")
    expect sign_in("new phone", "ann") == ["\{'type':'welcome','name':'ann','wins':0}"]
    expect exchange("ann", "") == [refusal("replaced"), "closed"]
    expect report("new phone", "b") == [ok]
  })
}

test "a sign-in on an earlier connection is refused, and leaves the later one alone" {
  run_broker(town, () => {
    expect exchange("earlier", "") == []
    t = open_with_ann()
    publish_from_the_square(t, "1")
    expect news("ann") == ["offer luigi/1"]

    expect sign_in("earlier", "ann") == [refusal("replaced"), "closed"]
    expect brief(claim_order("ann")) == ["won luigi/1"]
    expect brief(sign_in("later", "ann")) == ["welcome"]
    expect exchange("ann", "") == [refusal("replaced"), "closed"]
  })
}

test "in whatever order they sign in and leave, a courier is on the later connection" (seed: u32) {
  run_broker(street, ["--wave-size=2"], () => {
    var rng = random.new(seed), silent = List<Int>(), current: Int? = none
    for step in 0..16 {
      if silent.is_empty() or rng.below(2) == 0 {
        expect exchange("{step}", "") == []
        silent.push(step)
      } else if current is some(leaving) and rng.below(4) == 0 {
        scenarios.close("{leaving}")
        current = none
      } else {
        next = silent.swap_remove(rng.below(silent.size))
        reply = brief(sign_in("{next}", "ann"))
        if current is some(later) and later > next {
          expect reply == ["refused replaced", "closed"]
          expect report("{later}", "a") == [ok]
        } else {
          expect reply == ["welcome"]
          if current is some(earlier) { expect news("{earlier}") == ["refused replaced", "closed"] }
          current = next
        }
      }
    }
  })
}

test "of a courier's connections that sign in at once, the latest stays" {
  run_broker(street, ["--wave-size=2"], () => {
    phones = ["first", "second", "third"]
    for phone in phones { expect exchange(phone, "") == [] }
    replies = simulate(only: [], () => tasks.map(phones, phone => brief(sign_in(phone, "ann"))))
    for index in 0..2 {
      expect replies[index] + news(phones[index]) is ["refused replaced", "closed"]
        | ["welcome", "refused replaced", "closed"]
    }

    expect replies[2] == ["welcome"]
    expect report("third", "a") == [ok]
  })
}

test "a courier who was cut off is told what became of the offers that they saw" {
  run_broker(street, ["--wave-size=2"], () => {
    for name in ["ann", "bo"] { start_shift(name, "c") }
    open_restaurant("luigi")
    for ticket in ["1", "2", "3"] { _ = publish("luigi", ticket, after(3600)) }
    _ = claim_order("ann", "luigi/2")
    scenarios.close("ann")
    _ = claim_order("bo", "luigi/1")

    showing = "['luigi/1','luigi/2','luigi/3','luigi/4']"
    expect brief(sign_in("ann", "ann", showing)) == [
      "welcome",
      "withdrawn luigi/1 taken",
      "won luigi/2",
      "withdrawn luigi/3 disconnected",
      "withdrawn luigi/4 unknown_order",
    ]
  })
}

test "the offers that were on screen are withdrawn in order, each for its own reason" {
  run_broker(town, () => {
    t = open_with_ann()
    for ticket in ["1", "2"] {
      _ = publish("luigi", ticket, t + 3600, from: "square", to: "quay")
    }

    _ = publish("luigi", "3", t + 2, from: "square", to: "square")
    expect news("ann") == ["offer luigi/1", "offer luigi/2", "offer luigi/3"]
    expect decline("ann", "luigi/2") == ["ok", "withdrawn luigi/2 declined"]
    scenarios.close("ann")
    expect reschedule(t + 2000) == ["open luigi/1"]

    wait_until(t + 4)
    expect brief(sign_in("ann", "ann", showing: "['luigi/1','luigi/2','luigi/3']")) == [
      "welcome",
      "withdrawn luigi/1 disconnected",
      "withdrawn luigi/2 declined",
      "withdrawn luigi/3 expired",
    ]
  })
}

// ## Bad requests and slow readers

test "a malformed request is told what's wrong, and closes the connection" {
  run_broker(street, ["--wave-size=2"], () => {
    open_restaurant("luigi")
    expect publish("luigi", "1", after(60), size: 0) == [
      `{'type':'error','reason':'bad_request','detail':'\'delivery.size\': must be 1 to 1000000'}`,
      "closed",
    ]

    open_restaurant("sakura")
    expect send("sakura", "x".repeat(200_000)) == [problem("too_long"), "closed"]
  })
}

test "a courier who stops reading holds up nobody, and gets a withdrawal for each offer" {
  set_time_limit(120s)
  run_broker(street, ["--wave-size=2"], () => {
    start_shift("ann", "c")
    open_restaurant("luigi")
    deadline = after(400)
    for ticket in 0..600 {
      expect brief(publish("luigi", "{ticket}", deadline)).size == 1
    }

    start_shift("bo", "d")
    wait(11s)
    expect brief(claim_order("bo", "luigi/0")).has("won luigi/0")

    seen = news("ann")
    expect seen.count(line => line.starts_with("offer ")) == 600
    expect seen.filter(line => not line.starts_with("offer ")) == ["withdrawn luigi/0 taken"]
  })
}

// ## Starting and stopping

test "a second broker can't take the first one's port" {
  run_broker(town, () => {
    outcome = scenarios.run_command("{file_flags.join(" ")} --data=other")
    expect outcome.exit_code == 1 and outcome.stderr.contains("in use") and outcome.stdout == ""
    expect brief(sign_in("ann", "ann")) == ["welcome"]
  })
}

test "a shutdown doesn't wait for an idle client" {
  run_broker(street, ["--wave-size=2"], () => {
    open_restaurant("luigi")
    since = checkpoint()
    send_sigterm()
    expect since.exit_codes() == [0]
    expect checkpoint().at - since.at < 1000
    expect exchange("luigi", "") == [problem("shutting_down"), "closed"]
  })
}
