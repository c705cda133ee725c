// The tests in this folder are scenes, which run the real main on a simulated network, disk and
// clock. These are the helpers that more than one of its files use.
import json
import server/scenarios { checkpoint, power_loss, start, wait, write_bytes }
import /src/main
import /src/protocol
import /src/samples

// ## The broker

// Places a to h, a minute apart.
pub const street: Text = json.encode(samples.street_file())

// The city in README.md.
pub const town =
  `{"places":["square","quay","hill"],"seconds":[[0,120,400],[120,0,300],[240,180,0]]}`

pub fn token_of(name: Str) -> Text { "{name}-0123456789abcdef" }

fn token_file(names: [Str]) -> Text { names.map(name => "{name} 0 {token_of(name)}\n").join("") }

pub const file_flags: [Str] = [
  "--listen=127.0.0.1:8090",
  "--city=city.json",
  "--restaurants=restaurants.txt",
  "--couriers=couriers.txt",
]

// Plays the scene on a broker that has just started with no data.
pub fn run_broker(city: Str, flags: [Str] = [], scene: fn()) {
  scenarios.run(
    main.main,
    settings: file_flags + flags,
    files: [
      ("city.json", city),
      ("restaurants.txt", token_file(["luigi", "sakura"])),
      ("couriers.txt", token_file(["ann", "bo", "cy", "di", "ed", "flo", "gus"])),
    ],
    scene,
  )
}

pub fn restart_with(flags: [Str]) { start((file_flags + flags).map(flag => copy flag)) }

pub fn lose_power_and_restart() {
  power_loss()
  start([])
}

// ## Time

// The time in this many seconds.
pub fn after(seconds: Int) -> Int { checkpoint().at.ceil_div(1000) + seconds }

// Waits until the present time, rounded up, has just become `time`. Each request takes a part of a
// second, so only the next few are made at that time.
pub fn wait_until(time: Int) {
  wait(Duration.from_ms((time - 1) * 1000 + 1 - checkpoint().at))
}

// ## Sending and reading lines

// Returns the lines that arrive on the named connection, with single quotes for double ones, and
// then "closed" if the broker has closed it.
pub fn exchange(connection: Str, bytes: Str) -> List<Text> {
  reply = write_bytes(connection, bytes, 200ms)
  text = reply.bytes().utf8_lossy().replace("\"", "'")
  var lines = text.lines().map(line => copy line)
  if reply.is_closed() { lines.push("closed") }
  lines
}

// Sends a line, which is written with single quotes too.
pub fn send(connection: Str, line: Str) -> List<Text> {
  exchange(connection, "{line.replace("'", "\"")}\n")
}

pub const ok = "\{'type':'ok'}"

pub fn refusal(reason: Str) -> Text { "\{'type':'refused','reason':'{reason}'}" }
pub fn problem(reason: Str) -> Text { "\{'type':'error','reason':'{reason}'}" }

pub fn is_bad_request(lines: [Text]) -> Bool {
  lines is [reply, "closed"] and reply.starts_with("\{'type':'error','reason':'bad_request',")
}

// How much of a message `brief` keeps. Each of these adds to the one before.
pub type Detail =
  | headline    // its type, order and reason, as in "withdrawn luigi/1 taken"
  | terms       // an offer's detour, and a win's count and stops
  | times(Int)  // an offer's wait and claim_by, and each stop's ready_at, counting from this time

pub fn brief(lines: [Text], detail: Detail = :headline) -> List<Text> {
  lines.map(line => {
    text = line.replace("'", "\"")
    fields = json.parse(text) catch _ { return line }
    headline = ["type", "order", "reason"].filter_map(name => fields.at(name).as_text()).join(" ")
    if detail is :headline { return headline }
    match json.try_decode<protocol.Message>(text) {
      some(:offer(offer)) => "{headline} {describe_offer(offer, detail)}"
      some(:won(won)) => "{headline} {describe_win(won, detail)}"
      else => headline
    }
  })
}

fn describe_offer(offer: protocol.OfferDetails, detail: Detail) -> Text {
  :times(t) = detail else return "{offer.detour}"
  waiting: Text = if offer.wait is some(seconds) { " wait {seconds}" } else { "" }
  "{offer.detour}{waiting} by {offer.claim_by - t}"
}

fn describe_win(won: protocol.Won, detail: Detail) -> Text {
  stops = won.route.stops.map(stop => match (detail, stop.ready_at) {
    (:times(t), some(ready_at)) => "{stop.place}@{ready_at - t}"
    else => stop.place
  })

  "{won.wins}: {stops.join(" ")}"
}

// What the connection has been sent since it last looked.
pub fn news(connection: Str, detail: Detail = :headline) -> List<Text> {
  brief(exchange(connection, ""), detail)
}

// A field that a request may leave out. Its value is text, so that a test can send a malformed one.
fn optional(field: Str, value: Str?) -> Text {
  if value is some(given) { ",'{field}':{given}" } else { "" }
}

// ## A restaurant's requests

// Signs a restaurant in, by default on a connection of the same name.
pub fn open_restaurant(name: Str, on: Str? = none) {
  expect send(on else name, "\{'type':'restaurant','token':'{token_of(name)}'}")
    == ["\{'type':'welcome','name':'{name}'}"]
}

pub fn reopen_restaurant(name: Str) {
  scenarios.close(name)
  open_restaurant(name)
}

pub fn publish(
  restaurant: Str,
  ticket: Str,
  deliver_by: Int,
  size: Int = 1,
  from: Str = "c",
  to: Str = "d",
  ready_at: Str? = none,
) -> List<Text> {
  ready = optional("ready_at", ready_at)
  delivery = "\{'from':'{from}','to':'{to}','size':{size},'deliver_by':{deliver_by}{ready}}"
  send(restaurant, "\{'type':'publish','id':'{ticket}','delivery':{delivery}}")
}

pub fn reschedule_request(ready_at: Str, sequence: Text? = none, ticket: Str = "1") -> Text {
  "\{'type':'reschedule','id':'{ticket}','ready_at':{ready_at}{optional("sequence", sequence)}}"
}

pub fn reschedule(
  ready_at: Int,
  sequence: Int? = none,
  ticket: Str = "1",
  on: Str = "luigi",
) -> List<Text> {
  brief(send(on, reschedule_request("{ready_at}", sequence.map(number => "{number}"), ticket)))
}

pub fn status(restaurant: Str, ticket: Str) -> List<Text> {
  brief(send(restaurant, "\{'type':'status','id':'{ticket}'}"))
}

// ## A courier's requests

pub fn sign_in(connection: Str, name: Str, showing: Str? = none) -> List<Text> {
  send(connection, "\{'type':'courier','token':'{token_of(name)}'{optional("showing", showing)}}")
}

pub fn report(
  connection: Str,
  at: Str,
  space: Int = 4,
  stops: Str = "",
  wins: Int? = none,
) -> List<Text> {
  count = wins.map(number => "{number}")
  route = "\{'at':'{at}','space':{space},'stops':[{stops}]}"
  send(connection, "\{'type':'report'{optional("wins", count)},'route':{route}}")
}

// Signs a courier in on a connection of the same name.
pub fn start_shift(name: Str, at: Str, space: Int = 4, stops: Str = "") {
  expect sign_in(name, name) == ["\{'type':'welcome','name':'{name}','wins':0}"]
  expect report(name, at, space, stops) == [ok]
}

pub fn restart_shift(name: Str, at: Str, space: Int) {
  scenarios.close(name)
  start_shift(name, at, space)
}

pub fn claim_request(order: Str, max_detour: Text? = none) -> Text {
  "\{'type':'claim','order':'{order}'{optional("max_detour", max_detour)}}"
}

pub fn claim_order(connection: Str, order: Str = "luigi/1", max_detour: Int? = none) -> List<Text> {
  send(connection, claim_request(order, max_detour.map(limit => "{limit}")))
}

pub fn decline(connection: Str, order: Str = "luigi/1") -> List<Text> {
  brief(send(connection, "\{'type':'decline','order':'{order}'}"))
}

// ## Setting a scene on the street

// Publishes luigi/1, which goes from c to d within the hour.
pub fn publish_first_order() {
  open_restaurant("luigi")
  expect brief(publish("luigi", "1", after(3600))) == ["open luigi/1"]
}

pub const rivals: List<Text> = ["ann", "bo"]

pub fn offer_to_rivals() {
  for name in rivals { start_shift(name, "c") }
  publish_first_order()
}

// ## Setting a scene in the town

// Signs Luigi in. Returns a time that leaves a few seconds for couriers to start their shifts.
pub fn open_for_the_evening() -> Int {
  open_restaurant("luigi")
  after(4)
}

// Ann is at the square, with nothing to do.
pub fn open_with_ann() -> Int {
  t = open_for_the_evening()
  start_shift("ann", "square", space: 1)
  wait_until(t)
  t
}

// Publishes luigi/1, which is due at t + 3600.
pub fn publish_ready(t: Int, ready_in: Int, from: Str = "square", to: Str = "quay") -> List<Text> {
  brief(publish("luigi", "1", t + 3600, from: from, to: to, ready_at: "{t + ready_in}"))
}

// Publishes an order from the square to the quay, which is ready at t + 100.
pub fn publish_from_the_square(t: Int, ticket: Str, size: Int = 1) {
  expect brief(publish("luigi", ticket, t + 3600, size, "square", "quay", "{t + 100}"))
    == ["open luigi/{ticket}"]
}

// Ann is at the square, and would get to the quay 380 seconds before the food is ready.
pub fn offer_ann_a_wait() -> Int {
  t = open_with_ann()
  expect publish_ready(t, 500, from: "quay", to: "hill") == ["open luigi/1"]
  delivery = "\{'from':'quay','to':'hill','size':1,'deliver_by':{t + 3600},'ready_at':{t + 500}}"
  offered = "'detour':800,'wait':380,'claim_by':{t + 3180}"
  expect exchange("ann", "")
    == ["\{'type':'offer','order':'luigi/1','delivery':{delivery},{offered}}"]
  t
}
