// Data that earlier releases saved still opens.
import server/scenarios { send_sigterm, start, wait }
import ./helpers {
  after, brief, claim_order, exchange, news, open_for_the_evening, open_restaurant, open_with_ann,
  publish, refusal, reschedule, run_broker, sign_in, start_shift, town,
}

with scenarios

// Restarts the broker with these files in its data folder, and its clock at any time that's given.
fn restart_on(files: [(Str, [u8])], at: Int? = none) {
  send_sigterm()
  for (name, bytes) in files { scenarios.write_file("data/{name}", bytes) }
  if at is some(time) { scenarios.move_clock(Duration.from_seconds(time - after(0))) }
  start([])
}

// This is the data folder of a release that had no limit on deadlines, without its padding. It has
// one open order, luigi/1, which is due ten months after a scene begins.
const before_deadline_limit = embed "old_data/before_deadline_limit/"
const far_deadline = 1_830_880_397

test "an order that an earlier release saved keeps its deadline, however far off" {
  run_broker(town, () => {
    restart_on(before_deadline_limit)
    open_restaurant("luigi")
    expect publish("luigi", "2", far_deadline, from: "square", to: "hill") == [refusal("too_far")]
    expect brief(publish("luigi", "1", far_deadline, from: "square", to: "hill"))
      == ["open luigi/1"]
    start_shift("ann", "square", space: 1)
    wait(11s)
    expect exchange("ann", "") is [offer] and offer.contains("'deliver_by':{far_deadline}}")
    expect brief(claim_order("ann")) == ["won luigi/1"]
    expect news("luigi") == ["assigned luigi/1"]
  })
}

test "an order that an earlier release saved can be given a ready time, however far off it's due" {
  run_broker(town, () => {
    restart_on(before_deadline_limit)
    t = open_with_ann()
    expect reschedule(t + 100) == ["open luigi/1"]
    expect news("ann", :terms) == ["offer luigi/1 500"]
    expect brief(claim_order("ann"), :times(t)) == ["won luigi/1 1: square@100 hill"]
  })
}

test "an order that an earlier release saved has no number" {
  run_broker(town, () => {
    restart_on(before_deadline_limit)
    t = open_for_the_evening()
    expect reschedule(t + 200, sequence: 0) == ["open luigi/1"]
    expect reschedule(t + 300, sequence: 0) == ["refused superseded"]
  })
}

// This is the data folder of a release that had no ready times, without its padding. Ann has won
// luigi/1, and luigi/2 is open. Both are due an hour after it was saved.
const before_ready_times = embed "old_data/before_ready_times/"
const saved_at = 1_799_349_548

test "an earlier release's win is as it was, and its open order is ready at once" {
  run_broker(town, () => {
    restart_on(before_ready_times, at: saved_at)
    deadline = saved_at + 3600
    label = "'by':{deadline},'order':'luigi/1'"
    own_stop = "\{'place':'quay','load':0,'by':{saved_at + 3000}}"
    stops = "\{'place':'quay','load':1,{label}},{own_stop},\{'place':'hill','load':-1,{label}}"
    route = "\{'at':'square','space':1,'stops':[{stops}]}"
    expect sign_in("ann", "ann") == ["\{'type':'welcome','name':'ann','wins':1,'route':{route}}"]

    open_restaurant("luigi")
    for ready_at in [none, some("null")] {
      expect brief(publish("luigi", "2", deadline, from: "square", to: "quay", ready_at: ready_at))
        == ["open luigi/2"]
    }

    start_shift("bo", "square", space: 1)
    wait(11s)
    delivery = "\{'from':'square','to':'quay','size':1,'deliver_by':{deadline}}"
    offered = "'detour':120,'claim_by':{deadline - 120}"
    expect exchange("bo", "")
      == ["\{'type':'offer','order':'luigi/2','delivery':{delivery},{offered}}"]
    expect brief(claim_order("bo", "luigi/2", max_detour: 120), :terms)
      == ["won luigi/2 1: square quay"]
  })
}
