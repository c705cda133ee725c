# Widening Courier Offers
This is a broker that finds a courier for each of a restaurant's deliveries, without bothering those who could never fit it in.

Couriers connect over TCP, and report where they are, how much room their bag has and which stops they still have to make. When a restaurant publishes an order, the broker works out the detour that it would cost each of them. It offers the order to the best three, and then to three more every ten seconds. The first valid claim wins, and everyone else who holds the offer gets a withdrawal.

## Try it
Build the broker, give it a city of three places, one restaurant and one courier, and start it:

    stet build
    mkdir -p run
    echo '{"places":["square","quay","hill"],"seconds":[[0,120,400],[120,0,300],[240,180,0]]}' > run/city.json
    echo "luigi 0 $(od -An -N16 -tx1 /dev/urandom | tr -d ' ')" > run/restaurants.txt
    echo "ann 0 $(od -An -N16 -tx1 /dev/urandom | tr -d ' ')" > run/couriers.txt
    tmp/main --listen 127.0.0.1:9000 --city run/city.json \
      --restaurants run/restaurants.txt --couriers run/couriers.txt --data run/data

It's ready when it prints `listening on 127.0.0.1:9000`. For a trial, you can ignore its messages about `DATA_THERE` and backups.

Now run this in bash, in a second terminal in the same folder. Ann signs in at the square, Luigi publishes an order from the quay to the hill, and Ann claims it.

    exec 3<>/dev/tcp/127.0.0.1/9000 4<>/dev/tcp/127.0.0.1/9000
    ann=3 luigi=4
    hear() { read -r line <&$1; echo "$line"; }
    ask() { echo "$2" >&$1; hear $1; }
    ask $ann '{"type":"courier","token":"'$(cut -d' ' -f3 run/couriers.txt)'"}'
    ask $ann '{"type":"report","route":{"at":"square","space":2,"stops":[]}}'
    ask $luigi '{"type":"restaurant","token":"'$(cut -d' ' -f3 run/restaurants.txt)'"}'
    ask $luigi '{"type":"publish","id":"17","delivery":{"from":"quay","to":"hill","size":1,"deliver_by":'$(($(date +%s) + 1800))'}}'
    hear $ann
    ask $ann '{"type":"claim","order":"luigi/17","max_detour":420}'
    hear $luigi

You should see these lines. The times are Unix seconds, so yours will differ.

    {"type":"welcome","name":"ann","wins":0}
    {"type":"ok"}
    {"type":"welcome","name":"luigi"}
    {"type":"open","order":"luigi/17"}
    {"type":"offer","order":"luigi/17","delivery":{"from":"quay","to":"hill","size":1,"deliver_by":1799371800},"detour":420,"claim_by":1799371380}
    {"type":"won","order":"luigi/17","wins":1,"route":{"at":"square","space":2,"stops":[{"place":"quay","load":1,"by":1799371800,"order":"luigi/17"},{"place":"hill","load":-1,"by":1799371800,"order":"luigi/17"}]}}
    {"type":"assigned","order":"luigi/17","courier":"ann","pushed":true}

Ann's detour is 420 seconds: 120 to the quay, and 300 from there to the hill. She sends that back as `max_detour`, so that she can't win on worse terms than she saw. The reply has her new route, and Luigi is told who won.

The win is saved, so to try this again, stop the broker with Ctrl-C and remove run/data.

## Before you run it for real
- **Set `DATA_THERE=1` after the first start.** The broker will then refuse to start if its data is missing, instead of starting empty.
- **Arrange backups,** since the broker makes none itself. Set `BACKUP_SENT` to the folder that gets their receipts, or to `none` if you don't need any. [The operator's page](docs/OPERATING.md#what-the-startup-messages-ask-of-you) says how.
- **Put a TLS proxy in front** before tokens cross a network, and make each token from 16 random bytes, as above.
- **Stop the broker before moving its data.** Going back to an older copy can lose confirmed wins, and those orders can then be won again.
- **Give it the memory that [this table](docs/OPERATING.md#memory) allows.** While memory is short or the disk is full, waves wait and new orders are turned away.

## What's proved
[The brief](SPEC.md) makes three promises. `stet prove` shows that every change that the broker can make keeps them.
- **An offer always fits.** A courier who sets out by the offer's `claim_by`, from where they last reported, can take the order without overfilling their bag or missing a deadline. That goes by the operator's travel times, and counts all their waiting.
- **Only one claim wins an order.** The winner held an offer, and an order's winner never changes.
- **A courier who declined is never offered that order again.**

It's also proved that the broker finds each courier's smallest detour, that a wave passes nobody over for someone who needs a longer one, and that a claim never wins on a longer detour than its `max_detour`. [docs/PROOFS.md](docs/PROOFS.md) has the exact terms of these and the rest.

## What's only tested
The proofs are about the broker's decisions. They trust the store library, the machine's clock and what couriers report.

Reading requests, checking tokens, sending messages, breaking ties and running the timer on time are only tested. So is keeping confirmed wins and declines through crashes, bad disks and swapped data. Most of those tests run the whole broker on a simulated machine. Scripts try the built program on real sockets, under load and short of memory.

To run every proof and test:

    stet prove --thorough
    stet test --thorough --scripts

## Where to read more
- [docs/OPERATING.md](docs/OPERATING.md) has the flags, the care of saved data, backups, memory and speed.
- [docs/PROTOCOL.md](docs/PROTOCOL.md) has every message and limit, and the warnings for whoever writes an app.
- [docs/PROOFS.md](docs/PROOFS.md) has the exact terms of what's proved, and lists what's only tested.
- [NOTES.md](NOTES.md) has the rules that must always hold, and the small ones that no other page gives.

## The code
| In src/ | Job |
|-|-|
| city, clock, orders, routes | the values, and what makes a route possible |
| insertion, waves | where an order fits in a route, the settings for waves, and who is best placed |
| proofs/routes, proofs/insertion | how waits bear on deadlines, and why the search is right |
| state, state_rules | the tables, and the rules for every change to them |
| dispatch | an order's life, from publishing it to forgetting it |
| offers | making waves, and renewing and ending offers |
| couriers | signing in, reporting, claiming and declining |
| memory | what happens when there's no room for more offers |
| data_folder | whether the data has been moved or swapped |
| session_numbers | which connection reached the broker later |
| shift_guard | ending a shift when its connection ends |
| screen | which offers and withdrawals a connection is due |
| protocol, refusal | the messages, and the reasons for refusing a request |
| talk, courier_talk, restaurant_talk | serving a connection |
| timer, main | the work that falls due with time, and starting up |

A module's own tests are in it, or in the .tests file beside it. The others are here:

| Where | What |
|-|-|
| src/scenes/ | the whole broker on a simulated machine, with a file for each subject. helpers.tests has what they share, and old_data/ has what earlier releases saved |
| src/model.tests, src/plain.tests | slow and obvious versions of the broker and its search, to compare them with |
| src/samples.tests | values that several modules' tests use |
| test/ | scripts that run the built program. harness.py has what they share |

Stet writes saved/, which records the layout of the data, and proofs/, which keeps the proofs that took a long search.
