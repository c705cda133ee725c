# Widening Courier Offers
A broker that offers each delivery to couriers in widening waves, starting with those whose routes need the smallest detour. Nobody is offered an order that would overfill their bag or make them miss a deadline, with all their waiting counted. The first valid claim wins, and everyone else who holds the offer gets a withdrawal.

## Running it
    stet build
    mkdir -p run
    echo '{"places":["square","quay","hill"],"seconds":[[0,120,400],[120,0,300],[240,180,0]]}' > run/city.json
    echo "luigi 0 $(od -An -N16 -tx1 /dev/urandom | tr -d ' ')" > run/restaurants.txt
    echo "ann 0 $(od -An -N16 -tx1 /dev/urandom | tr -d ' ')" > run/couriers.txt
    tmp/main --listen 127.0.0.1:9000 --city run/city.json \
      --restaurants run/restaurants.txt --couriers run/couriers.txt --data run/data

- In the city, `seconds[i][j]` is the travel time from place i to place j. Include any time that's spent at a stop.
- Each line of a token file is a name, a 0 and that member's token. These files and the city are read at startup.
- The first wave reaches 3 couriers, and every 10 seconds the audience grows by 3. Change those with `--wave-size` and `--wave-seconds`.
- An order's first wave is 600 seconds before its food is ready, or at once if that time has come. Change that with `--lead-seconds`, which takes 0 to 86,400. Orders that are already published keep their times until they're rescheduled.
- Orders, new ready times and their `sequence`, wins and declines are saved in the `--data` folder before they're confirmed.
- **Stop the broker before moving its data.** If the folder is moved or swapped while it runs, each `publish`, `reschedule`, `claim` and `decline` gets `down` until it's put back or the broker restarts. An older copy can lose confirmed wins, and so can a journal that's cut short after a crash. Those orders can then be won again.
- There's no TLS, so put a TLS proxy in front before tokens cross a network. Guesses that come through a local proxy aren't limited, so make each token from 16 random bytes, as above.

To watch Ann win an order, run this in bash, in a second terminal:

    exec 3<>/dev/tcp/127.0.0.1/9000 4<>/dev/tcp/127.0.0.1/9000
    ask() { echo "$2" >&$1; read -r reply <&$1; echo "$reply"; }
    ask 3 '{"type":"courier","token":"'$(cut -d' ' -f3 run/couriers.txt)'"}'
    ask 3 '{"type":"report","route":{"at":"square","space":2,"stops":[]}}'
    ask 4 '{"type":"restaurant","token":"'$(cut -d' ' -f3 run/restaurants.txt)'"}'
    ask 4 '{"type":"publish","id":"17","delivery":{"from":"quay","to":"hill","size":1,"deliver_by":'$(($(date +%s) + 1800))'}}'
    head -1 <&3  # the offer, with a detour of 420 seconds
    ask 3 '{"type":"claim","order":"luigi/17","max_detour":420}'
    head -1 <&4  # who won

## Where to read more
- [docs/OPERATING.md](docs/OPERATING.md) has the flags, the care of saved data, backups, memory and speed.
- [docs/PROTOCOL.md](docs/PROTOCOL.md) has every message and limit, and the warnings for whoever writes an app.
- [docs/PROOFS.md](docs/PROOFS.md) has the exact terms of what's proved, and lists what's only tested.
- [NOTES.md](NOTES.md) has the rules that must always hold, and the small ones that no other page gives.

## The code
| In src/ | Job |
|-|-|
| city, clock, orders, routes | the values, and what makes a route possible |
| insertion, waves | where an order fits in a route, and who is best placed |
| proofs/routes, proofs/insertion | how waits bear on deadlines, and why the search is right |
| state | the tables, and the rules for every change |
| dispatch, couriers, refusal | the changes, none of which waits |
| data_folder | whether the data has been moved or swapped |
| memory | when there's no room for more offers |
| arrivals | which connection reached the broker later |
| presence | ending a shift when its connection ends |
| screen | which offers and withdrawals a connection is due |
| protocol, talk, courier_talk, restaurant_talk, timer, main | messages, connections and time |
