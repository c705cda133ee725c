# Operating the broker
[README.md](../README.md) shows how to build and start it. This page has what you need to run it for real.

## Files and flags
| Flag | What it gives |
|-|-|
| `--listen` | the host and port where clients connect |
| `--city` | a JSON file of `places`, and the `seconds` between them |
| `--restaurants`, `--couriers` | the two token files |
| `--data` | the folder for saved data, which is `data` by default |
| `--wave-size` | how many couriers the first wave reaches and each later one adds, which is 3 by default |
| `--wave-seconds` | the time between waves, which is 10 by default |
| `--lead-seconds` | how long before its food is ready an order is first offered. It takes 0 to 86,400, and is 600 by default |

- In the city, `seconds[i][j]` is the travel time from place i to place j. Include any time that's spent at a stop.
- Each line of a token file is a name, a 0 and that member's token. These files and the city are read at startup.
- If the time for an order's first wave has already come, it's made at once. When you change `--lead-seconds`, orders that are already published keep their times until they're rescheduled.
- **There's no TLS,** so put a TLS proxy in front before tokens cross a network. Guesses that come through a local proxy aren't limited, so make each token from 16 random bytes, as README.md does.

## Saved data
Orders, new ready times and their `sequence`, wins and declines are saved in the `--data` folder before they're confirmed.

**Stop the broker before moving its data.** If the folder, or one above it, is moved or swapped while it runs, each `publish`, `reschedule`, `claim` and `decline` gets `down` until it's put back or the broker restarts. That includes one that repeats an earlier request. Sign-ins, reports and `status` still work, from what the broker has in memory.

**An older copy can lose confirmed wins,** and so can a journal that's cut short after a crash. Those orders can then be won again.

Data from an earlier release opens, and its orders keep their deadlines, however far off. An earlier release may refuse data that a later one has saved.

## What the startup messages ask of you
**"From now on, set DATA_THERE=1"** is printed when the `--data` folder has nothing saved in it, so the broker is starting empty. That's expected the first time. At every later start, put `DATA_THERE=1` in the broker's environment. If the path is then mistyped or the disk isn't mounted, it exits with code 2, instead of starting with no memory of who won or declined what.

**"The server doesn't know of any backup outside this machine"** is printed at each start until you set `BACKUP_SENT`. The broker runs all the same, but it makes no backups itself, so losing the disk would lose its data. Do one of these:
- If the data needs no backup, as in a trial, set `BACKUP_SENT=none`.
- Otherwise run `stet release --verify` and then `stet deploy backup`. That writes out/backup, a tool that copies the data while the broker runs. Run `out/backup send` regularly to get copies off the machine, and set `BACKUP_SENT` to the folder where it writes its receipt. The broker then warns if the latest backup is older than `BACKUP_MAX_LAG`, which is 26 hours by default, and won't start on data that's behind its backup.

out/backup needs Stet's extra tools, which are a separate download. Without them, stop the broker, copy the whole `--data` folder to another machine, and start it again. The broker doesn't know of such a copy, so the message stays.

## Memory
Add these up, with 1,024 bytes to a KB and 1,024 KB to an MB:

| Allow | For |
|-|-|
| 32 MB | the broker itself |
| 32 bytes | each travel time in the city, which has the number of places squared |
| 1 byte | each byte of the city's file |
| 1 KB | each token in the two files |
| 128 KB | each connection that may be open at once |
| 6 KB | each offer that may be held at once |
| 2 KB | each order that's remembered, open or not, which it is until a week after its deadline |
| 512 bytes | each decline of those orders |
| 40 KB | each courier who has ever won, whose route is kept |

So with README.md's city, six members who are all connected, and 30,000 orders that each have a decline, allow 107 MB. A city of 1,000 places adds about 36 MB, and one of 2,000 about 142 MB.

These cover the longest routes, ids and places, and members' names of up to 64 bytes. The most that was measured was 25 bytes for a travel time, 0.3 KB for a token, 3.6 KB for an offer, 1 KB for an order, 370 bytes for a decline and 31 KB for a winner. The broker takes one connection for each 128 KB. If apps label their stops with something longer than an order's name, allow 256 KB for each connection and each winner.

The limit is the machine's or the container's, unless `STET_MEMORY` is set. While there's no room for more offers, or the disk is full, waves wait and a new order gets `down`. A new ready time needs the disk, but is saved even with no room for offers, and then its wave waits.

## Speed
A wave looks at every courier. Publishing 1,000 orders took 2 seconds with 2,000 couriers who had 6 stops each, and 2 minutes with 5,000 who had 62. Rescheduling 1,000 took 38 seconds with 1,200 who had 62. If the broker falls behind, waves come late.
