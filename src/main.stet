// broker --listen HOST:PORT --city FILE --restaurants FILE --couriers FILE [--data DIR]
//   [--wave-size N] [--wave-seconds N] [--lead-seconds N]
//
// Offers each delivery to couriers in widening waves. docs/PROTOCOL.md describes the protocol.
import cli
import net
import serving
import settings
import system
import server/config
import server/listener
import server/rules
import server/saved_state
import ./city { City, CityFile }
import ./data_folder { DataFolder, WatchedFolder }
import ./session_numbers { SessionNumbers, SessionCounter }
import ./shift_guard { OpenSessions, OpenSessionSet }
import ./state { State, database }
import ./talk
import ./timer
import ./waves { LeadSeconds, Setup, WaveSeconds, WaveSize }

data Options is cli.Cli {
  listen: net.Address,              // where clients connect
  city: cli.File,                   // the places, and the travel times between them
  restaurants: cli.File,            // the restaurants' names and tokens
  couriers: cli.File,               // the couriers' names and tokens
  data: cli.File?,                  // the folder that holds the orders (data by default)
  wave_size: WaveSize = 3,          // how many couriers each wave adds
  wave_seconds: WaveSeconds = 10,   // the time between waves
  lead_seconds: LeadSeconds = 600,  // how long before an order is ready its first wave is
}

// Of a courier's connections, the one that arrived later counts. `listener.serve` can start their
// handlers out of order after a stall, so this has its own accept step, which numbers each one.
fn run_listener(address: net.Address, setup: Setup, members: talk.Members) {
  _serving = serving.begin()
  socket = net.listen(address.host, address.port)
  port = LocalPort.of_conn(socket) else address.port.number()
  Console.line("listening on {address.line_with_port(port)}")
  listener.serve_on(
    socket,
    talk.options,
    () => {
      accepted = Net.accept(socket)
      if accepted is :ok(client) { SessionNumbers.assign(client.id()) }
      accepted
    },
    connection => talk.handle_connection(edit connection, setup, members),
    talk.send_goodbye,
    background: () => timer.run(setup),
  )
}

fn main() {
  // Nothing is served until the State has the city that was read.
  claim before run_listener(_, _, _) { State.set_city returned _ }
  claim before State.set_city(_, stored) {
    any City.new(_) returned read { identical(stored, Frozen.of(read)) }
  }

  system.private_file_modes()  // so that this machine's other users can't read what it saves
  options = cli.read<Options>("broker")
  city = Frozen.of(City(settings.json_file<CityFile>(options.city.path())))
  setup = Setup {
    wave_size: options.wave_size,
    wave_seconds: options.wave_seconds,
    lead_seconds: options.lead_seconds,
  }

  members = talk.Members {
    restaurants: config.tokens_from_file(options.restaurants.path()),
    couriers: config.tokens_from_file(options.couriers.path()),
  }

  data: Path = options.data?.path() else "data"
  with saved_state.Store = database.open_in(data),
      DataFolder = WatchedFolder(data),
      SessionNumbers = SessionCounter(),
      OpenSessions = OpenSessionSet() {
    database.change(rules.no_caller(), (state, tx) => {
      tx.allow_when_full()
      state.set_city(city)
    })

    database.upkeep().run(() => run_listener(options.listen, setup, members))
  }
}
