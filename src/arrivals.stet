// Numbers connections as they're accepted, which is the order in which they reached the broker. The
// listener may start serving them in another order, as it does after a stall.
import net
import ./state { Session }

pub shared port Arrivals = Lobby { enter, take_session }

// The connections that have been accepted, and aren't being served yet.
pub type Lobby { latest: Session = 0, waiting: Map<net.ConnId, Session> = Map() }

const arrivals_per_sweep = 256

pub fn Lobby.new() -> Lobby { Lobby {} }

fn Lobby.enter(edit self, socket: net.ConnId) {
  @latest += 1
  @waiting[socket] = @latest

  // A listener that's full closes connections without serving them, and may not say which.
  if @latest % arrivals_per_sweep == 0 { @waiting.retain((other, _) => Net.is_open(other)) }
}

fn Lobby.take_session(edit self, socket: net.ConnId) -> Session? { @waiting.swap_remove(socket) }

pub fn session_of(socket: net.ConnId) -> Session {
  Arrivals.take_session(socket) else panic("a connection is numbered before it's served")
}
