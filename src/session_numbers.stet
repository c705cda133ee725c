// Numbers connections as they're accepted, which is the order in which they reached the broker. The
// listener may start serving them in another order, as it does after a stall.
import net
import ./state { Session }

pub shared port SessionNumbers = SessionCounter { assign, collect }

// A connection's number is kept here from when it's accepted until it's served.
pub type SessionCounter { latest: Session = 0, uncollected: Map<net.ConnId, Session> = Map() }

const arrivals_per_sweep = 256

pub fn SessionCounter.new() -> SessionCounter { SessionCounter {} }

fn SessionCounter.assign(edit self, socket: net.ConnId) {
  @latest += 1
  @uncollected[socket] = @latest

  // A listener that's full closes connections without serving them, and may not say which.
  if @latest % arrivals_per_sweep == 0 { @uncollected.retain((other, _) => Net.is_open(other)) }
}

fn SessionCounter.collect(edit self, socket: net.ConnId) -> Session? {
  @uncollected.swap_remove(socket)
}

pub fn session_of(socket: net.ConnId) -> Session {
  SessionNumbers.collect(socket) else panic("a connection is numbered before it's served")
}
