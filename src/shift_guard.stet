// Ties each shift to its connection. Ending a shift is a change to the store, which may fail, so
// the connections that are open are listed here too, and the timer ends any shift that has none.
import server/rules
import ./couriers { Courier }
import ./state { database, Session, State }

pub shared port OpenSessions = OpenSessionSet { add, remove, has }

pub type OpenSessionSet { open: Set<Session> = Set() }

pub fn OpenSessionSet.new() -> OpenSessionSet { OpenSessionSet {} }

fn OpenSessionSet.add(edit self, session: Session) { @open.add(session) }
fn OpenSessionSet.remove(edit self, session: Session) { @open.swap_remove(session) }
fn OpenSessionSet.has(self, session: Session) -> Bool { @open.has(session) }

// However the connection ends, even in a panic, this is dropped and the shift ends.
pub unique type ShiftGuard { pub readonly courier: Courier } cleanup leave(courier)

pub fn ShiftGuard.new(courier: Courier) -> ShiftGuard {
  guard = ShiftGuard { courier }
  OpenSessions.add(courier.session)
  guard
}

fn leave(courier: Courier) {
  OpenSessions.remove(courier.session)
  database.change(rules.no_caller(), (state, tx) => {
    tx.allow_when_full()
    couriers.sign_out(edit state, courier)
  }) catch e {
    Log.line("can't end a shift yet: {e}")
  }
}

// The couriers who are still on shift, though their connection has ended.
pub fn departed(state: State) -> List<Courier> {
  var found = List<Courier>()
  for row in state.shifts.all() {
    session = row.read(shift => shift.session)
    if not OpenSessions.has(session) { found.push(Courier { name: row.key(), session }) }
  }

  found
}
