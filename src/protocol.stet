// The messages. Each is one line of JSON, whose "type" says which it is. docs/PROTOCOL.md describes
// them.
import json { Json }
import ./clock { Time }
import ./orders { Delivery, Name, OrderId, Sequence, Status, Ticket }
import ./refusal { Refusal }
import ./routes { Route }
import ./state { Record, State }

pub const max_line_size = 128 << 10

// ## From a client

pub type SignIn = restaurant(RestaurantSignIn) | courier(CourierSignIn)
pub SignIn is Json { tag = :member("type") }

pub data RestaurantSignIn { token: Text }

// `showing` lists the offers that an earlier connection left on the courier's screen.
pub data CourierSignIn { token: Text, showing: List<OrderId> = [] }

pub type RestaurantRequest = publish(Publish) | reschedule(Reschedule) | status(Query)
pub RestaurantRequest is Json { tag = :member("type") }

pub data Publish { id: Ticket, delivery: Delivery }
pub data Query { id: Ticket }

pub data Reschedule { id: Ticket, ready_at: Time, sequence: Sequence? = none }

// A null is refused, since a request that has lost its number could undo a newer time.
pub Reschedule is Json { null_is_none = false }

pub type CourierRequest = report(Report) | claim(Claim) | decline(About)
pub CourierRequest is Json { tag = :member("type") }

pub data Report { wins: Size = 0, route: Route }
pub data About { order: OrderId }

pub data Claim { order: OrderId, max_detour: Int? = none }

// A null is refused, since an app that fails to work out its limit mustn't claim without one.
pub Claim is Json { null_is_none = false }

// ## From the broker

pub type Message =
  | welcome(Welcome)
  | ok
  | open(Unassigned)
  | assigned(Assigned)
  | expired(Unassigned)
  | won(Won)
  | offer(OfferDetails)
  | withdrawn(Withdrawn)
  | refused(Refused)
  | error(Problem)

pub Message is Json { tag = :member("type") }

pub data Welcome { name: Name, wins: Size? = none, route: Route? = none }
pub data Won { order: OrderId, wins: Size, route: Route }
pub data Refused { reason: Refusal }
pub data Withdrawn { order: OrderId, reason: Withdrawal }

// A status may be a push or a reply. `pushed` is true in a push, and is left out of a reply.
pub data Unassigned { order: OrderId, pushed: Bool? = none }
pub data Assigned { order: OrderId, courier: Name, pushed: Bool? = none }

pub type Withdrawal =
  | taken
  | expired
  | declined
  | no_longer_fits
  | rescheduled
  | disconnected
  | unknown_order

pub data OfferDetails {
  order: OrderId,
  delivery: Delivery,
  detour: Int,
  wait: Int? = none,  // only for a delivery that has a ready time
  claim_by: Time,
}

// The connection closes after this.
pub data Problem { reason: ProblemKind, detail: Text? = none }
pub type ProblemKind = bad_request | too_long | down | full | shutting_down

pub fn Message.line(self) -> Text { "{json.encode(self)}\n" }

pub fn status_of(order: OrderId, status: Status, pushed: Bool? = none) -> Message {
  match status {
    :open => :open(Unassigned { order, pushed })
    :won(courier) => :assigned(Assigned { order, courier, pushed })
    :expired => :expired(Unassigned { order, pushed })
  }
}

pub spec fn Message.pushed(self) -> Bool? {
  match self {
    :open(status) | :expired(status) => status.pushed
    :assigned(status) => status.pushed
    else => none
  }
}

pub fn won(order: OrderId, record: Record) -> Message {
  :won(Won { order, wins: record.wins, route: record.route })
}

// The courier is the order's winner, and the message has their count and their saved route.
pub spec fn is_true_win(state: State, courier: Name, message: Won) -> Bool {
  state.orders.row(message.order)?.status == :won(courier)
    and state.records.row(courier) is some(record)
    and message.wins == record.wins
    and message.route == record.route
}

pub fn refused(reason: Refusal) -> Message { :refused(Refused { reason }) }

pub fn problem(reason: ProblemKind, detail: Text? = none) -> Message {
  :error(Problem { reason, detail })
}
