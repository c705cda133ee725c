// The broker's tables, and the rules that every change to them has to follow.
import server/saved_state
import server/store
import ./clock { Time }
import ./orders { Name, Order, OrderId }
import ./routes { Route }

// Tells one of a courier's connections from another.
pub type Session = Text

// A courier who is connected. They get no offers until they've reported a route.
pub data Shift { session: Session, waiting_since: Time, route: Route? = none }

// The order fits the courier's route with this detour, until the end of `claim_by`.
pub data Offer { detour: Int, claim_by: Time }

pub data OrderIndexes { open_at: store.Index<Name> }

pub OrderIndexes is store.Indexes<OrderId, Order> {
  fn add_keys(edit self, _id: OrderId, order: Order) { @open_at.add(order.restaurant) }
}

pub type State {
  pub orders: store.Table<OrderId, Order, store.InMemory, OrderIndexes> = store.Table(),

  // These belong to connections, so they end with the process.
  pub shifts: store.Table<Name, Shift, store.Unsaved> = store.Table(),
  pub offers: store.Table<(Name, OrderId), Offer, store.Unsaved> = store.Table(),
}

pub State is store.Tables

pub const database = saved_state.Database<State>.new()

pub State is saved_state.Stored {
  // This runs after every change, and nothing is saved if a rule is broken.
  fn rules(before: State, after: State, edit tx: saved_state.Tx) {
    terms_are_fixed = after.orders.all_old_rows(before.orders, _ => false)
    tx.guard_rule("a published delivery never changes", terms_are_fixed)
  }
}

// For an order that an offer or an index has just named.
pub fn State.order(self, id: OrderId) -> Order {
  @orders.get(id) else panic("the order was removed before what refers to it")
}
