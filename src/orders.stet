// What a restaurant asks to have delivered.
import json { Json }
import ./city { Place }
import ./clock { Time }

pub const max_bag_size = 1_000_000
const seconds_remembered = 7 * 86_400

// A courier's or a restaurant's name.
pub type Name = Text

// What a restaurant calls one of its own orders.
pub type Ticket = Text where is_ticket(it), "must be 1 to 64 letters, digits, - or _"

fn is_ticket(text: Str) -> Bool {
  1 <= text.size <= 64 and text.bytes.all(c => c is 'a'..='z' | 'A'..='Z' | '0'..='9' | '-' | '_')
}

// What everyone else calls an order, such as "luigi/17".
pub type OrderId = Text

// A ticket has no slash, so two restaurants can't make the same id.
pub fn order_id(restaurant: Str, ticket: Ticket) -> OrderId { "{restaurant}/{ticket}" }

// How much room an order takes in a bag.
pub type OrderSize = Int where 1 <= it <= max_bag_size

pub data Delivery is Json {
  from: Place,
  to: Place,
  size: OrderSize,
  deliver_by: Time,
  ready_at: Time? = none,
}

// A restaurant raises this with each new ready time, since requests may arrive in any order.
pub type Sequence = Int where 0 <= it <= 1 << 53

pub type Status = open | won(Name) | expired

pub data Order {
  restaurant: Name,
  delivery: Delivery,
  status: Status = :open,
  audience: Size = 0,  // how many couriers the latest wave was to bring the offer to, in all
  next_wave: Int,
  outcome_number: Size? = none,  // It was the restaurant's nth order to end, counting from 1.
  revision: Size = 0,            // how many times its ready time has been changed
  sequence: Sequence? = none,    // the highest that was answered with `open`
}

pub fn Order.has_had_a_wave(self) -> Bool { @audience > 0 }

// When the timer next has something to do for this order.
pub fn Order.due(self) -> Int {
  if @status is :open { min(@next_wave, @delivery.deliver_by + 1) } else { @forget_at() }
}

// By then the delivery is too late to publish, so a restaurant's retry can't open it again.
pub fn Order.forget_at(self) -> Int { @delivery.deliver_by + seconds_remembered }
