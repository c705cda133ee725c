// What happens when memory is short.
//
// Offers can grow to every order times every courier, so they stop before the memory runs out.
// Past that point even an expiry would fail, and nothing would ever be freed.
import error
import server/config
import ./state { database }

// Each change that can add offers is given this: `publish`, `reschedule` and `advance`. Being short
// stops just the two things below. All else goes on, including a publish that's sent again, a new
// ready time, and the expiries that free the room.
pub type Room = enough | short

// A new order isn't saved, and its restaurant is told `down`.
pub fn Room.admit_new_order(self) {
  if self is :short { fail error.new(507, "there's no memory for more offers") }
}

// A wave waits. It's still due, so the timer makes it once there's room.
pub fn Room.allows_a_wave(self) -> Bool { self is :enough }

// The store only counts an offer's row. This is for its copies on the courier's screen, in the
// timer's lists and in messages, which may all be needed at once when many offers end together.
const spare_bytes_per_offer = 2048

// A burst of changes, as when many orders expire, was measured to take about 10 MB while it's
// saved.
const spare_bytes_for_saving = 16 << 20

// A change can't measure memory, so call this just before it.
pub fn room_for_offers() -> Room {
  spare_bytes = spare_bytes_for_saving + database.state().offers.size() * spare_bytes_per_offer
  if config.has_memory_for_growth(spare_bytes) { :enough } else { :short }
}
