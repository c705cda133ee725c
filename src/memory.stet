// Offers can grow to every order times every courier, so they stop before the memory runs out.
// Past that point even an expiry would fail, and nothing would ever be freed.
import server/config
import ./state { database }

// The store only counts an offer's row. This is for its copies on the courier's screen, in the
// timer's lists and in messages, which may all be needed at once when many offers end together.
const spare_bytes_per_offer = 2048

// A burst of changes, as when many orders expire, was measured to take about 10 MB while it's
// saved.
const spare_bytes_for_saving = 16 << 20

pub fn has_room_for_offers() -> Bool {
  offers = database.state().offers.size()
  config.has_memory_for_growth(spare_bytes_for_saving + offers * spare_bytes_per_offer)
}
