// Keeps the last of the server's memory for shutting people out, as by a transfer or a new code.
// The store's own reserve doesn't, since any small change by staff may use that, even a booking.
import error
import server/config

pub type Room { is_left: Bool }

// Call this before a write, which can't measure memory itself.
pub fn measure() -> Room { Room { is_left: config.has_memory_for_growth() } }

// Call this inside the write, so that a retry of one that was saved still gets its first reply.
pub fn Room.check(self) {
  if not @is_left {
    fail error.new(507, "no room for new records: raise STET_MEMORY", code: "memory")
  }
}
