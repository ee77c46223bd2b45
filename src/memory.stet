// How much data fits in the process's memory limit, which STET_MEMORY sets. The numbers here were
// measured, and test/restart.py checks them.
import runtime
import server/config

// The program's code and a few connections need this much beside the data.
const overhead = 4 << 20

// About what a row with the longest name adds to its table and index. A zone's shape is already in
// memory before it's committed.
const row_bytes = 256

// At 15/16 of the limit the runtime stops even the smallest task, so no client gets a reply.
fn most_to_serve(limit: Int) -> Int { limit / 16 * 15 - overhead }

// Fails if the data that has been loaded leaves too little to answer requests with.
pub fn check_can_serve() {
  limit = runtime.read(:memory_limit) else return
  in_use = runtime.read(:memory_long_lived) else return
  if in_use > most_to_serve(limit) {
    fail config.exit_error(
      1,
      "memory is short: the data takes {in_use >> 20} MB of {limit >> 20} MB. Raise STET_MEMORY",
    )
  }
}

// How many more zones or addresses a restart would have the memory for, or none if there's no
// limit. It's negative if there are too many already.
pub fn room_for_rows() -> Int? {
  limit = try runtime.read(:memory_limit)
  in_use = try runtime.read(:memory_long_lived)

  // Loading the store's tables can take a megabyte and a sixth more than adding to them did.
  most_to_accept = (most_to_serve(limit) - (1 << 20)) / 7 * 6
  (most_to_accept - in_use).floor_div(row_bytes)
}
