// How much data fits in the process's memory limit, which STET_MEMORY sets. The numbers here were
// measured, and test/restart.py checks them.
import runtime
import server/config

// The program's code and a few connections need this much beside the data.
const overhead = 4 << 20

// At 15/16 of the limit the runtime stops even the smallest task, so no client gets a reply.
fn most_to_serve(limit: Int) -> Int { limit / 16 * 15 - overhead }

// Fails if the data that has been loaded leaves too little to answer requests with.
pub fn check_can_serve() {
  limit = runtime.read(:memory_limit) else return
  in_use = runtime.read(:memory_long_lived) else return
  if in_use > most_to_serve(limit) {
    fail config.exit_error(
      1,
      "memory is short: the data takes {in_use >> 20} MB of {limit >> 20} MB. Raise STET_MEMORY",
    )
  }
}
