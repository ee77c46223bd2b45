// Whether there's room in the process's memory limit, which STET_MEMORY sets. There are three
// rules, each against its own harm:
// - Sessions mustn't crowd out the work of other requests, so they stop taking new shapes and
//   previews at 70%.
// - What's saved has to fit again after a restart, so a write is refused unless it would. The store
//   also stops adding rows at about 75%, which comes first under limits of about 100 MB and up. But
//   it lets addresses move however full it is, and doesn't allow for loading.
// - A server that has loaded too much couldn't answer, so it doesn't start. The second rule keeps
//   data under this one's bound, so it's for a limit that has been lowered.
//
// All three go by the same reading, which counts both the sessions and what's saved. The margins
// were measured, and test/restart.py and test/memory.py check them.
import runtime
import server/config
import ./refusal { Refusal }
import ./writes { Write }

// The program's code and a few connections need this much beside the data.
const overhead = 4 << 20

// About what a row with the longest name adds to its table and index. A zone's shape is already in
// memory before it's committed.
const row_bytes = 256

// At 15/16 of the limit the runtime stops even the smallest task, so no client gets a reply.
fn most_to_serve(limit: Int) -> Int { limit / 16 * 15 - overhead }

// ## Sessions

// Drafts and previews are kept outside the store, which only watches its own growth.
//
// DRAW and PREVIEW ask before their work, so that a full server doesn't spend seconds on what it
// won't keep. A border edit asks afterward. Its short line doesn't say how much it will make, and
// its own refusals, such as `missing` and `exists`, have to come first. DROP never asks, since a
// client needs it to make room.
pub fn check_room_for_session() {
  if not config.has_memory_for_growth() { fail Refusal.unavailable }
}

// ## Writes

// The most zones and addresses that a write may leave, or none for any number. A change to the
// store can't measure memory, so the room is measured before it, and checked by its count of rows.
// That count has the rows of any other change that has gone ahead meanwhile.
pub type Room { max_rows: Int? }

// `rows` is how many zones and addresses there are now.
pub fn room_for(write: Write, rows: Int) -> Room {
  Room { max_rows: if may_grow(write) { rows_to_spare().map(spare => rows + spare) } else { none } }
}

pub fn Room.check(self, rows: Int) {
  if @max_rows is some(most) and rows > most { fail Refusal.unavailable }
}

// A write that only removes data has no bound, since that's how to make room. Any other may
// take more memory even if it adds no row, by moving an address or redrawing a zone.
fn may_grow(write: Write) -> Bool {
  match write {
    :register(_) => true
    :unregister(_) => false
    :commit(draft, _) => draft.draws_any()
  }
}

// How many more zones or addresses a restart would have the memory for, or none if there's no
// limit. It's negative if there are too many already.
fn rows_to_spare() -> Int? {
  limit = try runtime.read(:memory_limit)
  in_use = try runtime.read(:memory_long_lived)

  // Loading the store's tables can take a megabyte and a sixth more than adding to them did.
  most_to_accept = (most_to_serve(limit) - (1 << 20)) / 7 * 6
  (most_to_accept - in_use).floor_div(row_bytes)
}

// ## Starting

// Fails if the data that has been loaded leaves too little to answer requests with.
pub fn check_can_serve() {
  limit = runtime.read(:memory_limit) else return
  in_use = runtime.read(:memory_long_lived) else return
  if in_use > most_to_serve(limit) {
    fail config.exit_error(
      1,
      "memory is short: the data takes {in_use >> 20} MB of {limit >> 20} MB. Raise STET_MEMORY",
    )
  }
}
