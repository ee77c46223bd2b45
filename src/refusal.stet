import ./names { Name }
import ./owed { Debt }

// Why a request was refused. A refused request changes neither the map nor a draft.
pub type Refusal =
  | unknown              // There's no such command.
  | syntax               // An argument is missing, extra, malformed or out of range.
  | missing              // There's no such zone or address.
  | exists               // The draft's map already has a zone of that name.
  | path                 // A path doesn't start, run or end where it has to.
  | apart                // The zones share no length of border.
  | short                // A ring has fewer than three corners.
  | crossing             // A ring crosses or touches itself.
  | hole                 // A hole isn't inside the outline, or overlaps or runs along another ring.
  | overlap(Name, Name)  // These zones' interiors overlap.
  | conflict(Name)       // Someone else has changed this zone since the session began.
  | no_session           // The command needs a BEGIN first.
  | in_session           // A session is already open.
  | no_preview           // There has been no PREVIEW since the draft was last edited.
  | incomplete(Debt)     // This zone, or "-", is owed for a request that was refused.
  | stale                // The draft would no longer do what its preview listed.
  | unavailable          // The server is too busy, or is short of memory or disk.
  | limit(Limit)

// The sizes and quotas. SPEC.md gives none, so these are the server's own.
pub table Limit   | max: Int {
  line_bytes      | 4 << 20
  batch_addresses | 5_000
  addresses       | 1_000_000
  page_size       | 10_000
  zone_corners    | 100_000
  draft_zones     | 10_000
  draft_corners   | 500_000
  zones           | 100_000
  map_corners     | 2_000_000
}

pub fn Limit.check(self, amount: Int) {
  if amount > @max { fail Refusal.limit(self) }
}

pub fn Refusal.reply(self) -> Text {
  match self {
    :unknown => "ERR unknown"
    :syntax => "ERR syntax"
    :missing => "ERR missing"
    :exists => "ERR exists"
    :path => "ERR path"
    :apart => "ERR apart"
    :short => "ERR short"
    :crossing => "ERR crossing"
    :hole => "ERR hole"
    :overlap(first, second) => "ERR overlap {first} {second}"
    :conflict(zone) => "ERR conflict {zone}"
    :no_session => "ERR no_session"
    :in_session => "ERR in_session"
    :no_preview => "ERR no_preview"
    :incomplete(debt) => "ERR incomplete {debt}"
    :stale => "ERR stale"
    :unavailable => "ERR unavailable"
    :limit(limit) => "ERR limit {limit.name} {limit.max}"
  }
}
