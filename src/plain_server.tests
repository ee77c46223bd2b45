// The protocol's rules as README.md and NOTES.md give them, for a map whose zones are strips from
// y = 0 to 10 and whose addresses are at y = 5. It shares no code with the server's.
//
// A client's reply is worked out from the committed map and its own session alone, so a server that
// agrees with this gives away nothing about anyone else's draft.

pub data Strip { left: Int, right: Int }

pub Strip is Shown {
  fn text(self) -> Text { "{@left} 0 {@right} 0 {@right} 10 {@left} 10" }
}

// Requests that are always refused. In a line, Z stands for a zone's name. The last column is what
// that leaves owed, if anything.
pub table Slip | line: Str                                   | reason: Str | owes: Str {
  short        | "DRAW Z 0 0 1 1"                            | "short"     | "Z"
  crossing     | "draw Z 0 0 9 9 9 0 0 9"                    | "crossing"  | "Z"
  hole         | "DRAW Z 0 0 9 0 0 9 HOLE 20 20 29 20 20 29" | "hole"      | "Z"
  bad_number   | " DRAW  Z 0 0 9 0 0 x"                      | "syntax"    | "Z"
  extra_word   | "Drop Z now"                                | "syntax"    | "Z"
  bad_name     | "DRAW Z$ 0 0 9 0 0 9"                       | "syntax"    | "-"
  no_name      | "DROP"                                      | "syntax"    | "-"
  bad_cut      | "cut Z half 0 0"                            | "syntax"    | "-"
  bad_merge    | "Merge Z Z"                                 | "syntax"    | "-"
  bad_bend     | "bend 10 0"                                 | "syntax"    | "-"
  bad_begin    | "begin Z"                                   | "syntax"    | "-"
  bad_abort    | "Abort Z"                                   | "syntax"    | "-"
  bad_lookup   | "SHAPE Z now"                               | "syntax"    | ""
  bad_overlook | "OVERLOOK Z -"                              | "syntax"    | ""
}

pub type Action =
  | begin
  | draw(Text, Strip)
  | drop(Text)
  | cut(zone: Text, new: Text, x: Int)
  | merge(zone: Text, other: Text)  // They differ.
  | bend(from: Int, to: Int)
  | slip(Text, Slip)
  | unknown(line: Text)
  | overlook
  | overlook_one(Text)  // a zone, or "-"
  | preview
  | page
  | commit
  | commit_previewed
  | abort
  | register(Text, Int)
  | unregister(Text)
  | address(Text)
  | shape(Text)
  | draft_shape(Text)
  | status

pub fn Action.line(self) -> Text {
  match self {
    :begin => "BEGIN"
    :draw(zone, strip) => "DRAW {zone} {strip}"
    :drop(zone) => "DROP {zone}"
    :cut(zone, new, x) => "CUT {zone} {new} {x} 0 {x} 10"
    :merge(zone, other) => "MERGE {zone} {other}"
    :bend(from, to) => "BEND {from} 0 {to} 0 {to} 10 {from} 10"
    :slip(zone, slip) => slip.line.replace("Z", zone)
    :unknown(line) => line
    :overlook => "OVERLOOK"
    :overlook_one(word) => "OVERLOOK {word}"
    :preview => "PREVIEW"
    :page => "PAGE 0 99"
    :commit => "COMMIT"
    :commit_previewed => "COMMIT PREVIEWED"
    :abort => "ABORT"
    :register(name, x) => "REGISTER {name} {x} 5"
    :unregister(name) => "UNREGISTER {name}"
    :address(name) => "ADDRESS {name}"
    :shape(zone) => "SHAPE {zone}"
    :draft_shape(zone) => "SHAPE {zone} DRAFT"
    :status => "STATUS"
  }
}

pub type Session {
  edits: Map<Text, Strip?> = Map(),
  found_on_map: Set<Text> = Set(),   // the zones that were there when it first edited them
  changed_since: Set<Text> = Set(),  // the zones that others have drawn or dropped since it began
  preview: List<Text>? = none,
  owed: Set<Text> = Set(),
}

pub type Server {
  zones: Map<Text, Strip> = Map(),
  addresses: Map<Text, Int> = Map(),
  pub sessions: Map<Text, Session> = Map(),  // by client
}

pub fn Server.new() -> Server { Server {} }

// Returns the replies that are right. There's only a choice if a draft has several faults.
pub fn Server.run(edit self, client: Str, action: Action) -> List<Text> {
  match action {
    :status => return ["OK zones {@zones.size} addresses {@addresses.size}"]
    :shape(zone) => return [@zones.get(zone).map(strip => "OK {strip}") else "ERR missing"]
    :draft_shape(zone) => {
      session = @sessions.get(client) else return ["ERR no_session"]
      return [@redrawn(session).get(zone).map(strip => "OK {strip}") else "ERR missing"]
    }
    :address(name) => {
      x = @addresses.get(name) else return ["ERR missing"]
      return ["OK {x} 5 {holder(@zones, x)}"]
    }
    :register(name, x) => @addresses[name] = x
    :unregister(name) => if @addresses.swap_remove(name) is none { return ["ERR missing"] }
    :begin => {
      if edit @sessions.get(client) is some(session) {
        session.owed.add("-")
        return ["ERR in_session"]
      }

      @sessions[client] = Session {}
    }
    :abort => if @sessions.swap_remove(client) is none { return ["ERR no_session"] }
    :draw(zone, strip) => return [@change_draft(client, zone, strip)]
    :drop(zone) => return [@change_draft(client, zone, none)]
    :cut(zone, new, x) => return [@edit_borders(client, map => cut(map, zone, new, x))]
    :merge(zone, other) => return [@edit_borders(client, map => merge(map, zone, other))]
    :bend(from, to) => return [@edit_borders(client, map => bend(map, from, to))]
    :slip(zone, slip) => {
      edit session = @sessions.get(client)
        else return [if slip.reason == "syntax" { "ERR syntax" } else { "ERR no_session" }]
      if slip.owes != "" { session.owed.add(slip.owes.replace("Z", zone)) }
      return ["ERR {slip.reason}"]
    }
    :unknown(_) => {
      if edit @sessions.get(client) is some(session) { session.owed.add("-") }
      return ["ERR unknown"]
    }
    :overlook => {
      edit session = @sessions.get(client) else return ["ERR no_session"]
      session.owed.clear()
    }
    :overlook_one(word) => {
      edit session = @sessions.get(client) else return ["ERR no_session"]
      session.owed.swap_remove(word)
    }
    :preview => return @preview(client)
    :page => {
      session = @sessions.get(client) else return ["ERR no_session"]
      lines = session.preview else return ["ERR no_preview"]
      return [(["OK {lines.size}"] + lines).join("\n")]
    }
    :commit => return @commit(client, as_previewed: false)
    :commit_previewed => return @commit(client, as_previewed: true)
  }

  ["OK"]
}

fn holder(zones: Map<Text, Strip>, x: Int) -> Text {
  zones.keys().sorted().first_where(name => zones[name].left <= x <= zones[name].right) else "-"
}

fn Server.redrawn(self, session: Session) -> Map<Text, Strip> {
  var zones = copy @zones
  for name, strip in session.edits {
    if strip is some(drawn) { zones[name] = drawn } else { zones.swap_remove(name) }
  }

  zones
}

fn Server.change_draft(edit self, client: Str, zone: Str, strip: Strip?) -> Text {
  var session = @sessions.get(client) else return "ERR no_session"
  if strip is none and not @redrawn(session).has(zone) {
    @sessions[client].owed.add(zone)
    return "ERR missing"
  }

  session.owed.swap_remove(zone)
  session.put(zone, strip, is_on_map: @zones.has(zone))
  @sessions[client] = session
  "OK"
}

fn Session.put(edit self, zone: Str, strip: Strip?, is_on_map: Bool) {
  if not @edits.has(zone) and is_on_map { @found_on_map.add(zone) }
  @edits[zone] = strip

  // To drop a zone that the session added is to take that back.
  if strip is none and not @found_on_map.has(zone) { @edits.swap_remove(zone) }
  @preview = none
}

type Refused { reason: Text }

// What a border edit makes of each zone that it changes.
type Changes = List<(Text, Strip?)>

fn Server.edit_borders(
  edit self,
  client: Str,
  work_out: fn(Map<Text, Strip>) -> Changes fails Refused,
) -> Text {
  map = @redrawn(@sessions.get(client) else return "ERR no_session")
  changes = work_out(map) catch refused {
    @sessions[client].owed.add("-")
    return "ERR {refused.reason}"
  }

  for (zone, strip) in changes {
    @sessions[client].put(zone, strip, is_on_map: @zones.has(zone))
  }

  "OK"
}

// The path goes north, so its left is the west.
fn cut(map: Map<Text, Strip>, zone: Text, new: Text, x: Int) -> Changes {
  Strip { left, right } = map.get(zone) else fail Refused { reason: "missing" }
  if map.has(new) { fail Refused { reason: "exists" } }
  if not (left < x < right) { fail Refused { reason: "path" } }
  [(new, Strip { left, right: x }), (zone, Strip { left: x, right })]
}

fn merge(map: Map<Text, Strip>, zone: Text, other: Text) -> Changes {
  if not (map.has(zone) and map.has(other)) { fail Refused { reason: "missing" } }
  (a, b) = (map[zone], map[other])
  gap = max(a.left, b.left) - min(a.right, b.right)
  if gap < 0 {
    fail Refused { reason: "overlap {[zone, other].sorted().join(" ")}" }
  }

  if gap > 0 { fail Refused { reason: "apart" } }
  [(zone, Strip { left: min(a.left, b.left), right: max(a.right, b.right) }), (other, none)]
}

// A side can move outward. To move inward, it would have to go back along the strip's own edges.
fn bend(map: Map<Text, Strip>, from: Int, to: Int) -> Changes {
  var changes = Changes()
  for zone, strip in map {
    Strip { left, right } = strip
    if from != left and from != right { continue }
    if (from == left and to > from) or (from == right and to < from) {
      fail Refused { reason: "crossing" }
    }

    changes.push((zone, Strip { left: min(left, to), right: max(right, to) }))
  }

  if changes.is_empty() { fail Refused { reason: "path" } }
  changes
}

fn Server.faults(self, session: Session) -> List<Text> {
  conflicts = session.edits.keys().filter(name => session.changed_since.has(name))
  if not conflicts.is_empty() { return conflicts.map(name => "ERR conflict {name}") }

  zones = @redrawn(session)
  var overlaps = List<Text>()
  for a, west in zones {
    for b, east in zones {
      if a < b and west.left < east.right and east.left < west.right {
        overlaps.push("ERR overlap {a} {b}")
      }
    }
  }

  overlaps
}

fn Server.moves(self, session: Session) -> List<Text> {
  var stranded = List<Text>(), lost = List<Text>(), gained = List<Text>()
  for name in @addresses.keys().sorted() {
    x = @addresses[name]
    (from, to) = (holder(@zones, x), holder(@redrawn(session), x))
    if from == to { continue }
    line = "{name} {x} 5 {from} {to}"
    if from == "-" {
      gained.push("gained {line}")
    } else if to == "-" {
      stranded.push("stranded {line}")
    } else {
      lost.push("lost {line}")
    }
  }

  stranded + lost + gained
}

fn Server.preview(edit self, client: Str) -> List<Text> {
  session = @sessions.get(client) else return ["ERR no_session"]
  faults = @faults(session)
  if not faults.is_empty() { return faults }

  lines = @moves(session)
  @sessions[client].preview = lines
  counts = ["stranded", "lost", "gained"].map(
    kind => "{kind} {lines.count(line => line.starts_with(kind))}"
  )
  ["OK {lines.size} {counts.join(" ")}"]
}

fn Server.commit(edit self, client: Str, as_previewed: Bool) -> List<Text> {
  session = @sessions.get(client) else return ["ERR no_session"]
  if as_previewed and session.preview is none { return ["ERR no_preview"] }
  if session.owed.keys().sorted().first() is some(name) { return ["ERR incomplete {name}"] }
  faults = @faults(session)
  if not faults.is_empty() { return faults }
  if as_previewed and session.preview != @moves(session) { return ["ERR stale"] }

  @zones = @redrawn(session)
  changed = session.edits.keys()
  @sessions.swap_remove(client)
  for other in @sessions.keys() { @sessions[other].changed_since.extend(changed) }
  ["OK"]
}
