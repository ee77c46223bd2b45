// Parses a line into a request. Every name and number is checked here.
import ./addresses { Address }
import ./border_edits { BorderEdit }
import ./grid { Coordinate, Point }
import ./names { Name }
import ./refusal { Limit, Refusal }
import ./shapes { Ring }

pub type Query =
  | locate(Point)
  | nearest(Point)
  | address(Name)
  | shape(Name)
  | zones(after: Name?)
  | status

pub type Request =
  | query(Query)
  | register(List<Address>)
  | unregister(Name)
  | begin
  | in_session(SessionRequest)

// The requests that need an open session.
pub type SessionRequest =
  | edit_draft(DraftEdit)
  | draft_shape(Name)
  | overlook
  | overlook_one(Name?)  // none for "-"
  | preview
  | page(offset: Size, count: Size)
  | commit(as_previewed: Bool)
  | abort

pub type DraftEdit =
  | draw(name: Name, outline: Ring, holes: List<Ring>)
  | drop(Name)
  | border(BorderEdit)

// The first word of a request.
type Command =
  | register
  | unregister
  | locate
  | nearest
  | address
  | shape
  | zones
  | status
  | begin
  | draw
  | drop
  | cut
  | merge
  | bend
  | overlook
  | preview
  | page
  | commit
  | abort

pub fn parse(line: [u8]) -> Request {
  text = line.utf8_lossy()
  words = text.words().list()
  if words.is_empty() { fail Refusal.syntax }
  command = command_of(line) else fail Refusal.unknown
  arguments = words[1..]
  match command {
    :register => :register(parse_addresses(arguments))
    :unregister => :unregister(only_name(arguments))
    :locate => :query(:locate(parse_point(arguments)))
    :nearest => :query(:nearest(parse_point(arguments)))
    :address => :query(:address(only_name(arguments)))
    :shape => parse_shape(arguments)
    :zones => :query(:zones(if arguments.is_empty() { none } else { only_name(arguments) }))
    :status => alone(:query(:status), arguments)
    :begin => alone(:begin, arguments)
    :draw => editing(parse_draw(arguments))
    :drop => editing(:drop(only_name(arguments)))
    :cut => editing(:border(parse_cut(arguments)))
    :merge => editing(:border(parse_merge(arguments)))
    :bend => editing(:border(:bend(parse_path(arguments))))
    :overlook => :in_session(parse_overlook(arguments))
    :preview => alone(:in_session(:preview), arguments)
    :page => :in_session(parse_page(arguments))
    :commit => :in_session(parse_commit(arguments))
    :abort => alone(:in_session(:abort), arguments)
  }
}

// This and the questions below copy no more than a name, so they work even if there isn't the
// memory to parse the line.
fn command_of(line: [u8]) -> Command? {
  word = try line.words().first()
  Command.all.first_where(command => word.equals_no_case_ascii(command.name))
}

// Whether a line has a first word, and it's no command.
pub fn is_unknown(line: [u8]) -> Bool {
  command_of(line) is none and line.words().first() is not none
}

// Whether a line is an edit of the draft, whatever its arguments.
pub fn is_edit(line: [u8]) -> Bool {
  command_of(line) is some(:draw | :drop) or is_border_edit(line)
}

pub fn is_border_edit(line: [u8]) -> Bool { command_of(line) is some(:cut | :merge | :bend) }

pub fn is_begin_or_abort(line: [u8]) -> Bool { command_of(line) is some(:begin | :abort) }

// The zone that a DRAW or a DROP names. It's none if there's no valid name, and for a border edit,
// which isn't of one zone.
pub fn edited_zone(line: [u8]) -> Name? {
  if is_border_edit(line) { return none }
  word = try line.words().get(1)
  names.from_word(try word.utf8())
}

fn alone(take request: Request, arguments: [Str]) -> Request {
  if not arguments.is_empty() { fail Refusal.syntax }
  request
}

fn editing(take draft_edit: DraftEdit) -> Request { :in_session(:edit_draft(draft_edit)) }

fn parse_name(word: Str) -> Name { names.from_word(word) else fail Refusal.syntax }

fn only_name(words: [Str]) -> Name {
  [word] = words else fail Refusal.syntax
  parse_name(word)
}

fn parse_int(word: Str) -> Int { word.to_int() else fail Refusal.syntax }

fn parse_coordinate(word: Str) -> Coordinate {
  Coordinate.of(parse_int(word)) else fail Refusal.syntax
}

fn parse_point(words: [Str]) -> Point {
  [x, y] = words else fail Refusal.syntax
  Point { x: parse_coordinate(x), y: parse_coordinate(y) }
}

fn parse_addresses(words: [Str]) -> List<Address> {
  if words.is_empty() { fail Refusal.syntax }
  Limit.batch_addresses.check(words.size / 3)
  words.chunks(3)
    .map(entry => Address { name: parse_name(entry[0]), point: parse_point(entry[1..]) })
}

fn parse_shape(words: [Str]) -> Request {
  match words {
    [name, word] if word.equals_no_case_ascii("DRAFT") =>
      :in_session(:draft_shape(parse_name(name)))
    else => :query(:shape(only_name(words)))
  }
}

fn parse_draw(words: [Str]) -> DraftEdit {
  name = parse_name(words.first() else fail Refusal.syntax)
  var rings = words[1..]
    .split_where(word => word.equals_no_case_ascii("HOLE"))
    .map(ring => ring.chunks(2).map(pair => parse_point(pair)))
  Limit.zone_corners.check(rings.sum(ring => ring.size))
  outline = rings.remove(0)
  :draw(name, outline, holes: rings)
}

fn parse_path(words: [Str]) -> List<Point> {
  path = words.chunks(2).map(pair => parse_point(pair))
  if path.size < 2 { fail Refusal.syntax }
  path
}

fn parse_cut(words: [Str]) -> BorderEdit {
  [zone, new, ..] = words else fail Refusal.syntax
  :cut(parse_name(zone), parse_name(new), parse_path(words[2..]))
}

fn parse_merge(words: [Str]) -> BorderEdit {
  [zone, other] = words else fail Refusal.syntax
  if zone == other { fail Refusal.syntax }
  :merge(parse_name(zone), parse_name(other))
}

fn parse_overlook(words: [Str]) -> SessionRequest {
  match words {
    [] => :overlook
    ["-"] => :overlook_one(none)
    else => :overlook_one(only_name(words))
  }
}

fn parse_page(words: [Str]) -> SessionRequest {
  [offset, count] =
    words.map(word => Size.of(parse_int(word)) else fail Refusal.syntax) else fail Refusal.syntax
  Limit.page_size.check(count)
  :page(offset, count)
}

fn parse_commit(words: [Str]) -> SessionRequest {
  match words {
    [] => :commit(as_previewed: false)
    [word] if word.equals_no_case_ascii("PREVIEWED") => :commit(as_previewed: true)
    else => fail Refusal.syntax
  }
}
