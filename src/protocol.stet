// Parses a line into a request. Every name and number is checked here.
import ./addresses { Address }
import ./border_edits { BorderEdit }
import ./grid { Coordinate, Point }
import ./names { Name }
import ./owed { Debt }
import ./refusal { Limit, Refusal }
import ./shapes { Ring }

pub type Query =
  | locate(Point)
  | nearest(Point)
  | address(Name)
  | shape(Name)
  | zones(after: Name?)
  | status

pub type Request =
  | query(Query)
  | register(List<Address>)
  | unregister(Name)
  | begin
  | in_session(SessionRequest)

// The requests that need an open session.
pub type SessionRequest =
  | edit_draft(DraftEdit)
  | draft_shape(Name)
  | overlook
  | overlook_one(Debt)
  | preview
  | page(offset: Size, count: Size)
  | commit(as_previewed: Bool)
  | abort

pub type DraftEdit =
  | draw(name: Name, outline: Ring, holes: List<Ring>)
  | drop(Name)
  | border(BorderEdit)

// The first word of a request.
pub type Command =
  | register
  | unregister
  | locate
  | nearest
  | address
  | shape
  | zones
  | status
  | begin
  | draw
  | drop
  | cut
  | merge
  | bend
  | overlook
  | preview
  | page
  | commit
  | abort

// A line, as far as its first word tells.
pub type Line = blank | unknown | command(Command, arguments: [u8])

// This copies nothing, so it works even if there isn't the memory to parse the line.
pub fn classify(bytes: [u8]) -> Line {
  word = bytes.words().first() else return :blank
  command = Command.all.first_where(it => word.equals_no_case_ascii(it.name)) else return :unknown
  :command(command, arguments: bytes.trim_start()[word.size..])
}

// The first argument, if it's a name, whatever follows it. Only the name is copied.
pub fn first_name(arguments: [u8]) -> Name? {
  word = try arguments.words().first()
  names.from_word(try word.utf8())
}

pub fn parse(command: Command, arguments: [u8]) -> Request {
  text = arguments.utf8_lossy()
  words = text.words().list()
  match command {
    :register => :register(parse_addresses(words))
    :unregister => :unregister(only_name(words))
    :locate => :query(:locate(parse_point(words)))
    :nearest => :query(:nearest(parse_point(words)))
    :address => :query(:address(only_name(words)))
    :shape => parse_shape(words)
    :zones => :query(:zones(if words.is_empty() { none } else { only_name(words) }))
    :status => alone(:query(:status), words)
    :begin => alone(:begin, words)
    :draw => editing(parse_draw(words))
    :drop => editing(:drop(only_name(words)))
    :cut => editing(:border(parse_cut(words)))
    :merge => editing(:border(parse_merge(words)))
    :bend => editing(:border(:bend(parse_path(words))))
    :overlook => :in_session(parse_overlook(words))
    :preview => alone(:in_session(:preview), words)
    :page => :in_session(parse_page(words))
    :commit => :in_session(parse_commit(words))
    :abort => alone(:in_session(:abort), words)
  }
}

fn alone(take request: Request, arguments: [Str]) -> Request {
  if not arguments.is_empty() { fail Refusal.syntax }
  request
}

fn editing(take draft_edit: DraftEdit) -> Request { :in_session(:edit_draft(draft_edit)) }

fn parse_name(word: Str) -> Name { names.from_word(word) else fail Refusal.syntax }

fn only_name(words: [Str]) -> Name {
  [word] = words else fail Refusal.syntax
  parse_name(word)
}

fn parse_int(word: Str) -> Int { word.to_int() else fail Refusal.syntax }

fn parse_coordinate(word: Str) -> Coordinate {
  Coordinate.of(parse_int(word)) else fail Refusal.syntax
}

fn parse_point(words: [Str]) -> Point {
  [x, y] = words else fail Refusal.syntax
  Point { x: parse_coordinate(x), y: parse_coordinate(y) }
}

fn parse_addresses(words: [Str]) -> List<Address> {
  if words.is_empty() { fail Refusal.syntax }
  Limit.batch_addresses.check(words.size / 3)
  words.chunks(3)
    .map(entry => Address { name: parse_name(entry[0]), point: parse_point(entry[1..]) })
}

fn parse_shape(words: [Str]) -> Request {
  match words {
    [name, word] if word.equals_no_case_ascii("DRAFT") =>
      :in_session(:draft_shape(parse_name(name)))
    else => :query(:shape(only_name(words)))
  }
}

fn parse_draw(words: [Str]) -> DraftEdit {
  name = parse_name(words.first() else fail Refusal.syntax)
  var rings = words[1..]
    .split_where(word => word.equals_no_case_ascii("HOLE"))
    .map(ring => ring.chunks(2).map(pair => parse_point(pair)))
  Limit.zone_corners.check(rings.sum(ring => ring.size))
  outline = rings.remove(0)
  :draw(name, outline, holes: rings)
}

fn parse_path(words: [Str]) -> List<Point> {
  path = words.chunks(2).map(pair => parse_point(pair))
  if path.size < 2 { fail Refusal.syntax }
  path
}

fn parse_cut(words: [Str]) -> BorderEdit {
  [zone, new, ..] = words else fail Refusal.syntax
  :cut(parse_name(zone), parse_name(new), parse_path(words[2..]))
}

fn parse_merge(words: [Str]) -> BorderEdit {
  [zone, other] = words else fail Refusal.syntax
  if zone == other { fail Refusal.syntax }
  :merge(parse_name(zone), parse_name(other))
}

fn parse_overlook(words: [Str]) -> SessionRequest {
  match words {
    [] => :overlook
    ["-"] => :overlook_one(:dash)
    else => :overlook_one(:zone(only_name(words)))
  }
}

fn parse_page(words: [Str]) -> SessionRequest {
  [offset, count] =
    words.map(word => Size.of(parse_int(word)) else fail Refusal.syntax) else fail Refusal.syntax
  Limit.page_size.check(count)
  :page(offset, count)
}

fn parse_commit(words: [Str]) -> SessionRequest {
  match words {
    [] => :commit(as_previewed: false)
    [word] if word.equals_no_case_ascii("PREVIEWED") => :commit(as_previewed: true)
    else => fail Refusal.syntax
  }
}
