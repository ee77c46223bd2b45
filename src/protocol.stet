// Parses a line into a request. Every name and number is checked here.
import ./addresses { Address }
import ./grid { Coordinate, Point }
import ./names { Name }
import ./refusal { Limit, Refusal }
import ./shapes { Ring }

pub type Query =
  | locate(Point)
  | nearest(Point)
  | address(Name)
  | shape(Name)
  | zones(after: Name?)
  | status

pub type Request =
  | query(Query)
  | register(List<Address>)
  | unregister(Name)
  | begin
  | draw(name: Name, outline: Ring, holes: List<Ring>)
  | drop(Name)
  | draft_shape(Name)
  | overlook
  | preview
  | page(offset: Size, count: Size)
  | commit
  | commit_previewed
  | abort

pub fn parse(line: [u8]) -> Request {
  text = line.utf8_lossy()
  words = text.words().list()
  command = words.first() else fail Refusal.syntax
  arguments = words[1..]
  match command.upper_ascii() {
    "REGISTER" => :register(parse_addresses(arguments))
    "UNREGISTER" => :unregister(only_name(arguments))
    "LOCATE" => :query(:locate(parse_point(arguments)))
    "NEAREST" => :query(:nearest(parse_point(arguments)))
    "ADDRESS" => :query(:address(only_name(arguments)))
    "SHAPE" => match arguments {
      [name, word] if word.equals_no_case_ascii("DRAFT") => :draft_shape(parse_name(name))
      else => :query(:shape(only_name(arguments)))
    }
    "ZONES" => :query(:zones(if arguments.is_empty() { none } else { only_name(arguments) }))
    "STATUS" => alone(:query(:status), arguments)
    "BEGIN" => alone(:begin, arguments)
    "DRAW" => parse_draw(arguments)
    "DROP" => :drop(only_name(arguments))
    "OVERLOOK" => alone(:overlook, arguments)
    "PREVIEW" => alone(:preview, arguments)
    "PAGE" => parse_page(arguments)
    "COMMIT" => match arguments {
      [word] if word.equals_no_case_ascii("PREVIEWED") => :commit_previewed
      else => alone(:commit, arguments)
    }
    "ABORT" => alone(:abort, arguments)
    else => fail Refusal.unknown
  }
}

// Whether a line is a DRAW or a DROP, whatever its arguments. This and `edited_zone` copy no more
// than a name, so they work even if there wasn't the memory to parse the line.
pub fn is_edit(line: [u8]) -> Bool {
  line.words().first() is some(command)
    and (command.equals_no_case_ascii("DRAW") or command.equals_no_case_ascii("DROP"))
}

// The zone that a DRAW or a DROP names, or none if it has no valid name.
pub fn edited_zone(line: [u8]) -> Name? {
  word = try line.words().get(1)
  names.from_word(try word.utf8())
}

fn alone(take request: Request, arguments: [Str]) -> Request {
  if not arguments.is_empty() { fail Refusal.syntax }
  request
}

fn parse_name(word: Str) -> Name { names.from_word(word) else fail Refusal.syntax }

fn only_name(words: [Str]) -> Name {
  [word] = words else fail Refusal.syntax
  parse_name(word)
}

fn parse_int(word: Str) -> Int { word.to_int() else fail Refusal.syntax }

fn parse_coordinate(word: Str) -> Coordinate {
  Coordinate.of(parse_int(word)) else fail Refusal.syntax
}

fn parse_point(words: [Str]) -> Point {
  [x, y] = words else fail Refusal.syntax
  Point { x: parse_coordinate(x), y: parse_coordinate(y) }
}

fn parse_addresses(words: [Str]) -> List<Address> {
  if words.is_empty() { fail Refusal.syntax }
  Limit.batch_addresses.check(words.size / 3)
  words.chunks(3)
    .map(entry => Address { name: parse_name(entry[0]), point: parse_point(entry[1..]) })
}

fn parse_draw(words: [Str]) -> Request {
  name = parse_name(words.first() else fail Refusal.syntax)
  var rings = words[1..]
    .split_where(word => word.equals_no_case_ascii("HOLE"))
    .map(ring => ring.chunks(2).map(pair => parse_point(pair)))
  Limit.zone_corners.check(rings.sum(ring => ring.size))
  outline = rings.remove(0)
  :draw(name, outline, holes: rings)
}

fn parse_page(words: [Str]) -> Request {
  [offset, count] =
    words.map(word => Size.of(parse_int(word)) else fail Refusal.syntax) else fail Refusal.syntax
  Limit.page_size.check(count)
  :page(offset, count)
}
