// Parses a line into a request. Every name and number is checked here.
import ./addresses { Address }
import ./grid { Coordinate, Point }
import ./names { Name }
import ./refusal { Limit, Refusal }

pub type Request = register(List<Address>) | unregister(Name) | address(Name)

pub fn parse(line: [u8]) -> Request {
  text = line.utf8() else fail Refusal.unknown
  words = text.words().list()
  command = words.first() else fail Refusal.unknown
  arguments = words[1..]
  match command.upper_ascii() {
    "REGISTER" => :register(parse_addresses(arguments))
    "UNREGISTER" => :unregister(only_name(arguments))
    "ADDRESS" => :address(only_name(arguments))
    else => fail Refusal.unknown
  }
}

fn parse_name(word: Str) -> Name { Name.of(word) else fail Refusal.syntax }

fn only_name(words: [Str]) -> Name {
  [word] = words else fail Refusal.syntax
  parse_name(word)
}

fn parse_int(word: Str) -> Int { word.to_int() else fail Refusal.syntax }

fn parse_coordinate(word: Str) -> Coordinate {
  Coordinate.of(parse_int(word)) else fail Refusal.syntax
}

fn parse_point(words: [Str]) -> Point {
  [x, y] = words else fail Refusal.syntax
  Point { x: parse_coordinate(x), y: parse_coordinate(y) }
}

fn parse_addresses(words: [Str]) -> List<Address> {
  if words.is_empty() { fail Refusal.syntax }
  Limit.batch_addresses.check(words.size / 3)
  words.chunks(3)
    .map(entry => Address { name: parse_name(entry[0]), point: parse_point(entry[1..]) })
}
