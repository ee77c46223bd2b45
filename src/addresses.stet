// The registered addresses. An address's zone isn't stored, so it can't be out of date.
import server/store
import ./bounds { Bounds, Region }
import ./grid { Point }
import ./names { Name }
import ./refusal { Limit, Refusal }

pub data Address { name: Name, point: Point }

data PointIndexes { position: store.Index<(Int, Int)> }

PointIndexes is store.Indexes<Name, Point> {
  fn add_keys(edit self, _name: Name, point: Point) { @position.add((point.x, point.y)) }
}

pub type Addresses {
  points: store.Table<Name, Point, store.InMemory, PointIndexes> = store.Table(),
}

pub Addresses is store.Tables

pub fn Addresses.new() -> Addresses { Addresses {} }

pub fn Addresses.size(self) -> Size { @points.size() }

pub fn Addresses.point_of(self, name: Name) -> Point { @points.get(name) else fail Refusal.missing }

pub spec fn Addresses.has(self, address: Address) -> Bool {
  @points.row(address.name) == address.point
}

// The order of the index: by point, and then by name.
fn Address.is_before(self, other: Address) -> Bool {
  @point < other.point or (@point == other.point and @name < other.name)
}

spec fn are_in_order(addresses: [Address]) -> Bool {
  every i in 0..addresses.size {
    every j in 0..i { addresses[j].is_before(addresses[i]) }
  }
}

pub spec fn have_distinct_names(addresses: [Address]) -> Bool {
  every i in 0..addresses.size {
    every j in 0..i { addresses[i].name != addresses[j].name }
  }
}

// In the order of their points.
pub fn Addresses.within(self, region: Region) -> List<Address> {
  claim every address in result { @has(address) and region.has(address.point) }
  claim every address: Address {
    if @has(address) and region.has(address.point) { result.has(address) }
  }

  claim are_in_order(result) and have_distinct_names(result)

  var found = List<Address>()
  for at, strip in region.strips {
    invariant every address in found {
      @has(address) and any j in 0..at { region.strips[j].has(address.point) }
    }

    found.append(@in_strip(strip))
  }

  found
}

fn Addresses.in_strip(self, strip: Bounds) -> List<Address> {
  claim every address in result { @has(address) and strip.has(address.point) }
  claim every address: Address {
    if @has(address) and strip.has(address.point) { result.has(address) }
  }

  claim are_in_order(result)

  var found = List<Address>()
  for row in @points.all_by(it => it.position).from(strip.left).through(strip.right) {
    invariant every address in found { @has(address) and strip.has(address.point) }
    invariant every address: Address {
      if @has(address) and strip.has(address.point) {
        found.has(address) or _rest.rows_left().has(address.name)
      }
    }

    invariant are_in_order(found)

    if not strip.has(row.value()) { continue }
    address = Address { name: row.key(), point: row.value() }

    // The store doesn't tell a proof that a walk over an index gives each row once.
    if found.last() is some(last) and not last.is_before(address) {
      panic("the index of addresses is out of order")
    }

    found.push(address)
  }

  found
}

// Adds each address, or moves it if it's already registered. If this fails, discard the change.
pub fn Addresses.register(edit self, batch: [Address]) {
  for address in batch { @points.put(address.name, address.point) }
  Limit.addresses.check(@size())
}

pub fn Addresses.unregister(edit self, name: Name) {
  if not @points.has(name) { fail Refusal.missing }
  @points.remove(name)
}
