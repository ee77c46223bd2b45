// The registered addresses. An address's zone isn't stored, so it can't be out of date.
import server/store
import ./bounds { Region }
import ./grid { Point }
import ./names { Name }
import ./refusal { Limit, Refusal }

pub data Address { name: Name, point: Point }

data PointIndexes { position: store.Index<(Int, Int)> }

PointIndexes is store.Indexes<Name, Point> {
  fn add_keys(edit self, _name: Name, point: Point) { @position.add((point.x, point.y)) }
}

pub type Addresses {
  points: store.Table<Name, Point, store.InMemory, PointIndexes> = store.Table(),
}

pub Addresses is store.Tables

pub fn Addresses.new() -> Addresses { Addresses {} }

pub fn Addresses.size(self) -> Size { @points.size() }

pub fn Addresses.point_of(self, name: Name) -> Point { @points.get(name) else fail Refusal.missing }

// In the order of their points.
pub fn Addresses.within(self, region: Region) -> List<Address> {
  var found = List<Address>()
  for strip in region.strips {
    for row in @points.all_by(it => it.position).from(strip.left).through(strip.right) {
      if strip.has(row.value()) { found.push(Address { name: row.key(), point: row.value() }) }
    }
  }

  found
}

// Adds each address, or moves it if it's already registered. If this fails, discard the change.
pub fn Addresses.register(edit self, batch: [Address]) {
  for address in batch { @points.put(address.name, address.point) }
  Limit.addresses.check(@size())
}

pub fn Addresses.unregister(edit self, name: Name) {
  if not @points.has(name) { fail Refusal.missing }
  @points.remove(name)
}
