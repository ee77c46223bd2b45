// The registered addresses. An address's zone isn't stored, so it can't be out of date.
import server/store
import ./grid { Point }
import ./names { Name }
import ./refusal { Limit, Refusal }

pub data Address { name: Name, point: Point }

pub type Addresses { points: store.Table<Name, Point> = store.Table() }

pub Addresses is store.Tables

pub fn Addresses.new() -> Addresses { Addresses {} }

pub fn Addresses.size(self) -> Size { @points.size() }

pub fn Addresses.point_of(self, name: Name) -> Point { @points.get(name) else fail Refusal.missing }

// Adds each address, or moves it if it's already registered. If this fails, discard the change.
pub fn Addresses.register(edit self, batch: [Address]) {
  for address in batch { @points.put(address.name, address.point) }
  Limit.addresses.check(@size())
}

pub fn Addresses.unregister(edit self, name: Name) {
  if not @points.has(name) { fail Refusal.missing }
  @points.remove(name)
}
