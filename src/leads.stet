// What a search for the nearest border has still to look at, nearest first.
import ./bounds { Bounds }
import ./cells { Cell }
import ./distances { Distance, squared_gap }
import ./grid { Point }
import ./layout { Zone }

pub type Lead = cell(Cell) | zone(Zone)

pub fn Lead.bounds(self) -> Bounds {
  match self {
    :cell(cell) => cell.bounds()
    :zone(zone) => zone.shape.bounds
  }
}

// A lead, with the least distance that anything in it can have.
type Entry = (Distance, Lead)

// The distance to some bounds has no fraction.
fn is_nearer(a: Entry, b: Entry) -> Bool { a.0.whole < b.0.whole }

pub type Leads { pub readonly point: Point, heap: Heap<Entry> = Heap() }
  claim is_heap(@heap.items(), is_nearer)
  claim every (at_least, lead) in @heap.items() {
    at_least.whole == squared_gap(@point, lead.bounds()) and at_least.remainder == 0
  }

pub spec fn Leads.has(self, lead: Lead) -> Bool {
  any entry in @heap.items() { entry.1 == lead }
}

pub fn Leads.new(point: Point) -> Leads {
  claim result.point == point and every lead: Lead { not result.has(lead) }

  Leads { point }
}

pub fn Leads.push(edit self, take lead: Lead) {
  claim @point == old @point
  claim every other: Lead { @has(other) == ((old self).has(other) or other == old lead) }

  @heap.push((distances.to_bounds(@point, lead.bounds()), lead), is_nearer)
}

pub fn Leads.pop(edit self) -> Entry? {
  claim @point == old @point
  claim every lead: Lead {
    (old self).has(lead) == (@has(lead) or (result is some((_, first)) and first == lead))
  }

  claim every lead: Lead {
    if (old self).has(lead) {
      result is some((at_least, _))
        and at_least.remainder == 0
        and at_least.whole <= squared_gap(@point, lead.bounds())
    }
  }

  @heap.pop(is_nearer)
}
