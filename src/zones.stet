// The committed map. Only `Zones.commit` changes it.
import server/store
import ./borders { Border }
import ./bounds { Bounds, Region }
import ./cells { Cell, CellKey }
import ./distances { Distance }
import ./drafts { Draft, Revision }
import ./grid { Point }
import ./layout { Zone }
import ./names { Name }
import ./refusal { Limit, Refusal }
import ./shapes { Shape }

// A cell with no more zones than this in it isn't worth searching in parts.
const few_zones = 8

data Row {
  shape: Frozen<Shape>,
  revision: Revision,  // the commit that drew it
}

data RowIndexes { cell: store.Index<CellKey> }

RowIndexes is store.Indexes<Name, Row> {
  fn add_keys(edit self, _name: Name, row: Row) {
    for cell in cells.covering(row.shape.bounds) { @cell.add(cell.key()) }
  }
}

pub type Zones {
  rows: store.Table<Name, Row, store.InMemory, RowIndexes> = store.Table(),
  pub readonly revision: Revision = 0,
  pub readonly corners: Int = 0,
}

pub Zones is store.Tables

pub fn Zones.new() -> Zones { Zones {} }

pub fn Zones.size(self) -> Size { @rows.size() }

pub fn Zones.has(self, name: Name) -> Bool { @rows.has(name) }

pub fn Zones.shape_of(self, name: Name) -> Frozen<Shape>? { @rows.get(name)?.shape }

pub fn Zones.names_after(self, name: Name?, count: Int) -> List<Name> {
  @rows.all().after(name).limit(count).keys()
}

// ## Searching

pub fn Zones.holder(self, point: Point) -> Name? {
  layout.holder(@meeting(Region.covering([Bounds.of_point(point)])), point)
}

// What's still to be searched, and the least distance that anything in it can have.
type Lead = cell(Cell) | zone(Zone)
type Leads = Heap<(Distance, Lead)>

// Returns none if the map is empty.
pub fn Zones.nearest_border(self, point: Point) -> Border? {
  var best: Border? = none, seen = Set<Name>(), leads = Leads()
  leads.push((Distance { whole: 0 }, :cell(cells.root)), is_nearer)
  while leads.pop(is_nearer) is some((at_least, lead)) {
    if best is some(border) and border.distance.is_less_than(at_least) { break }
    match lead {
      :zone(zone) => {
        border = borders.nearest_of(zone, point)
        if best.map(rival => border.beats(rival)) else true { best = border }
      }
      :cell(cell) => {
        (zones, children) = @open(cell)
        for zone in zones {
          if not seen.add(zone.name) { continue }
          leads.push((distances.to_bounds(point, zone.shape.bounds), :zone(zone)), is_nearer)
        }

        for child in children {
          leads.push((distances.to_bounds(point, child.bounds()), :cell(child)), is_nearer)
        }
      }
    }
  }

  best
}

fn is_nearer(a: (Distance, Lead), b: (Distance, Lead)) -> Bool { a.0.is_less_than(b.0) }

// The zones whose bounds meet the region.
fn Zones.meeting(self, region: Region) -> List<Zone> {
  var found = Map<Name, Zone>(), pending: List<Cell> = [cells.root]
  while pending.pop() is some(cell) {
    if not region.meets(cell.bounds()) { continue }
    (zones, children) = @open(cell)
    for zone in zones {
      if region.meets(zone.shape.bounds) { found[zone.name] = zone }
    }

    pending.extend(children)
  }

  found.values()
}

// Returns some of the zones that are filed in or inside a cell, and the cells that have the rest.
fn Zones.open(self, cell: Cell) -> (List<Zone>, List<Cell>) {
  inside = @rows
    .all_by(it => it.cell)
    .from(cell.key())
    .through(cell.last_key())
    .limit(few_zones + 1)
    .map(row => Zone { name: row.key(), shape: row.value().shape })
  if inside.size <= few_zones { return (inside, []) }

  own = @rows
    .all_with_key(it => it.cell, cell.key())
    .map(row => Zone { name: row.key(), shape: row.value().shape })
  (own, cell.children())
}

// ## Committing

// If this fails, discard the change.
pub fn Zones.commit(edit self, draft: Draft) {
  claim if succeeds {
    every name: Name {
      match draft.edits.get(name) {
        // What the draft drew or dropped is on the map, and didn't replace anyone's newer work.
        some(zone_edit) => @rows.row(name)?.shape == zone_edit.shape
          and ((old @rows).row(name)?.revision else draft.base) <= draft.base
        none => @rows.row(name) == (old @rows).row(name)
      }
    }
  }

  // Every session that's already open will see what it drew as newer work.
  claim if succeeds {
    @revision > old @revision
      and every name, _ in draft.edits { (@rows.row(name)?.revision else @revision) == @revision }
  }

  claim if succeeds { layout.check_no_overlap returned _ }

  _ = @plan(draft)
  @revision += 1
  for name, zone_edit in draft.edits {
    @corners -= @shape_of(name)?.corners() else 0
    if zone_edit.shape is some(shape) {
      @corners += shape.corners()
      @rows.put(name, Row { shape, revision: @revision })
    } else {
      @rows.remove(name)
    }
  }

  Limit.zones.check(@size())
  Limit.map_corners.check(@corners)
}

// What a draft would do to the map. Nothing outside the region would change.
pub data Plan {
  region: Region,
  before: List<Zone>,  // the zones that are in or near the region
  after: List<Zone>,
}

// Fails if the draft doesn't fit this map.
pub fn Zones.plan(self, draft: Draft) -> Plan {
  claim if succeeds {
    every name, _ in draft.edits { (@rows.row(name)?.revision else draft.base) <= draft.base }
  }

  claim if succeeds { layout.check_no_overlap returned _ }

  for name, zone_edit in draft.edits {
    if draft.conflicts(zone_edit, @rows.get(name)?.revision) { fail Refusal.conflict(name) }
  }

  region = @region_of(draft)
  before = @meeting(region)
  after = draft.applied_to(before)
  layout.check_no_overlap(after)
  Plan { region, before, after }
}

// A region that covers every zone of the draft, both as it is and as it would be.
fn Zones.region_of(self, draft: Draft) -> Region {
  Region.covering(
    draft.edits.filter_map((name, _) => @shape_of(name)?.bounds)
      + draft.edits.filter_map((_, zone_edit) => zone_edit.shape?.bounds)
  )
}
