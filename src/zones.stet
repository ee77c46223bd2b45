// The committed map. Its parts search it, show it as a draft would leave it, and commit to it. Only
// `Zones.commit` changes it.
part commit, commit_proofs, draft_map, search, search_proofs

import server/store
import ./borders { Border }
import ./bounds { Bounds, Region }
import ./cells { Cell, CellKey }
import ./distances { Distance }
import ./drafts { Draft, Revision }
import ./drops { Drops }
import ./edges { Edge }
import ./grid { Point }
import ./layout { Zone }
import ./leads { Lead, Leads }
import ./names { Name }
import ./refusal { Limit, Refusal }
import ./shapes { Shape }

data Row {
  shape: Frozen<Shape>,
  revision: Revision,  // the commit that drew it
}

data RowIndexes { cell: store.Index<CellKey> }

RowIndexes is store.Indexes<Name, Row> {
  fn add_keys(edit self, _name: Name, row: Row) {
    // With a loop here, a proof wouldn't know which rows are in a range of the index.
    keys = cells.covering(row.shape.bounds)
    @cell.add(keys[0])
    @cell.add(keys[1])
    @cell.add(keys[2])
    @cell.add(keys[3])
  }
}

pub type Zones {
  rows: store.Table<Name, Row, store.InMemory, RowIndexes> = store.Table(),
  drops: Drops = Drops.new(),
  pub readonly revision: Revision = 0,
  pub readonly corners: Int = 0,
}

pub Zones is store.Tables

pub fn Zones.new() -> Zones { Zones {} }

pub fn Zones.size(self) -> Size { @rows.size() }

pub fn Zones.has(self, name: Name) -> Bool { @rows.has(name) }

pub fn Zones.shape_of(self, name: Name) -> Frozen<Shape>? { @rows.get(name)?.shape }

pub fn Zones.names_after(self, name: Name?, count: Int) -> List<Name> {
  @rows.all().after(name).limit(count).keys()
}

// Whether the map has this name with this shape.
pub spec fn Zones.includes(self, zone: Zone) -> Bool { @rows.row(zone.name)?.shape == zone.shape }

// Whether a point belongs to this zone, or to none, going by every zone on the map.
pub spec fn Zones.gives(self, point: Point, holder: Name?) -> Bool {
  (every zone: Zone {
    if @includes(zone) and zone.shape.covers(point) { holder is some(name) and name <= zone.name }
  })
    and (holder is none or any zone: Zone {
      @includes(zone) and zone.shape.covers(point) and holder == zone.name
    })
}
