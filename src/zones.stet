// The committed map. Only `Zones.commit` changes it.
import server/store
import ./drafts { Draft, Revision }
import ./layout { Zone }
import ./names { Name }
import ./refusal { Limit, Refusal }
import ./shapes { Shape }

data Row {
  shape: Frozen<Shape>,
  revision: Revision,  // the commit that drew it
}

pub type Zones {
  rows: store.Table<Name, Row> = store.Table(),
  pub readonly revision: Revision = 0,
  pub readonly corners: Int = 0,
}

pub Zones is store.Tables

pub fn Zones.new() -> Zones { Zones {} }

pub fn Zones.size(self) -> Size { @rows.size() }

pub fn Zones.has(self, name: Name) -> Bool { @rows.has(name) }

pub fn Zones.shape_of(self, name: Name) -> Frozen<Shape>? { @rows.get(name)?.shape }

pub fn Zones.names_after(self, name: Name?, count: Int) -> List<Name> {
  @rows.all().after(name).limit(count).keys()
}

// If this fails, discard the change.
pub fn Zones.commit(edit self, draft: Draft) {
  @check(draft)
  @revision += 1
  for name, zone_edit in draft.edits {
    @corners -= @shape_of(name)?.corners() else 0
    if zone_edit.shape is some(shape) {
      @corners += shape.corners()
      @rows.put(name, Row { shape, revision: @revision })
    } else {
      @rows.remove(name)
    }
  }

  Limit.zones.check(@size())
  Limit.map_corners.check(@corners)
}

fn Zones.check(self, draft: Draft) {
  for name, zone_edit in draft.edits {
    if draft.conflicts(zone_edit, @rows.get(name)?.revision) { fail Refusal.conflict(name) }
  }

  zones = @rows.all().map(row => Zone { name: row.key(), shape: row.value().shape })
  layout.check_no_overlap(draft.applied_to(zones))
}
