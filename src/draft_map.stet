// The draft's map, which is the committed one with a draft's edits applied.
part of zones

// Whether the zone would be on the map if the draft were committed.
pub spec fn Zones.would_include(self, draft: Draft, zone: Zone) -> Bool {
  if draft.edits.has(zone.name) { draft.draws(zone) } else { @includes(zone) }
}

// What `gives` would say if the draft were committed.
pub spec fn Zones.would_give(self, draft: Draft, point: Point, holder: Name?) -> Bool {
  (every zone: Zone {
    if @would_include(draft, zone) and zone.shape.covers(point) {
      holder is some(name) and name <= zone.name
    }
  })
    and (holder is none or any zone: Zone {
      @would_include(draft, zone) and zone.shape.covers(point) and holder == zone.name
    })
}

pub fn Zones.shape_in(self, draft: Draft, name: Name) -> Frozen<Shape>? {
  claim every shape: Frozen<Shape> {
    (result == shape) == @would_include(draft, Zone { name, shape })
  }

  if draft.edits.get(name) is some(zone_edit) { zone_edit.shape } else { @shape_of(name) }
}

// The zones whose bounds meet the region.
pub fn Zones.meeting_in(self, draft: Draft, region: Region) -> List<Zone> {
  claim every zone: Zone {
    result.has(zone) == (@would_include(draft, zone) and region.touches(zone.shape.bounds))
  }

  draft.applied_to(@meeting(region)).filter(zone => region.meets(zone.shape.bounds))
}
