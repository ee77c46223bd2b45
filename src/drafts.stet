// The edits of one session. They belong to its connection, and nobody else sees them until they're
// committed.
import ./layout { Zone }
import ./names { Name }
import ./refusal { Limit, Refusal }
import ./shapes { Shape }

// The map's revision goes up by one with each commit.
pub type Revision = Int

pub data Edit {
  shape: Frozen<Shape>?,  // none if the zone is to be dropped
  did_exist: Bool,        // whether the zone was on the map when the session first edited it
}

// What a request makes of a zone. The shape is none if it drops the zone.
pub data Redraw { name: Name, shape: Frozen<Shape>?, is_on_map: Bool }

// What a draft's edits count for against its quotas.
data Usage { zones: Int = 0, corners: Int = 0 }

pub type Draft {
  pub readonly base: Revision,  // the map's revision when the session began
  pub readonly edits: Map<Name, Edit> = Map(),
  usage: Usage = Usage {},
}
  claim @usage.corners == @edits.values().sum(zone_edit => zone_edit.exact_corners())
  claim @usage.zones == @edits.size
  claim @usage.corners <= Limit.draft_corners.max and @edits.size <= Limit.draft_zones.max

spec fn Edit.exact_corners(self) -> Int {
  claim result >= 0

  if @shape is some(shape) { shape.rings.sum(ring => ring.size) } else { 0 }
}

pub fn Draft.new(base: Revision) -> Draft {
  claim result.base == base and result.edits.is_empty()

  Draft { base }
}

// Whether this is the same draft as `before`, apart from its edit of one zone.
spec fn Draft.differs_only_at(self, before: Draft, name: Name) -> Bool {
  @base == before.base and every other: Name {
    other == name or @edits.get(other) == before.edits.get(other)
  }
}

pub fn Draft.draw(edit self, name: Name, take shape: Frozen<Shape>, is_on_map: Bool) {
  claim if fails { identical(self, old self) }
  claim @differs_only_at(old self, name)

  // Drawing a zone again doesn't forget that it was there, or a DROP would only take that back.
  claim if succeeds {
    @edits.get(name) is some(drawn)
      and drawn.shape == old shape
      and drawn.did_exist == ((old @edits).get(name)?.did_exist else is_on_map)
  }

  @apply(name, shape, is_on_map)
}

pub fn Draft.drop(edit self, name: Name, is_on_map: Bool) {
  claim if fails { identical(self, old self) }
  claim @differs_only_at(old self, name)

  // Dropping a zone that the draft added just takes that back.
  claim if succeeds {
    if (old @edits).get(name)?.did_exist else is_on_map {
      @edits.get(name) == Edit { shape: none, did_exist: true }
    } else {
      not @edits.has(name)
    }
  }

  is_there = @edits.get(name).map(zone_edit => zone_edit.shape is not none) else is_on_map
  if not is_there { fail Refusal.missing }
  @apply(name, none, is_on_map)
}

// This works in place, so it's as quick in a full draft as in an empty one.
fn Draft.apply(edit self, name: Name, take shape: Frozen<Shape>?, is_on_map: Bool) {
  new_edit = @outcome(name, shape, is_on_map)
  usage = @usage.replacing(@edits.get(name), new_edit)
  usage.check_quotas()
  put(edit @edits, name, new_edit)
  @usage = usage
}

// What `draw` or `drop` would leave in the draft.
pub spec fn Draft.edit_for(self, redraw: Redraw) -> Edit? {
  did_exist = @edits.get(redraw.name)?.did_exist else redraw.is_on_map
  if redraw.shape is not none or did_exist { Edit { shape: redraw.shape, did_exist } } else { none }
}

// The draft after a `draw` or a `drop` of each zone. Only that result is held to the quotas.
pub fn Draft.after(self, redraws: [Redraw]) -> Draft {
  claim if succeeds {
    result.base == @base and every name: Name {
      result.edits.get(name) == @edits.get(name) or any redraw in redraws { redraw.name == name }
    }
  }

  // If a zone is given twice, one of the two counts.
  claim if succeeds {
    every given in redraws {
      any redraw in redraws {
        redraw.name == given.name and result.edits.get(given.name) == @edit_for(redraw)
      }
    }
  }

  var edits = copy @edits, usage = @usage
  for at, redraw in redraws {
    invariant usage.corners == edits.values().sum(zone_edit => zone_edit.exact_corners())
    invariant usage.zones == edits.size
    invariant every name: Name {
      edits.get(name) == @edits.get(name) or any done in redraws[..at] { done.name == name }
    }

    invariant every given in redraws[..at] {
      any done in redraws[..at] {
        done.name == given.name and edits.get(given.name) == @edit_for(done)
      }
    }

    new_edit = @outcome(redraw.name, redraw.shape, redraw.is_on_map)
    usage = usage.replacing(edits.get(redraw.name), new_edit)
    put(edit edits, redraw.name, new_edit)
  }

  usage.check_quotas()
  Draft { base: @base, edits, usage }
}

// The edit that a redraw leaves. To drop a zone that the draft added takes that back, and leaves
// none.
fn Draft.outcome(self, name: Name, take shape: Frozen<Shape>?, is_on_map: Bool) -> Edit? {
  did_exist = @edits.get(name)?.did_exist else is_on_map
  if shape is none and not did_exist { return none }
  Edit { shape, did_exist }
}

fn put(edit edits: Map<Name, Edit>, name: Name, take new_edit: Edit?) {
  if take new_edit is some(kept) { edits[name] = kept } else { edits.swap_remove(name) }
}

fn Usage.of(zone_edit: Edit?) -> Usage {
  Edit { shape, .. } = zone_edit else return Usage {}
  Usage { zones: 1, corners: shape?.corners() else 0 }
}

fn Usage.replacing(self, old_edit: Edit?, new_edit: Edit?) -> Usage {
  (freed, taken) = (Usage.of(old_edit), Usage.of(new_edit))
  Usage {
    zones: @zones - freed.zones + taken.zones,
    corners: @corners - freed.corners + taken.corners,
  }
}

fn Usage.check_quotas(self) {
  Limit.draft_corners.check(@corners)
  Limit.draft_zones.check(@zones)
}

pub fn Draft.draws_any(self) -> Bool { @edits.any((_, zone_edit) => zone_edit.shape is not none) }

pub fn Draft.dropped(self) -> List<Name> {
  claim every name: Name {
    result.has(name) == (@edits.get(name) is some(zone_edit) and zone_edit.shape is none)
  }

  @edits.filter_map((name, zone_edit) => if zone_edit.shape is none { name } else { none })
}

pub spec fn Draft.draws(self, zone: Zone) -> Bool { @edits.get(zone.name)?.shape == zone.shape }

// What these zones become: the ones that the draft leaves alone, and all that it draws.
pub fn Draft.applied_to(self, zones: [Zone]) -> List<Zone> {
  claim every zone: Zone {
    result.has(zone) == (@draws(zone) or (zones.has(zone) and not @edits.has(zone.name)))
  }

  claim if layout.have_distinct_names(zones) { layout.have_distinct_names(result) }

  zones.filter(zone => not @edits.has(zone.name))
    + @edits.filter_map((name, zone_edit) => Zone { name, shape: try zone_edit.shape })
}
