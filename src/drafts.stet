// The edits of one session. They belong to its connection, and nobody else sees them until they're
// committed.
import ./layout { Zone }
import ./names { Name }
import ./refusal { Limit, Refusal }
import ./shapes { Shape }

// The map's revision goes up by one with each commit.
pub type Revision = Int

pub data Edit {
  shape: Frozen<Shape>?,  // none if the zone is to be dropped
  did_exist: Bool,        // whether the zone was on the map when the session first edited it
}

pub type Draft {
  pub readonly base: Revision,  // the map's revision when the session began
  pub readonly edits: Map<Name, Edit> = Map(),
  corners: Int = 0,
}
  claim @corners == @edits.values().sum(zone_edit => zone_edit.exact_corners())
  claim @corners <= Limit.draft_corners.max and @edits.size <= Limit.draft_zones.max

spec fn Edit.exact_corners(self) -> Int {
  claim result >= 0

  if @shape is some(shape) { shape.rings.sum(ring => ring.size) } else { 0 }
}

pub fn Draft.new(base: Revision) -> Draft {
  claim result.base == base and result.edits.is_empty()

  Draft { base }
}

// Whether this is the same draft as `before`, apart from its edit of one zone.
spec fn Draft.differs_only_at(self, before: Draft, name: Name) -> Bool {
  @base == before.base and every other: Name {
    other == name or @edits.get(other) == before.edits.get(other)
  }
}

pub fn Draft.draw(edit self, name: Name, take shape: Frozen<Shape>, is_on_map: Bool) {
  claim if fails { identical(self, old self) }
  claim @differs_only_at(old self, name)

  // Drawing a zone again doesn't forget that it was there, or a DROP would only take that back.
  claim if succeeds {
    @edits.get(name) is some(drawn)
      and drawn.shape == old shape
      and drawn.did_exist == ((old @edits).get(name)?.did_exist else is_on_map)
  }

  @set(name, Edit { shape, did_exist: @edits.get(name)?.did_exist else is_on_map })
}

pub fn Draft.drop(edit self, name: Name, is_on_map: Bool) {
  claim if fails { identical(self, old self) }
  claim @differs_only_at(old self, name)

  // Dropping a zone that the draft added just takes that back.
  claim if succeeds {
    if (old @edits).get(name)?.did_exist else is_on_map {
      @edits.get(name) == Edit { shape: none, did_exist: true }
    } else {
      not @edits.has(name)
    }
  }

  match @edits.get(name) {
    none if is_on_map => @set(name, Edit { shape: none, did_exist: true })
    some(Edit { shape: some(_), did_exist: true }) =>
      @set(name, Edit { shape: none, did_exist: true })
    some(Edit { shape: some(shape), did_exist: false }) => {
      @corners -= shape.corners()
      @edits.swap_remove(name)
    }
    else => fail Refusal.missing
  }
}

// What a request makes of a zone. The shape is none if it drops the zone.
pub data Redraw { name: Name, shape: Frozen<Shape>?, is_on_map: Bool }

// What `draw` or `drop` would leave in the draft.
pub spec fn Draft.edit_for(self, redraw: Redraw) -> Edit? {
  did_exist = @edits.get(redraw.name)?.did_exist else redraw.is_on_map
  if redraw.shape is not none or did_exist { Edit { shape: redraw.shape, did_exist } } else { none }
}

// The draft after a `draw` or a `drop` of each zone. Only that result is held to the quotas.
pub fn Draft.after(self, redraws: [Redraw]) -> Draft {
  claim if succeeds {
    result.base == @base and every name: Name {
      result.edits.get(name) == @edits.get(name) or any redraw in redraws { redraw.name == name }
    }
  }

  // If a zone is given twice, one of the two counts.
  claim if succeeds {
    every given in redraws {
      any redraw in redraws {
        redraw.name == given.name and result.edits.get(given.name) == @edit_for(redraw)
      }
    }
  }

  var edits = copy @edits
  for at, redraw in redraws {
    invariant every name: Name {
      edits.get(name) == @edits.get(name) or any done in redraws[..at] { done.name == name }
    }

    invariant every given in redraws[..at] {
      any done in redraws[..at] {
        done.name == given.name and edits.get(given.name) == @edit_for(done)
      }
    }

    did_exist = @edits.get(redraw.name)?.did_exist else redraw.is_on_map
    if redraw.shape is none and not did_exist {
      edits.swap_remove(redraw.name)
    } else {
      edits[redraw.name] = Edit { shape: redraw.shape, did_exist }
    }
  }

  corners = edits.values().sum(zone_edit => zone_edit.corners())
  Limit.draft_corners.check(corners)
  Limit.draft_zones.check(edits.size)
  Draft { base: @base, edits, corners }
}

fn Draft.set(edit self, name: Name, take new_edit: Edit) {
  corners = @corners - (@edits.get(name)?.corners() else 0) + new_edit.corners()
  Limit.draft_corners.check(corners)
  if not @edits.has(name) { Limit.draft_zones.check(@edits.size + 1) }
  @corners = corners
  @edits[name] = new_edit
}

fn Edit.corners(self) -> Int { @shape?.corners() else 0 }

pub fn Draft.only_drops(self) -> Bool { @corners == 0 }

pub fn Draft.dropped(self) -> List<Name> {
  claim every name: Name {
    result.has(name) == (@edits.get(name) is some(zone_edit) and zone_edit.shape is none)
  }

  @edits.filter_map((name, zone_edit) => if zone_edit.shape is none { name } else { none })
}

pub spec fn Draft.draws(self, zone: Zone) -> Bool { @edits.get(zone.name)?.shape == zone.shape }

// What these zones become: the ones that the draft leaves alone, and all that it draws.
pub fn Draft.applied_to(self, zones: [Zone]) -> List<Zone> {
  claim every zone: Zone {
    result.has(zone) == (@draws(zone) or (zones.has(zone) and not @edits.has(zone.name)))
  }

  claim if layout.have_distinct_names(zones) { layout.have_distinct_names(result) }

  zones.filter(zone => not @edits.has(zone.name))
    + @edits.filter_map((name, zone_edit) => Zone { name, shape: try zone_edit.shape })
}
