// Checks that a draft fits the map, and puts it there.
part of zones

// Whether the draft edits a zone that someone else has drawn since it began, or may have dropped.
pub spec fn Zones.has_changed_under(self, draft: Draft, name: Name) -> Bool {
  draft.edits.has(name) and match @rows.row(name) {
    some(row) => row.revision > draft.base
    none => @drops.may_have_dropped(name, draft.base)
  }
}

// Whether every two zones whose bounds meet have passed the overlap check together.
pub spec fn Zones.is_checked(self) -> Bool {
  every a: Zone {
    every b: Zone {
      if @includes(a)
          and @includes(b)
          and a.name != b.name
          and a.shape.bounds.meets(b.shape.bounds) {
        layout.pass_together(a, b)
      }
    }
  }
}

// If this fails, discard the change.
pub fn Zones.commit(edit self, draft: Draft) {
  // The map becomes the draft's map.
  claim if succeeds {
    every zone: Zone { @includes(zone) == (old self).would_include(draft, zone) }
  }

  // It runs the overlap check on any map, and that's enough to keep a checked map checked.
  claim if succeeds { layout.check_no_overlap returned _ }
  claim if succeeds and (old self).is_checked() { @is_checked() }

  // Nobody else has redrawn or dropped a zone that the draft edits.
  claim if succeeds {
    every name: Name { not (old self).has_changed_under(draft, name) }
  }

  // Every session that's already open will see what it drew as newer work, and nothing else.
  claim if succeeds {
    @revision > old @revision
      and every name, _ in draft.edits { (@rows.row(name)?.revision else @revision) == @revision }
  }

  claim if succeeds {
    every name: Name {
      draft.edits.has(name) or @rows.row(name) == (old @rows).row(name)
    }
  }

  // No open session can undo this commit or an earlier one, whenever it comes to edit their zones.
  claim if succeeds {
    every other: Draft {
      every name, _ in other.edits {
        if other.base <= old @revision
            and (draft.edits.has(name) or (old self).has_changed_under(other, name)) {
          @has_changed_under(other, name)
        }
      }
    }
  }

  // It puts no other zone in conflict, except one that would be added after a drop is forgotten.
  claim if succeeds {
    every other: Draft {
      every name: Name {
        if other.base <= old @revision and @has_changed_under(other, name) {
          draft.edits.has(name)
            or (old self).has_changed_under(other, name)
            or (@rows.row(name) is none and @drops.forgotten > other.base)
        }
      }
    }
  }

  plan = @plan(draft)
  @revision += 1
  @drops.record(draft.dropped(), @revision)
  for name, zone_edit in draft.edits {
    invariant every other: Name {
      if draft.edits.get(other) is some(done) and not _rest.has(other) {
        @rows.row(other)?.shape == done.shape
      } else {
        @rows.row(other) == (old @rows).row(other)
      }
    }

    @corners -= @shape_of(name)?.corners() else 0
    if zone_edit.shape is some(shape) {
      @corners += shape.corners()
      @rows.put(name, Row { shape, revision: @revision })
    } else {
      @rows.remove(name)
    }
  }

  prove every zone: Zone { @includes(zone) == (old self).would_include(draft, zone) }
  proof if (old self).is_checked() { stays_checked(old self, self, draft, plan) }
  Limit.zones.check(@size())
  Limit.map_corners.check(@corners)
}

// What a draft would do to the map. Nothing outside the region would change.
pub data Plan {
  region: Region,
  before: List<Zone>,  // the zones that are in or near the region
  after: List<Zone>,
}

// Whether the plan has all the zones, and only those, that are in its region before and after, and
// that region has all that the draft adds or takes away.
pub spec fn Zones.is_plan(self, draft: Draft, plan: Plan) -> Bool {
  every zone: Zone {
    is_near = plan.region.touches(zone.shape.bounds)
    plan.before.has(zone) == (@includes(zone) and is_near)
      and plan.after.has(zone) == (@would_include(draft, zone) and is_near)
      and (plan.region.encloses(zone.shape.bounds) or not @is_edited(draft, zone))
  }
}

// Whether it's the old or the new version of a zone that the draft edits.
spec fn Zones.is_edited(self, draft: Draft, zone: Zone) -> Bool {
  draft.draws(zone) or (@includes(zone) and draft.edits.has(zone.name))
}

// Fails if the draft doesn't fit this map.
pub fn Zones.plan(self, draft: Draft) -> Plan {
  // The zones that would be near the draft have passed the overlap check, and none is in conflict.
  claim if succeeds {
    @is_plan(draft, result) and layout.check_no_overlap(result.after) returned _
  }

  claim if succeeds {
    every name: Name { not @has_changed_under(draft, name) }
  }

  // It's only refused for a real conflict, or for an overlap among zones that would be on the map.
  claim if fails {
    (any name: Name { @has_changed_under(draft, name) }) or layout.check_no_overlap failed _
  }

  claim if fails :conflict(_) {
    any name: Name { @has_changed_under(draft, name) }
  }

  claim before layout.check_no_overlap(zones) {
    layout.have_distinct_names(zones) and every zone in zones { @would_include(draft, zone) }
  }

  for name, _ in draft.edits {
    has_changed = match @rows.get(name) {
      some(row) => row.revision > draft.base
      none => @drops.may_have_dropped(name, draft.base)
    }

    if has_changed { fail Refusal.conflict(name) }
  }

  region = @region_of(draft)
  before = @meeting(region)
  after = draft.applied_to(before)
  layout.check_no_overlap(after)
  Plan { region, before, after }
}

// A region that covers every zone of the draft, both as it is and as it would be.
fn Zones.region_of(self, draft: Draft) -> Region {
  claim every zone: Zone {
    if @is_edited(draft, zone) { result.encloses(zone.shape.bounds) }
  }

  Region.covering(
    draft.edits.filter_map((name, _) => @shape_of(name)?.bounds)
      + draft.edits.filter_map((_, zone_edit) => zone_edit.shape?.bounds)
  )
}
