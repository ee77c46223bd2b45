// Shows that checking the zones near a draft is as good as checking the whole map.
part of zones

// If the draft drew either of two zones whose bounds meet, the plan has them both. Otherwise they
// were both on the map before.
proof fn stays_checked(before: Zones, after: Zones, draft: Draft, plan: Plan) {
  require before.is_checked(), before.is_plan(draft, plan)
  require layout.check_no_overlap(plan.after) returns _
  require every zone: Zone { after.includes(zone) == before.would_include(draft, zone) }

  claim after.is_checked()
}

// In the plan's region, its zones say as much about a point as the whole map does.
pub proof fn plan_decides(zones: Zones, draft: Draft, plan: Plan, point: Point) {
  require zones.is_plan(draft, plan), plan.region.has(point)

  claim every holder: Name? {
    layout.is_holder(plan.before, point, holder) == zones.gives(point, holder)
  }

  claim every holder: Name? {
    layout.is_holder(plan.after, point, holder) == zones.would_give(draft, point, holder)
  }
}

// And outside it, no point changes zones.
pub proof fn rest_is_unchanged(zones: Zones, draft: Draft, plan: Plan, point: Point) {
  require zones.is_plan(draft, plan), not plan.region.has(point)

  claim every holder: Name? {
    zones.gives(point, holder) == zones.would_give(draft, point, holder)
  }
}

// A point belongs to just one zone, or to none.
pub proof fn gives_one_zone(zones: Zones, point: Point, a: Name?, b: Name?) {
  claim if zones.gives(point, a) and zones.gives(point, b) { a == b }
}

pub proof fn would_give_one_zone(zones: Zones, draft: Draft, point: Point, a: Name?, b: Name?) {
  claim if zones.would_give(draft, point, a) and zones.would_give(draft, point, b) { a == b }
}
