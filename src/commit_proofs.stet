// Shows that checking the zones near a draft is as good as checking the whole map.
part of zones

// If the draft drew either of two zones whose bounds meet, the plan has them both. Otherwise they
// were both on the map before.
proof fn stays_checked(before: Zones, after: Zones, draft: Draft, plan: Plan) {
  require before.is_checked(), before.is_plan(draft, plan)
  require layout.check_no_overlap(plan.after) returns _
  require every zone: Zone { after.includes(zone) == before.would_include(draft, zone) }

  claim after.is_checked()

  prove every a: Zone {
    every b: Zone {
      if after.includes(a)
          and after.includes(b)
          and a.shape.bounds.meets(b.shape.bounds)
          and (draft.draws(a) or draft.draws(b)) {
        plan.after.has(a) and plan.after.has(b)
      }
    }
  }
}
