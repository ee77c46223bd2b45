// Shows that comparing the addresses and zones near a draft is as good as comparing them all.
part of state

proof fn nearby_is_enough(
  state: State,
  draft: Draft,
  plan: Plan,
  nearby: [Address],
  before: [Name?],
  after: [Name?],
  preview: Preview,
) {
  require state.zones.is_plan(draft, plan), preview.is_in_order()
  require before.size == nearby.size, after.size == nearby.size
  require every address: Address {
    nearby.has(address) == (state.addresses.has(address) and plan.region.has(address.point))
  }

  require every i, address in nearby {
    layout.is_holder(plan.before, address.point, before[i])
      and layout.is_holder(plan.after, address.point, after[i])
  }

  require every i, address in nearby {
    if before[i] != after[i] { preview.lists(address, before[i], after[i]) }
  }

  require every move in preview.moves {
    any i in 0..nearby.size {
      move.address == nearby[i] and move.from == before[i] and move.to == after[i]
    }
  }

  claim state.is_exact(draft, preview)

  prove every i, address in nearby {
    state.zones.gives(address.point, before[i])
      and state.zones.would_give(draft, address.point, after[i])
  } by {
    // A nearby address is in the region, where the plan has every zone that matters.
    zones.plan_decides(state.zones, draft, plan, address.point)
  }

  prove every address: Address {
    every from: Name? {
      every to: Name? {
        if state.addresses.has(address)
            and state.zones.gives(address.point, from)
            and state.zones.would_give(draft, address.point, to)
            and from != to {
          preview.lists(address, from, to)
        }
      }
    }
  } by {
    // An address that isn't nearby is outside the region, where nothing changes.
    if nearby.find(address) is some(i) {
      zones.gives_one_zone(state.zones, address.point, from, before[i])
      zones.would_give_one_zone(state.zones, draft, address.point, to, after[i])
    } else {
      zones.rest_is_unchanged(state.zones, draft, plan, address.point)
      zones.gives_one_zone(state.zones, address.point, from, to)
    }
  }
}
