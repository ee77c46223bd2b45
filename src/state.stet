// All that the server saves.
part preview_proofs

import server/rules
import server/saved_state
import server/store
import ./addresses { Address, Addresses }
import ./drafts { Draft }
import ./layout { Zone }
import ./memory
import ./names { Name }
import ./previews { Preview }
import ./refusal { Refusal }
import ./work { stoppable }
import ./writes { Write }
import ./zones { Plan, Zones }

pub type State { pub addresses: Addresses = Addresses.new(), pub zones: Zones = Zones.new() }

pub State is store.Tables

pub State is saved_state.Stored {
  // The tables are private to zones.stet and addresses.stet, which check each change to them.
  fn rules(before: State, after: State, edit _tx: saved_state.Tx) {
    proved require if before.zones.is_checked() { after.zones.is_checked() }
  }
}

pub proof fn new_map_is_checked() { claim State {}.zones.is_checked() }

// Whether it lists, in order, just the addresses whose zone the draft would change.
spec fn State.is_exact(self, draft: Draft, preview: Preview) -> Bool {
  preview.is_in_order()
    and (every move in preview.moves {
      @addresses.has(move.address)
        and @zones.gives(move.address.point, move.from)
        and @zones.would_give(draft, move.address.point, move.to)
    })
    and every address: Address {
      every from: Name? {
        every to: Name? {
          if @addresses.has(address)
              and @zones.gives(address.point, from)
              and @zones.would_give(draft, address.point, to)
              and from != to {
            preview.lists(address, from, to)
          }
        }
      }
    }
}

// The sweep isn't proved, so the claims below suppose that its answers in this call were right.
spec fn sweeps_were_right() -> Bool {
  every layout.holders(zones, points) returned found { layout.are_holders(zones, points, found) }
}

// Fails if the draft doesn't fit the map, since zones that overlap wouldn't say who has an address.
pub fn State.preview(self, draft: Draft) -> Preview {
  claim if succeeds and sweeps_were_right() { @is_exact(draft, result) }

  plan = @zones.plan(draft)
  nearby = @addresses.within(plan.region)
  points = nearby.map(address => address.point)
  before = layout.holders(plan.before, points)
  after = layout.holders(plan.after, points)
  preview = Preview(nearby, before, after)
  proof if sweeps_were_right() {
    nearby_is_enough(self, draft, plan, nearby, before, after, preview)
  }

  preview
}

// Commits only if that moves exactly the addresses that `shown` lists. If this fails, discard the
// change.
pub fn State.commit_previewed(edit self, draft: Draft, shown: Preview) {
  claim if succeeds and sweeps_were_right() { (old self).is_exact(draft, shown) }
  claim if succeeds {
    every zone: Zone {
      @zones.includes(zone) == (old @zones).would_include(draft, zone)
    }
  }

  claim identical(@addresses, old @addresses)
  claim before Zones.commit(_, committed) { identical(committed, draft) }

  // It's stale just if a new preview would differ, and otherwise goes on as a plain commit does.
  claim if (old self).preview(draft) returns latest {
    if latest == shown { Zones.commit called } else { fails :stale }
  }

  if @preview(draft) != shown { fail Refusal.stale }
  @zones.commit(draft)
}

pub const database = saved_state.Database<State>.new()

fn State.rows(self) -> Int { @addresses.size() + @zones.size() }

// If this fails, discard the change.
fn State.apply(edit self, write: Write) {
  match write {
    :register(batch) => @addresses.register(batch)
    :unregister(name) => @addresses.unregister(name)
    :commit(draft, none) => @zones.commit(draft)
    :commit(draft, some(shown)) => @commit_previewed(draft, shown)
  }
}

// Makes the write on a copy of the latest State, and waits until that's on disk. If it's refused,
// the copy is discarded. Changes run one at a time.
pub fn change(write: Write) {
  // Only a commit changes the map, and with its own draft and preview.
  claim before Zones.commit(_, committed) {
    write is :commit(draft, _) and identical(committed, draft)
  }

  claim before State.commit_previewed(_, _, checked) {
    write is :commit(_, some(shown)) and shown == checked
  }

  room = memory.room_for(write, database.state().rows())
  stoppable(() => database.change(rules.no_caller(), (state, _) => {
    state.apply(write)
    room.check(state.rows())
  }))
}
