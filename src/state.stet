// All that the server saves.
import server/rules
import server/saved_state
import server/store
import ./addresses { Addresses }
import ./drafts { Draft }
import ./layout
import ./previews { Preview }
import ./refusal { Refusal }
import ./zones { Zones }

pub type State { pub addresses: Addresses = Addresses.new(), pub zones: Zones = Zones.new() }

pub State is store.Tables

pub State is saved_state.Stored {
  // The tables are private to zones.stet and addresses.stet, which check each change to them.
  fn rules(before: State, after: State, edit _tx: saved_state.Tx) {
    proved require if before.zones.is_checked() { after.zones.is_checked() }
  }
}

pub proof fn new_map_is_checked() { claim State {}.zones.is_checked() }

// Fails if the draft doesn't fit the map, since zones that overlap wouldn't say who has an address.
pub fn State.preview(self, draft: Draft) -> Preview {
  plan = @zones.plan(draft)
  nearby = @addresses.within(plan.region)
  points = nearby.map(address => address.point)
  Preview(nearby, layout.holders(plan.before, points), layout.holders(plan.after, points))
}

// Commits only if that moves exactly the addresses that `shown` lists. If this fails, discard the
// change.
pub fn State.commit_previewed(edit self, draft: Draft, shown: Preview) {
  if @preview(draft) != shown { fail Refusal.stale }
  @zones.commit(draft)
}

pub const database = saved_state.Database<State>.new()

// Runs `apply` on a copy of the latest State, and waits until its edits are on disk. If it fails,
// they're discarded. Changes run one at a time.
pub fn change(apply: pure fn(edit State) fails Refusal uses nothing) {
  database.change(rules.no_caller(), (state, _) => apply(edit state))
}
