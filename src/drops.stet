// The zones that were dropped lately, so that a session which began before doesn't bring them back.
import server/store
import ./drafts { Revision }
import ./names { Name }

const max_remembered = 100_000

data DropIndexes { revision: store.Index<Revision> }

DropIndexes is store.Indexes<Name, Revision> {
  fn add_keys(edit self, _name: Name, revision: Revision) { @revision.add(revision) }
}

pub type Drops {
  // The commit that last dropped each name. It isn't saved, since no session outlives the server.
  latest: store.Table<Name, Revision, store.Unsaved, DropIndexes> = store.Table(),
  pub readonly forgotten: Revision = 0,  // the last commit to have had a drop forgotten
}

pub Drops is store.Tables

pub fn Drops.new() -> Drops { Drops {} }

// Whether a commit after `base` dropped this name, or dropped one that has been forgotten.
pub fn Drops.may_have_dropped(self, name: Name, base: Revision) -> Bool {
  @forgotten > base or (@latest.get(name) is some(revision) and revision > base)
}

// Notes the names that a commit dropped, and forgets the oldest that there's no room for.
pub fn Drops.record(edit self, dropped: [Name], revision: Revision) {
  // No drop is lost without a trace, and none is made up unless one has been forgotten.
  claim every name: Name {
    every base: Revision {
      if base < revision {
        @may_have_dropped(name, base)
          == (dropped.has(name) or (old self).may_have_dropped(name, base) or @forgotten > base)
      }
    }
  }

  for name in dropped { @latest.put(name, revision) }

  excess = @latest.size() - max_remembered
  if excess <= 0 { return }
  for (name, dropped_by) in @latest.all_by(it => it.revision).limit(excess).to_list() {
    @forgotten = max(@forgotten, dropped_by)
    @latest.remove(name)
  }
}
