// The zones that were dropped lately, so that a session which began before doesn't bring them back.
import server/store
import ./drafts { Revision }
import ./names { Name }

const max_remembered = 100_000

data DropIndexes { revision: store.Index<Revision> }

DropIndexes is store.Indexes<Name, Revision> {
  fn add_keys(edit self, _name: Name, revision: Revision) { @revision.add(revision) }
}

pub type Drops {
  // The commit that last dropped each name. It isn't saved, since no session outlives the server.
  latest: store.Table<Name, Revision, store.Unsaved, DropIndexes> = store.Table(),
  pub readonly forgotten: Revision = 0,  // the last commit to have had a drop forgotten
}

pub Drops is store.Tables

pub fn Drops.new() -> Drops { Drops {} }

// Whether a commit after `base` dropped this name, or dropped one that has been forgotten.
pub fn Drops.may_have_dropped(self, name: Name, base: Revision) -> Bool {
  @forgotten > base or (@latest.get(name) is some(revision) and revision > base)
}

pub fn Drops.record(edit self, name: Name, revision: Revision) {
  @latest.put(name, revision)
  if @latest.size() <= max_remembered { return }
  for (oldest, dropped_by) in @latest.all_by(it => it.revision).limit(1).to_list() {
    @forgotten = max(@forgotten, dropped_by)
    @latest.remove(oldest)
  }
}
