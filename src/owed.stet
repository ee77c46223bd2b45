// The zones whose edits a session was refused. Its draft can't commit while it owes any.
import ./names { Name }
import ./refusal { Refusal }

const max_names = 10_000

pub type Owed {
  names: Set<Name> = Set(),
  has_unnamed: Bool = false,  // whether "-" is owed, which no edit settles
}

// Whether this name is owed, where none stands for "-".
pub spec fn Owed.has(self, zone: Name?) -> Bool {
  if zone is some(name) { @names.has(name) } else { @has_unnamed }
}

pub spec fn Owed.is_empty(self) -> Bool {
  every zone: Name? { not @has(zone) }
}

pub fn Owed.new() -> Owed { Owed {} }

// `zone` is none if the request wasn't an edit of one zone, or had no valid name.
pub fn Owed.add(edit self, zone: Name?) {
  if zone is some(name) and (@names.size < max_names or @names.has(name)) {
    @names.add(name)
  } else {
    @has_unnamed = true
  }
}

pub fn Owed.settle(edit self, zone: Name?) {
  if zone is some(name) { @names.swap_remove(name) } else { @has_unnamed = false }
}

// Fails with the first that's owed in byte order, where "-" comes before any name.
pub fn Owed.check_none(self) {
  claim succeeds == @is_empty()

  if @has_unnamed { fail Refusal.incomplete(none) }
  if @names.is_empty() { return }

  // The names aren't copied to a list, since there may be no memory to spare.
  var first = 0
  for at in 1..@names.size {
    if @names.key_at(at) < @names.key_at(first) { first = at }
  }

  fail Refusal.incomplete(@names.key_at(first))
}
