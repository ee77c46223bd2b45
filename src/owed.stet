// What a session owes for its refused requests. Its draft can't commit until all of that is
// settled, so a client that doesn't wait for the replies can't commit half of what it meant.
import ./names { Name }
import ./protocol { Line }
import ./refusal { Refusal }

const max_names = 10_000

pub type Debt =
  | zone(Name)  // An accepted DRAW or DROP of the zone settles this, and so does OVERLOOK.
  | dash        // This is "-", for a refusal that no edit makes good. Only OVERLOOK settles it.

pub Debt is Shown {
  fn text(self) -> Text {
    match self {
      :zone(name) => name
      :dash => "-"
    }
  }
}

// What a session owes if this line is refused, for whatever reason. That may be that there wasn't
// the memory to parse it, so this copies no more than a name.
pub fn for_refusing(line: Line) -> Debt? {
  match line {
    :blank => none
    :unknown => :dash  // It may be a mistyped edit.
    :command(command, arguments) => match command {
      :draw | :drop => if protocol.first_name(arguments) is some(name) {
        :zone(name)
      } else {
        :dash
      }
      :cut | :merge | :bend => :dash

      // The client may take this draft to be gone, and commit it with the next.
      :begin | :abort => :dash
      :overlook | :preview | :page | :commit | :register | :unregister => none
      :locate | :nearest | :address | :shape | :zones | :status => none
    }
  }
}

pub type Owed { names: Set<Name> = Set(), has_dash: Bool = false }

pub spec fn Owed.has(self, debt: Debt) -> Bool {
  match debt {
    :zone(name) => @names.has(name)
    :dash => @has_dash
  }
}

pub spec fn Owed.is_empty(self) -> Bool {
  every debt: Debt { not @has(debt) }
}

pub fn Owed.new() -> Owed { Owed {} }

// Once there's no room for another name, "-" is owed in its place.
pub fn Owed.add(edit self, debt: Debt) {
  match debt {
    :zone(name) if @names.size < max_names or @names.has(name) => @names.add(name)
    :zone(_) | :dash => @has_dash = true
  }
}

pub fn Owed.settle(edit self, debt: Debt) {
  match debt {
    :zone(name) => @names.swap_remove(name)
    :dash => @has_dash = false
  }
}

// Fails with the first that's owed in byte order, where "-" comes before any name.
pub fn Owed.check_none(self) {
  claim succeeds == @is_empty()

  if @has_dash { fail Refusal.incomplete(:dash) }
  if @names.is_empty() { return }

  // The names aren't copied to a list, since there may be no memory to spare.
  var first = 0
  for at in 1..@names.size {
    if @names.key_at(at) < @names.key_at(first) { first = at }
  }

  fail Refusal.incomplete(:zone(@names.key_at(first)))
}
