// The addresses whose zone a draft would change.
import ./addresses { Address, have_distinct_names }
import ./names { Name }

// In the order that a preview lists them, worst first.
pub type Kind =
  | stranded  // It would be left in no zone.
  | lost      // Its zone would lose it to another.
  | gained    // It's in no zone, and would be in one.

pub data Move { address: Address, from: Name?, to: Name? } where from != to

pub fn Move.kind(self) -> Kind {
  claim (result == :stranded) == (@to is none) and (result == :gained) == (@from is none)

  if @to is none { :stranded } else if @from is none { :gained } else { :lost }
}

// It's worked out whole, so that its pages agree with each other whatever happens between them.
pub data Preview { moves: List<Move> }

pub spec fn Preview.lists(self, address: Address, from: Name?, to: Name?) -> Bool {
  any move in @moves {
    move.address == address and move.from == from and move.to == to
  }
}

// The stranded come first, then the lost and the gained, each by name and with no name twice.
pub spec fn Preview.is_in_order(self) -> Bool {
  every i in 0..@moves.size {
    every j in 0..i {
      (a, b) = (@moves[j], @moves[i])
      a.address.name != b.address.name
        and if a.kind() == b.kind() {
          a.address.name < b.address.name
        } else {
          a.kind() == :stranded or b.kind() == :gained
        }
    }
  }
}

// `before` and `after` have each address's zone, at that address's position.
pub fn Preview.new(addresses: [Address], before: [Name?], after: [Name?]) -> Preview {
  require before.size == addresses.size and after.size == addresses.size

  // An address is listed, with the right two zones, just if they differ.
  claim every i, address in addresses {
    if before[i] != after[i] { result.lists(address, before[i], after[i]) }
  }

  claim every move in result.moves {
    any i in 0..addresses.size {
      move.address == addresses[i] and move.from == before[i] and move.to == after[i]
    }
  }

  claim result.moves.size == range_list(0, addresses.size).count(i => before[i] != after[i])
  claim if have_distinct_names(addresses) { result.is_in_order() }

  var moves = List<Move>()
  for i, address in addresses {
    invariant every move in moves {
      any j in 0..i { move.address == addresses[j] }
    }

    invariant if have_distinct_names(addresses) {
      every m in 0..moves.size {
        every n in 0..m { moves[m].address.name != moves[n].address.name }
      }
    }

    if before[i] != after[i] { moves.push(Move { address, from: before[i], to: after[i] }) }
  }

  moves.sort_by(move => (Int(move.kind()), move.address.name[..]))
  Preview { moves }
}

pub fn Preview.count(self, kind: Kind) -> Size { @moves.count(move => move.kind() == kind) }

// The page is short, or empty, if the list ends first.
pub fn Preview.page(self, offset: Size, count: Size) -> [Move] {
  claim result == @moves[min(offset, @moves.size)..min(offset + count, @moves.size)]

  if offset >= @moves.size { return [] }
  @moves[offset..].first_items(count)
}
