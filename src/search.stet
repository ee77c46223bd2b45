// Finds zones by where they are, through the index of cells.
part of zones

// A cell with no more zones than this in it isn't worth searching in parts.
const few_zones = 8

pub fn Zones.holder(self, point: Point) -> Name? {
  claim @gives(point, result)

  layout.holder(@meeting(Region.covering([Bounds.of_point(point)])), point)
}

// Returns none if the map is empty.
pub fn Zones.nearest_border(self, point: Point) -> Border? {
  claim if result is some(border) {
    any zone: Zone { @includes(zone) and border.is_of(zone, point) }
  }

  claim every zone: Zone {
    if @includes(zone) { result is some(border) and border.rules_out(zone, point) }
  }

  var best: Border? = none, seen = Set<Name>(), leads = Leads(point)
  leads.push(:cell(cells.root))
  proof root_stands_for_all(self, point)
  loop {
    invariant every zone: Zone {
      if leads.has(:zone(zone)) { @includes(zone) }
    }

    // Each zone has been ruled out, is a lead, or will be found under one.
    invariant every zone: Zone {
      if @includes(zone) {
        (best is some(border) and border.rules_out(zone, point))
          or leads.has(:zone(zone))
          or (not seen.has(zone.name)
            and any cell: Cell { leads.has(:cell(cell)) and @stands_for(cell, zone, point) })
      }
    }

    spec waiting = leads
    (at_least, lead) = leads.pop() else break
    if best is some(border) and border.distance.is_less_than(at_least) {
      proof rest_are_too_far(self, waiting, border, at_least)
      break
    }

    match lead {
      :zone(zone) => {
        border = borders.nearest_of(zone, point)
        proof if best is some(rival) { winner_rules_out_more(border, rival, point) }
        proof if best is some(rival) { winner_rules_out_more(rival, border, point) }
        if best.map(rival => border.beats(rival)) else true { best = border }
      }
      :cell(cell) => @follow(cell, edit leads, edit seen)
    }
  }

  best
}

// Adds leads for all that's filed in or inside a cell, apart from the zones that have been `seen`.
fn Zones.follow(self, cell: Cell, edit leads: Leads, edit seen: Set<Name>) {
  claim leads.point == old leads.point
  claim every lead: Lead {
    if (old leads).has(lead) { leads.has(lead) }
  }

  claim every zone: Zone {
    if leads.has(:zone(zone)) { (old leads).has(:zone(zone)) or @includes(zone) }
  }

  claim every zone: Zone {
    if @includes(zone) and seen.has(zone.name) {
      (old seen).has(zone.name) or leads.has(:zone(zone))
    }
  }

  claim every zone: Zone {
    if @stands_for(cell, zone, leads.point) {
      seen.has(zone.name) or any child: Cell {
        leads.has(:cell(child)) and @stands_for(child, zone, leads.point)
      }
    }
  }

  (zones, children) = @open(cell)
  prove every zone: Zone {
    if @stands_for(cell, zone, leads.point) {
      zones.has(zone) or any child in children { @stands_for(child, zone, leads.point) }
    }
  }

  for at, zone in zones {
    invariant every done in zones[..at] { seen.has(done.name) }

    if seen.add(zone.name) { leads.push(:zone(zone)) }
  }

  for at, child in children {
    invariant every done in children[..at] { leads.has(:cell(done)) }

    leads.push(:cell(child))
  }
}

// The zones whose bounds meet the region.
fn Zones.meeting(self, region: Region) -> List<Zone> {
  claim every zone in result { @includes(zone) and region.touches(zone.shape.bounds) }
  claim every zone: Zone {
    if @includes(zone) and region.touches(zone.shape.bounds) { result.has(zone) }
  }

  claim layout.have_distinct_names(result)

  var found = Map<Name, Zone>(), pending: List<Cell> = [cells.root]
  proof root_leads_to_all(self, region)
  while pending.pop() is some(cell) {
    invariant every name, zone in found {
      zone.name == name and @includes(zone) and region.touches(zone.shape.bounds)
    }

    invariant every zone: Zone {
      if @includes(zone) and region.touches(zone.shape.bounds) {
        found.has(zone.name) or any waiting in pending { @leads_to(waiting, zone, region) }
      }
    }

    proof if not region.touches(cell.bounds()) { leads_nowhere(self, cell, region) }
    if not region.meets(cell.bounds()) { continue }
    (zones, children) = @open(cell)
    spec before = found
    for at, zone in zones {
      invariant every name, _ in before { found.has(name) }
      invariant every name, kept in found {
        kept.name == name and @includes(kept) and region.touches(kept.shape.bounds)
      }

      invariant every done in zones[..at] {
        if region.touches(done.shape.bounds) { found.has(done.name) }
      }

      if region.meets(zone.shape.bounds) { found[zone.name] = zone }
    }

    prove every zone: Zone {
      if @leads_to(cell, zone, region) {
        zones.has(zone) or any child in children { @leads_to(child, zone, region) }
      }
    }

    pending.extend(children)
  }

  found.values()
}

// Returns some of the zones that are filed in or inside a cell, and the cells that have the rest.
fn Zones.open(self, cell: Cell) -> (List<Zone>, List<Cell>) {
  claim every zone in result.0 { @includes(zone) }
  claim every zone: Zone {
    every home: Cell {
      if @files(zone, home) and cell.holds(home) {
        result.0.has(zone) or any child in result.1 { child.holds(home) }
      }
    }
  }

  inside = @filed_between(cell.key(), cell.last_key(), few_zones + 1)
  if inside.size <= few_zones { return (inside, []) }
  (@filed_under(cell.key()), cell.children())
}

// The zones that are filed under a range of keys, or the first `limit` of them.
fn Zones.filed_between(self, first: CellKey, last: CellKey, limit: Size) -> List<Zone> {
  claim every zone in result { @includes(zone) }
  claim if result.size < limit {
    every zone: Zone {
      if @includes(zone) and cells.covering(zone.shape.bounds).any(key => first <= key <= last) {
        result.has(zone)
      }
    }
  }

  rows = @rows.all_by(it => it.cell).from(first).through(last).limit(limit).to_list()
  prove if rows.size < limit {
    every name: Name {
      if @rows.row(name) is some(row)
          and cells.covering(row.shape.bounds).any(key => first <= key <= last) {
        rows.map(entry => entry.0).has(name)
      }
    }
  }

  into_zones(rows)
}

fn Zones.filed_under(self, key: CellKey) -> List<Zone> {
  claim every zone in result { @includes(zone) }
  claim every zone: Zone {
    if @includes(zone) and cells.covering(zone.shape.bounds).has(key) { result.has(zone) }
  }

  into_zones(@rows.all_with_key(it => it.cell, key).to_list())
}

// It moves the names, where `map` would copy them, which makes a lookup a tenth slower.
fn into_zones(take rows: List<(Name, Row)>) -> List<Zone> {
  claim result == (old rows).map(((name, row)) => Zone { name, shape: row.shape })

  var zones = List<Zone>()
  zones.reserve(rows.size)
  for (name, row) in take rows { zones.push(Zone { name, shape: take row.shape }) }
  zones
}
