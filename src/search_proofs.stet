// Shows that the searches of the index miss no zone.
part of zones

// Whether the zone is on the map, and the index has it under this cell.
spec fn Zones.files(self, zone: Zone, home: Cell) -> Bool {
  @includes(zone) and cells.covering(zone.shape.bounds).has(home.key())
}

// Each point of a zone's bounds is in a cell that the zone is filed under.
proof fn is_filed_at(zones: Zones, zone: Zone, point: Point) {
  require zones.includes(zone), zone.shape.bounds.has(point)

  claim any home: Cell {
    zones.files(zone, home) and cells.root.holds(home) and home.bounds().has(point)
  }
}

// Whether the zone is filed in or inside the cell, under one that meets the region.
spec fn Zones.leads_to(self, cell: Cell, zone: Zone, region: Region) -> Bool {
  any home: Cell {
    @files(zone, home) and cell.holds(home) and region.touches(home.bounds())
  }
}

proof fn root_leads_to_all(zones: Zones, region: Region) {
  claim every zone: Zone {
    if zones.includes(zone) and region.touches(zone.shape.bounds) {
      zones.leads_to(cells.root, zone, region)
    }
  } by {
    bounds = zone.shape.bounds
    if region.strips.first_where(strip => strip.meets(bounds)) is some(strip) {
      shared = Point { x: max(strip.left, bounds.left), y: max(strip.bottom, bounds.bottom) }
      prove strip.has(shared)
      is_filed_at(zones, zone, shared)
    }
  }
}

proof fn leads_nowhere(zones: Zones, cell: Cell, region: Region) {
  require not region.touches(cell.bounds())

  claim every zone: Zone { not zones.leads_to(cell, zone, region) }
}

// Whether the zone is filed in or inside the cell, under one that's no further than its bounds.
spec fn Zones.stands_for(self, cell: Cell, zone: Zone, point: Point) -> Bool {
  any home: Cell {
    @files(zone, home)
      and cell.holds(home)
      and distances.squared_gap(point, home.bounds())
        <= distances.squared_gap(point, zone.shape.bounds)
  }
}

proof fn root_stands_for_all(zones: Zones, point: Point) {
  claim every zone: Zone {
    if zones.includes(zone) { zones.stands_for(cells.root, zone, point) }
  } by {
    Bounds { left, bottom, right, top } = zone.shape.bounds
    nearest = Point { x: min(max(point.x, left), right), y: min(max(point.y, bottom), top) }

    // The cell that has the nearest point of the zone's bounds will do.
    is_filed_at(zones, zone, nearest)
  }
}

// Why the search may stop once its best border is nearer than all its leads.
proof fn rest_are_too_far(zones: Zones, leads: Leads, best: Border, at_least: Distance) {
  spec point = leads.point

  require best.distance.is_less_than(at_least), at_least.remainder == 0
  require every lead: Lead {
    if leads.has(lead) {
      at_least.whole <= distances.squared_gap(point, lead.bounds())
    }
  }

  claim every zone: Zone {
    if leads.has(:zone(zone)) or any cell: Cell {
      leads.has(:cell(cell)) and zones.stands_for(cell, zone, point)
    } {
      best.rules_out(zone, point)
    }
  } by {
    prove every cell: Cell {
      if zones.stands_for(cell, zone, point) {
        distances.squared_gap(point, cell.bounds())
          <= distances.squared_gap(point, zone.shape.bounds)
      }
    } by {
      prove every home: Cell {
        if cell.holds(home) {
          distances.squared_gap(point, cell.bounds()) <= distances.squared_gap(point, home.bounds())
        }
      } by {
        distances.larger_bounds_are_no_further(point, cell.bounds(), home.bounds())
      }
    }

    is_too_far(zone, point, best)
  }
}

proof fn is_too_far(zone: Zone, point: Point, best: Border) {
  require best.distance.whole < distances.squared_gap(point, zone.shape.bounds)

  claim best.rules_out(zone, point)

  prove every edge: Edge {
    if zone.shape.has_edge(edge, 0) { best.distance.whole < distances.to_edge(point, edge).whole }
  } by {
    distances.bounds_are_no_further(point, zone.shape.bounds, edge)
  }
}

// Whichever of two borders is kept rules out all that the other did.
proof fn winner_rules_out_more(winner: Border, loser: Border, point: Point) {
  claim if winner.is_as_good_as(loser.zone, loser.distance) {
    every zone: Zone {
      if loser.rules_out(zone, point) { winner.rules_out(zone, point) }
    }
  }
}
