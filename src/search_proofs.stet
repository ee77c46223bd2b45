// Shows that the searches of the index miss no zone.
part of zones

// Whether the zone is on the map, and the index has it under this cell.
spec fn Zones.files(self, zone: Zone, home: Cell) -> Bool {
  @includes(zone) and cells.covering(zone.shape.bounds).has(home.key())
}

// Each point of a zone's bounds is in a cell that the zone is filed under.
proof fn is_filed_at(zones: Zones, zone: Zone, point: Point) {
  require zones.includes(zone), zone.shape.bounds.has(point)

  claim any home: Cell {
    zones.files(zone, home) and cells.root.holds(home) and home.bounds().has(point)
  }
}

// Whether the zone is filed in or inside the cell, under one that meets the region.
spec fn Zones.leads_to(self, cell: Cell, zone: Zone, region: Region) -> Bool {
  any home: Cell {
    @files(zone, home) and cell.holds(home) and region.touches(home.bounds())
  }
}

proof fn root_leads_to_all(zones: Zones, region: Region) {
  claim every zone: Zone {
    if zones.includes(zone) and region.touches(zone.shape.bounds) {
      zones.leads_to(cells.root, zone, region)
    }
  } by {
    bounds = zone.shape.bounds
    if region.strips.first_where(strip => strip.meets(bounds)) is some(strip) {
      shared = Point { x: max(strip.left, bounds.left), y: max(strip.bottom, bounds.bottom) }
      prove strip.has(shared)
      is_filed_at(zones, zone, shared)
    }
  }
}

proof fn leads_nowhere(zones: Zones, cell: Cell, region: Region) {
  require not region.touches(cell.bounds())

  claim every zone: Zone { not zones.leads_to(cell, zone, region) }
}
