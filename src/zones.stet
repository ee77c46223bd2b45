// The committed map. Only `Zones.commit` changes it.
part commit_proofs, search_proofs

import server/store
import ./borders { Border }
import ./bounds { Bounds, Region }
import ./cells { Cell, CellKey }
import ./distances { Distance }
import ./drafts { Draft, Revision }
import ./drops { Drops }
import ./edges { Edge }
import ./grid { Point }
import ./layout { Zone }
import ./leads { Lead, Leads }
import ./names { Name }
import ./refusal { Limit, Refusal }
import ./shapes { Shape }

// A cell with no more zones than this in it isn't worth searching in parts.
const few_zones = 8

data Row {
  shape: Frozen<Shape>,
  revision: Revision,  // the commit that drew it
}

data RowIndexes { cell: store.Index<CellKey> }

RowIndexes is store.Indexes<Name, Row> {
  fn add_keys(edit self, _name: Name, row: Row) {
    // With a loop here, a proof wouldn't know which rows are in a range of the index.
    keys = cells.covering(row.shape.bounds)
    @cell.add(keys[0])
    @cell.add(keys[1])
    @cell.add(keys[2])
    @cell.add(keys[3])
  }
}

pub type Zones {
  rows: store.Table<Name, Row, store.InMemory, RowIndexes> = store.Table(),
  drops: Drops = Drops.new(),
  pub readonly revision: Revision = 0,
  pub readonly corners: Int = 0,
}

pub Zones is store.Tables

pub fn Zones.new() -> Zones { Zones {} }

pub fn Zones.size(self) -> Size { @rows.size() }

pub fn Zones.has(self, name: Name) -> Bool { @rows.has(name) }

pub fn Zones.shape_of(self, name: Name) -> Frozen<Shape>? { @rows.get(name)?.shape }

pub fn Zones.names_after(self, name: Name?, count: Int) -> List<Name> {
  @rows.all().after(name).limit(count).keys()
}

// Whether the map has this name with this shape.
pub spec fn Zones.includes(self, zone: Zone) -> Bool { @rows.row(zone.name)?.shape == zone.shape }

// Whether a point belongs to this zone, or to none, going by every zone on the map.
pub spec fn Zones.gives(self, point: Point, holder: Name?) -> Bool {
  (every zone: Zone {
    if @includes(zone) and zone.shape.covers(point) { holder is some(name) and name <= zone.name }
  })
    and (holder is none or any zone: Zone {
      @includes(zone) and zone.shape.covers(point) and holder == zone.name
    })
}

// ## Searching

pub fn Zones.holder(self, point: Point) -> Name? {
  claim @gives(point, result)

  layout.holder(@meeting(Region.covering([Bounds.of_point(point)])), point)
}

// Returns none if the map is empty.
pub fn Zones.nearest_border(self, point: Point) -> Border? {
  claim if result is some(border) {
    any zone: Zone { @includes(zone) and border.is_of(zone, point) }
  }

  claim every zone: Zone {
    if @includes(zone) { result is some(border) and border.rules_out(zone, point) }
  }

  var best: Border? = none, seen = Set<Name>(), leads = Leads(point)
  leads.push(:cell(cells.root))
  proof root_stands_for_all(self, point)
  loop {
    invariant every zone: Zone {
      if leads.has(:zone(zone)) { @includes(zone) }
    }

    // Each zone has been ruled out, is a lead, or will be found under one.
    invariant every zone: Zone {
      if @includes(zone) {
        (best is some(border) and border.rules_out(zone, point))
          or leads.has(:zone(zone))
          or (not seen.has(zone.name)
            and any cell: Cell { leads.has(:cell(cell)) and @stands_for(cell, zone, point) })
      }
    }

    spec waiting = leads
    (at_least, lead) = leads.pop() else break
    if best is some(border) and border.distance.is_less_than(at_least) {
      proof rest_are_too_far(self, waiting, border, at_least)
      break
    }

    match lead {
      :zone(zone) => {
        border = borders.nearest_of(zone, point)
        proof if best is some(rival) { winner_rules_out_more(border, rival, point) }
        proof if best is some(rival) { winner_rules_out_more(rival, border, point) }
        if best.map(rival => border.beats(rival)) else true { best = border }
      }
      :cell(cell) => @follow(cell, edit leads, edit seen)
    }
  }

  best
}

// Adds leads for all that's filed in or inside a cell, apart from the zones that have been `seen`.
fn Zones.follow(self, cell: Cell, edit leads: Leads, edit seen: Set<Name>) {
  claim leads.point == old leads.point
  claim every lead: Lead {
    if (old leads).has(lead) { leads.has(lead) }
  }

  claim every zone: Zone {
    if leads.has(:zone(zone)) { (old leads).has(:zone(zone)) or @includes(zone) }
  }

  claim every zone: Zone {
    if @includes(zone) and seen.has(zone.name) {
      (old seen).has(zone.name) or leads.has(:zone(zone))
    }
  }

  claim every zone: Zone {
    if @stands_for(cell, zone, leads.point) {
      seen.has(zone.name) or any child: Cell {
        leads.has(:cell(child)) and @stands_for(child, zone, leads.point)
      }
    }
  }

  (zones, children) = @open(cell)
  prove every zone: Zone {
    if @stands_for(cell, zone, leads.point) {
      zones.has(zone) or any child in children { @stands_for(child, zone, leads.point) }
    }
  }

  for at, zone in zones {
    invariant every done in zones[..at] { seen.has(done.name) }

    if seen.add(zone.name) { leads.push(:zone(zone)) }
  }

  for at, child in children {
    invariant every done in children[..at] { leads.has(:cell(done)) }

    leads.push(:cell(child))
  }
}

// The zones whose bounds meet the region.
fn Zones.meeting(self, region: Region) -> List<Zone> {
  claim every zone in result { @includes(zone) and region.touches(zone.shape.bounds) }
  claim every zone: Zone {
    if @includes(zone) and region.touches(zone.shape.bounds) { result.has(zone) }
  }

  claim layout.have_distinct_names(result)

  var found = Map<Name, Zone>(), pending: List<Cell> = [cells.root]
  proof root_leads_to_all(self, region)
  while pending.pop() is some(cell) {
    invariant every name, zone in found {
      zone.name == name and @includes(zone) and region.touches(zone.shape.bounds)
    }

    invariant every zone: Zone {
      if @includes(zone) and region.touches(zone.shape.bounds) {
        found.has(zone.name) or any waiting in pending { @leads_to(waiting, zone, region) }
      }
    }

    proof if not region.touches(cell.bounds()) { leads_nowhere(self, cell, region) }
    if not region.meets(cell.bounds()) { continue }
    (zones, children) = @open(cell)
    spec before = found
    for at, zone in zones {
      invariant every name, _ in before { found.has(name) }
      invariant every name, kept in found {
        kept.name == name and @includes(kept) and region.touches(kept.shape.bounds)
      }

      invariant every done in zones[..at] {
        if region.touches(done.shape.bounds) { found.has(done.name) }
      }

      if region.meets(zone.shape.bounds) { found[zone.name] = zone }
    }

    prove every zone: Zone {
      if @leads_to(cell, zone, region) {
        zones.has(zone) or any child in children { @leads_to(child, zone, region) }
      }
    }

    pending.extend(children)
  }

  found.values()
}

// Returns some of the zones that are filed in or inside a cell, and the cells that have the rest.
fn Zones.open(self, cell: Cell) -> (List<Zone>, List<Cell>) {
  claim every zone in result.0 { @includes(zone) }
  claim every zone: Zone {
    every home: Cell {
      if @files(zone, home) and cell.holds(home) {
        result.0.has(zone) or any child in result.1 { child.holds(home) }
      }
    }
  }

  inside = @filed_between(cell.key(), cell.last_key(), few_zones + 1)
  if inside.size <= few_zones { return (inside, []) }
  (@filed_under(cell.key()), cell.children())
}

// The zones that are filed under a range of keys, or the first `limit` of them.
fn Zones.filed_between(self, first: CellKey, last: CellKey, limit: Size) -> List<Zone> {
  claim every zone in result { @includes(zone) }
  claim if result.size < limit {
    every zone: Zone {
      if @includes(zone) and cells.covering(zone.shape.bounds).any(key => first <= key <= last) {
        result.has(zone)
      }
    }
  }

  rows = @rows.all_by(it => it.cell).from(first).through(last).limit(limit).to_list()
  prove if rows.size < limit {
    every name: Name {
      if @rows.row(name) is some(row)
          and cells.covering(row.shape.bounds).any(key => first <= key <= last) {
        rows.map(entry => entry.0).has(name)
      }
    }
  }

  into_zones(rows)
}

fn Zones.filed_under(self, key: CellKey) -> List<Zone> {
  claim every zone in result { @includes(zone) }
  claim every zone: Zone {
    if @includes(zone) and cells.covering(zone.shape.bounds).has(key) { result.has(zone) }
  }

  into_zones(@rows.all_with_key(it => it.cell, key).to_list())
}

// It moves the names, where `map` would copy them, which makes a lookup a tenth slower.
fn into_zones(take rows: List<(Name, Row)>) -> List<Zone> {
  claim result == (old rows).map(((name, row)) => Zone { name, shape: row.shape })

  var zones = List<Zone>()
  zones.reserve(rows.size)
  for (name, row) in take rows { zones.push(Zone { name, shape: take row.shape }) }
  zones
}

// ## The draft's map, which is this one with a draft's edits applied

pub fn Zones.shape_in(self, draft: Draft, name: Name) -> Frozen<Shape>? {
  claim every shape: Frozen<Shape> {
    (result == shape) == @would_include(draft, Zone { name, shape })
  }

  if draft.edits.get(name) is some(zone_edit) { zone_edit.shape } else { @shape_of(name) }
}

// The zones whose bounds meet the region.
pub fn Zones.meeting_in(self, draft: Draft, region: Region) -> List<Zone> {
  claim every zone: Zone {
    result.has(zone) == (@would_include(draft, zone) and region.touches(zone.shape.bounds))
  }

  draft.applied_to(@meeting(region)).filter(zone => region.meets(zone.shape.bounds))
}

// ## Committing

// Whether the zone would be on the map if the draft were committed.
pub spec fn Zones.would_include(self, draft: Draft, zone: Zone) -> Bool {
  if draft.edits.has(zone.name) { draft.draws(zone) } else { @includes(zone) }
}

// What `gives` would say if the draft were committed.
pub spec fn Zones.would_give(self, draft: Draft, point: Point, holder: Name?) -> Bool {
  (every zone: Zone {
    if @would_include(draft, zone) and zone.shape.covers(point) {
      holder is some(name) and name <= zone.name
    }
  })
    and (holder is none or any zone: Zone {
      @would_include(draft, zone) and zone.shape.covers(point) and holder == zone.name
    })
}

// Whether the draft edits a zone that someone else has drawn since it began, or may have dropped.
pub spec fn Zones.has_changed_under(self, draft: Draft, name: Name) -> Bool {
  draft.edits.has(name) and match @rows.row(name) {
    some(row) => row.revision > draft.base
    none => @drops.may_have_dropped(name, draft.base)
  }
}

// Whether every two zones whose bounds meet have passed the overlap check together.
pub spec fn Zones.is_checked(self) -> Bool {
  every a: Zone {
    every b: Zone {
      if @includes(a)
          and @includes(b)
          and a.name != b.name
          and a.shape.bounds.meets(b.shape.bounds) {
        layout.pass_together(a, b)
      }
    }
  }
}

// If this fails, discard the change.
pub fn Zones.commit(edit self, draft: Draft) {
  // The map that's saved is the one that was planned and checked.
  claim if succeeds and (old self).is_checked() { @is_checked() }
  claim if succeeds {
    every zone: Zone { @includes(zone) == (old self).would_include(draft, zone) }
  }

  // Nobody else has redrawn or dropped a zone that the draft edits.
  claim if succeeds {
    every name: Name { not (old self).has_changed_under(draft, name) }
  }

  claim if succeeds {
    every name: Name {
      match draft.edits.get(name) {
        // What the draft drew or dropped is on the map, and didn't replace anyone's newer work.
        some(zone_edit) => @rows.row(name)?.shape == zone_edit.shape
          and ((old @rows).row(name)?.revision else draft.base) <= draft.base
        none => @rows.row(name) == (old @rows).row(name)
      }
    }
  }

  // Every session that's already open will see what it drew as newer work.
  claim if succeeds {
    @revision > old @revision
      and every name, _ in draft.edits { (@rows.row(name)?.revision else @revision) == @revision }
  }

  // No open session can undo this commit or an earlier one, whenever it comes to edit their zones.
  claim if succeeds {
    every other: Draft {
      every name, _ in other.edits {
        if other.base <= old @revision
            and (draft.edits.has(name) or (old self).has_changed_under(other, name)) {
          @has_changed_under(other, name)
        }
      }
    }
  }

  // It puts no other zone in conflict, except one that would be added after a drop is forgotten.
  claim if succeeds {
    every other: Draft {
      every name: Name {
        if other.base <= old @revision and @has_changed_under(other, name) {
          draft.edits.has(name)
            or (old self).has_changed_under(other, name)
            or (@rows.row(name) is none and @drops.forgotten > other.base)
        }
      }
    }
  }

  claim if succeeds { layout.check_no_overlap returned _ }

  plan = @plan(draft)
  @revision += 1
  @drops.record(draft.dropped(), @revision)
  for name, zone_edit in draft.edits {
    @corners -= @shape_of(name)?.corners() else 0
    if zone_edit.shape is some(shape) {
      @corners += shape.corners()
      @rows.put(name, Row { shape, revision: @revision })
    } else {
      @rows.remove(name)
    }
  }

  prove every zone: Zone { @includes(zone) == (old self).would_include(draft, zone) }
  proof if (old self).is_checked() { stays_checked(old self, self, draft, plan) }
  Limit.zones.check(@size())
  Limit.map_corners.check(@corners)
}

// What a draft would do to the map. Nothing outside the region would change.
pub data Plan {
  region: Region,
  before: List<Zone>,  // the zones that are in or near the region
  after: List<Zone>,
}

// Whether the plan has all the zones, and only those, that are in its region before and after, and
// that region has all that the draft adds or takes away.
pub spec fn Zones.is_plan(self, draft: Draft, plan: Plan) -> Bool {
  every zone: Zone {
    is_near = plan.region.touches(zone.shape.bounds)
    plan.before.has(zone) == (@includes(zone) and is_near)
      and plan.after.has(zone) == (@would_include(draft, zone) and is_near)
      and (plan.region.encloses(zone.shape.bounds) or not @is_edited(draft, zone))
  }
}

// Whether it's the old or the new version of a zone that the draft edits.
spec fn Zones.is_edited(self, draft: Draft, zone: Zone) -> Bool {
  draft.draws(zone) or (@includes(zone) and draft.edits.has(zone.name))
}

// Fails if the draft doesn't fit this map.
pub fn Zones.plan(self, draft: Draft) -> Plan {
  claim if succeeds {
    @is_plan(draft, result) and layout.check_no_overlap(result.after) returns _
  }

  claim if succeeds {
    every name: Name { not @has_changed_under(draft, name) }
  }

  // It's only refused for a real conflict, or for an overlap among zones that would be on the map.
  claim if fails {
    (any name: Name { @has_changed_under(draft, name) }) or layout.check_no_overlap failed _
  }

  claim if fails :conflict(_) {
    any name: Name { @has_changed_under(draft, name) }
  }

  claim before layout.check_no_overlap(zones) {
    layout.have_distinct_names(zones) and every zone in zones { @would_include(draft, zone) }
  }

  claim if succeeds { layout.check_no_overlap returned _ }

  for name, _ in draft.edits {
    has_changed = match @rows.get(name) {
      some(row) => row.revision > draft.base
      none => @drops.may_have_dropped(name, draft.base)
    }

    if has_changed { fail Refusal.conflict(name) }
  }

  region = @region_of(draft)
  before = @meeting(region)
  after = draft.applied_to(before)
  layout.check_no_overlap(after)
  Plan { region, before, after }
}

// A region that covers every zone of the draft, both as it is and as it would be.
fn Zones.region_of(self, draft: Draft) -> Region {
  claim every zone: Zone {
    if @is_edited(draft, zone) { result.encloses(zone.shape.bounds) }
  }

  Region.covering(
    draft.edits.filter_map((name, _) => @shape_of(name)?.bounds)
      + draft.edits.filter_map((_, zone_edit) => zone_edit.shape?.bounds)
  )
}
