// The edits that work out new shapes from those on the draft's map. Each makes a whole new draft,
// so one that's refused has changed nothing.
import ./bends { Stretch }
import ./cuts
import ./drafts { Draft, Redraw }
import ./grid { Point }
import ./layout { Zone }
import ./merges
import ./names { Name }
import ./refusal { Limit, Refusal }
import ./shapes { Shape }
import ./zones { Zones }

pub type BorderEdit =
  | cut(zone: Name, new: Name, path: List<Point>)
  | merge(zone: Name, other: Name)
  | bend(path: List<Point>)

pub fn BorderEdit.apply(self, zones: Zones, draft: Draft) -> Draft {
  match self {
    :cut(zone, new, path) => cut(zones, draft, zone, new, path)
    :merge(zone, other) => merge(zones, draft, zone, other)
    :bend(path) => bend(zones, draft, checked_path(path))
  }
}

fn cut(zones: Zones, draft: Draft, zone: Name, new: Name, path: [Point]) -> Draft {
  whole = zones.shape_in(draft, zone) else fail Refusal.missing
  if zones.shape_in(draft, new) is not none { fail Refusal.exists }
  (left, right) = cuts.split(whole, checked_path(path))
  draft.after([drawn(zones, zone, right), drawn(zones, new, left)])
}

fn merge(zones: Zones, draft: Draft, zone: Name, other: Name) -> Draft {
  both = [zone, other].map(name => Zone {
    name,
    shape: zones.shape_in(draft, name) else fail Refusal.missing,
  })

  layout.check_no_overlap(both)
  whole = merges.join(both[0].shape, both[1].shape)
  draft.after([drawn(zones, zone, whole), dropped(zones, other)])
}

fn bend(zones: Zones, draft: Draft, path: [Point]) -> Draft {
  stretch = Stretch { from: path[0], to: path[path.size - 1] }
  nearby = zones.meeting_in(draft, stretch.region()).sorted_by(zone => zone.name[..])
  if nearby.any(zone => stretch.passes_corner_of(zone.shape)) { fail Refusal.path }

  var redraws = List<Redraw>(), corners = 0
  for zone in nearby {
    shape = stretch.bend(zone.shape, path) else continue

    // Thousands of a draft's zones may have one stretch, so don't make more than could be kept.
    corners += shape.corners()
    Limit.draft_corners.check(corners)
    redraws.push(drawn(zones, zone.name, shape))
  }

  if redraws.is_empty() { fail Refusal.path }
  draft.after(redraws)
}

// Returns it without its repeats. It's checked here and not by the parser, since a missing session
// or zone is reported first.
fn checked_path(points: [Point]) -> List<Point> {
  Limit.zone_corners.check(points.size)
  if points.first() == points.last() { fail Refusal.path }
  var path = copy points
  path.dedup()
  path
}

fn drawn(zones: Zones, name: Name, take shape: Shape) -> Redraw {
  Redraw { name, shape: Frozen.of(shape), is_on_map: zones.has(name) }
}

fn dropped(zones: Zones, name: Name) -> Redraw {
  Redraw { name, shape: none, is_on_map: zones.has(name) }
}
