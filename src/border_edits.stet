// The edits that work out new shapes from those on the draft's map. Each makes a whole new draft,
// so one that's refused has changed nothing.
import ./bends { Stretch }
import ./cuts
import ./drafts { Draft, Redraw }
import ./grid { Point }
import ./layout { Zone }
import ./merges
import ./names { Name }
import ./refusal { Limit, Refusal }
import ./shapes { Shape }
import ./zones { Zones }

pub type BorderEdit =
  | cut(zone: Name, new: Name, path: List<Point>)
  | merge(zone: Name, other: Name)
  | bend(path: List<Point>)

pub fn BorderEdit.apply(self, zones: Zones, draft: Draft) -> Draft {
  // The session still conflicts with all that's been committed since its BEGIN.
  claim if succeeds { result.base == draft.base }

  match self {
    :cut(zone, new, path) => cut(zones, draft, zone, new, path)
    :merge(zone, other) => merge(zones, draft, zone, other)
    :bend(path) => bend(zones, draft, checked_path(path))
  }
}

fn cut(zones: Zones, draft: Draft, zone: Name, new: Name, path: [Point]) -> Draft {
  // It edits no other zone, and never takes the name of one.
  claim if succeeds {
    zones.shape_in(draft, new) is none and every name: Name {
      name == zone or name == new or result.edits.get(name) == draft.edits.get(name)
    }
  }

  // Both halves are on the draft's map.
  claim if succeeds {
    cuts.split returned _ and every cuts.split(shape, _) returned halves {
      zones.shape_in(draft, zone) == Frozen.of(shape)
        and zones.shape_in(result, new) == Frozen.of(halves.0)
        and zones.shape_in(result, zone) == Frozen.of(halves.1)
    }
  }

  whole = zones.shape_in(draft, zone) else fail Refusal.missing
  if zones.shape_in(draft, new) is not none { fail Refusal.exists }
  (left, right) = cuts.split(whole, checked_path(path))
  draft.after([drawn(zones, zone, right), drawn(zones, new, left)])
}

fn merge(zones: Zones, draft: Draft, zone: Name, other: Name) -> Draft {
  claim if succeeds {
    every name: Name {
      name == zone or name == other or result.edits.get(name) == draft.edits.get(name)
    }
  }

  // One zone gets the joined shape, and the other is dropped or taken back.
  claim if succeeds and zone != other {
    zones.shape_in(draft, zone) is some(a)
      and zones.shape_in(draft, other) is some(b)
      and merges.join(a, b) returns joined
      and zones.shape_in(result, zone) == Frozen.of(joined)
      and result.edits.get(other)
        == draft.edit_for(Redraw { name: other, shape: none, is_on_map: zones.has(other) })
  }

  both = [zone, other].map(name => Zone {
    name,
    shape: zones.shape_in(draft, name) else fail Refusal.missing,
  })

  layout.check_no_overlap(both)
  whole = merges.join(both[0].shape, both[1].shape)
  draft.after([drawn(zones, zone, whole), dropped(zones, other)])
}

fn bend(zones: Zones, draft: Draft, path: [Point]) -> Draft {
  // Every zone that has the stretch is bent, so none is left behind by its neighbor.
  claim if succeeds {
    every zone: Zone {
      if zones.would_include(draft, zone) and Stretch.of_path(path).is_part_of(zone.shape) {
        Stretch.of_path(path).bend(zone.shape, path) returns some(bent)
          and zones.shape_in(result, zone.name) == Frozen.of(bent)
      }
    }
  }

  // No other zone is edited.
  claim if succeeds {
    every name: Name {
      result.edits.get(name) == draft.edits.get(name)
        or (zones.shape_in(draft, name) is some(shape) and Stretch.of_path(path).is_part_of(shape))
    }
  }

  stretch = Stretch.of_path(path)
  nearby = zones.meeting_in(draft, stretch.region()).sorted_by(zone => zone.name[..])
  prove every zone: Zone {
    if zones.would_include(draft, zone) and stretch.is_part_of(zone.shape) { nearby.has(zone) }
  }

  if nearby.any(zone => stretch.passes_corner_of(zone.shape)) { fail Refusal.path }

  var redraws = List<Redraw>(), corners = 0
  for at, zone in nearby {
    invariant every redraw in redraws {
      zones.shape_in(draft, redraw.name) is some(before)
        and stretch.is_part_of(before)
        and stretch.bend(before, path) returns some(bent)
        and redraw.shape == Frozen.of(bent)
    }

    invariant every done in nearby[..at] {
      if stretch.is_part_of(done.shape) {
        any redraw in redraws { redraw.name == done.name }
      }
    }

    shape = stretch.bend(zone.shape, path) else continue

    // Thousands of a draft's zones may have one stretch, so don't make more than could be kept.
    corners += shape.corners()
    Limit.draft_corners.check(corners)
    redraws.push(drawn(zones, zone.name, shape))
  }

  if redraws.is_empty() { fail Refusal.path }
  draft.after(redraws)
}

// Returns it without its repeats. It's checked here and not by the parser, since a missing session
// or zone is reported first.
fn checked_path(points: [Point]) -> List<Point> {
  Limit.zone_corners.check(points.size)
  if points.first() == points.last() { fail Refusal.path }
  var path = copy points
  path.dedup()
  path
}

fn drawn(zones: Zones, name: Name, take shape: Shape) -> Redraw {
  Redraw { name, shape: Frozen.of(shape), is_on_map: zones.has(name) }
}

fn dropped(zones: Zones, name: Name) -> Redraw {
  Redraw { name, shape: none, is_on_map: zones.has(name) }
}
