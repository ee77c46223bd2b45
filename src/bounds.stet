// Upright rectangles, for ruling out what's too far away to matter.
import ./grid { Point, max_coordinate }

// It includes its sides.
pub data Bounds { left: Int, bottom: Int, right: Int, top: Int }

pub fn Bounds.of_point(point: Point) -> Bounds {
  Bounds { left: point.x, bottom: point.y, right: point.x, top: point.y }
}

pub fn Bounds.around(points: [Point]) -> Bounds {
  require not points.is_empty()

  claim result.is_on_grid() and every point in points { result.has(point) }

  var bounds = Bounds.of_point(points[0])
  for point in points { bounds = bounds.union(Bounds.of_point(point)) }
  bounds
}

pub fn Bounds.union(self, other: Bounds) -> Bounds {
  Bounds {
    left: min(@left, other.left),
    bottom: min(@bottom, other.bottom),
    right: max(@right, other.right),
    top: max(@top, other.top),
  }
}

pub fn Bounds.has(self, point: Point) -> Bool {
  @left <= point.x <= @right and @bottom <= point.y <= @top
}

pub fn Bounds.meets(self, other: Bounds) -> Bool {
  @left <= other.right and other.left <= @right and @bottom <= other.top and other.bottom <= @top
}

pub fn Bounds.is_on_grid(self) -> Bool {
  -max_coordinate <= @left <= @right <= max_coordinate
    and -max_coordinate <= @bottom <= @top <= max_coordinate
}

pub spec fn Bounds.encloses(self, other: Bounds) -> Bool {
  @left <= other.left and other.right <= @right and @bottom <= other.bottom and other.top <= @top
}

// A part of the map, as strips from west to east that share no x.
pub type Region { pub readonly strips: List<Bounds> }
  claim every strip in @strips { strip.is_on_grid() }
  claim are_apart(@strips)

spec fn are_apart(strips: [Bounds]) -> Bool {
  every i in 0..strips.size {
    every j in 0..i { strips[j].right < strips[i].left }
  }
}

pub spec fn Region.has(self, point: Point) -> Bool {
  any strip in @strips { strip.has(point) }
}

pub spec fn Region.encloses(self, bounds: Bounds) -> Bool {
  any strip in @strips { strip.encloses(bounds) }
}

// What `meets` finds by a binary search.
pub spec fn Region.touches(self, bounds: Bounds) -> Bool {
  any strip in @strips { strip.meets(bounds) }
}

// The region may be larger than the parts, but never misses any of them.
pub fn Region.covering(parts: [Bounds]) -> Region {
  proved require every part in parts { part.is_on_grid() }

  claim every part in parts { result.encloses(part) }

  var strips = List<Bounds>()
  from_west = parts.sorted_by(part => part.left)
  for at, part in from_west {
    invariant every strip in strips {
      strip.is_on_grid() and every later in from_west[at..] { strip.left <= later.left }
    }

    if strips.last() is some(last) and part.left <= last.right {
      strips[strips.size - 1] = last.union(part)
    } else {
      strips.push(part)
    }
  }

  Region { strips }
}

pub fn Region.meets(self, bounds: Bounds) -> Bool {
  claim result == @touches(bounds)

  first = @strips.partition_point(strip => strip.right < bounds.left)
  end = @strips.partition_point(strip => strip.left <= bounds.right)
  @strips[first..end].any(strip => strip.meets(bounds))
}
