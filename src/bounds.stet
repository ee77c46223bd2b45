// Upright rectangles, for ruling out what's too far away to matter.
import ./grid { Point }

// It includes its sides.
pub data Bounds { left: Int, bottom: Int, right: Int, top: Int }

pub fn Bounds.of_point(point: Point) -> Bounds {
  Bounds { left: point.x, bottom: point.y, right: point.x, top: point.y }
}

pub fn Bounds.around(points: [Point]) -> Bounds {
  require not points.is_empty()

  claim every point in points { result.has(point) }

  var bounds = Bounds.of_point(points[0])
  for point in points { bounds = bounds.union(Bounds.of_point(point)) }
  bounds
}

pub fn Bounds.union(self, other: Bounds) -> Bounds {
  Bounds {
    left: min(@left, other.left),
    bottom: min(@bottom, other.bottom),
    right: max(@right, other.right),
    top: max(@top, other.top),
  }
}

pub fn Bounds.has(self, point: Point) -> Bool {
  @left <= point.x <= @right and @bottom <= point.y <= @top
}

pub fn Bounds.meets(self, other: Bounds) -> Bool {
  @left <= other.right and other.left <= @right and @bottom <= other.top and other.bottom <= @top
}

spec fn Bounds.encloses(self, other: Bounds) -> Bool {
  @left <= other.left and other.right <= @right and @bottom <= other.bottom and other.top <= @top
}

// A part of the map, as strips from west to east that share no x.
pub type Region { pub readonly strips: List<Bounds> }

// The region may be larger than the parts, but never misses any of them.
pub fn Region.covering(parts: [Bounds]) -> Region {
  claim every part in parts {
    any strip in result.strips { strip.encloses(part) }
  }

  var strips = List<Bounds>()
  for part in parts.sorted_by(part => part.left) {
    if strips.last() is some(last) and part.left <= last.right {
      strips[strips.size - 1] = last.union(part)
    } else {
      strips.push(part)
    }
  }

  Region { strips }
}

pub fn Region.meets(self, bounds: Bounds) -> Bool {
  first = @strips.partition_point(strip => strip.right < bounds.left)
  end = @strips.partition_point(strip => strip.left <= bounds.right)
  @strips[first..end].any(strip => strip.meets(bounds))
}
