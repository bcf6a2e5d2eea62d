// An index of segments by their bounding boxes, so that only nearby ones have to be compared.

import ./number { Number }
import ./plane { Point }
import ./segment { Segment }

const max_children = 8

// A rectangle that includes its border.
pub data Bounds { left: Int, bottom: Int, right: Int, top: Int }

pub fn Bounds.of(segment: Segment) -> Bounds { around(segment.start).joined(around(segment.end)) }

pub fn around(point: Point) -> Bounds {
  (left, right) = floor_and_ceiling(point.scaled.x, point.scale)
  (bottom, top) = floor_and_ceiling(point.scaled.y, point.scale)
  Bounds { left, bottom, right, top }
}

fn floor_and_ceiling(scaled: Number, scale: Number) -> (Int, Int) {
  floor = scaled.floor_div(scale)
  :small(low) = floor else panic("every point lies between the caller's coordinates")
  (low, if floor.times(scale) == scaled { low } else { low + 1 })
}

pub fn Bounds.joined(self, other: Bounds) -> Bounds {
  Bounds {
    left: min(@left, other.left),
    bottom: min(@bottom, other.bottom),
    right: max(@right, other.right),
    top: max(@top, other.top),
  }
}

pub fn Bounds.within(self, other: Bounds) -> Bounds {
  Bounds {
    left: max(@left, other.left),
    bottom: max(@bottom, other.bottom),
    right: min(@right, other.right),
    top: min(@top, other.top),
  }
}

// It stops at the ends of Int's range, since nothing lies beyond them.
pub fn Bounds.grown(self, margin: Int) -> Bounds {
  Bounds {
    left: @left.saturating_sub(margin),
    bottom: @bottom.saturating_sub(margin),
    right: @right.saturating_add(margin),
    top: @top.saturating_add(margin),
  }
}

fn Bounds.meets(self, other: Bounds) -> Bool {
  @left <= other.right and other.left <= @right and @bottom <= other.top and other.bottom <= @top
}

// Rounding may put this off by one, which only affects how well the index is balanced.
fn Bounds.center(self) -> (Int, Int) { (@left / 2 + @right / 2, @bottom / 2 + @top / 2) }

// A tree in which each node's bounds cover all that's below it.
pub type Index { root: Content }

type Content = entries(List<Entry>) | branches(List<Branch>)
type Entry { bounds: Bounds, position: Size }
type Branch { bounds: Bounds, content: Content }

pub fn Index.new(segments: [Segment]) -> Index {
  var entries =
    List.filled_by(segments.size, i => Entry { bounds: Bounds.of(segments[i]), position: i })
  Index { root: divide(edit entries) }
}

// Each level has at most a quarter of the entries of the one above, so the recursion is shallow.
fn divide(edit entries: [Entry]) -> Content {
  decreases entries.size

  if entries.size <= max_children { return :entries(copy entries) }
  sort_along_longer_side(edit entries)

  var branches = List<Branch>()
  for part in 0..4 {
    edit share = entries[entries.size * part / 4..entries.size * (part + 1) / 4]
    var bounds = share[0].bounds
    for entry in share { bounds = bounds.joined(entry.bounds) }
    branches.push(Branch { bounds, content: divide(edit share) })
  }

  :branches(branches)
}

fn sort_along_longer_side(edit entries: [Entry]) {
  var low = entries[0].bounds.center(), high = low
  for entry in entries {
    (x, y) = entry.bounds.center()
    low = (min(low.0, x), min(low.1, y))
    high = (max(high.0, x), max(high.1, y))
  }

  is_wide = i128(high.0) - low.0 > i128(high.1) - low.1
  entries.sort_by_int(entry => if is_wide {
    entry.bounds.center().0
  } else {
    entry.bounds.center().1
  })
}

// Returns the positions of the segments whose bounds meet the area, in rising order.
pub fn Index.find(self, area: Bounds) -> List<Size> {
  claim every i in 1..result.size { result[i - 1] < result[i] }

  var found = List<Size>()
  collect(@root, area, edit found)
  found.sort()
  found.dedup()
  found
}

fn collect(content: Content, area: Bounds, edit found: List<Size>) {
  match content {
    :entries(entries) => for entry in entries {
      if entry.bounds.meets(area) { found.push(entry.position) }
    }
    :branches(branches) => for branch in branches {
      if branch.bounds.meets(area) { collect(branch.content, area, edit found) }
    }
  }
}
