// An index of segments, so that only nearby ones have to be compared.

import ./bounds { Bounds, Diagonal, Strip, around }
import ./plane { Point }
import ./segment { Segment }

const max_entries = 8

// The points that are on a segment or less than a distance from it, and are inside the bounds.
pub type Area { diagonal: Diagonal, strip: Strip, distance: Int, bounds: Bounds }

pub fn Area.near(segment: Segment, distance: Int) -> Area { Area(Diagonal.of(segment), distance) }

fn Area.new(diagonal: Diagonal, distance: Int) -> Area {
  // Bounds are whole numbers, so a gap that's less than the distance is at least 1 less.
  bounds = diagonal.bounds.grown(max(distance - 1, 0))
  Area { diagonal, strip: Strip.along(diagonal), distance, bounds }
}

pub fn Area.at(point: Point) -> Area {
  Area(Diagonal { bounds: around(point), is_rising: true }, 0)
}

// Holds every line from one segment to the other that's shorter than the distance.
pub fn Area.between(a: Segment, b: Segment, distance: Int) -> Area {
  (near_a, near_b) = (Area.near(a, distance), Area.near(b, distance))
  both = near_a.diagonal.bounds.joined(near_b.diagonal.bounds)
  Area { ..near_a, bounds: both.within(near_a.bounds).within(near_b.bounds) }
}

// A tree in which each branch's bounds and strip cover all that's below it.
pub type Index { root: Content }

type Content = entries(List<Entry>) | branches(List<Branch>)
type Entry { diagonal: Diagonal, position: Size }
type Branch { bounds: Bounds, strip: Strip, content: Content }

pub fn Index.new(segments: [Segment]) -> Index {
  var entries =
    List.filled_by(segments.size, i => Entry { diagonal: Diagonal.of(segments[i]), position: i })
  Index { root: divide(edit entries) }
}

// Each level has at most a quarter of the entries of the one above, so the recursion is shallow.
fn divide(edit entries: [Entry]) -> Content {
  decreases entries.size

  if entries.size <= max_entries { return :entries(copy entries) }
  sort_along_longer_side(edit entries)

  var branches = List<Branch>()
  for part in 0..4 {
    edit share = entries[entries.size * part / 4..entries.size * (part + 1) / 4]
    (bounds, strip) = outline_of(share)
    branches.push(Branch { bounds, strip, content: divide(edit share) })
  }

  :branches(branches)
}

// The strip follows the entry whose bounds are the most wasteful.
fn outline_of(entries: [Entry]) -> (Bounds, Strip) {
  leader = entries.max_by(entry => {
    (width, height) = entry.diagonal.bounds.extent()
    min(width, height)
  }) else panic("no branch is empty")

  var bounds = leader.diagonal.bounds, strip = Strip.along(leader.diagonal)
  for entry in entries {
    bounds = bounds.joined(entry.diagonal.bounds)
    strip.take_in(entry.diagonal)
  }

  (bounds, strip)
}

fn sort_along_longer_side(edit entries: [Entry]) {
  var low = entries[0].diagonal.bounds.center(), high = low
  for entry in entries {
    (x, y) = entry.diagonal.bounds.center()
    low = (min(low.0, x), min(low.1, y))
    high = (max(high.0, x), max(high.1, y))
  }

  is_wide = i128(high.0) - low.0 > i128(high.1) - low.1
  entries.sort_by_int(entry => if is_wide {
    entry.diagonal.bounds.center().0
  } else {
    entry.diagonal.bounds.center().1
  })
}

// Returns the positions of the segments that reach into the area, and perhaps of some others that
// are near it, in rising order.
pub fn Index.find(self, area: Area) -> List<Size> {
  claim every i in 1..result.size { result[i - 1] < result[i] }

  var found = List<Size>()
  collect(@root, area, edit found)
  found.sort()
  found.dedup()
  found
}

fn collect(content: Content, area: Area, edit found: List<Size>) {
  match content {
    :entries(entries) => for entry in entries {
      if entry.diagonal.bounds.meets(area.bounds) { found.push(entry.position) }
    }
    :branches(branches) => for branch in branches {
      if branch.may_reach(area) { collect(branch.content, area, edit found) }
    }
  }
}

fn Branch.may_reach(self, area: Area) -> Bool {
  @bounds.meets(area.bounds)
    and @strip.may_be_near(area.diagonal, area.distance)
    and area.strip.may_be_near_bounds(@bounds, area.distance)
}
