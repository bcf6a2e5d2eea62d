// An index of segments, so that only nearby ones have to be compared.

part grouping

import ./bounds { Bounds, around }
import ./diagonal { Diagonal, joined_holds_line, meets_all_through, near_segments_seem_near }
import ./measure { are_closer_than, are_near }
import ./plane { Point }
import ./segment { Segment }
import ./strip { Heading, Strip, bounds_are_reached, strip_reaches }

const max_entries = 8
const branch_count = 4

// The points that are on a segment or less than a distance from it, and are inside the bounds.
pub type Area { diagonal: Diagonal, strip: Strip, distance: Int, bounds: Bounds }
  claim @strip.holds(@diagonal)

// Whether it takes in every segment that passes through a point.
pub spec fn Area.has(self, point: Point) -> Bool {
  opaque

  every other: Segment {
    every rough: Diagonal {
      if other.is_sound() and other.spans(point) and rough.follows(other) { @takes_in(rough) }
    }
  }
}

pub spec fn Area.is_reached_by(self, edge: Segment) -> Bool {
  edge.is_sound() and any point: Point { edge.spans(point) and @has(point) }
}

pub fn Area.near(segment: Segment, distance: Int) -> Area {
  claim every on: Point {
    every point: Point {
      if distance >= 0
          and segment.is_sound()
          and segment.spans(on)
          and are_near(on, point, distance) {
        result.has(point)
      }
    }
  } by {
    prove every other: Segment {
      every rough: Diagonal {
        if other.is_sound() and other.spans(point) and rough.follows(other) {
          result.takes_in(rough)
        }
      }
    } by {
      near_segments_seem_near(segment, other, result.diagonal, rough, on, point, distance)
    }
  }

  Area(Diagonal.of(segment), distance)
}

fn Area.new(diagonal: Diagonal, distance: Int) -> Area {
  claim result.diagonal == diagonal and result.distance == distance
  claim every other: Diagonal {
    not diagonal.seems_near(other, distance) or result.takes_in(other)
  }

  // Bounds are whole numbers, so a gap that's less than the distance is at least 1 less.
  bounds = diagonal.bounds.grown(max(distance - 1, 0))
  Area { diagonal, strip: Strip.along(diagonal), distance, bounds }
}

pub fn Area.at(point: Point) -> Area {
  Area(Diagonal { bounds: around(point), is_rising: true }, 0)
}

// Holds every line from one segment to the other that's shorter than the distance.
pub fn Area.between(a: Segment, b: Segment, distance: Int) -> Area {
  claim every line: Segment {
    every point: Point {
      if distance >= 0 and joins_within(line, a, b, distance) and line.spans(point) {
        result.has(point)
      }
    }
  }

  (near_a, near_b) = (Area.near(a, distance), Area.near(b, distance))
  both = near_a.diagonal.bounds.joined(near_b.diagonal.bounds)
  prove every line: Segment {
    every point: Point {
      if distance >= 0 and joins_within(line, a, b, distance) and line.spans(point) {
        near_a.has(point) and near_b.has(point) and meets_all_through(both, point)
      }
    }
  } by {
    segment.ends_are_near(line, point, distance)
    joined_holds_line(a, b, near_a.diagonal, near_b.diagonal, both, line, point)
  }

  Area { ..near_a, bounds: both.intersection(near_a.bounds).intersection(near_b.bounds) }
}

pub spec fn joins_within(line: Segment, a: Segment, b: Segment, distance: Int) -> Bool {
  line.is_sound()
    and a.is_sound()
    and b.is_sound()
    and a.spans(line.start)
    and b.spans(line.end)
    and are_closer_than(line.start, line.end, distance)
}

spec fn Area.takes_in(self, other: Diagonal) -> Bool {
  @diagonal.seems_near(other, @distance) and other.bounds.is_within(@bounds, 0)
}

// A tree in which each branch's bounds and strip cover all that's below it.
pub type Index { root: Content }

type Content = entries(List<Entry>) | branches(List<Branch>)
type Entry { diagonal: Diagonal, position: Size }

type Branch { bounds: Bounds, strip: Strip, content: Content }
  claim every entry: Entry {
    not has_entry(@content, entry) or is_covered(entry, @bounds, @strip)
  }

spec fn has_entry(content: Content, entry: Entry) -> Bool {
  match content {
    :entries(entries) => entries.has(entry)
    :branches(branches) => any branch in branches { has_entry(branch.content, entry) }
  }
}

spec fn is_covered(entry: Entry, box: Bounds, strip: Strip) -> Bool {
  box.contains(entry.diagonal.bounds) and strip.holds(entry.diagonal)
}

// Whether it has a segment under that position.
pub spec fn Index.has(self, edge: Segment, position: Int) -> Bool {
  any entry: Entry {
    has_entry(@root, entry) and entry.position == position and entry.diagonal.follows(edge)
  }
}

pub fn Index.new(segments: [Segment]) -> Index {
  claim every i, edge in segments { not edge.is_sound() or result.has(edge, i) }

  var entries =
    List.filled_by(segments.size, i => Entry { diagonal: Diagonal.of(segments[i]), position: i })
  if entries.size <= max_entries { return Index { root: :entries(entries) } }
  whole = cover_of(entries)
  Index { root: divide(edit entries, whole) }
}

// The branches share the entries evenly, so the recursion is shallow.
fn divide(edit entries: [Entry], whole: Cover) -> Content {
  decreases entries.size
  claim every entry: Entry { entries.has(entry) == (old entries).has(entry) }
  claim every entry: Entry { has_entry(result, entry) == (old entries).has(entry) }

  if entries.size <= max_entries { return :entries(copy entries) }
  sort_for_dividing(edit entries, whole)

  var branches = List<Branch>()
  for part in 0..branch_count {
    invariant every entry: Entry {
      (any branch in branches { has_entry(branch.content, entry) })
        == entries[..entries.size * part / branch_count].has(entry)
    }

    (from, to) = (entries.size * part / branch_count, entries.size * (part + 1) / branch_count)
    cover = cover_of(entries[from..to])
    content = divide(edit entries[from..to], cover)
    branches.push(Branch { bounds: cover.bounds, strip: cover.strip, content })
    prove every entry: Entry {
      entries[..to].has(entry) == (entries[..from].has(entry) or entries[from..to].has(entry))
    }
  }

  :branches(branches)
}

// The bounds and the strip that cover some entries.
data Cover { bounds: Bounds, strip: Strip, has_long_entries: Bool }

// Long entries give the strip their own direction. Short ones may make up a curve, so it then runs
// from the first to the last, as their parent sorted them.
fn cover_of(entries: [Entry]) -> Cover {
  claim every entry in entries { is_covered(entry, result.bounds, result.strip) }

  (first, last) = (entries[0], entries[entries.size - 1])
  var bounds = first.diagonal.bounds, longest = u64(0)
  for entry in entries {
    bounds = bounds.joined(entry.diagonal.bounds)
    longest = max(longest, entry.diagonal.bounds.longer_side())
  }

  has_long_entries = is_long(F64(longest), F64(bounds.longer_side()))
  step = if has_long_entries { leader_of(entries).diagonal.step() } else { first.way_to(last) }
  var strip = Strip(Heading(step), first.diagonal)
  for entry in entries[1..] { strip.take_in(entry.diagonal) }
  Cover { bounds, strip, has_long_entries }
}

// Whether some point of one segment is on the other, or less than the distance from it.
pub spec fn are_within(a: Segment, b: Segment, distance: Int) -> Bool {
  opaque

  any on_a: Point {
    a.spans(on_a) and any on_b: Point { b.spans(on_b) and are_near(on_a, on_b, distance) }
  }
}

// Returns the positions of the segments that are within the distance of an edge, and perhaps of
// some others, in rising order.
pub fn Index.near(self, edge: Segment, distance: Int) -> List<Size> {
  claim every i in 1..result.size { result[i - 1] < result[i] }
  claim every other: Segment {
    every position: Size {
      if distance >= 0
          and edge.is_sound()
          and other.is_sound()
          and @has(other, position)
          and are_within(edge, other, distance) {
        result.has(position)
      }
    }
  }

  @find(Area.near(edge, distance))
}

// Returns the positions of the segments that reach into the area, and perhaps of some others that
// are near it, in rising order.
pub fn Index.find(self, area: Area) -> List<Size> {
  claim every i in 1..result.size { result[i - 1] < result[i] }
  claim every entry: Entry {
    if has_entry(@root, entry) and area.takes_in(entry.diagonal) { result.has(entry.position) }
  }

  var found = List<Size>()
  collect(@root, area, edit found)
  found.sort()
  found.dedup()
  found
}

fn collect(content: Content, area: Area, edit found: List<Size>) {
  claim every position: Size { not (old found).has(position) or found.has(position) }
  claim every entry: Entry {
    if has_entry(content, entry) and area.takes_in(entry.diagonal) { found.has(entry.position) }
  }

  match content {
    :entries(entries) => for entry in entries {
      if entry.may_reach(area) { found.push(entry.position) }
    }
    :branches(branches) => for branch in branches {
      if branch.may_reach(area) { collect(branch.content, area, edit found) }
    }
  }
}

// Offers the positions of the segments that reach into an area, and perhaps of some others, one at
// a time. Those nearest to its origin come first, roughly, so a search that stops near there costs
// little however much the area holds.
pub type Search { area: Area, origin: Bounds, entries: [Entry], waiting: Heap<Lead> }

// A part of the index that a search has yet to open, with its gap from the origin.
data Lead { content: read Content, gap: i128 }

fn is_nearer(a: Lead, b: Lead) -> Bool { a.gap < b.gap }

pub spec fn Search.will_offer(self, position: Int) -> Bool {
  any entry: Entry { entry.position == position and @is_ahead(entry) }
}

spec fn Search.is_ahead(self, entry: Entry) -> Bool {
  @area.takes_in(entry.diagonal) and (@entries.has(entry) or leads_to(@waiting.items(), entry))
}

spec fn leads_to(leads: [Lead], entry: Entry) -> Bool {
  any lead in leads { has_entry(lead.content, entry) }
}

pub fn Index.search(self, take area: Area, origin: Point) -> Search {
  claim every other: Segment {
    every position: Size {
      if @has(other, position) and (old area).is_reached_by(other) { result.will_offer(position) }
    }
  }

  var waiting = Heap<Lead>()
  waiting.push(Lead { content: @root, gap: 0 }, is_nearer)
  Search { area, origin: around(origin), entries: [], waiting }
}

pub fn Search.next(edit self) -> Size? {
  claim every position: Size {
    if (old self).will_offer(position) {
      result is some(offered) and (offered == position or @will_offer(position))
    }
  }

  loop {
    invariant @area == old @area
      and every entry: Entry { not (old self).is_ahead(entry) or @is_ahead(entry) }

    if @entries is [entry, ..] {
      @entries = @entries[1..]
      if entry.may_reach(@area) { return entry.position }
      continue
    }

    match (try @waiting.pop(is_nearer)).content {
      :entries(entries) => @entries = entries
      :branches(branches) => for at, branch in branches {
        invariant @area == old @area and every entry: Entry {
          not (old self).is_ahead(entry)
            or @is_ahead(entry)
            or any later in branches[at..] { has_entry(later.content, entry) }
        }

        if branch.may_reach(@area) {
          gap = branch.bounds.gap_to(@origin)
          @waiting.push(Lead { content: branch.content, gap }, is_nearer)
        }
      }
    }
  }
}

inline fn Entry.may_reach(self, area: Area) -> Bool {
  claim if area.takes_in(@diagonal) { result }

  proof if area.takes_in(@diagonal) {
    strip_reaches(area.strip, area.diagonal, @diagonal, area.distance)
    bounds_are_reached(area.strip, area.diagonal, @diagonal, @diagonal.bounds, area.distance)
  }

  @diagonal.bounds.meets(area.bounds)
    and area.diagonal.bounds.may_be_near(@diagonal.bounds, area.distance)
    and area.strip.may_be_near(@diagonal, area.distance)
}

inline fn Branch.may_reach(self, area: Area) -> Bool {
  claim every entry: Entry {
    if has_entry(@content, entry) and area.takes_in(entry.diagonal) { result }
  }

  prove every entry: Entry {
    if is_covered(entry, @bounds, @strip) and area.takes_in(entry.diagonal) {
      @strip.reaches(area.diagonal, area.distance)
        and area.strip.reaches_bounds(@bounds, area.distance)
        and area.diagonal.bounds.reaches(@bounds, area.distance)
    }
  } by {
    strip_reaches(@strip, entry.diagonal, area.diagonal, area.distance)
    bounds_are_reached(area.strip, area.diagonal, entry.diagonal, @bounds, area.distance)
  }

  @bounds.meets(area.bounds)
    and area.diagonal.bounds.may_be_near(@bounds, area.distance)
    and @strip.may_be_near(area.diagonal, area.distance)
    and (@bounds.surrounds(area.diagonal.bounds)
      or area.strip.may_be_near_bounds(@bounds, area.distance))
}
