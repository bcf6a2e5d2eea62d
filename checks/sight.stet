// Finds the shortest line along which two edges see each other.
//
// A sight line leaves the front (the left) of one edge, and goes to the nearest point of the other.
// A third edge may block some of those lines, and the pair is then measured along the rest. So if
// the edges are a region's boundary, a clear line runs through that region and nothing else. Of the
// clear lines, only those that go straight across count.

part proofs/sight

import ../geometry/arrow { Arrow }
import ../geometry/boundary { are_sound }
import ../geometry/bounds { length_bound }
import ../geometry/nearby { Area, Index }
import ../geometry/number { sign_of }
import ../geometry/measure { Measure, are_closer_than }
import ../geometry/plane { Ends, Line, Point, turn_of, way }
import ../geometry/segment { Segment }
import ./square { Side, is_square_to_either, is_straight_across }
import ./terms { cross, is_in_the_way }

// A search that tries more edges than this before it finds a blocker has started in a bad place.
const max_quick_tries = 32

// All of a scene's edges but the two at these positions, which are being measured.
pub data Blockers { edges: [Segment], index: read Index, first: Size, second: Size }

pub spec fn Blockers.has(self, at: Int) -> Bool {
  0 <= at < @edges.size and at != @first and at != @second
}

pub spec fn Blockers.are_indexed(self) -> Bool {
  are_sound(@edges) and every at, edge in @edges { @index.has(edge, at) }
}

// Whether the line between two points crosses none of them.
pub spec fn Blockers.let_pass(self, from: Point, to: Point) -> Bool {
  every at, edge in @edges {
    not @has(at) or not cross(edge.ends(), Ends { start: from, end: to })
  }
}

// The sight lines that leave from a window, which is a part of the source.
data Beam { source: read Side, target: read Side, window: Segment, aim: Aim }

// They either converge on one end of the target, or drop at right angles onto its line.
type Aim = toward(Point) | onto(Line)

// Whether a line leads from one side straight across to the other.
pub spec fn is_sight_line(line: Measure, from: Side, to: Side) -> Bool {
  from.edge.spans(line.from)
    and to.edge.spans(line.to)
    and is_square_to_either(line.from, line.to, from, to)
}

// Whether a line from the source is one that's sure to be noticed. It's under the limit and clear,
// and either drops onto the inside of the target or arrives inside the fan of one of its corners.
pub spec fn is_open(
  line: Ends,
  source: Side,
  target: Side,
  blockers: Blockers,
  limit: Int,
) -> Bool {
  opaque

  source.edge.is_sound()
    and target.edge.is_sound()
    and lands(line, source, target)
    and are_closer_than(line.start, line.end, limit)
    and is_clear(line, target, blockers)
}

pub spec fn lands(line: Ends, source: Side, target: Side) -> Bool {
  source.edge.spans(line.start)
    and (drops_onto(line, target.edge)
      or (source.edge.line.height(line.end) > 0
        and target.is_inside_fan(line.end, way(line.end, line.start))))
}

pub spec fn drops_onto(line: Ends, edge: Segment) -> Bool {
  edge.line.height(line.start) > 0
    and edge.line.height(line.end) == 0
    and edge.line.advance(line.start, line.end) == 0
    and edge.line.advance(edge.start, line.start) > 0
    and edge.line.advance(line.start, edge.end) > 0
}

pub spec fn is_clear(line: Ends, target: Side, blockers: Blockers) -> Bool {
  every at, edge in blockers.edges {
    not blockers.has(at)
      or (edge.is_sound() and not is_in_the_way(edge.ends(), line, target.edge.ends()))
  }
}

// Whether two edges' fronts are less than 90° from opposite, and one reaches in front of the other.
pub fn face_each_other(a: Segment, b: Segment) -> Bool {
  claim result == are_facing(a, b)

  a.direction().dot(b.direction()).sign() < 0 and (is_in_front(a, b) or is_in_front(b, a))
}

pub spec fn are_facing(a: Segment, b: Segment) -> Bool {
  a.course().dot(b.course()) < 0
    and max(
      max(b.line.height(a.start), b.line.height(a.end)),
      max(a.line.height(b.start), a.line.height(b.end)),
    ) > 0
}

fn is_in_front(edge: Segment, other: Segment) -> Bool {
  other.line.side_of(edge.start) > 0 or other.line.side_of(edge.end) > 0
}

// Returns the shortest clear line from a to b, if it's under the limit. It may graze a blocker, but
// only if the lines just beside it are clear. The edges must face each other, and not touch.
pub fn shortest_line(a: Side, b: Side, blockers: Blockers, limit: Int) -> Measure? {
  claim if result is some(line) { are_closer_than(line.from, line.to, limit) }
  claim if a.edge.is_sound() and b.edge.is_sound() and result is some(line) {
    is_sight_line(line, a, b)
  }

  claim if a.edge.is_sound()
      and b.edge.is_sound()
      and blockers.are_indexed()
      and limit >= 0
      and result is some(line) {
    blockers.let_pass(line.from, line.to)
  }

  claim every line: Ends {
    if is_open(line, a, b, blockers, limit) or is_open(line, b, a, blockers, limit) {
      result is not none
    }
  }

  var best: Measure? = none
  forward = beams(a, b)
  for at, beam in forward {
    invariant best is not none or every done in forward[..at] { done.is_dark(blockers, limit) }

    if beam.shorter_line(best, blockers, limit) is some(line) { best = line }
  }

  backward = beams(b, a)
  for at, beam in backward {
    invariant best is not none
      or every done in forward + backward[..at] { done.is_dark(blockers, limit) }

    if beam.shorter_line(best, blockers, limit) is some(line) {
      proof passes_either_way(blockers, line.from, line.to)
      best = line.reversed()
    }
  }

  best
}

// Divides the source by which part of the target is nearest. The middle comes first, so that it
// wins a tie, and two parallel edges are measured away from their ends.
fn beams(source: Side, target: Side) -> List<Beam> {
  claim every beam in result { beam.source == source and beam.target == target }
  claim if source.edge.is_sound() and target.edge.is_sound() {
    every beam in result { beam.is_sound() }
  }

  claim every line: Ends {
    if source.edge.is_sound() and target.edge.is_sound() and lands(line, source, target) {
      any beam in result { beam.has(line) }
    }
  }

  proof if target.edge.is_sound() { segment.spans_its_ends(target.edge) }
  Segment { start, end, line } = target.edge
  at_start = Line.across(start, line.direction)
  at_end = Line.across(end, line.direction)
  prove every point: Point { at_start.height(point) == -line.advance(start, point) }
  prove every point: Point { at_end.height(point) == line.advance(point, end) }
  prove every point: Point { at_end.height(point) == -line.advance(end, point) }
  prove if target.edge.is_sound() { start != end }

  var found = List<Beam>()
  if part_within(source.edge, line, at_start.reversed(), at_end) is some(window) {
    found.push(Beam { source, target, window, aim: :onto(line) })
  }

  if source.edge.line.side_of(start) > 0 and source.edge.left_of(at_start) is some(window) {
    found.push(Beam { source, target, window, aim: :toward(start) })
  }

  if source.edge.line.side_of(end) > 0 and source.edge.left_of(at_end.reversed()) is some(window) {
    found.push(Beam { source, target, window, aim: :toward(end) })
  }

  found
}

// Returns the part of a segment that's to the left of three lines.
fn part_within(whole: Segment, first: Line, second: Line, third: Line) -> Segment? {
  claim if whole.is_sound() and result is some(part) {
    part.is_sound() and part.line == whole.line and every point: Point {
      part.spans(point)
        == (whole.spans(point)
          and first.height(point) >= 0
          and second.height(point) >= 0
          and third.height(point) >= 0)
    }
  }

  claim if whole.is_sound() and result is none {
    every point: Point {
      not whole.spans(point)
        or min(first.height(point), min(second.height(point), third.height(point))) <= 0
    }
  }

  (try (try whole.left_of(first)).left_of(second)).left_of(third)
}

// Returns the beam's shortest clear line, if that beats both the best so far and the limit. It
// tries the window's shortest line, and if that's blocked, what's on either side of the blocker's
// shadow. So it never looks at the crowd that's behind a blocker, or that only hides longer lines.
fn Beam.shorter_line(self, best: Measure?, blockers: Blockers, limit: Int) -> Measure? {
  claim if result is some(line) { are_closer_than(line.from, line.to, limit) }
  claim if @is_sound() and result is some(line) { is_sight_line(line, @source, @target) }

  claim if @is_sound() and blockers.are_indexed() and limit >= 0 and result is some(line) {
    blockers.let_pass(line.from, line.to)
  }

  claim if @is_sound() and best is none and result is none { @is_dark(blockers, limit) }

  if not beats(try @shortest_from(@window), best, limit) { return none }

  // The parts are tried in their sorted order, so that the first of those that tie wins.
  var shortest: Measure? = none
  var waiting: List<Segment> = [@window.forward()], lookout: Point? = none
  while waiting.pop() is some(part) {
    invariant if @is_sound() { are_forward_parts(waiting, @window) }
    invariant if @is_sound() and shortest is some(line) { is_sight_line(line, @source, @target) }
    invariant if @is_sound() and blockers.are_indexed() and limit >= 0 and shortest is some(line) {
      blockers.let_pass(line.from, line.to)
    }

    invariant every line: Ends {
      if @is_sound()
          and best is none
          and shortest is none
          and @lets_through(line, blockers, limit) {
        any other in waiting { other.spans(line.start) }
      }
    }

    line = @shortest_from(part) else continue
    if not (beats(line, best, limit) and improves_on(line, shortest)) { continue }
    if @shadow_against(line, part, blockers, limit, edit lookout) is some(shadow) {
      waiting.append(outside_of(shadow, part))
    } else {
      shortest = line
    }
  }

  shortest
}

// Returns what a shadow leaves of a forward part, with the later remnant first.
fn outside_of(shadow: Segment, part: Segment) -> List<Segment> {
  spec is_sound = part.is_sound() and part.course().heading() == 1 and shadow.is_part_of(part)

  claim if is_sound { are_forward_parts(result, part) }
  claim every point: Point {
    if is_sound and part.spans(point) and not shadow.spans(point) {
      any remnant in result { remnant.spans(point) }
    }
  }

  proof if is_sound { remnants_surround(shadow, part) }
  var remnants = List<Segment>()
  if shadow.end.is_before(part.end) { remnants.push(Segment { ..part, start: shadow.end }) }
  if part.start.is_before(shadow.start) { remnants.push(Segment { ..part, end: shadow.start }) }
  remnants
}

fn beats(line: Measure, rival: Measure?, limit: Int) -> Bool {
  line.is_under(limit) and improves_on(line, rival)
}

fn improves_on(line: Measure, rival: Measure?) -> Bool {
  if rival is some(other) { line.is_shorter_than(other) } else { true }
}

// Returns the shortest sight line that goes straight across from a part of the window, if any does.
fn Beam.shortest_from(self, part: Segment) -> Measure? {
  claim if @is_sound() and part.is_part_of(@window) { @is_as_short(part, result) }
  claim if @is_sound() and part.is_part_of(@window) and result is some(line) {
    @casts(line.from, line.to, part)
  }

  claim if @is_sound() and part.is_part_of(@window) and result is some(line) {
    is_sight_line(line, @source, @target)
  }

  proof if part.is_sound() { segment.spans_its_ends(part) }
  match @aim {
    :toward(corner) => @shortest_toward(corner, part)
    :onto(line) => {
      from = match line.direction.cross(part.direction()).sign() {
        0 => part.middle()
        1 => part.start
        else => part.end
      }

      foot = line.foot_of(from)
      proof if @is_sound() and part.is_part_of(@window) {
        segment.spans_foot(@target.edge, from, foot)
      }

      proof if @is_sound() and part.is_part_of(@window) {
        lowest_is_shortest(self, part, from, foot)
      }

      prove if @is_sound() { way(foot, from).dot(@target.edge.course()) == 0 }
      Measure(from, foot)
    }
  }
}

fn Beam.shortest_toward(self, corner: Point, part: Segment) -> Measure? {
  claim if part.is_sound() and result is some(line) { part.spans(line.from) and line.to == corner }
  claim if result is some(line) { is_square_to_either(line.from, line.to, @source, @target) }

  claim if @is_sound() and @aim == :toward(corner) and part.is_part_of(@window) {
    @is_as_short(part, result)
  }

  nearest = part.measure_from(corner).reversed()
  prove every point: Point {
    every limit: Int {
      are_closer_than(point, corner, limit) == are_closer_than(corner, point, limit)
    }
  }

  if is_straight_across(nearest, @source, @target) { return nearest }

  // Lines get longer away from the nearest, so the best is the first that's square. That's at an
  // end of the part, or on the perpendicular to the corner's other edge.
  other = if corner == @target.edge.start { @target.before } else { @target.after }
  var starts: List<Point> = [part.start, part.end]
  border = Line.across(corner, other)
  if part.left_of(border) is some(cut) {
    proof if part.is_sound() { segment.spans_its_ends(cut) }
    starts.extend([cut.start, cut.end])
  }

  var best: Measure? = none
  for at, start in starts {
    invariant every done in starts[..at] {
      if @target.is_fanned_at(corner, way(corner, done)) {
        best is some(line) and is_under_whenever(line, done, corner)
      }
    }

    line = Measure(start, corner)
    proof if best is some(rival) { measure.shorter_is_under(line, rival) }
    if is_straight_across(line, @source, @target) and improves_on(line, best) { best = line }
  }

  proof if @is_sound() and @aim == :toward(corner) and part.is_part_of(@window) {
    border_is_shortest(self, part, corner, border, nearest.from, starts, best)
  }

  best
}

// Returns a shadow that rules out the shortest line from a part of the window, if there is one. It
// has to fall where the line starts, unless the edges are parallel. They're measured in the middle
// of a clear stretch, so then any shadow on the part counts.
fn Beam.shadow_against(
  self,
  line: Measure,
  part: Segment,
  blockers: Blockers,
  limit: Int,
  edit lookout: Point?,
) -> Segment? {
  claim if @is_sound() and part.is_sound() and result is some(shadow) {
    shadow.is_part_of(part) and every other: Ends {
      if @has(other) and is_clear(other, @target, blockers) { not shadow.spans(other.start) }
    }
  }

  spec is_due = @is_sound()
    and part.is_part_of(@window)
    and @casts(line.from, line.to, part)
    and blockers.are_indexed()
    and limit >= 0
    and are_closer_than(line.from, line.to, limit)
  claim if is_due and result is none { blockers.let_pass(line.from, line.to) }

  is_parallel = @aim is :onto(floor) and floor.direction.cross(part.direction()).sign() == 0
  path = Segment.along(line)
  area = if is_parallel { area_swept(part, path, @target.edge, limit) } else { Area.near(path, 0) }

  prove every edge in blockers.edges {
    if is_due and cross(edge.ends(), path.ends()) { area.is_reached_by(edge) }
  } by {
    crossing_is_on_both(edge, path)
  }

  // The nearer a blocker is to a corner, the more of the window it hides, so the search starts
  // there. But many edges may meet at the corner and hide nothing. The lookout then moves to the
  // blocker that was found, so that the beam's later searches needn't try them all again.
  var search = blockers.index.search(area, lookout else line.to), tries = 0
  while search.next() is some(at) {
    invariant every k, edge in blockers.edges {
      if is_due and blockers.has(k) and cross(edge.ends(), path.ends()) { search.will_offer(k) }
    }

    tries += 1
    if at == blockers.first or at == blockers.second { continue }
    shadow = @shadow_of(blockers.edges[at], part) else continue
    if is_parallel or shadow.has(line.from) {
      if tries > max_quick_tries { lookout = blockers.edges[at].start }
      return shadow
    }
  }

  none
}

// Holds the rectangle between a part and a parallel target, given the path across from its middle,
// which is under the limit. An area spreads from a segment, so this takes the longer of the two.
fn area_swept(part: Segment, path: Segment, target: Segment, limit: Int) -> Area {
  claim every point: Point {
    if limit >= 0 and nearby.joins_within(path, part, target, limit) and path.spans(point) {
      result.has(point)
    }
  }

  (width, depth) = (length_bound(part), Int(min(length_bound(path), limit)))
  if width < depth {
    Area.near(path, Int(width) / 2 + 1)
  } else {
    Area.between(part, target, depth)
  }
}

// Returns the stretch of a part of the window whose sight lines the blocker cuts. A blocker that
// lies along the window hides what it covers.
fn Beam.shadow_of(self, blocker: Segment, part: Segment) -> Segment? {
  claim if part.is_sound() and result is some(shadow) { shadow.is_part_of(part) }

  claim if @is_sound() and part.is_sound() and blocker.is_sound() and result is some(shadow) {
    every line: Ends {
      if @has(line) and shadow.spans(line.start) {
        is_in_the_way(blocker.ends(), line, @target.edge.ends())
      }
    }
  }

  claim every line: Ends {
    if @is_sound()
        and part.is_part_of(@window)
        and blocker.is_sound()
        and @casts(line.start, line.end, part)
        and cross(blocker.ends(), line) {
      result is some(shadow) and shadow.spans(line.start)
    }
  }

  match @aim {
    :toward(corner) => {
      proof if blocker.is_sound() { crosser_is_beside_corner(blocker, corner) }
      side = blocker.line.side_of(corner)
      if side == 0 { return none }
      wall = if side < 0 { blocker } else { blocker.reversed() }
      at_start = Line.through(corner, wall.start.direction_to(corner))
      at_end = Line.through(corner, corner.direction_to(wall.end))
      proof if blocker.is_sound() {
        wall_hides_corner(blocker, wall, corner, at_start, at_end, @target.edge.ends())
      }

      proof if blocker.is_sound() {
        crosser_hides_corner(blocker, wall, corner, at_start, at_end)
      }

      part_within(part, wall.line, at_start, at_end)
    }
    :onto(line) => {
      proof if @is_sound() and blocker.is_sound() { crosser_is_over_edge(blocker, @target.edge) }
      along = blocker.direction().dot(line.direction).sign()
      if along == 0 { return none }
      front = try blocker.left_of(line)
      wall = if along > 0 { front } else { front.reversed() }
      at_start = Line.across(wall.start, line.direction).reversed()
      at_end = Line.across(wall.end, line.direction)
      proof if @is_sound() and blocker.is_sound() {
        wall_hides_edge(blocker, wall, @target.edge, at_start, at_end)
      }

      proof if @is_sound() and blocker.is_sound() {
        crosser_hides_edge(blocker, wall, @target.edge, at_start, at_end)
      }

      part_within(part, wall.line, at_start, at_end)
    }
  }
}
