// Finds the shortest line along which two edges see each other.
//
// A sight line leaves the front (the left) of one edge, and goes to the nearest point of the other.
// A third edge may block some of those lines, and the pair is then measured along the rest. So if
// the edges are a region's boundary, a clear line runs through that region and nothing else. Of the
// clear lines, only those that go straight across count.

part proofs/sight

import ../geometry/measure { Measure, are_closer_than }
import ../geometry/plane { Line, Point, way }
import ../geometry/segment { Segment }
import ./square { Side, is_square_to_either, is_straight_across }

// The sight lines that leave from a window, which is a part of the source.
data Beam { source: read Side, target: read Side, window: Segment, aim: Aim }

// They either converge on one end of the target, or drop at right angles onto its line.
type Aim = toward(Point) | onto(Line)

// Whether a line leads from one side straight across to the other.
pub spec fn is_sight_line(line: Measure, from: Side, to: Side) -> Bool {
  from.edge.spans(line.from)
    and to.edge.spans(line.to)
    and is_square_to_either(line.from, line.to, from, to)
}

// Whether two edges' fronts are less than 90° from opposite, and one reaches in front of the other.
pub fn face_each_other(a: Segment, b: Segment) -> Bool {
  a.direction().dot(b.direction()).sign() < 0 and (is_in_front(a, b) or is_in_front(b, a))
}

fn is_in_front(edge: Segment, other: Segment) -> Bool {
  other.line.side_of(edge.start) > 0 or other.line.side_of(edge.end) > 0
}

// Returns the shortest clear line from a to b, if it's under the limit. It may graze a blocker, but
// only if the lines just beside it are clear. The edges must face each other, and not touch.
pub fn shortest_line(a: Side, b: Side, blockers: [Segment], limit: Int) -> Measure? {
  claim if result is some(line) { are_closer_than(line.from, line.to, limit) }
  claim if a.edge.is_sound() and b.edge.is_sound() and result is some(line) {
    is_sight_line(line, a, b)
  }

  var best: Measure? = none
  for beam in beams(a, b) {
    if beam.shorter_line(best, blockers, limit) is some(line) { best = line }
  }

  for beam in beams(b, a) {
    if beam.shorter_line(best, blockers, limit) is some(line) { best = line.reversed() }
  }

  best
}

// Divides the source by which part of the target is nearest. The middle comes first, so that it
// wins a tie, and two parallel edges are measured away from their ends.
fn beams(source: Side, target: Side) -> List<Beam> {
  claim every beam in result { beam.source == source and beam.target == target }
  claim if source.edge.is_sound() and target.edge.is_sound() {
    every beam in result { beam.is_sound() }
  }

  proof if target.edge.is_sound() { segment.spans_its_ends(target.edge) }
  Segment { start, end, line } = target.edge
  at_start = Line.across(start, line.direction)
  at_end = Line.across(end, line.direction)
  prove every point: Point { at_start.height(point) == -line.advance(start, point) }
  prove every point: Point { at_end.height(point) == line.advance(point, end) }

  var found = List<Beam>()
  if part_within(source.edge, line, at_start.reversed(), at_end) is some(window) {
    found.push(Beam { source, target, window, aim: :onto(line) })
  }

  if source.edge.line.side_of(start) > 0 and source.edge.left_of(at_start) is some(window) {
    found.push(Beam { source, target, window, aim: :toward(start) })
  }

  if source.edge.line.side_of(end) > 0 and source.edge.left_of(at_end.reversed()) is some(window) {
    found.push(Beam { source, target, window, aim: :toward(end) })
  }

  found
}

// Returns the part of a segment that's to the left of three lines.
fn part_within(whole: Segment, first: Line, second: Line, third: Line) -> Segment? {
  claim if whole.is_sound() and result is some(part) {
    part.is_sound() and part.line == whole.line and every point: Point {
      part.spans(point)
        == (whole.spans(point)
          and first.height(point) >= 0
          and second.height(point) >= 0
          and third.height(point) >= 0)
    }
  }

  (try (try whole.left_of(first)).left_of(second)).left_of(third)
}

// Returns the beam's shortest clear line, if that beats both the best so far and the limit.
fn Beam.shorter_line(self, best: Measure?, blockers: [Segment], limit: Int) -> Measure? {
  claim if result is some(line) { are_closer_than(line.from, line.to, limit) }
  claim if @is_sound() and result is some(line) { is_sight_line(line, @source, @target) }

  if not beats(try @shortest_from(@window), best, limit) { return none }

  var shortest: Measure? = none
  for part in @clear_parts(blockers) {
    line = @shortest_from(part) else continue
    if beats(line, best, limit) and beats(line, shortest, limit) { shortest = line }
  }

  shortest
}

fn beats(line: Measure, rival: Measure?, limit: Int) -> Bool {
  line.is_under(limit) and improves_on(line, rival)
}

fn improves_on(line: Measure, rival: Measure?) -> Bool {
  if rival is some(other) { line.is_shorter_than(other) } else { true }
}

// Returns the shortest sight line that goes straight across from a part of the window, if any does.
fn Beam.shortest_from(self, part: Segment) -> Measure? {
  claim if @is_sound() and part.is_part_of(@window) and result is some(line) {
    is_sight_line(line, @source, @target)
  }

  proof if part.is_sound() { segment.spans_its_ends(part) }
  match @aim {
    :toward(corner) => @shortest_toward(corner, part)
    :onto(line) => {
      from = match line.direction.cross(part.direction()).sign() {
        0 => part.middle()
        1 => part.start
        else => part.end
      }

      foot = line.foot_of(from)
      proof if @is_sound() and part.is_part_of(@window) {
        segment.spans_foot(@target.edge, from, foot)
      }

      prove if @is_sound() { way(foot, from).dot(@target.edge.course()) == 0 }
      Measure(from, foot)
    }
  }
}

fn Beam.shortest_toward(self, corner: Point, part: Segment) -> Measure? {
  claim if part.is_sound() and result is some(line) { part.spans(line.from) and line.to == corner }
  claim if result is some(line) { is_square_to_either(line.from, line.to, @source, @target) }

  proof if part.is_sound() { segment.spans_its_ends(part) }
  nearest = part.measure_from(corner).reversed()
  if is_straight_across(nearest, @source, @target) { return nearest }

  // Lines get longer away from the nearest, so the best is the first that's square. That's at an
  // end of the part, or on the perpendicular to the corner's other edge.
  other = if corner == @target.edge.start { @target.before } else { @target.after }
  var starts: List<Point> = [part.start, part.end]
  if part.left_of(Line.across(corner, other)) is some(cut) {
    proof if part.is_sound() { segment.spans_its_ends(cut) }
    starts.extend([cut.start, cut.end])
  }

  var best: Measure? = none
  for start in starts {
    line = Measure(start, corner)
    if is_straight_across(line, @source, @target) and improves_on(line, best) { best = line }
  }

  best
}

// Returns the parts of the window that are in no blocker's shadow.
fn Beam.clear_parts(self, blockers: [Segment]) -> List<Segment> {
  claim if @window.is_sound() {
    every part in result { part.is_part_of(@window) }
  }

  var shadows = blockers.filter_map(blocker => @shadow_of(blocker).map(shadow => shadow.forward()))
  shadows.sort_with((a, b) => a.start.is_before(b.start))

  var rest = @window.forward(), parts = List<Segment>()
  spec whole = rest
  proof if whole.is_sound() { segment.spans_its_ends(whole) }
  prove if @window.is_sound() {
    every shadow in shadows { shadow.is_part_of(@window) }
  }

  for shadow in shadows {
    invariant rest.line == whole.line and rest.end == whole.end
    invariant if @window.is_sound() {
      whole.spans(rest.start) and every part in parts { part.is_part_of(whole) }
    }

    proof if @window.is_sound() {
      segment.spans_its_ends(shadow)
      if way(rest.start, shadow.start).heading() == 1 {
        segment.ends_make_a_part(whole, rest.start, shadow.start)
      }
    }

    if rest.start.is_before(shadow.start) { parts.push(Segment { ..rest, end: shadow.start }) }
    if rest.start.is_before(shadow.end) { rest.start = shadow.end }
  }

  proof if @window.is_sound() and way(rest.start, rest.end).heading() == 1 {
    segment.ends_make_a_part(whole, rest.start, rest.end)
  }

  if rest.start.is_before(rest.end) { parts.push(rest) }
  parts
}

// Returns the part of the window whose sight lines the blocker cuts. A blocker that lies along the
// window hides the part that it covers.
fn Beam.shadow_of(self, blocker: Segment) -> Segment? {
  claim if @window.is_sound() and result is some(shadow) { shadow.is_part_of(@window) }

  match @aim {
    :toward(corner) => {
      side = blocker.line.side_of(corner)
      if side == 0 { return none }
      wall = if side < 0 { blocker } else { blocker.reversed() }
      at_start = Line.through(corner, wall.start.direction_to(corner))
      at_end = Line.through(corner, corner.direction_to(wall.end))
      part_within(@window, wall.line, at_start, at_end)
    }
    :onto(line) => {
      along = blocker.direction().dot(line.direction).sign()
      if along == 0 { return none }
      part = try blocker.left_of(line)
      wall = if along > 0 { part } else { part.reversed() }
      at_start = Line.across(wall.start, line.direction).reversed()
      at_end = Line.across(wall.end, line.direction)
      part_within(@window, wall.line, at_start, at_end)
    }
  }
}
