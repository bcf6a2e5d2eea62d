// What the proofs about sight lines rest on. A line here goes from a source to a target.

part of sight

// Whether the window is a part of the source, and each of its sight lines lands on the target.
spec fn Beam.is_sound(self) -> Bool {
  @window.is_part_of(@source.edge) and @target.edge.is_sound() and match @aim {
    :toward(corner) => @target.edge.spans(corner) and every point: Point {
      not @window.spans(point) or is_past(point, corner, @target.edge)
    }
    :onto(line) => line == @target.edge.line
      and every point: Point { not @window.spans(point) or is_over(point, @target.edge) }
  }
}

spec fn is_past(point: Point, corner: Point, edge: Segment) -> Bool {
  if corner == edge.start {
    edge.line.advance(corner, point) <= 0
  } else {
    edge.line.advance(corner, point) >= 0
  }
}

spec fn is_over(point: Point, edge: Segment) -> Bool {
  edge.line.height(point) >= 0
    and edge.line.advance(edge.start, point) >= 0
    and edge.line.advance(point, edge.end) >= 0
}

// Whether a line is one of its sight lines, and isn't at its very border.
spec fn Beam.has(self, line: Ends) -> Bool {
  @window.spans(line.start) and match @aim {
    :toward(corner) => line.end == corner and @target.is_inside_fan(corner, way(corner, line.start))
    :onto(_) => drops_onto(line, @target.edge)
  }
}

// Whether a line is one of its own that's clear and under the limit.
spec fn Beam.lets_through(self, line: Ends, blockers: Blockers, limit: Int) -> Bool {
  @has(line) and are_closer_than(line.start, line.end, limit) and is_clear(line, @target, blockers)
}

spec fn Beam.is_dark(self, blockers: Blockers, limit: Int) -> Bool {
  not @is_sound() or every line: Ends { not @lets_through(line, blockers, limit) }
}

spec fn Beam.is_long_from(self, part: Segment, limit: Int) -> Bool {
  every line: Ends {
    not (@has(line) and part.spans(line.start) and are_closer_than(line.start, line.end, limit))
  }
}

// Whether there's a best line under every limit that one of its lines from the part is under.
spec fn Beam.is_as_short(self, part: Segment, best: Measure?) -> Bool {
  every limit: Int {
    @is_long_from(part, limit)
      or (best is some(line) and are_closer_than(line.from, line.to, limit))
  }
}

spec fn is_under_whenever(line: Measure, from: Point, to: Point) -> Bool {
  every limit: Int {
    not are_closer_than(from, to, limit) or are_closer_than(line.from, line.to, limit)
  }
}

// Of the lines that drop from a part, the shortest is from the end that it slopes down to.
proof fn lowest_is_shortest(beam: Beam, part: Segment, from: Point, foot: Point) {
  spec floor = beam.target.edge.line
  spec slope = floor.direction.value().cross(part.course())

  require beam.is_sound()
    and beam.aim is :onto(_)
    and part.is_part_of(beam.window)
    and part.spans(from)
  require slope == 0 or from == if slope > 0 { part.start } else { part.end }
  require floor.height(foot) == 0 and floor.advance(from, foot) == 0

  claim every limit: Int {
    beam.is_long_from(part, limit) or are_closer_than(from, foot, limit)
  }

  prove every limit: Int {
    every line: Ends {
      if beam.has(line)
          and part.spans(line.start)
          and are_closer_than(line.start, line.end, limit) {
        are_closer_than(from, foot, limit)
      }
    }
  } by {
    measure.foot_is_nearest(floor, line.start, line.end, limit)
    segment.rises_with_course(part, floor, from, line.start)
    plane.stepping_off(floor, from, line.start, limit)
    measure.foot_is_nearest(floor, from, foot, limit)
  }
}

// If the nearest point to a corner is outside its fan, and another is inside, then the fan's border
// crosses between them, and the line along it is no longer.
proof fn border_is_shortest(
  beam: Beam,
  part: Segment,
  corner: Point,
  border: Line,
  nearest: Point,
  starts: [Point],
  best: Measure?,
) {
  spec other = if corner == beam.target.edge.start { beam.target.before } else { beam.target.after }

  require beam.is_sound() and beam.aim == :toward(corner) and part.is_part_of(beam.window)
  require every point: Point {
    border.height(point) == other.value().dot(way(point, corner))
  }

  require part.spans(nearest)
    and segment.is_as_near(part, corner, nearest)
    and not beam.target.is_fanned_at(corner, way(corner, nearest))
  require sign_of(border.height(part.start)) * sign_of(border.height(part.end)) >= 0
    or any start in starts { part.spans(start) and border.height(start) == 0 }
  require every start in starts {
    if beam.target.is_fanned_at(corner, way(corner, start)) {
      best is some(line) and is_under_whenever(line, start, corner)
    }
  }

  claim beam.is_as_short(part, best)

  prove every limit: Int {
    every line: Ends {
      if beam.has(line)
          and part.spans(line.start)
          and are_closer_than(line.start, line.end, limit) {
        best is some(found) and are_closer_than(found.from, found.to, limit)
      }
    }
  } by {
    prove is_past(nearest, corner, beam.target.edge)
    prove border.height(nearest) == -way(corner, nearest).dot(other.value())
    prove border.height(line.start) == -way(corner, line.start).dot(other.value())
    prove sign_of(border.height(nearest)) * sign_of(border.height(line.start)) < 0
    segment.height_is_between(part, border, nearest)
    segment.height_is_between(part, border, line.start)
    measure.closer_either_way(line.start, corner, limit)
    if starts.first_where(start => part.spans(start) and border.height(start) == 0) is some(cut) {
      segment.crossing_is_near(part, border, corner, nearest, line.start, cut, limit)
      measure.closer_either_way(cut, corner, limit)
      prove is_past(cut, corner, beam.target.edge) and way(corner, cut).dot(other.value()) == 0
      prove beam.target.is_fanned_at(corner, way(corner, cut))
    }
  }
}

spec fn are_forward_parts(parts: [Segment], whole: Segment) -> Bool {
  every part in parts { part.is_part_of(whole) and part.course().heading() == 1 }
}

// A point that isn't in a shadow is in the remnant before it or the remnant after it.
proof fn remnants_surround(shadow: Segment, whole: Segment) {
  require whole.is_sound() and whole.course().heading() == 1 and shadow.is_part_of(whole)

  spec before = Segment { ..whole, end: shadow.start }
  spec after = Segment { ..whole, start: shadow.end }
  spec has_before = way(whole.start, shadow.start).heading() == 1
  spec has_after = way(shadow.end, whole.end).heading() == 1
  claim if has_before { before.is_part_of(whole) }
  claim if has_after { after.is_part_of(whole) }
  claim every point: Point {
    if whole.spans(point) and not shadow.spans(point) {
      (has_before and before.spans(point)) or (has_after and after.spans(point))
    }
  } by {
    segment.sorted_along(whole, whole.start, shadow.start)
    segment.sorted_along(whole, shadow.end, whole.end)
    plane.advances_add(whole.course(), whole.start, point, shadow.start)
    plane.advances_add(whole.course(), shadow.end, point, whole.end)
    plane.runs_along(whole.line, point, shadow.start)
    plane.runs_along(whole.line, point, shadow.end)
    arrow.parallel_scales(whole.course(), way(point, shadow.end), way(point, shadow.start))
    segment.spans_between_ends(shadow, point)
    prove whole.line.advance(point, shadow.start) > 0 or whole.line.advance(shadow.end, point) > 0
  }

  segment.spans_its_ends(shadow)
  if has_before { segment.ends_make_a_part(whole, whole.start, shadow.start) }
}

spec fn is_left_of_all(point: Point, first: Line, second: Line, third: Line) -> Bool {
  first.height(point) >= 0 and second.height(point) >= 0 and third.height(point) >= 0
}

// Whether a wall lies along a blocker, running either way.
spec fn is_wall_of(wall: Segment, blocker: Segment) -> Bool {
  wall.is_part_of(blocker)
    and (wall.line == blocker.line
      or every point: Point { wall.line.height(point) == -blocker.line.height(point) })
}

// A wall is in the way of a line to a corner that starts behind it, between the rays through its
// ends.
proof fn wall_hides_corner(
  blocker: Segment,
  wall: Segment,
  corner: Point,
  at_start: Line,
  at_end: Line,
  target: Ends,
) {
  require blocker.is_sound() and is_wall_of(wall, blocker) and wall.line.height(corner) < 0
  require wall.ends() == blocker.ends() or wall.ends() == blocker.ends().turned()
  require every point: Point {
    at_start.height(point) == way(wall.start, corner).cross(way(corner, point))
  }

  require every point: Point {
    at_end.height(point) == way(corner, wall.end).cross(way(corner, point))
  }

  claim every line: Ends {
    if line.end == corner and is_left_of_all(line.start, wall.line, at_start, at_end) {
      is_in_the_way(blocker.ends(), line, target)
    }
  } by {
    segment.side_is_turn(blocker, line.start)
    segment.side_is_turn(blocker, corner)
    prove turn_of(corner, line.start, wall.start) >= 0
      and turn_of(corner, wall.end, line.start) >= 0
    plane.turn_rotates(line.start, wall.start, corner)
    plane.turn_rotates(corner, line.start, wall.start)
    plane.turn_rotates(line.start, corner, wall.end)
  }
}

// A wall in front of an edge is in the way of a line that drops from behind it, between its ends.
proof fn wall_hides_edge(
  blocker: Segment,
  wall: Segment,
  edge: Segment,
  at_start: Line,
  at_end: Line,
) {
  require edge.is_sound() and blocker.is_sound() and is_wall_of(wall, blocker)
  require every point: Point { not wall.spans(point) or edge.line.height(point) >= 0 }
  require every point: Point {
    at_start.height(point) == -edge.line.advance(point, wall.start)
  }

  require every point: Point { at_end.height(point) == edge.line.advance(point, wall.end) }
  claim every line: Ends {
    if drops_onto(line, edge) and is_left_of_all(line.start, wall.line, at_start, at_end) {
      is_in_the_way(blocker.ends(), line, edge.ends())
    }
  } by {
    segment.spans_its_ends(wall)
    drop_passes_between(blocker, edge, line, wall.start, wall.end)
    drop_ends_below(wall, edge, line)
    segment.side_is_turn(blocker, line.start)
    segment.side_is_turn(blocker, line.end)
  }
}

proof fn drop_passes_between(
  blocker: Segment,
  edge: Segment,
  line: Ends,
  before: Point,
  after: Point,
) {
  require edge.is_sound() and blocker.is_sound() and drops_onto(line, edge)
  require blocker.spans(before) and blocker.spans(after)
  require edge.line.advance(line.start, before) <= 0 <= edge.line.advance(line.start, after)
  claim terms.reaches_across(blocker.ends(), line)

  spec up = Arrow { x: -edge.course().y, y: edge.course().x }
  segment.advance_is_between(blocker, edge.course(), line.start, before)
  segment.advance_is_between(blocker, edge.course(), line.start, after)
  arrow.parallel_scales(up, line.way(), way(line.start, blocker.start))
  arrow.parallel_scales(up, line.way(), way(line.start, blocker.end))
  spec sense = sign_of(up.dot(line.way()))
  prove turn_of(line.start, line.end, blocker.start)
    == -sense * sign_of(edge.line.advance(line.start, blocker.start))
}

proof fn drop_ends_below(wall: Segment, edge: Segment, line: Ends) {
  require edge.is_sound() and wall.is_sound() and drops_onto(line, edge)
  require edge.line.height(wall.start) >= 0 and edge.line.height(wall.end) >= 0
  require edge.line.advance(line.start, wall.start) <= 0 <= edge.line.advance(line.start, wall.end)
  claim wall.line.height(line.end) <= 0

  spec (course, foot) = (edge.course(), line.end)
  spec (back, ahead) = (way(foot, wall.start), way(foot, wall.end))
  plane.advances_add(course, foot, line.start, wall.start)
  plane.advances_add(course, foot, line.start, wall.end)
  prove course.dot(way(foot, line.start)) == 0
  plane.height_from(edge.line, foot, wall.start)
  plane.height_from(edge.line, foot, wall.end)
  prove back.cross(ahead) * course.dot(course)
    == course.dot(back) * course.cross(ahead) - course.cross(back) * course.dot(ahead)
  arrow.has_length(course)
  arrow.scaling_keeps_sign(back.cross(ahead), course.dot(course))
  arrow.sign_of_product(course.dot(back), course.cross(ahead))
  arrow.sign_of_product(course.cross(back), course.dot(ahead))
  prove turn_of(foot, wall.start, wall.end) <= 0
  plane.turn_rotates(foot, wall.start, wall.end)
  segment.side_is_turn(wall, foot)
}

// Whether a line is its sight line from a point of a part of the window.
spec fn Beam.casts(self, from: Point, to: Point, part: Segment) -> Bool {
  part.spans(from) and @target.edge.spans(to) and match @aim {
    :toward(corner) => to == corner
    :onto(_) => is_drop(Ends { start: from, end: to }, @target.edge)
  }
}

// Whether a line goes from a point that isn't behind an edge to its foot on the edge's line.
spec fn is_drop(line: Ends, edge: Segment) -> Bool {
  edge.line.height(line.start) >= 0
    and edge.line.height(line.end) == 0
    and edge.line.advance(line.start, line.end) == 0
}

proof fn passes_either_way(blockers: Blockers, from: Point, to: Point) {
  claim blockers.let_pass(from, to) == blockers.let_pass(to, from)

  spec line = Ends { start: from, end: to }
  prove every edge in blockers.edges {
    cross(edge.ends(), line) == cross(edge.ends(), line.turned())
  } by {
    terms.crosses_either_way(edge.ends(), line)
  }
}

proof fn crossing_is_on_both(edge: Segment, path: Segment) {
  require edge.is_sound() and cross(edge.ends(), path.ends())
  require path.is_sound() or path.ends().way().is_zero()
  claim path.is_sound() and any point: Point { edge.spans(point) and path.spans(point) }

  prove turn_of(path.start, path.end, edge.start) != 0
  prove path.is_sound()
  prove every point: Point {
    if edge.ends().spans(point) and path.ends().spans(point) {
      edge.spans(point) and path.spans(point)
    }
  } by {
    segment.spans_between_ends(edge, point)
    segment.spans_between_ends(path, point)
  }
}

spec fn is_inside_all(point: Point, first: Line, second: Line, third: Line) -> Bool {
  first.height(point) > 0 and second.height(point) > 0 and third.height(point) > 0
}

proof fn crosser_is_beside_corner(blocker: Segment, corner: Point) {
  require blocker.is_sound()
  claim every line: Ends {
    if line.end == corner and cross(blocker.ends(), line) { blocker.line.height(corner) != 0 }
  }

  segment.side_is_turn(blocker, corner)
}

// A line to a corner that crosses a wall starts behind it, between the rays through its ends.
proof fn crosser_hides_corner(
  blocker: Segment,
  wall: Segment,
  corner: Point,
  at_start: Line,
  at_end: Line,
) {
  require blocker.is_sound() and is_wall_of(wall, blocker) and wall.line.height(corner) < 0
  require wall.ends() == blocker.ends() or wall.ends() == blocker.ends().turned()
  require every point: Point {
    at_start.height(point) == way(wall.start, corner).cross(way(corner, point))
  }

  require every point: Point {
    at_end.height(point) == way(corner, wall.end).cross(way(corner, point))
  }

  claim every line: Ends {
    if line.end == corner and cross(blocker.ends(), line) {
      is_inside_all(line.start, wall.line, at_start, at_end)
    }
  } by {
    segment.side_is_turn(blocker, line.start)
    segment.side_is_turn(blocker, corner)
    prove wall.line.height(line.start) > 0
    plane.turns_of_a_crossing(wall.start, wall.end, line.start, corner)
    prove turn_of(line.start, corner, wall.start) < 0 and turn_of(line.start, corner, wall.end) > 0

    // The same two turns, as they're seen from the corner.
    plane.turn_rotates(corner, line.start, wall.start)
    plane.turn_rotates(line.start, corner, wall.end)
    prove turn_of(corner, line.start, wall.start) > 0 and turn_of(corner, wall.end, line.start) > 0
  }
}

// Whether a point of a blocker is in front of an edge, on a line that drops onto it, and the
// blocker passes from one side of that line to the other.
spec fn passes_under(blocker: Segment, point: Point, line: Ends, edge: Segment) -> Bool {
  blocker.spans(point)
    and edge.line.height(point) > 0
    and edge.line.advance(line.start, point) == 0
    and sign_of(edge.line.advance(line.start, blocker.start))
        * sign_of(edge.line.advance(line.start, blocker.end))
      < 0
    and blocker.course().dot(edge.course()) != 0
    and sign_of(blocker.line.height(line.start)) == sign_of(blocker.course().dot(edge.course()))
}

proof fn crosser_is_over_edge(blocker: Segment, edge: Segment) {
  require blocker.is_sound() and edge.is_sound()
  claim every line: Ends {
    if is_drop(line, edge) and cross(blocker.ends(), line) {
      any point: Point { passes_under(blocker, point, line, edge) }
    }
  } by {
    prove every point: Point {
      if blocker.ends().spans(point) and line.spans(point) {
        passes_under(blocker, point, line, edge)
      }
    } by {
      crossing_is_under(blocker, point, line, edge)
    }
  }
}

proof fn crossing_is_under(blocker: Segment, point: Point, line: Ends, edge: Segment) {
  require blocker.is_sound() and edge.is_sound() and is_drop(line, edge)
  require terms.straddles(blocker.ends(), line) and terms.straddles(line, blocker.ends())
  require blocker.ends().spans(point) and line.spans(point)
  claim passes_under(blocker, point, line, edge)

  spec (course, top, foot) = (edge.course(), line.start, line.end)
  spec up = Arrow { x: -course.y, y: course.x }
  segment.spans_between_ends(blocker, point)
  segment.side_is_turn(blocker, top)
  segment.side_is_turn(blocker, foot)

  // The blocker's ends are on either side.
  arrow.parallel_scales(up, line.way(), way(top, blocker.start))
  arrow.parallel_scales(up, line.way(), way(top, blocker.end))
  spec sense = sign_of(up.dot(line.way()))
  prove turn_of(top, foot, blocker.start) == -sense * sign_of(edge.line.advance(top, blocker.start))
  prove turn_of(top, foot, blocker.end) == -sense * sign_of(edge.line.advance(top, blocker.end))
  plane.height_from(edge.line, foot, top)
  prove up.dot(line.way()) == -course.cross(way(foot, top))
  prove edge.line.height(top) > 0 and sense == -1

  // The point is straight below the top, and above the foot.
  plane.between_is_level(course, top, foot, point)
  plane.advances_add(course, point, top, foot)
  plane.advances_add(up, foot, point, top)
  plane.advances_add(up, point, foot, top)
  prove edge.line.advance(top, point) == 0
  plane.height_from(blocker.line, point, top)
  plane.height_from(blocker.line, point, foot)
  arrow.parallel_scales(up, way(point, top), blocker.course())
  arrow.parallel_scales(up, way(point, foot), blocker.course())
  arrow.parallel_scales(up, way(point, foot), way(point, top))
  prove up.dot(way(point, top)) > 0 and up.dot(way(foot, point)) > 0
  plane.height_from(edge.line, foot, point)
  prove edge.line.height(point) > 0
  prove blocker.course().cross(up) == blocker.course().dot(course)
}

// A line that drops across a blocker starts behind the wall that's in front of the edge, between
// its ends.
proof fn crosser_hides_edge(
  blocker: Segment,
  wall: Segment,
  edge: Segment,
  at_start: Line,
  at_end: Line,
) {
  spec along = sign_of(blocker.course().dot(edge.course()))

  require edge.is_sound() and blocker.is_sound() and wall.is_sound()
  require wall.course() == blocker.course().times(along)
  require every point: Point {
    wall.line.height(point) == along * blocker.line.height(point)
  }

  require every point: Point {
    not blocker.spans(point) or edge.line.height(point) < 0 or wall.spans(point)
  }

  require blocker.ends().has_end(wall.start) or edge.line.height(wall.start) == 0
  require blocker.ends().has_end(wall.end) or edge.line.height(wall.end) == 0
  require every point: Point {
    at_start.height(point) == -edge.line.advance(point, wall.start)
  }

  require every point: Point { at_end.height(point) == edge.line.advance(point, wall.end) }

  claim every line: Ends {
    every point: Point {
      if passes_under(blocker, point, line, edge) {
        is_inside_all(line.start, wall.line, at_start, at_end)
      }
    }
  } by {
    prove wall.spans(point) and wall.course().dot(edge.course()) > 0
    plane.runs_along(wall.line, point, wall.start)
    plane.runs_along(wall.line, point, wall.end)
    arrow.parallel_scales(wall.course(), way(point, wall.start), edge.course())
    arrow.parallel_scales(wall.course(), way(point, wall.end), edge.course())
    arrow.parallel_heads_alike(wall.course(), way(point, wall.start))
    arrow.parallel_heads_alike(wall.course(), way(point, wall.end))
    prove wall.line.advance(point, wall.start) <= 0 <= wall.line.advance(point, wall.end)
    plane.advances_add(edge.course(), line.start, point, wall.start)
    plane.advances_add(edge.course(), line.start, point, wall.end)
    if way(point, wall.start).is_zero() { plane.same_place_same_side(edge.line, point, wall.start) }
    if way(point, wall.end).is_zero() { plane.same_place_same_side(edge.line, point, wall.end) }
    prove edge.line.advance(line.start, wall.start) < 0 < edge.line.advance(line.start, wall.end)
  }
}
