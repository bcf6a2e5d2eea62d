// Why a pair that's a violation in plain geometry is searched for, and then fails.

part of findings

spec fn touch(a: Segment, b: Segment) -> Bool {
  opaque

  any point: Point { a.spans(point) and b.spans(point) }
}

spec fn is_sharp(arriving: Segment, leaving: Segment, limit: Int) -> Bool {
  angle.is_sharper(leaving.ends().way(), arriving.ends().turned().way(), limit)
}

spec fn Task.fits(self, edges: [Segment]) -> Bool {
  match self {
    :narrows(Narrows { corners, .. }) => corners.fit(edges)
    :thin_margins(ThinMargins { inner_end, outer_end, outer_index }) => every i, edge in edges {
      not inner_end <= i < outer_end or outer_index.has(edge, i - inner_end)
    }
  }
}

// Whether a finding is one that may be made.
spec fn Task.allows(self, finding: Finding, edges: [Segment], limit: Int) -> Bool {
  Finding { first, second, reason, line } = finding
  joins(line, edges, first, second)
    and is_justified(reason, line, limit)
    and (reason is not :too_close or is_clear(line, edges))
    and match self {
      :thin_margins(ThinMargins { inner_end, outer_end, .. }) =>
        reason is :too_close | :touching and first < inner_end <= second < outer_end
      :narrows(Narrows { min_angle, .. }) => match reason {
        :too_close => is_across(line, edges, first, second)
        :sharp_corner => is_at_sharp_corner(line, edges, first, second, min_angle)
        :touching => true
        :uncovered => false
      }
    }
}

// Whether a pair is one that has to be found.
spec fn Task.demands(self, edges: [Segment], first: Int, second: Int, limit: Int) -> Bool {
  opaque

  edges.get(first) is some(a)
    and edges.get(second) is some(b)
    and are_within(a, b, limit)
    and match self {
      :thin_margins(margins) => first < margins.inner_end <= second < margins.outer_end
        and terms.are_too_close(outline_of(edges), first, second, limit, false)
      :narrows(Narrows { corners, min_angle }) => if corners.has_inner(first, second) {
        is_sharp(a, b, min_angle)
      } else if corners.has_inner(second, first) {
        is_sharp(b, a, min_angle)
      } else {
        not corners.has_outer(first, second)
          and terms.are_too_close(outline_of(edges), first, second, limit, true)
      }
    }
}

// Whether every such pair has been found, of those whose first edge is before the given one.
spec fn meets_demands(
  found: [Finding],
  task: Task,
  edges: [Segment],
  limit: Int,
  end: Int,
) -> Bool {
  every i in 0..end {
    every j in i + 1..edges.size {
      not task.demands(edges, i, j, limit) or has_pair(found, i, j)
    }
  }
}

proof fn courses_make_the_angle(arriving: Segment, leaving: Segment, limit: Int) {
  require arriving.is_sound() and leaving.is_sound()

  spec back = arriving.course().times(-1)
  claim is_sharp(arriving, leaving, limit) == angle.is_sharper(leaving.course(), back, limit)

  segment.course_is_way(arriving, back)
  segment.course_is_way(leaving, back)
  angle.lengths_play_no_part(
    leaving.course(),
    back,
    leaving.ends().way(),
    arriving.ends().turned().way(),
    limit,
  )
}

proof fn violation_is_demanded(edges: [Segment], i: Int, j: Int, task: Task, limit: Int) {
  require are_sound(edges) and task.fits(edges) and 0 <= i < edges.size and 0 <= j < edges.size
  require task is :narrows(narrows)
    and terms.is_violation(outline_of(edges), i, j, limit, narrows.min_angle)
  claim i != j and task.demands(edges, min(i, j), max(i, j), limit)

  spec (a, b) = (edges[i], edges[j])
  prove outline_of(edges)[i] == a.ends() and outline_of(edges)[j] == b.ends()
  if task is :narrows(Narrows { corners, .. }) {
    if a.end == b.start {
      segment.spans_its_ends(a)
      prove every k, other in edges { k == i or other.end != a.end }
    } else {
      close_edges_pass(edges, i, j, limit, true)
    }
  }
}

proof fn margin_violation_is_demanded(edges: [Segment], i: Int, j: Int, task: Task, limit: Int) {
  require task is :thin_margins(ThinMargins { inner_end, outer_end, .. })
    and 0 <= i < inner_end <= j < outer_end <= edges.size
  require are_sound(edges) and terms.is_margin_violation(outline_of(edges), i, j, limit)
  claim task.demands(edges, i, j, limit)

  close_edges_pass(edges, i, j, limit, false)
}

proof fn shared_point_is_touch(a: Segment, b: Segment, limit: Int) {
  require a.is_sound() and b.is_sound()

  spec are_touching =
    touch(a, b) and touch(b, a) and are_within(a, b, limit) and are_within(b, a, limit)
  claim if terms.share_a_point(a.ends(), b.ends()) { are_touching }

  prove every point: Point {
    if a.ends().spans(point) and b.ends().spans(point) { are_touching }
  } by {
    segment.spans_between_ends(a, point)
    segment.spans_between_ends(b, point)
  }
}

spec fn reaches_near(edge: Segment, other: Segment, limit: Int) -> Bool {
  any point: Point { edge.spans(point) and other.line.room(point, limit) > 0 }
}

// Whether two edges pass all the tests that come before looking for a line.
spec fn may_have_a_neck(a: Segment, b: Segment, limit: Int) -> Bool {
  are_within(a, b, limit)
    and are_within(b, a, limit)
    and sight.are_facing(a, b)
    and sight.are_facing(b, a)
    and reaches_near(a, b, limit)
    and reaches_near(b, a, limit)
}

proof fn close_edges_pass(edges: [Segment], i: Int, j: Int, limit: Int, needs_square: Bool) {
  spec outline = outline_of(edges)

  require are_sound(edges) and terms.are_too_close(outline, i, j, limit, needs_square)

  claim limit > 0 and 0 <= i < edges.size and 0 <= j < edges.size
  claim terms.are_too_close(outline, j, i, limit, needs_square)
  claim are_within(edges[i], edges[j], limit) and are_within(edges[j], edges[i], limit)
  claim touch(edges[i], edges[j]) or may_have_a_neck(edges[i], edges[j], limit)

  prove outline[i] == edges[i].ends() and outline[j] == edges[j].ends()
  shared_point_is_touch(edges[i], edges[j], limit)
  prove every line: Ends {
    if terms.is_neck(line, outline, i, j, limit, needs_square) {
      may_have_a_neck(edges[i], edges[j], limit)
    }
  } by {
    neck_passes(edges[i], edges[j], line, limit)
  }

  prove every line: Ends {
    if terms.is_neck(line, outline, j, i, limit, needs_square) {
      may_have_a_neck(edges[j], edges[i], limit)
    }
  } by {
    // The same, for a line that runs the other way.
    neck_passes(edges[j], edges[i], line, limit)
  }
}

proof fn neck_passes(source: Segment, target: Segment, line: Ends, limit: Int) {
  require source.is_sound()
    and target.is_sound()
    and source.ends().way().dot(target.ends().way()) < 0
  require source.ends().spans(line.start) and are_closer_than(line.start, line.end, limit)
  require terms.drops_onto(line, target.ends())
    or terms.runs_to_corner(line, source.ends(), target.ends())
  claim may_have_a_neck(source, target, limit)

  segment.courses_are_ways(source, target)
  segment.spans_its_ends(target)
  segment.spans_between_ends(source, line.start)
  segment.spans_between_ends(target, line.end)
  prove source.spans(line.start) and target.spans(line.end)
  segment.side_is_turn(target, line.start)
  segment.side_is_turn(source, line.end)
  segment.height_is_between(source, target.line, line.start)
  measure.closer_either_way(line.start, line.end, limit)
  measure.foot_is_nearest(target.line, line.start, line.end, limit)
  measure.foot_is_nearest(source.line, line.end, line.start, limit)
}

spec fn are_others(blockers: Blockers, edges: [Segment], i: Int, j: Int) -> Bool {
  blockers.edges == edges and not blockers.has(i) and not blockers.has(j)
}

spec fn is_side(side: Side, edges: [Segment], at: Int, needs_square: Bool) -> Bool {
  edges.get(at) == side.edge and if needs_square { side.is_side_of(edges) } else { side.is_alone() }
}

proof fn neck_is_open(
  edges: [Segment],
  i: Int,
  j: Int,
  a: Side,
  b: Side,
  blockers: Blockers,
  limit: Int,
  needs_square: Bool,
) {
  spec outline = outline_of(edges)

  require are_sound(edges) and terms.are_too_close(outline, i, j, limit, needs_square)
  require is_side(a, edges, i, needs_square)
    and is_side(b, edges, j, needs_square)
    and are_others(blockers, edges, i, j)

  claim touch(a.edge, b.edge) or any line: Ends {
    sight.is_open(line, a, b, blockers, limit) or sight.is_open(line, b, a, blockers, limit)
  }

  shared_point_is_touch(a.edge, b.edge, limit)
  prove every line: Ends {
    if terms.is_neck(line, outline, i, j, limit, needs_square) {
      sight.is_open(line, a, b, blockers, limit)
    }
  } by {
    line_is_open(line, edges, i, j, a, b, blockers, limit, needs_square)
  }

  prove every line: Ends {
    if terms.is_neck(line, outline, j, i, limit, needs_square) {
      sight.is_open(line, b, a, blockers, limit)
    }
  } by {
    line_is_open(line, edges, j, i, b, a, blockers, limit, needs_square)
  }
}

proof fn line_is_open(
  line: Ends,
  edges: [Segment],
  i: Int,
  j: Int,
  source: Side,
  target: Side,
  blockers: Blockers,
  limit: Int,
  needs_square: Bool,
) {
  spec outline = outline_of(edges)

  require are_sound(edges) and terms.is_neck(line, outline, i, j, limit, needs_square)
  require is_side(source, edges, i, needs_square)
    and is_side(target, edges, j, needs_square)
    and are_others(blockers, edges, i, j)

  claim sight.is_open(line, source, target, blockers, limit)

  spec edge = target.edge
  prove every k, other in edges { outline[k] == other.ends() }
  prove sight.is_clear(line, target, blockers)
  segment.spans_between_ends(source.edge, line.start)
  if terms.drops_onto(line, edge.ends()) {
    segment.spans_between_ends(edge, line.end)
    segment.side_is_turn(edge, line.start)
    segment.course_is_way(edge, line.way())
    segment.course_is_way(edge, way(edge.start, line.start))
    segment.course_is_way(edge, way(line.start, edge.end))
    prove sight.drops_onto(line, edge)
  } else {
    segment.side_is_turn(source.edge, line.end)
    corner_is_fanned(line, edges, target, needs_square)
  }
}

proof fn corner_is_fanned(line: Ends, edges: [Segment], side: Side, needs_square: Bool) {
  spec (edge, out) = (side.edge, line.turned().way())

  require are_sound(edges) and edge.is_sound()
  require (line.end == edge.start and out.dot(edge.ends().way()) < 0)
    or (line.end == edge.end and out.dot(edge.ends().way()) > 0)
  require if needs_square {
    side.is_side_of(edges) and terms.is_inside_fan(line, edge.ends(), outline_of(edges))
  } else {
    side.is_alone()
  }

  claim side.is_inside_fan(line.end, out)

  prove edge.start != edge.end
  segment.course_is_way(edge, out)
  if edges.find_where(other => other.end == edge.start and other.course() == side.before.value())
      is some(k) {
    segment.course_is_way(edges[k], out)
    segment.courses_are_ways(edges[k], edge)
    prove outline_of(edges)[k] == edges[k].ends()
  }

  if edges.find_where(other => other.start == edge.end and other.course() == side.after.value())
      is some(k) {
    segment.course_is_way(edges[k], out)
    segment.courses_are_ways(edge, edges[k])
    prove outline_of(edges)[k] == edges[k].ends()
  }
}

// A line only touches the two edges that it ends on.
proof fn own_edges_are_not_crossed(blockers: Blockers, line: Measure) {
  spec (edges, first, second) = (blockers.edges, blockers.first, blockers.second)

  require are_sound(edges) and joins(line, edges, first, second)
  require blockers.let_pass(line.from, line.to)

  claim is_clear(line, edges)

  segment.side_is_turn(edges[first], line.from)
  segment.side_is_turn(edges[second], line.to)
}
