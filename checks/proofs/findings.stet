// Why a pair that's a violation in plain geometry is searched for, and then fails.

part of findings

spec fn touch(a: Segment, b: Segment) -> Bool {
  opaque

  any point: Point { a.spans(point) and b.spans(point) }
}

spec fn is_sharp(arriving: Segment, leaving: Segment, limit: Int) -> Bool {
  angle.is_sharper(leaving.ends().way(), arriving.ends().turned().way(), limit)
}

spec fn are_too_close(edges: [Segment], first: Int, second: Int, limit: Int) -> Bool {
  edges.get(first) is some(a) and edges.get(second) is some(b) and limit > 0 and touch(a, b)
}

spec fn Task.fits(self, edges: [Segment]) -> Bool {
  if self is :narrows(Narrows { corners, .. }) { corners.fit(edges) } else { true }
}

// Whether a finding is one that may be made.
spec fn Task.allows(self, finding: Finding, edges: [Segment], limit: Int) -> Bool {
  Finding { first, second, reason, line } = finding
  joins(line, edges, first, second) and is_justified(reason, line, limit) and match self {
    :margin(Layers { inner_end, outer_end }) =>
      reason is :too_close | :touching and first < inner_end <= second < outer_end
    :narrows(Narrows { min_angle, .. }) => match reason {
      :too_close => is_across(line, edges, first, second)
      :sharp_corner => is_at_sharp_corner(line, edges, first, second, min_angle)
      :touching => true
      :uncovered => false
    }
  }
}

// Whether a pair is one that has to be found.
spec fn Task.demands(self, edges: [Segment], first: Int, second: Int, limit: Int) -> Bool {
  opaque

  edges.get(first) is some(a)
    and edges.get(second) is some(b)
    and are_within(a, b, limit)
    and match self {
      :margin(Layers { inner_end, outer_end }) =>
        first < inner_end <= second < outer_end and are_too_close(edges, first, second, limit)
      :narrows(Narrows { corners, min_angle }) => if corners.has_inner(first, second) {
        is_sharp(a, b, min_angle)
      } else if corners.has_inner(second, first) {
        is_sharp(b, a, min_angle)
      } else {
        not corners.has_outer(first, second) and are_too_close(edges, first, second, limit)
      }
    }
}

// Whether every such pair has been found, of those whose first edge is before the given one.
spec fn meets_demands(
  found: [Finding],
  task: Task,
  edges: [Segment],
  limit: Int,
  end: Int,
) -> Bool {
  every i in 0..end {
    every j in i + 1..edges.size {
      not task.demands(edges, i, j, limit) or has_pair(found, i, j)
    }
  }
}

proof fn courses_make_the_angle(arriving: Segment, leaving: Segment, limit: Int) {
  require arriving.is_sound() and leaving.is_sound()

  spec back = arriving.course().times(-1)
  claim is_sharp(arriving, leaving, limit) == angle.is_sharper(leaving.course(), back, limit)

  segment.course_is_way(arriving, back)
  segment.course_is_way(leaving, back)
  angle.lengths_play_no_part(
    leaving.course(),
    back,
    leaving.ends().way(),
    arriving.ends().turned().way(),
    limit,
  )
}

proof fn violation_is_demanded(edges: [Segment], i: Int, j: Int, task: Task, limit: Int) {
  require are_sound(edges) and task.fits(edges) and 0 <= i < edges.size and 0 <= j < edges.size
  require task is :narrows(narrows)
    and terms.is_violation(outline_of(edges), i, j, limit, narrows.min_angle)
  claim i != j and task.demands(edges, min(i, j), max(i, j), limit)

  spec (a, b) = (edges[i], edges[j])
  prove outline_of(edges)[i] == a.ends() and outline_of(edges)[j] == b.ends()
  if task is :narrows(Narrows { corners, .. }) {
    prove not corners.has_inner(j, i)
    if a.end == b.start {
      segment.spans_its_ends(a)
      segment.spans_its_ends(b)
      sharing_is_touching(a, b, a.end, limit)
      prove every k, other in edges { k == i or other.end != a.end } by {
        prove outline_of(edges)[k] == other.ends()
      }

      prove corners.has_inner(i, j)
    } else {
      prove not corners.has_inner(i, j) and not corners.has_outer(i, j)
      shared_point_is_touch(a, b, limit)
    }
  }
}

proof fn margin_violation_is_demanded(edges: [Segment], i: Int, j: Int, task: Task, limit: Int) {
  require task is :margin(layers)
    and 0 <= i < layers.inner_end <= j < layers.outer_end <= edges.size
  require are_sound(edges) and terms.is_margin_violation(outline_of(edges), i, j, limit)
  claim task.demands(edges, i, j, limit)

  prove outline_of(edges)[i] == edges[i].ends() and outline_of(edges)[j] == edges[j].ends()

  shared_point_is_touch(edges[i], edges[j], limit)
}

proof fn shared_point_is_touch(a: Segment, b: Segment, limit: Int) {
  require a.is_sound() and b.is_sound()

  spec are_touching =
    touch(a, b) and touch(b, a) and are_within(a, b, limit) and are_within(b, a, limit)
  claim if terms.share_a_point(a.ends(), b.ends()) { are_touching }

  prove every point: Point {
    if a.ends().spans(point) and b.ends().spans(point) { are_touching }
  } by {
    segment.spans_between_ends(a, point)
    segment.spans_between_ends(b, point)
    sharing_is_touching(a, b, point, limit)
  }
}

proof fn sharing_is_touching(a: Segment, b: Segment, point: Point, limit: Int) {
  require a.spans(point) and b.spans(point)
  claim touch(a, b) and touch(b, a) and are_within(a, b, limit) and are_within(b, a, limit)

  prove measure.are_near(point, point, limit)
}
