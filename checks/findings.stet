// Finds the pairs of edges that break a rule.

part proofs/findings

import ../geometry/angle { Degrees }
import ../geometry/boundary { are_sound, outline_of }
import ../geometry/measure { Measure, are_closer_than }
import ../geometry/nearby { Index, are_within }
import ../geometry/plane { Ends, Point, way }
import ../geometry/segment { Segment }
import ./corners { Corners }
import ./sight { Blockers }
import ./square { Side }
import ./terms

pub type Distance = Int where 0 <= it

pub type Reason = too_close | sharp_corner | touching | uncovered

// A pair of edges, by their positions, and a line from the first to the second. An edge that's
// uncovered has no partner, so it's both the first and the second.
pub data Finding { first: Size, second: Size, reason: Reason, line: Measure }

pub fn Finding.uncovered(edge: Segment, position: Size) -> Finding {
  middle = edge.middle()
  Finding { first: position, second: position, reason: :uncovered, line: Measure(middle, middle) }
}

data Verdict { reason: Reason, line: Measure }

// What a scene's pairs are judged for.
type Task = narrows(Narrows) | thin_margins(ThinMargins)

data Narrows { corners: Corners, min_angle: Degrees }

// The index has just the outer edges, whose positions in it count from 0.
data ThinMargins { inner_end: Size, outer_end: Size, outer_index: Index }

// The edges that one rule looks at. The space that it measures is on their left.
pub type Scene { pub readonly edges: [Segment], index: Index }
  claim are_sound(@edges) and every i, edge in @edges { @index.has(edge, i) }

pub fn Scene.new(edges: [Segment]) -> Scene {
  proved require are_sound(edges)
  claim result.edges == edges

  Scene { edges, index: Index(edges) }
}

// Finds where the region that the edges bound is narrower than the limit, or too sharp.
pub fn Scene.narrows(self, limit: Distance, min_angle: Degrees) -> List<Finding> {
  claim has_each_pair_once(result) and end_on_their_edges(result, @edges)
  claim every finding in result { finding.reason is not :uncovered }
  claim are_justified(result, limit) and are_clear(result, @edges)
  claim every finding in result {
    finding.reason is not :too_close
      or is_across(finding.line, @edges, finding.first, finding.second)
  }

  claim are_sharp(result, @edges, min_angle)

  claim has_every_violation(result, @edges, limit, min_angle)

  task = Task.narrows(Narrows { corners: Corners(@edges), min_angle })
  prove every i in 0..@edges.size {
    every j in 0..@edges.size {
      if terms.is_violation(outline_of(@edges), i, j, limit, min_angle) {
        i != j and task.demands(@edges, min(i, j), max(i, j), limit)
      }
    }
  } by {
    violation_is_demanded(@edges, i, j, task, limit)
  }

  @judge_pairs(task, limit)
}

// Finds where an edge before inner_end is under the margin from one between there and outer_end.
// Any later edges can only block a line. A margin is a plain distance, so each edge is taken alone,
// without its corners.
pub fn Scene.thin_margins(
  self,
  inner_end: Size,
  outer_end: Size,
  margin: Distance,
) -> List<Finding> {
  proved require inner_end <= outer_end <= @edges.size
  claim every finding in result {
    finding.reason is :too_close | :touching
      and finding.first < inner_end <= finding.second < outer_end
  }

  claim has_each_pair_once(result) and end_on_their_edges(result, @edges)
  claim are_justified(result, margin) and are_clear(result, @edges)
  claim has_every_thin_margin(result, @edges, inner_end, outer_end, margin)

  outer_index = Index(@edges[inner_end..outer_end])
  task = Task.thin_margins(ThinMargins { inner_end, outer_end, outer_index })
  prove every i in 0..inner_end {
    every j in inner_end..outer_end {
      if terms.is_margin_violation(outline_of(@edges), i, j, margin) {
        task.demands(@edges, i, j, margin)
      }
    }
  } by {
    margin_violation_is_demanded(@edges, i, j, task, margin)
  }

  @judge_pairs(task, margin)
}

// Judges each pair of edges that might be under the limit, once.
fn Scene.judge_pairs(self, task: Task, limit: Distance) -> List<Finding> {
  proved require task.fits(@edges)
  claim has_each_pair_once(result)
  claim every finding in result {
    finding.first < finding.second and task.allows(finding, @edges, limit)
  }

  claim meets_demands(result, task, @edges, limit, @edges.size)

  var found = List<Finding>()
  for first in 0..@edges.size {
    // No pair that has to be found is passed over.
    invariant meets_demands(found, task, @edges, limit, first)

    // The pairs come in rising order, so none comes twice.
    invariant has_each_pair_once(found) and every finding in found { finding.first < first }

    neighbors = @neighbors(first, task, limit)
    for at, second in neighbors {
      invariant every j in neighbors[..at] {
        j <= first or not task.demands(@edges, first, j, limit) or has_pair(found, first, j)
      }

      invariant every finding in found {
        finding.first < first
          or (finding.first == first and at > 0 and finding.second <= neighbors[at - 1])
      }

      if first < second and @judge(first, second, task, limit) is some(Verdict { reason, line }) {
        found.push(Finding { first, second, reason, line })
      }
    }
  }

  found
}

// Returns the edges that one might break the rule with, in rising order. A wide margin can span a
// whole layer, so it never looks among an edge's own layer.
fn Scene.neighbors(self, edge: Size, task: Task, limit: Distance) -> List<Size> {
  proved require task.fits(@edges)
  claim every i in 1..result.size { result[i - 1] < result[i] }
  claim every other in 0..@edges.size {
    not task.demands(@edges, edge, other, limit) or result.has(other)
  }

  match task {
    :narrows(_) => @index.near(@edges[edge], limit)
    :thin_margins(ThinMargins { inner_end, outer_index, .. }) => {
      if edge >= inner_end { return [] }
      outer_index.near(@edges[edge], limit).map(i => inner_end + i)
    }
  }
}

fn Scene.judge(self, first: Size, second: Size, task: Task, limit: Distance) -> Verdict? {
  proved require task.fits(@edges)
  claim if result is some(Verdict { reason, line }) {
    task.allows(Finding { first, second, reason, line }, @edges, limit)
  }

  claim if task.demands(@edges, first, second, limit) { result is not none }

  match task {
    :thin_margins(ThinMargins { inner_end, outer_end, .. }) => {
      if first < inner_end <= second < outer_end {
        @judge_distance(first, second, limit, none)
      } else {
        none
      }
    }
    :narrows(Narrows { corners, min_angle }) => {
      if corners.is_inner(first, second) {
        return judge_corner(@edges[first], @edges[second], min_angle)
      }

      if corners.is_inner(second, first) {
        return judge_corner(@edges[second], @edges[first], min_angle)
      }

      if corners.is_outer(first, second) { return none }
      @judge_distance(first, second, limit, corners)
    }
  }
}

fn judge_corner(arriving: Segment, leaving: Segment, min_angle: Degrees) -> Verdict? {
  proved require arriving.is_sound() and leaving.is_sound() and arriving.end == leaving.start
  claim (result is not none) == is_sharp(arriving, leaving, min_angle)
  claim if result is some(Verdict { reason, line }) {
    reason is :sharp_corner
      and line.from == line.to == arriving.end
      and arriving.spans(line.from)
      and leaving.spans(line.from)
  }

  back = arriving.direction().negated()
  proof courses_make_the_angle(arriving, leaving, min_angle)
  if not angle.is_under(leaving.direction(), back, min_angle) { return none }
  Verdict { reason: :sharp_corner, line: Measure(arriving.end, arriving.end) }
}

fn Scene.judge_distance(
  self,
  first: Size,
  second: Size,
  limit: Distance,
  corners: read Corners?,
) -> Verdict? {
  proved require if corners is some(known) { known.fit(@edges) } else { true }

  spec needs_square = corners is not none
  spec is_due = terms.are_too_close(outline_of(@edges), first, second, limit, needs_square)

  claim if result is some(verdict) { are_closer_than(verdict.line.from, verdict.line.to, limit) }
  claim if result is some(verdict) { verdict.reason is :touching | :too_close }
  claim if result is some(verdict) { joins(verdict.line, @edges, first, second) }

  claim if result is some(verdict) and verdict.reason is :too_close {
    is_clear(verdict.line, @edges)
  }

  claim if needs_square and result is some(verdict) and verdict.reason is :too_close {
    is_across(verdict.line, @edges, first, second)
  }

  claim if is_due { result is not none }

  proof if is_due { close_edges_pass(@edges, first, second, limit, needs_square) }
  if limit == 0 { return none }
  a = @edges[first]
  b = @edges[second]
  if a.contacts(b) is [point, ..] {
    prove are_closer_than(point, point, limit)
    return Verdict { reason: :touching, line: Measure(point, point) }
  }

  if not sight.face_each_other(a, b) { return none }

  // Long slanted edges can be far apart though their bounds overlap. Ruling those out here saves
  // looking for a line.
  if a.stays_away_from(b.line, limit) or b.stays_away_from(a.line, limit) { return none }

  blockers = Blockers { edges: @edges, index: @index, first, second }
  (near, far) = (@side(first, corners), @side(second, corners))
  proof if is_due {
    neck_is_open(@edges, first, second, near, far, blockers, limit, needs_square)
  }

  line = try sight.shortest_line(near, far, blockers, limit)
  proof if needs_square {
    square.square_to_outline(near, @edges, line.from, way(line.from, line.to))
    square.square_to_outline(far, @edges, line.to, way(line.to, line.from))
  }

  proof own_edges_are_not_crossed(blockers, line)
  Verdict { reason: :too_close, line }
}

// Without corners, an edge is taken alone.
fn Scene.side(self, edge: Size, corners: read Corners?) -> Side {
  claim result.edge == @edges[edge]
  claim if corners is some(known) and known.fit(@edges) { result.is_side_of(@edges) }
  claim corners is not none or result.is_alone()

  if corners is some(known) { known.side(edge, @edges) } else { Side.alone(@edges[edge]) }
}

pub spec fn has_each_pair_once(findings: [Finding]) -> Bool {
  every i in 0..findings.size {
    (findings[i].first < findings[i].second or findings[i].reason is :uncovered)
      and every j in 0..i {
        findings[j].first != findings[i].first or findings[j].second != findings[i].second
      }
  }
}

pub spec fn end_on_their_edges(findings: [Finding], edges: [Segment]) -> Bool {
  every finding in findings {
    joins(finding.line, edges, finding.first, finding.second)
      and (finding.reason is not :uncovered or finding.first == finding.second)
  }
}

// Whether a line goes from a point of one edge to a point of another.
pub spec fn joins(line: Measure, edges: [Segment], first: Int, second: Int) -> Bool {
  edges.get(first) is some(a)
    and edges.get(second) is some(b)
    and a.spans(line.from)
    and b.spans(line.to)
}

pub spec fn is_across(line: Measure, edges: [Segment], first: Int, second: Int) -> Bool {
  edges.get(first) is some(a)
    and edges.get(second) is some(b)
    and terms.goes_straight_across(line.from, line.to, a.ends(), b.ends(), outline_of(edges))
}

pub spec fn are_clear(findings: [Finding], edges: [Segment]) -> Bool {
  every finding in findings {
    finding.reason is not :too_close or is_clear(finding.line, edges)
  }
}

pub spec fn is_clear(line: Measure, edges: [Segment]) -> Bool {
  terms.crosses_nothing(line.from, line.to, outline_of(edges))
}

pub spec fn are_sharp(findings: [Finding], edges: [Segment], limit: Int) -> Bool {
  every finding in findings {
    finding.reason is not :sharp_corner
      or is_at_sharp_corner(finding.line, edges, finding.first, finding.second, limit)
  }
}

pub spec fn is_at_sharp_corner(
  line: Measure,
  edges: [Segment],
  first: Int,
  second: Int,
  limit: Int,
) -> Bool {
  line.from == line.to
    and edges.get(first) is some(a)
    and edges.get(second) is some(b)
    and terms.meet_sharply(a.ends(), b.ends(), line.from, limit)
}

pub spec fn has_every_violation(
  findings: [Finding],
  edges: [Segment],
  limit: Int,
  min_angle: Int,
) -> Bool {
  every i in 0..edges.size {
    every j in 0..edges.size {
      not terms.is_violation(outline_of(edges), i, j, limit, min_angle)
        or has_pair(findings, min(i, j), max(i, j))
    }
  }
}

pub spec fn has_every_thin_margin(
  findings: [Finding],
  edges: [Segment],
  inner_end: Int,
  outer_end: Int,
  margin: Int,
) -> Bool {
  every i in 0..inner_end {
    every j in inner_end..outer_end {
      not terms.is_margin_violation(outline_of(edges), i, j, margin) or has_pair(findings, i, j)
    }
  }
}

pub spec fn has_pair(findings: [Finding], first: Int, second: Int) -> Bool {
  any finding in findings { finding.first == first and finding.second == second }
}

pub spec fn has_uncovered(findings: [Finding], edge: Int) -> Bool {
  any finding in findings { finding.reason is :uncovered and finding.first == edge }
}

pub spec fn are_justified(findings: [Finding], limit: Int) -> Bool {
  every finding in findings { is_justified(finding.reason, finding.line, limit) }
}

// A finding that's about distance has to be under the limit.
spec fn is_justified(reason: Reason, line: Measure, limit: Int) -> Bool {
  reason is :sharp_corner | :uncovered or are_closer_than(line.from, line.to, limit)
}
