// Finds the pairs of edges that break a rule.

import ../geometry/angle { Degrees }
import ../geometry/boundary { are_sound, checked, has_no_repeats, outline_of }
import ../geometry/measure { Measure, are_closer_than }
import ../geometry/nearby { Area, Index }
import ../geometry/plane { Point, way }
import ../geometry/region
import ../geometry/segment { Segment }
import ./corners { Corners }
import ./sight
import ./square { Side }
import ./terms

pub type Distance = Int where 0 <= it

pub type Reason = too_close | sharp_corner | touching | uncovered

// A pair of edges, by their positions, and a line from the first to the second. An edge that's
// uncovered has no partner, so it's both the first and the second.
pub data Finding { first: Size, second: Size, reason: Reason, line: Measure }

data Verdict { reason: Reason, line: Measure }

// The edges that one rule looks at. The space that it measures is on their left.
pub type Scene { pub readonly edges: List<Segment>, index: Index }
  claim are_sound(@edges)

pub fn Scene.new(take edges: List<Segment>) -> Scene {
  proved require are_sound(edges)
  claim result.edges == edges

  index = Index(edges)
  Scene { edges, index }
}

// Finds where the region that the edges bound is narrower than the limit, or too sharp.
pub fn Scene.narrows(self, limit: Distance, min_angle: Degrees) -> List<Finding> {
  claim has_each_pair_once(result) and end_on_their_edges(result, @edges)
  claim every finding in result { finding.reason is not :uncovered }
  claim are_justified(result, limit)
  claim every finding in result {
    finding.reason is not :too_close
      or is_across(finding.line, @edges, finding.first, finding.second)
  }

  claim are_sharp(result, @edges, min_angle)

  corners = Corners(@edges)
  @judge_pairs(limit, (first, second) => @judge(first, second, corners, limit, min_angle))
}

// Finds where an outer region fails to surround an inner one by the margin, given their boundaries.
// The scene has the inner edges, turned to face outward, then the outer edges, and then the
// boundary of what's uncovered. Those last ones keep any line from being measured outside the
// margin. A margin is a plain distance, so each edge is taken alone, without its corners.
pub fn margins(inner: [Segment], outer: [Segment], margin: Distance) -> (Scene, List<Finding>) {
  proved require are_sound(inner) and are_sound(outer)

  spec edges = result.0.edges
  spec bare_start = inner.size + outer.size

  claim edges.size >= bare_start and has_no_repeats(edges[bare_start..])
  claim every i, edge in inner { edges[i].start == edge.end and edges[i].end == edge.start }
  claim every i, edge in outer { edges[inner.size + i] == edge }
  claim every finding in result.1 {
    if finding.reason is :uncovered {
      bare_start <= finding.first == finding.second
    } else {
      finding.reason is not :sharp_corner
        and finding.first < inner.size <= finding.second < bare_start
    }
  }

  claim has_each_pair_once(result.1) and end_on_their_edges(result.1, edges)
  claim are_justified(result.1, margin)

  uncovered = checked(region.subtract(inner, outer))
  scene = Scene(inner.map(edge => edge.reversed()) + outer + uncovered)
  outer_end = inner.size + outer.size

  var found = scene.judge_pairs(margin, (first, second) => {
    if first < inner.size <= second < outer_end {
      scene.judge_distance(first, second, margin, none)
    } else {
      none
    }
  })

  prove end_on_their_edges(found, scene.edges)
  for i, edge in uncovered {
    invariant end_on_their_edges(found, scene.edges)
    invariant has_each_pair_once(found)
      and every finding in found { finding.second < outer_end + i }

    middle = edge.middle()
    prove scene.edges[outer_end + i] == edge
    found.push(Finding {
      first: outer_end + i,
      second: outer_end + i,
      reason: :uncovered,
      line: Measure(middle, middle),
    })
  }

  (scene, found)
}

// Gives each pair of edges that might be under the limit to judge, once.
fn Scene.judge_pairs(self, limit: Distance, judge: fn(Size, Size) -> Verdict?) -> List<Finding> {
  claim has_each_pair_once(result)
  claim every finding in result { finding.first < finding.second }
  claim every finding in result {
    judge(finding.first, finding.second) is some(verdict)
      and verdict.reason == finding.reason
      and verdict.line == finding.line
  }

  var found = List<Finding>()
  for first, edge in @edges {
    invariant has_each_pair_once(found) and every finding in found { finding.first < first }

    neighbors = @index.near(edge, limit)
    for at, second in neighbors {
      invariant has_each_pair_once(found)
      invariant every finding in found {
        finding.first < first
          or (finding.first == first and at > 0 and finding.second <= neighbors[at - 1])
      }

      if first < second and judge(first, second) is some(Verdict { reason, line }) {
        found.push(Finding { first, second, reason, line })
      }
    }
  }

  found
}

fn Scene.judge(
  self,
  first: Size,
  second: Size,
  corners: Corners,
  limit: Distance,
  min_angle: Degrees,
) -> Verdict? {
  claim if result is some(verdict) { is_justified(verdict.reason, verdict.line, limit) }
  claim if result is some(verdict) { verdict.reason is not :uncovered }
  claim if corners.fit(@edges) and result is some(verdict) {
    joins(verdict.line, @edges, first, second)
  }

  claim if corners.fit(@edges) and result is some(verdict) and verdict.reason is :too_close {
    is_across(verdict.line, @edges, first, second)
  }

  claim if corners.fit(@edges) and result is some(verdict) and verdict.reason is :sharp_corner {
    is_at_sharp_corner(verdict.line, @edges, first, second, min_angle)
  }

  if corners.is_inner(first, second) {
    return judge_corner(@edges[first], @edges[second], min_angle)
  }

  if corners.is_inner(second, first) {
    return judge_corner(@edges[second], @edges[first], min_angle)
  }

  if corners.is_outer(first, second) { return none }
  @judge_distance(first, second, limit, corners)
}

fn judge_corner(arriving: Segment, leaving: Segment, min_angle: Degrees) -> Verdict? {
  claim if result is some(verdict) { verdict.reason is :sharp_corner }
  claim if arriving.is_sound()
      and leaving.is_sound()
      and arriving.end == leaving.start
      and result is some(verdict) {
    verdict.line.from == verdict.line.to
      and arriving.spans(verdict.line.from)
      and leaving.spans(verdict.line.from)
  }

  claim if result is some(verdict) { verdict.line.from == arriving.end }
  claim if arriving.is_sound() and leaving.is_sound() {
    (result is not none)
      == angle.is_sharper(leaving.ends().way(), arriving.ends().turned().way(), min_angle)
  }

  back = arriving.direction().negated()
  proof if arriving.is_sound() and leaving.is_sound() {
    segment.course_is_way(arriving, back.value())
    segment.course_is_way(leaving, back.value())
    angle.lengths_play_no_part(
      leaving.course(),
      back.value(),
      leaving.ends().way(),
      arriving.ends().turned().way(),
      min_angle,
    )
  }

  if not angle.is_under(leaving.direction(), back, min_angle) { return none }

  Verdict { reason: :sharp_corner, line: Measure(arriving.end, arriving.end) }
}

fn Scene.judge_distance(
  self,
  first: Size,
  second: Size,
  limit: Distance,
  corners: read Corners?,
) -> Verdict? {
  claim if result is some(verdict) { are_closer_than(verdict.line.from, verdict.line.to, limit) }
  claim if result is some(verdict) { verdict.reason is :touching | :too_close }
  claim if result is some(verdict) { joins(verdict.line, @edges, first, second) }

  claim if corners is some(known)
      and known.fit(@edges)
      and result is some(verdict)
      and verdict.reason is :too_close {
    is_across(verdict.line, @edges, first, second)
  }

  if limit == 0 { return none }
  a = @edges[first]
  b = @edges[second]
  if a.contacts(b) is [point, ..] {
    prove are_closer_than(point, point, limit)
    return Verdict { reason: :touching, line: Measure(point, point) }
  }

  if not sight.face_each_other(a, b) { return none }

  // Long slanted edges can be far apart though their bounds overlap. Ruling those out here saves
  // gathering everything that lies between them.
  if a.stays_away_from(b.line, limit) or b.stays_away_from(a.line, limit) { return none }

  area = Area.between(a, b, limit)
  blockers = @index.find(area).filter(i => i != first and i != second).map(i => @edges[i])
  (near, far) = (@side(first, corners), @side(second, corners))
  line = try sight.shortest_line(near, far, blockers, limit)
  proof if corners is some(known) and known.fit(@edges) {
    square.square_to_outline(near, @edges, line.from, way(line.from, line.to))
    square.square_to_outline(far, @edges, line.to, way(line.to, line.from))
  }

  Verdict { reason: :too_close, line }
}

// Without corners, an edge is taken alone.
fn Scene.side(self, edge: Size, corners: read Corners?) -> Side {
  claim result.edge == @edges[edge]
  claim if corners is some(known) and known.fit(@edges) { result.is_side_of(@edges) }

  if corners is some(known) { known.side(edge, @edges) } else { Side.alone(@edges[edge]) }
}

pub spec fn has_each_pair_once(findings: [Finding]) -> Bool {
  every i in 0..findings.size {
    (findings[i].first < findings[i].second or findings[i].reason is :uncovered)
      and every j in 0..i {
        findings[j].first != findings[i].first or findings[j].second != findings[i].second
      }
  }
}

pub spec fn end_on_their_edges(findings: [Finding], edges: [Segment]) -> Bool {
  every finding in findings {
    joins(finding.line, edges, finding.first, finding.second)
      and (finding.reason is not :uncovered or finding.first == finding.second)
  }
}

// Whether a line goes from a point of one edge to a point of another.
pub spec fn joins(line: Measure, edges: [Segment], first: Int, second: Int) -> Bool {
  edges.get(first) is some(a)
    and edges.get(second) is some(b)
    and a.spans(line.from)
    and b.spans(line.to)
}

pub spec fn is_across(line: Measure, edges: [Segment], first: Int, second: Int) -> Bool {
  edges.get(first) is some(a)
    and edges.get(second) is some(b)
    and terms.goes_straight_across(line.from, line.to, a.ends(), b.ends(), outline_of(edges))
}

pub spec fn are_sharp(findings: [Finding], edges: [Segment], limit: Int) -> Bool {
  every finding in findings {
    finding.reason is not :sharp_corner
      or is_at_sharp_corner(finding.line, edges, finding.first, finding.second, limit)
  }
}

pub spec fn is_at_sharp_corner(
  line: Measure,
  edges: [Segment],
  first: Int,
  second: Int,
  limit: Int,
) -> Bool {
  line.from == line.to
    and edges.get(first) is some(a)
    and edges.get(second) is some(b)
    and terms.meet_sharply(a.ends(), b.ends(), line.from, limit)
}

pub spec fn are_justified(findings: [Finding], limit: Int) -> Bool {
  every finding in findings { is_justified(finding.reason, finding.line, limit) }
}

// A finding that's about distance has to be under the limit.
pub spec fn is_justified(reason: Reason, line: Measure, limit: Int) -> Bool {
  reason is :sharp_corner | :uncovered or are_closer_than(line.from, line.to, limit)
}
