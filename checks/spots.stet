// Merges findings that adjoin.
//
// A finding marks a stretch of each of its edges. The stretch takes in its measuring line, and the
// shortest line from each end of either edge to the other, if that's under the limit too. An
// uncovered edge is marked whole. Two findings adjoin if their stretches share a point.

import graph { UnionFind }
import ../geometry/measure { Measure, is_shorter }
import ../geometry/nearby { Area, Index }
import ../geometry/plane { Point }
import ../geometry/segment { Segment }
import ./findings { Distance, Finding }

// The points of an edge from low to high, in their sorted order.
data Stretch { finding: Size, edge: Size, low: Point, high: Point }

// Some findings, with the stretches that they mark.
pub type Marks {
  pub readonly findings: [Finding],
  pub readonly edges: [Segment],
  stretches: List<Stretch>,
}

pub fn Marks.new(findings: [Finding], edges: [Segment], limit: Distance) -> Marks {
  claim result.findings == findings and result.edges == edges

  var stretches = List<Stretch>()
  for i, finding in findings { stretches.extend(stretches_of(i, finding, edges, limit)) }
  Marks { findings, edges, stretches }
}

// Where a stretch reaches a corner that's in the middle of another edge, this marks that point of
// the other edge too. That isn't needed if every such touch is a finding, which links them itself.
pub fn Marks.with_junctions(take self) -> Marks {
  claim result.findings == old @findings and result.edges == old @edges

  @stretches.append(junctions_of(@stretches, @edges))
  self
}

// Divides the findings into groups that are linked by adjoining, in the order of their first
// findings. It uses up the marks, which can be large.
pub fn Marks.merged(take self) -> List<List<Finding>> {
  spec given = old @findings

  // No finding is lost, repeated or made up.
  claim every one: Finding {
    result.sum(group => group.count_of(one)) == given.count_of(one)
  }

  claim is_permutation(result.flat_map(group => group), given)
  claim every group in result {
    group.size > 0 and every one in group { given.has(one) }
  }

  var links = UnionFind.new()
  link_at_ends(@stretches, edit links)

  // An uncovered edge lies along one of a layer's edges, so stretches are compared by their lines.
  by_line = @stretches.group_by(stretch => @edges[stretch.edge].forward().line)
  for _, along in by_line { link_overlaps(along, edit links) }

  var groups = Map<Size, List<Finding>>()
  for i, finding in @findings {
    invariant every one: Finding {
      groups.values().sum(group => group.count_of(one)) == @findings[..i].count_of(one)
    }

    groups.get_or_insert(links.find(i), []).push(finding)
  }

  proof counts_make_a_permutation(groups.values(), @findings)
  groups.values()
}

proof fn counts_make_a_permutation(groups: [List<Finding>], findings: [Finding]) {
  require every one: Finding {
    groups.sum(group => group.count_of(one)) == findings.count_of(one)
  }

  claim is_permutation(groups.flat_map(group => group), findings)

  prove every one: Finding {
    groups.flat_map(group => group).count_of(one) == groups.sum(group => group.count_of(one))
  } by {
    counts_add_up(groups, one)
  }
}

proof fn counts_add_up(groups: [List<Finding>], one: Finding) {
  claim groups.flat_map(group => group).count_of(one) == groups.sum(group => group.count_of(one))

  if groups.size > 0 { counts_add_up(groups[..groups.size - 1], one) }
}

fn stretches_of(
  position: Size,
  finding: Finding,
  edges: [Segment],
  limit: Distance,
) -> [Stretch; 2] {
  Finding { first, second, line, .. } = finding
  var on_first = Stretch { finding: position, edge: first, low: line.from, high: line.from }
  var on_second = Stretch { finding: position, edge: second, low: line.to, high: line.to }
  if finding.reason is :uncovered {
    on_first.take_in(edges[first].start)
    on_first.take_in(edges[first].end)
  }

  take_in_ends(edit on_first, edit on_second, edges, limit)
  take_in_ends(edit on_second, edit on_first, edges, limit)
  [on_first, on_second]
}

fn take_in_ends(edit near: Stretch, edit far: Stretch, edges: [Segment], limit: Distance) {
  for end in [edges[near.edge].start, edges[near.edge].end] {
    line = edges[far.edge].measure_from(end)
    if line.is_under(limit) {
      near.take_in(line.from)
      far.take_in(line.to)
    }
  }
}

fn Stretch.take_in(edit self, point: Point) {
  if point.is_before(@low) { @low = point }
  if @high.is_before(point) { @high = point }
}

fn junctions_of(stretches: [Stretch], edges: [Segment]) -> List<Stretch> {
  index = Index(edges)
  var junctions = List<Stretch>(), seen = Set<Point>()
  for stretch in stretches {
    for point in [stretch.low, stretch.high] {
      if not (edges[stretch.edge].has_end(point) and seen.add(point)) { continue }
      for edge in index.find(Area.at(point)) {
        if not edges[edge].has_end(point) and edges[edge].has(point) {
          junctions.push(Stretch { finding: stretch.finding, edge, low: point, high: point })
        }
      }
    }
  }

  junctions
}

// Links stretches that end at the same point, as those of two edges do at their corner.
fn link_at_ends(stretches: [Stretch], edit links: UnionFind) {
  var first_at = Map<Point, Size>()
  for stretch in stretches {
    for point in [stretch.low, stretch.high] {
      _ = links.union(stretch.finding, first_at.get_or_insert(point, stretch.finding))
    }
  }
}

// Links the stretches of one line that overlap.
fn link_overlaps(take along: List<Stretch>, edit links: UnionFind) {
  along.sort_with((a, b) => a.low.is_before(b.low))
  var reach = along[0].high
  for i in 1..along.size {
    if not reach.is_before(along[i].low) { _ = links.union(along[i - 1].finding, along[i].finding) }
    if reach.is_before(along[i].high) { reach = along[i].high }
  }
}

// Returns the shortest measuring line of a group, or the first of those that tie.
pub fn shortest_line(group: [Finding]) -> Measure {
  require group.size > 0
  claim any finding in group { finding.line == result }
  claim every finding in group { not is_shorter(finding.line, result) }

  var best = group[0].line
  for at, finding in group {
    invariant every other in group[..at] { not is_shorter(other.line, best) }

    if finding.line.is_shorter_than(best) { best = finding.line }
  }

  best
}
