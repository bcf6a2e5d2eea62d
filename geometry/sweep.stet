// Sweeps a vertical line from left to right, over forward segments that meet only at their ends.
// The line leans a little, so that it meets the points in their sorted order, and the left of a
// segment is always above it.

import ./plane { Point }
import ./segment { Segment }

pub const max_block_size = 256

pub type Sweep {
  segments: [Segment],
  vertices: List<Point>,
  next_vertex: Size = 0,
  next_segment: Size = 0,
  // The segments that the line crosses, from bottom to top. They're kept in blocks, so that a
  // change doesn't have to shift them all. Only the first block may be empty.
  blocks: List<List<Size>> = [[]],
}

// What the line finds at a vertex, by the segments' positions. Those in from..to start there.
pub data Stop { below: Size?, ending: List<Size>, from: Size, to: Size }

// The segments have to be sorted by their start, and then from bottom to top.
pub fn Sweep.new(segments: [Segment]) -> Sweep {
  var vertices = List<Point>()
  for segment in segments {
    vertices.push(segment.start)
    vertices.push(segment.end)
  }

  vertices.sort_with((a, b) => a.is_before(b))
  vertices.dedup()
  Sweep { segments, vertices }
}

pub Sweep is Iterator {
  // Replaces the segments that end at the next vertex with those that start there.
  fn next(edit self) -> Stop? {
    (segments, vertex) = (@segments, try @vertices.get(@next_vertex))
    @next_vertex += 1
    from = @next_segment
    while segments.get(@next_segment) is some(segment) and segment.start == vertex {
      @next_segment += 1
    }

    block = gather_block(edit @blocks, vertex, segments)
    edit open = @blocks[block]
    first = open.partition_point(at => is_below(segments[at], vertex))
    var end = first
    while end < open.size and segments[open[end]].end == vertex { end += 1 }

    below: Size? = if first == 0 { none } else { open[first - 1] }
    stop = Stop { below, ending: open[first..end], from, to: @next_segment }
    open.replace_range(first, end, List.filled_by(stop.to - from, i => from + i))
    if open.size > max_block_size {
      upper = open.split_off(open.size / 2)
      @blocks.insert(block + 1, upper)
    }

    stop
  }
}

// Returns the block that has the segment just below a vertex, after moving into it all those that
// end there.
fn gather_block(edit blocks: List<List<Size>>, vertex: Point, segments: [Segment]) -> Size {
  block = blocks[1..].partition_point(open => is_below(segments[open[0]], vertex))
  while block + 1 < blocks.size and segments[blocks[block + 1][0]].end == vertex {
    next = blocks.remove(block + 1)
    blocks[block].append(next)
  }

  block
}

fn is_below(segment: Segment, vertex: Point) -> Bool { segment.line.side_of(vertex) > 0 }

// For each segment, returns the one that's next below it where it starts.
pub fn next_below(segments: [Segment]) -> List<Size?> {
  var found = List<Size?>()
  for stop in Sweep(segments) {
    for at in stop.from..stop.to {
      found.push(if at == stop.from { stop.below } else { at - 1 })
    }
  }

  found
}
