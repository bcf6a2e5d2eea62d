// What the proofs about sight lines rest on.

part of sight

// Whether the window is a part of the source, and each of its sight lines lands on the target.
spec fn Beam.is_sound(self) -> Bool {
  @window.is_part_of(@source.edge) and @target.edge.is_sound() and match @aim {
    :toward(corner) => @target.edge.spans(corner)
    :onto(line) => line == @target.edge.line and every point: Point {
      not @window.spans(point)
        or (line.advance(@target.edge.start, point) >= 0
          and line.advance(point, @target.edge.end) >= 0)
    }
  }
}
