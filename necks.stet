// Checks labeled polygons for parts that are too thin, too close together or too near the edge of
// what should enclose them. All of its decisions are made in exact arithmetic.

pub module

part layers, lines

import big
import ./checks/findings
import ./geometry/measure { Measure }
import ./geometry/nearby { Index }
import ./geometry/number { Number }
import ./geometry/plane
import ./geometry/region
import ./geometry/segment { Segment }

// A length in the polygons' own unit. It's never negative.
pub type Distance = findings.Distance

// Input that can't be checked. A polygon's position counts from 0 in its layer.
pub type Problem = unknown_layer(Text) | duplicate_layer(Text) | no_area(EmptyPolygon)

pub data EmptyPolygon { layer: Text, position: Size, label: Text }

Problem is Shown {
  fn text(self) -> Text {
    match self {
      :unknown_layer(name) => "a rule names the layer \"{name}\", which isn't given"
      :duplicate_layer(name) => "more than one layer is named \"{name}\""
      :no_area(EmptyPolygon { layer, position, label }) => {
        "polygon {position} of the layer \"{layer}\", labeled \"{label}\", has no area"
      }
    }
  }
}
