// What a caller may ask of the layers.

part of necks

// A length in the polygons' own unit. It's never negative.
pub type Distance = judging.Distance

// A whole number of degrees, from 0 to 180.
pub type Degrees = angle.Degrees

pub type Rule = width(Minimum) | spacing(Minimum) | enclosure(Enclosure)

// Edges that meet at a corner break the rule if it's sharper than the angle, whatever the distance.
// Any others break it if they face each other at less than the distance, measured straight across.
// A tip or a notch that's no deeper than the tip allowance is forgiven.
pub data Minimum { layer: Text, distance: Distance, angle: Degrees, tip_allowance: Distance = 0 }

// It prints as any record does, but leaves out an allowance of 0.
Minimum is Shown {
  fn text(self) -> Text {
    allowance = if @tip_allowance == 0 { "" } else { ", tip_allowance: {@tip_allowance}" }
    "Minimum \{ layer: {quoted(@layer)}, distance: {@distance}, angle: {@angle}{allowance} }"
  }
}

// A margin that ignores holes is measured only to the rim of each piece of the outer layer.
pub data Enclosure { inner: Text, outer: Text, margin: Distance, ignore_holes: Bool = false }

// It prints as any record does, but leaves out ignore_holes if that's false.
Enclosure is Shown {
  fn text(self) -> Text {
    choice = if @ignore_holes { ", ignore_holes: true" } else { "" }
    "Enclosure \{ inner: {quoted(@inner)}, outer: {quoted(@outer)}, margin: {@margin}{choice} }"
  }
}

// Inside a list, a text is quoted as it is inside a record.
fn quoted(name: Text) -> Text {
  listed = "{[name]}"
  listed[1..listed.size - 1]
}

// No part of the layer's material may be thinner than the distance, and no tip sharper than the
// angle. A thin tip that's no deeper than the allowance is forgiven.
pub fn min_width(
  take layer: Text,
  distance: Distance,
  angle: Degrees = 90,
  tip_allowance: Distance = 0,
) -> Rule {
  :width(Minimum { layer, distance, angle, tip_allowance })
}

// No gap in the layer may be narrower than the distance, and no notch sharper than the angle. A
// narrow notch that's no deeper than the allowance is forgiven.
pub fn min_spacing(
  take layer: Text,
  distance: Distance,
  angle: Degrees = 90,
  tip_allowance: Distance = 0,
) -> Rule {
  :spacing(Minimum { layer, distance, angle, tip_allowance })
}

// The outer layer has to cover the inner one, and reach at least the margin beyond it on all sides.
// If it ignores holes, the inner layer may come right up to those, but still not lie over them.
pub fn min_margin(
  take inner: Text,
  take outer: Text,
  margin: Distance,
  ignore_holes: Bool = false,
) -> Rule {
  :enclosure(Enclosure { inner, outer, margin, ignore_holes })
}

pub fn Rule.distance(self) -> Distance {
  match self {
    :width(minimum) | :spacing(minimum) => minimum.distance
    :enclosure(enclosure) => enclosure.margin
  }
}

// A margin has none.
pub fn Rule.tip_allowance(self) -> Distance {
  match self {
    :width(minimum) | :spacing(minimum) => minimum.tip_allowance
    :enclosure(_) => 0
  }
}

fn Rule.layer_names(self) -> List<Text> {
  match self {
    :width(minimum) | :spacing(minimum) => [minimum.layer]
    :enclosure(enclosure) => [enclosure.inner, enclosure.outer]
  }
}

Rule is Shown {
  fn text(self) -> Text {
    match self {
      :width(minimum) => "width {minimum.distance} of {minimum.layer}"
      :spacing(minimum) => "spacing {minimum.distance} of {minimum.layer}"
      :enclosure(Enclosure { inner, outer, margin, .. }) =>
        "margin {margin} of {outer} around {inner}"
    }
  }
}
