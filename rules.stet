// What a caller may ask of the layers.

part of necks

// A length in the polygons' own unit. It's never negative.
pub type Distance = judging.Distance

// A whole number of degrees, from 0 to 180.
pub type Degrees = angle.Degrees

pub type Rule = width(Minimum) | spacing(Minimum)

// Edges that meet at a corner break the rule if it's sharper than the angle, whatever the distance.
// Any others break it if they face each other at less than the distance.
pub data Minimum { layer: Text, distance: Distance, angle: Degrees }

// No part of the layer's material may be thinner than the distance, and no tip sharper than the
// angle.
pub fn min_width(take layer: Text, distance: Distance, angle: Degrees = 90) -> Rule {
  :width(Minimum { layer, distance, angle })
}

// No gap in the layer may be narrower than the distance, and no notch sharper than the angle.
pub fn min_spacing(take layer: Text, distance: Distance, angle: Degrees = 90) -> Rule {
  :spacing(Minimum { layer, distance, angle })
}

pub fn Rule.distance(self) -> Distance {
  match self {
    :width(minimum) | :spacing(minimum) => minimum.distance
  }
}

fn Rule.layer_names(self) -> List<Text> {
  match self {
    :width(minimum) | :spacing(minimum) => [minimum.layer]
  }
}

Rule is Shown {
  fn text(self) -> Text {
    match self {
      :width(minimum) => "width {minimum.distance} of {minimum.layer}"
      :spacing(minimum) => "spacing {minimum.distance} of {minimum.layer}"
    }
  }
}
