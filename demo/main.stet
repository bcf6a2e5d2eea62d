// Checks a stencil before it's cut. The unit is a tenth of a millimeter.

import necks { Layer, Polygon, min_margin, min_spacing, min_width }

fn main() {
  // An H with a thin crossbar, an I that crowds it, and an arrow that nearly leaves the sheet.
  letters: List<Polygon> = [
    Polygon.rectangle("H", 30, 30, 50, 130),
    Polygon.rectangle("H crossbar", 40, 77, 100, 83),
    Polygon.rectangle("H", 90, 30, 110, 130),
    Polygon.rectangle("I", 117, 30, 137, 130),
    Polygon("arrow", [(170, 30), (291, 80), (170, 130)]),
  ]

  layers: List<Layer> = [
    Layer { name: "letters", polygons: letters },
    Layer { name: "sheet", polygons: [Polygon.rectangle("blank", 0, 0, 300, 160)] },
  ]

  spots = necks.check(layers, [
    min_width("letters", 10, angle: 60),
    min_spacing("letters", 8),
    min_margin("letters", "sheet", 20),
  ])

  for spot in spots {
    Console.print("{spot}")
    for finding in spot.findings {
      Console.print("  {finding.reason}: {finding.edges.map(edge => "{edge}").join(" and ")}")
    }
  }
}
