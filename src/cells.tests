import vectors { vec3 }
import ./cone { CenterLine, Cone }
import ./grid { Area }
import ./made_up { cos, sin }

test "a cell has the mean of its points, without strays, skipped patches or unwanted rings" {
  // The cells are 100 mm by 1 degree. These are a height, degrees and a deviation.
  points = [
    (150.0, 90.25, 1.0),
    (160.0, 90.75, 8.0),
    (170.0, 90.5, 60.0),
    (-5.0, 90.5, 1.0),
    (150.0, 4.5, 1.0),
    (900.0, 90.5, 1.0),
    (2400.0, 359.9, -2.0),
  ]

  scan = points.map(((height, degrees, deviation)) => {
    radius = 1000.0 + deviation
    Block.of([vec3(radius * cos(degrees), radius * sin(degrees), height)])
  })

  tube = Cone { bottom_diameter: 2000.0, top_diameter: 2000.0, length: 2400.0 }
  strips = survey_strips(
    scan,
    Gauge.new(tube, CenterLine { bottom: vec3(0.0, 0.0, 0.0) }),
    Grid.new(2400.0, 800.0, 45, skipped: [Area { low: 0.0, high: 800.0, from: 0.0, to: 8.0 }]),
    Bands { tolerance: 5.0, stray: 50.0 },
    [true, false, true],
  )

  var filled = List<(Int, Int, F64, F64)>()
  for index, strip in strips {
    for column, found in strip.means() {
      mean = found else continue
      filled.push((index, column, (360.0 * mean.direction).round_to(2), mean.deviation.round_to(2)))
    }
  }

  expect filled == [(1, 90, 90.5, 4.5), (23, 359, 359.9, -2.0)]
}
