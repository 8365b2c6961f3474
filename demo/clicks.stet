// The first example in README.md.

import densitymap { Density, DensityMap, Point, Rect }

fn main() {
  var clicks = DensityMap(Rect(0, 0, 1024, 1024), node_budget: 1000)
  for i in 0..10_000 { clicks.add(Point(300 + i % 20, 700 + i % 7)) }

  button = clicks.bounds(Rect(290, 690, 330, 720))
  Console.print("{button.lower} to {button.upper} clicks hit the button")

  for spot in clicks.hot_spots(Density { points: 50, per_area: 1 }).first_items(3) {
    Console.print("{spot.rect} had at least {spot.guaranteed}")
  }

  heat = clicks.raster(clicks.region(), columns: 8, rows: 8)
  Console.print("about {heat.at(2, 5).round()} in column 2 of row 5")
}
