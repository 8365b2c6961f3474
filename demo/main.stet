// Maps a million made-up lightning strikes, from two storms, in at most 2,000 cells.

import densitymap { Density, DensityMap, Point, Raster, Rect }
import random

const km = 1000  // Coordinates are in meters.

fn near(edit rng: random.Rng, center: Int, spread: Int) -> Int {
  center + ((rng.normal() * F64(spread)).to_int() else panic("a normal draw is small"))
}

fn next_strike(edit rng: random.Rng) -> Point {
  match rng.below(10) {
    0..=5 => Point(near(edit rng, 160 * km, 45 * km), near(edit rng, 170 * km, 30 * km))
    6..=8 => Point(near(edit rng, 380 * km, 10 * km), near(edit rng, 370 * km, 10 * km))
    else => Point(rng.below(600 * km), rng.below(600 * km))
  }
}

// Each shade stands for three times as many strikes as the one before.
fn print_heat_map(raster: Raster) {
  shades = " .:-=+*#@"
  for row in 0..raster.rows {
    var line = ""
    for column in 0..raster.columns {
      level = (raster.at(column, row) / 15.0).ln() / F64(3).ln()
      line.push(shades[level.to_int_clamped(0, shades.size - 1)])
    }

    Console.print("|{line}|")
  }
}

fn main() {
  var map = DensityMap(Rect(0, 0, 512 * km, 512 * km), node_budget: 2000)
  county = Rect(100 * km, 120 * km, 230 * km, 250 * km)

  var rng = random.new(1), off_map = 0, in_county = 0
  for _ in 0..1_000_000 {
    strike = next_strike(edit rng)
    map.add(strike) catch _ { off_map += 1 }
    if county.has(strike) { in_county += 1 }
  }

  print_heat_map(map.raster(map.region(), columns: 64, rows: 32))
  Console.print(
    "{map.total()} strikes are in {map.node_count} cells, and {off_map} were off the map."
  )

  bounds = map.bounds(county)
  Console.print("The county had {bounds.lower} to {bounds.upper}. The true count is {in_county}.")

  spots = map.hot_spots(Density { points: 300, per_area: km * km })
  Console.print("{spots.size} cells had 300 or more strikes per square km. The densest are:")
  for spot in spots.first_items(3) {
    Console.print("  {spot.rect}, with at least {spot.guaranteed}")
  }
}
