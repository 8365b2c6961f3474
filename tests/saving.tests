import codec
import densitymap { BadBytes, Density, DensityMap, Point, Rect }
import ./helpers/assertions { expect_same }
import ./helpers/samples { five_in_first_corner, map_of, reloaded, square }
import ./helpers/streams { WideStream }

// Stored maps depend on these bytes, which were worked out by another program from the format.
const version_1_sample = """
  444d4150 00000001 000000000000000c
  fffffffffffffffd fffffffffffffffe 0000000000000001 0000000000000004
  0000000000000005 0000000000000001 0000000000000003
  0000000000000005 0000000000000002 0000000000000000 0000000000000000 0000000000000001
  bf6e5d94
  """

fn sample_bytes() -> List<u8> {
  codec.from_hex(version_1_sample.words().list().join("")) else panic("the sample is hex")
}

fn sample_map() -> DensityMap {
  (region, first, last) = (Rect(-3, -2, 1, 4), Point(-3, -2), Point(0, 3))
  var map = map_of(region, [first, first, first, last], node_budget: 5, split_at: 1)
  map.merge(map_of(region, [last], node_budget: 5, split_at: 1))
  map
}

expect sample_map().to_bytes() == sample_bytes()

test "a map takes 76 bytes, and 8 for each node" (stream: WideStream) {
  map = stream.full_map()
  expect map.to_bytes().size == 76 + 8 * map.node_count
}

test "maps with the same cells have the same bytes, whatever points made them" {
  points = [Point(3, 3), Point(2, 0), Point(1, 1), Point(0, 1), Point(0, 0)]
  other = map_of(square(4), points, split_at: 2)
  expect other.to_bytes() == five_in_first_corner().to_bytes()
}

test "bytes of version 1 load" {
  expect_same(DensityMap.from_bytes(sample_bytes()), sample_map())
}

test "a loaded map is the same, and stays so after more points and a merge" (stream: WideStream) {
  var map = stream.full_map(), loaded = reloaded(map)
  expect_same(loaded, map)
  density = Density { points: 1, per_area: 1000 }
  expect loaded.hot_spots(density) == map.hot_spots(density)
  expect loaded.raster(map.region(), 7, 5).counts == map.raster(map.region(), 7, 5).counts
  for point in stream.points().reversed() {
    map.add(point)
    loaded.add(point)
  }

  expect_same(loaded, map)
  map.merge(stream.full_map())
  loaded.merge(reloaded(stream.full_map()))
  expect_same(loaded, map)
}

test "bytes that are cut short, or go on after the end, are refused" {
  bytes = five_in_first_corner().to_bytes()
  for size in 0..bytes.size { expect DensityMap.from_bytes(bytes[..size]) fails :cut_short }
  expect DensityMap.from_bytes(bytes + [0]) fails :trailing_bytes
  expect DensityMap.from_bytes(bytes + bytes) fails :trailing_bytes
}

test "bytes with any one changed to any other value are refused" {
  saved = five_in_first_corner().to_bytes()
  for at, right in saved {
    var bytes = copy saved
    for difference in 1..256 {
      bytes[at] = right ^ u8(difference)
      match at {
        0..4 => expect DensityMap.from_bytes(bytes) fails :not_a_map
        4..8 => expect DensityMap.from_bytes(bytes) fails :unknown_version(_)
        8..16 if bytes[at] > right => expect DensityMap.from_bytes(bytes) fails :cut_short
        8..16 => expect DensityMap.from_bytes(bytes) fails :trailing_bytes
        else => expect DensityMap.from_bytes(bytes) fails :damaged
      }
    }
  }
}

expect DensityMap.from_bytes(each("x", "x,y\n300,700\n301,700\n302,701\n")) fails :not_a_map

// A later version may change everything after its number.
expect DensityMap.from_bytes(['D', 'M', 'A', 'P', 0, 0, 0, 2]) fails :unknown_version(2)
expect "{BadBytes.unknown_version(2)}" == "the saved map has format version 2, and only 1 is known"
expect "{BadBytes.not_a_map}" == "the bytes aren't a saved map"
expect "{BadBytes.cut_short}" == "the saved map is cut short"
expect "{BadBytes.trailing_bytes}" == "there are bytes after the end of the saved map"
expect "{BadBytes.damaged}" == "the saved map is damaged: its checksum doesn't match"
expect "{BadBytes.breaks_rules}" == "the bytes describe a map that breaks the package's rules"
