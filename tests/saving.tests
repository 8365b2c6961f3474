import codec
import densitymap { DensityMap, Point, Rect }
import ./streams { WideStream, five_in_first_corner, map_of, small_map }

// Stored maps depend on these bytes, which were worked out by another program from the format.
const version_1_sample = """
  444d4150 00000001 000000000000000c
  fffffffffffffffd fffffffffffffffe 0000000000000001 0000000000000004
  0000000000000005 0000000000000001 0000000000000003
  0000000000000005 0000000000000002 0000000000000000 0000000000000000 0000000000000001
  bf6e5d94
  """

fn sample_bytes() -> List<u8> {
  codec.from_hex(version_1_sample.words().list().join("")) else panic("the sample is hex")
}

fn sample_map() -> DensityMap {
  (region, first, last) = (Rect(-3, -2, 1, 4), Point(-3, -2), Point(0, 3))
  var map = map_of(region, 5, 1, [first, first, first, last])
  map.merge(map_of(region, 5, 1, [last]))
  map
}

expect sample_map().to_bytes() == sample_bytes()
expect five_in_first_corner().to_bytes().size <= 236

test "a map takes 76 bytes, and 8 for each node" (stream: WideStream) {
  map = stream.full_map()
  expect map.to_bytes().size == 76 + 8 * map.node_count
}

test "maps with the same cells have the same bytes, whatever points made them" {
  other = small_map([Point(3, 3), Point(2, 0), Point(1, 1), Point(0, 1), Point(0, 0)])
  expect other.to_bytes() == five_in_first_corner().to_bytes()
}
