// Claims that span several calls of `to_bytes` and `from_bytes`.

part of densitymap

// Whether two maps have the same region, budget, thresholds and cells.
pub spec fn is_same(a: DensityMap, b: DensityMap) -> Bool {
  a.region() == b.region()
    and a.node_budget == b.node_budget
    and a.split_at == b.split_at
    and a.split_threshold == b.split_threshold
    and all_cells(a.root) == all_cells(b.root)
}

pub proof fn same_maps_have_the_same_bytes(a: DensityMap, b: DensityMap) {
  require is_same(a, b)
  claim a.to_bytes() == b.to_bytes()

  load_proofs.weights_are_guarantees(a.root)
  load_proofs.weights_are_guarantees(b.root)
}

pub proof fn saved_map_loads(map: DensityMap, rect: Rect) {
  require map.total() <= 1 << 62
  claim if map.to_bytes() returns bytes {
    DensityMap.from_bytes(bytes) returns loaded
      and is_same(loaded, map)
      and loaded.bounds(rect) == map.bounds(rect)
  }

  prove every root: Node {
    if load_proofs.is_alike(root, map.root) {
      all_cells(root) == all_cells(map.root)
        and count_enclosed(root, rect) == count_enclosed(map.root, rect)
        and count_overlapped(root, rect) == count_overlapped(map.root, rect)
    }
  } by {
    load_proofs.alike_families_agree(root, map.root, rect)
  }
}

// A map that never took in another keeps the cap on its cells' own counts.
pub proof fn loading_is_no_merge(map: DensityMap) {
  require map.total() <= 1 << 62, not map.is_merged
  claim if map.to_bytes() returns bytes {
    DensityMap.from_bytes(bytes) returns loaded and not loaded.is_merged
  }

  prove every root: Node {
    if load_proofs.is_alike(root, map.root) { is_capped(root, map.split_threshold) }
  } by {
    load_proofs.alike_families_are_capped(root, map.root, map.split_threshold)
  }
}

// So a saved map is refused if it's cut short, or has anything after its end.
pub proof fn only_one_size_loads(shorter: [u8], longer: [u8]) {
  require shorter.size < longer.size, shorter.is_prefix_of(longer)
  claim DensityMap.from_bytes(shorter) fails _ or DensityMap.from_bytes(longer) fails _

  // They share a header, which gives the size.
  envelope.only_one_size_unpacks(shorter, longer)
}

pub proof fn changed_byte_is_refused(bytes: [u8], changed: [u8], at: Int, byte: u8) {
  require 0 <= at < bytes.size, byte != bytes[at], changed == bytes.with_item_at(at, byte)
  claim if DensityMap.from_bytes(bytes) succeeds { DensityMap.from_bytes(changed) fails _ }

  envelope.changed_byte_shows(bytes, changed, at)
}
