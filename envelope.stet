// Packs a saved map's numbers into bytes that show any damage. README.md gives the format.

import crc

const magic = "DMAP"
const version: u32 = 1

pub fn pack(numbers: [Int]) -> List<u8> {
  var bytes = copy magic.bytes
  bytes.put_be32(version)
  bytes.put_be64(u64(numbers.size))
  for number in numbers { bytes.put_be64(u64.wrap(number)) }
  bytes.put_be32(crc.crc32(0, bytes))
  bytes
}
