// Packs a saved map's numbers into bytes that show any damage. README.md gives the format.

import crc

const magic = "DMAP"
const version: u32 = 1

const version_at = 4
const count_at = 8
const header_size = 16
const checksum_size = 4

pub type BadBytes =
  | not_a_map
  | unknown_version(u32)
  | cut_short
  | trailing_bytes
  | damaged
  | breaks_rules

pub BadBytes is Shown {
  fn text(self) -> Text {
    match self {
      :not_a_map => "the bytes aren't a saved map"
      :unknown_version(found) =>
        "the saved map has format version {found}, and only {version} is known"
      :cut_short => "the saved map is cut short"
      :trailing_bytes => "there are bytes after the end of the saved map"
      :damaged => "the saved map is damaged: its checksum doesn't match"
      :breaks_rules => "the bytes describe a map that breaks the package's rules"
    }
  }
}

pub fn pack(numbers: [Int]) -> List<u8> {
  claim result.size == header_size + 8 * numbers.size + checksum_size
  claim unpack(result) == numbers

  var bytes = copy magic.bytes
  bytes.put_be32(version)
  bytes.put_be64(u64(numbers.size))
  spec header = bytes
  for at, number in numbers {
    invariant bytes.size == header_size + 8 * at and bytes[..header_size] == header
    invariant every done in 0..at { number_at(bytes, done) == numbers[done] }

    bytes.put_be64(u64.wrap(number))
  }

  bytes.put_be32(crc.crc32(0, bytes))
  proof unpacks_as(bytes, numbers)
  bytes
}

pub fn unpack(bytes: [u8]) -> List<Int> fails BadBytes {
  claim succeeds == (fault(bytes) is none)
  claim if succeeds {
    bytes.size == header_size + 8 * result.size + checksum_size
      and every at, number in result { number == number_at(bytes, at) }
  }

  if fault(bytes) is some(found) { fail found }
  List.filled_by((bytes.size - header_size - checksum_size) / 8, at => number_at(bytes, at))
}

fn fault(bytes: [u8]) -> BadBytes? {
  if bytes.first_items(magic.size) != magic.bytes.first_items(bytes.size) { return :not_a_map }
  found_version = bytes.be32(version_at) else return :cut_short
  if found_version != version { return :unknown_version(found_version) }

  count = bytes.be64(count_at) else return :cut_short
  full_size = header_size + 8 * i128(count) + checksum_size
  if bytes.size < full_size { return :cut_short }
  if bytes.size > full_size { return :trailing_bytes }

  end = bytes.size - checksum_size
  if bytes.load_be32(end) != crc.crc32(0, bytes[..end]) { return :damaged }
  none
}

fn number_at(bytes: [u8], at: Int) -> Int {
  proved require 0 <= at, header_size + 8 * at + 8 <= bytes.size

  Int.wrap(bytes.load_be64(header_size + 8 * at))
}

proof fn unpacks_as(bytes: [u8], numbers: [Int]) {
  require bytes.size == header_size + 8 * numbers.size + checksum_size, bytes.size <= 1 << 48
  require fault(bytes) is none, every at, number in numbers { number_at(bytes, at) == number }
  claim unpack(bytes) == numbers
}

pub proof fn only_one_size_unpacks(shorter: [u8], longer: [u8]) {
  require shorter.size < longer.size, shorter == longer[..shorter.size]
  claim fault(shorter) is not none or fault(longer) is not none
}

pub proof fn changed_byte_shows(bytes: [u8], changed: [u8], at: Int) {
  require 0 <= at < bytes.size, changed.size == bytes.size
  require changed[at] != bytes[at], changed == bytes.with_item_at(at, changed[at])
  claim fault(bytes) is not none or fault(changed) is not none

  end = bytes.size - checksum_size
  if at < end { crc.crc32_shows_change(0, bytes[..end], at, changed[at]) }
}
