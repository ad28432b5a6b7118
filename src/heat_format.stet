// The bytes in which a heat is saved: a mark, the body's size and checksum, and then the body.
import bytes
import crc
import ./heat { Heat }

// Both of its first two bytes differ from an unchecked file's, so one altered byte can't make a
// file pass for one of those.
const mark = "heat"

const header_size = 16

fn header(body: [u8]) -> List<u8> {
  var header = copy mark.bytes
  header.put_be64(u64(body.size))
  header.put_be32(crc.crc32(0, body))
  header
}

// Earlier builds saved just the body, which began with its number of fields and the first's name.
fn is_unchecked(saved: [u8]) -> Bool { saved is [0x84 | 0x85, 0x10, ..] }

pub fn encode(heat: Heat) -> List<u8> {
  body = bytes.encode(heat)
  header(body) + body
}

// Returns none if the file is damaged.
pub fn decode(saved: [u8]) -> Heat? {
  if is_unchecked(saved) { return bytes.try_decode<Heat>(saved) }
  body = try saved.slice(header_size, saved.size)
  if saved[..header_size] != header(body) { return none }
  bytes.try_decode<Heat>(body)
}

// A saved heat reads back as it was.
claim every heat: Heat { decode(encode(heat)) == heat }

pub proof fn an_altered_byte_is_noticed(heat: Heat, at: Int, byte: u8) {
  spec saved = encode(heat)

  require 0 <= at < saved.size, byte != saved[at]

  claim decode(saved.with_item_at(at, byte)) is none

  body = saved[header_size..]
  if at >= header_size { crc.crc32_shows_change(0, body, at - header_size, byte) }
}

pub proof fn a_file_cut_short_is_noticed(heat: Heat, size: Int) {
  spec saved = encode(heat)

  require 0 <= size < saved.size

  claim decode(saved[..size]) is none
}
