// The bytes in which a heat is saved.
import bytes
import ./heat { Heat }

pub fn encode(heat: Heat) -> List<u8> { bytes.encode(heat) }

// Returns none if the file is damaged.
pub fn decode(saved: [u8]) -> Heat? { bytes.try_decode<Heat>(saved) }

// A saved heat reads back as it was.
claim every heat: Heat { decode(encode(heat)) == heat }

pub proof fn an_altered_byte_is_noticed(heat: Heat, at: Int, byte: u8) {
  spec saved = encode(heat)

  require 0 <= at < saved.size, byte != saved[at]

  claim decode(saved.with_item_at(at, byte)) is none
}

pub proof fn a_file_cut_short_is_noticed(heat: Heat, size: Int) {
  spec saved = encode(heat)

  require 0 <= size < saved.size

  claim decode(saved[..size]) is none
}
