// Reads and writes bits in a run of bytes, lowest bit first.

// Every access is one unaligned 64-bit load or store, so the bytes need this many spare ones after
// the last that's used.
pub const padding = 8

// A load that starts inside a byte yields at least this many bits.
pub const window_size = 56

pub type Width = Int where 0 <= it <= window_size

pub fn low_mask(width: Width) -> u64 { (u64(1) << width) - 1 }

pub inline fn load(bytes: [u8], at: Size, width: Width) -> u64 {
  (bytes.load_le64(at / 8) >> (at % 8)) & low_mask(width)
}

// Sets the bits that are set in value, starting at a position.
pub fn set(edit bytes: [u8], at: Size, value: u64) {
  require value < 1 << window_size

  bytes.store_le64(at / 8, bytes.load_le64(at / 8) | (value << (at % 8)))
}

// The position of the set bit that has `rank` set bits below it.
pub inline fn select(word: u64, rank: Size) -> Size {
  require rank < word.count_ones()

  // Each byte of totals counts the bits that are set in that byte of word, and in those below it.
  var counts = word - ((word >> 1) & 0x5555_5555_5555_5555)
  counts = (counts & 0x3333_3333_3333_3333) + ((counts >> 2) & 0x3333_3333_3333_3333)
  totals = ((counts + (counts >> 4)) & 0x0f0f_0f0f_0f0f_0f0f) *% each_byte

  // A byte's top bit survives this subtraction if its total is at most rank.
  passed = (((u64(rank) * each_byte) | top_bits) - totals) & top_bits
  shift = 8 * passed.count_ones()
  rank_in_byte = rank - Int(u8.wrap((totals <<% 8) >> shift))
  shift + positions_in_byte[u8.wrap(word >> shift)][rank_in_byte]
}

const each_byte: u64 = 0x0101_0101_0101_0101
const top_bits: u64 = 0x8080_8080_8080_8080
const positions_in_byte: [[u8; 8]; 256] = list_positions()

fn list_positions() -> [[u8; 8]; 256] {
  var positions = [[u8(0); 8]; 256]
  for byte in 0..256 {
    for bit in reverse 0..8 {
      if (byte >> bit) & 1 == 1 {
        positions[byte][u8(byte % (1 << bit)).count_ones()] = u8(bit)
      }
    }
  }

  positions
}
