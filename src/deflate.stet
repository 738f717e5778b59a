// Writes a zlib stream (RFC 1950 and 1951) of bytes that come in long runs, without ever holding
// them.
//
// A run is its first byte and then copies from one byte back. All streams share one Huffman code.

pub type Byte = u8 where it < 8

// Some bits of the stream, with the first in the lowest.
data Bits { value: u32, count: u8 }

fn Bits.then(self, next: Bits) -> Bits {
  Bits { value: @value | (next.value << Int(@count)), count: @count + next.count }
}

const end_of_block = 256
const longest_copy = 258
const longest_copy_symbol = 285

// The length of each symbol's code, or 0 if it's never used. These leave no code to spare, as
// readers require, and were chosen for pictures of insects.
table code_length(symbol: Int) -> u8 {
  0 or 1    => 3
  2..=6     => 5
  7 or 256  => 7
  257..=259 => 6
  260..=273 => 7
  274..=284 => 6
  285       => 2
  else      => 0
}

const codes = huffman_codes()

// Codes are numbered in order of length and then of symbol, and are sent from their highest bit.
fn huffman_codes() -> List<Bits> {
  var all = List.filled(longest_copy_symbol + 1, Bits { value: 0, count: 0 }), next: u32 = 0
  for length in u8(1)..=7 {
    next *= 2
    for symbol, edit code in all {
      if code_length(symbol) != length { continue }
      code = highest_first(next, length)
      next += 1
    }
  }

  all
}

fn highest_first(value: u32, count: u8) -> Bits {
  Bits { value: value.reverse_bits() >> (32 - Int(count)), count }
}

// How to copy the last byte from 3 to 258 times.
const copies = List.filled_by(longest_copy - 2, extra => copy_bits(extra))

// `extra` is the length less 3. Its highest three bits choose the symbol, and the rest follow it.
fn copy_bits(extra: Size) -> Bits {
  one_byte_back = Bits { value: 0, count: 1 }
  if extra + 3 == longest_copy { return codes[longest_copy_symbol].then(one_byte_back) }
  low_bits = max(extra.bit_width() - 3, 0)
  codes[257 + 4 * low_bits + (extra >> low_bits)]
    .then(Bits { value: u32(extra % (1 << low_bits)), count: u8(low_bits) })
    .then(one_byte_back)
}

const adler_modulus = 65_521

pub type Stream {
  bytes: List<u8>,
  // The bits that don't yet fill a word.
  pending: u64 = 0,
  pending_count: Size = 0,
  // The last run, which the next may make longer.
  byte: Byte = 0,
  length: Size = 0,
  // The two halves of the Adler-32 checksum.
  sum: Size = 1,
  sum_of_sums: Size = 0,
}

pub fn Stream.new() -> Stream {
  var stream = Stream { bytes: [0x78, 0x01] }

  // There's one block, with its own codes for 286 symbols and one distance. The lengths of those
  // are sent as plain 3-bit numbers, which is a code in which 0 to 7 all have a length of 3.
  for (value, count) in [(1, 1), (2, 2), (286 - 257, 5), (1 - 1, 5), (18 - 4, 4)] {
    stream.put(Bits { value: u32(value), count: u8(count) })
  }

  for length in [16, 17, 18, 0, 8, 7, 9, 6, 10, 5, 11, 4, 12, 3, 13, 2, 14, 1] {
    stream.put(Bits { value: if length < 8 { 3 } else { 0 }, count: 3 })
  }

  for code in codes { stream.put(highest_first(u32(code.count), 3)) }
  stream.put(highest_first(1, 3))
  stream
}

inline fn Stream.put(edit self, bits: Bits) {
  @pending |= u64(bits.value) << @pending_count
  @pending_count += bits.count
  if @pending_count >= 32 {
    @bytes.put_le32(u32.wrap(@pending))
    @pending >>= 32
    @pending_count -= 32
  }
}

pub inline fn Stream.add(edit self, byte: Byte, length: Size) {
  if byte != @byte and length > 0 {
    @end_run()
    @byte = byte
  }

  @length += length
}

fn Stream.end_run(edit self) {
  if @length == 0 { return }
  literal = codes[Int(@byte)]
  @put(literal)
  for _ in 0..(@length - 1) / longest_copy { @put(copies[longest_copy - 3]) }
  rest = (@length - 1) % longest_copy
  if rest >= 3 {
    @put(copies[rest - 3])
  } else {
    for _ in 0..rest { @put(literal) }
  }

  n = @length % adler_modulus
  @sum_of_sums = (@sum_of_sums + n * @sum + Int(@byte) * n * (n + 1) / 2) % adler_modulus
  @sum = (@sum + Int(@byte) * n) % adler_modulus
  @length = 0
}

pub fn Stream.finish(take self) -> List<u8> {
  @end_run()
  @put(codes[end_of_block])
  @bytes.extend(@pending.le_bytes()[..@pending_count.ceil_div(8)])
  @bytes.put_be32(u32(@sum_of_sums * 65_536 + @sum))
  take @bytes
}
