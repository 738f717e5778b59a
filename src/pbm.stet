// Reads and writes masks as PBM files, Netpbm's format for one-bit images.
import ./mask { Extent, Mask, Side, Tile, blank_tile, tile_height }

pub table Damage | message: Str {
  not_pbm        | "it isn't a PBM image, which starts with P4 or P1"
  bad_size       | "its width and height must be from 1 to 65535"
  bad_pixel      | "a pixel is neither 0 nor 1"
  cut_short      | "it ends before its last pixel"
  too_long       | "it goes on after its last pixel"
}

const blank = ascii_set(" \t\n\r\u{b}\u{c}")
const digits = ascii_set("0123456789")
const line_ends = ascii_set("\n\r")

// Reads either form: P4, which has 8 pixels in a byte, or P1, which has a digit for each.
pub fn decode(file: [u8]) -> Mask {
  is_packed = file.starts_with("P4")
  if not is_packed and not file.starts_with("P1") { fail Damage.not_pbm }
  (width, after_width) = read_side(file[2..])
  (height, after_height) = read_side(after_width)

  // One blank ends the header. A byte after it is pixels, even if it looks like another.
  rest = without_comment(after_height)
  if not blank.has(rest.first() else fail Damage.cut_short) { fail Damage.bad_size }
  extent = Extent { width, height }
  if is_packed { decode_packed(extent, rest[1..]) } else { decode_digits(extent, rest[1..]) }
}

// Returns the next number of the header, and what follows it.
fn read_side(header: [u8]) -> (Side, [u8]) {
  var rest = header
  while rest.first() is some(byte) and (byte == '#' or blank.has(byte)) {
    rest = if byte == '#' { without_comment(rest) } else { rest[1..] }
  }

  if rest.is_empty() { fail Damage.cut_short }
  end = rest.skip(0, digits)
  number = rest[..end].parse_digits(10) else fail Damage.bad_size
  side = Side.of(number) else fail Damage.bad_size
  (side, rest[end..])
}

fn without_comment(text: [u8]) -> [u8] {
  if text.starts_with("#") { text[(text.find_in(line_ends) else text.size)..] } else { text }
}

simd fn decode_packed(extent: Extent, pixels: [u8]) -> Mask {
  stride = extent.width.ceil_div(8)
  if pixels.size < stride * extent.height { fail Damage.cut_short }
  if not pixels[stride * extent.height..].all(byte => blank.has(byte)) { fail Damage.too_long }
  Mask.of_tiles(
    extent,
    (band, column) => tile_of(pixels[band * tile_height * stride + 4 * column..], stride),
  )
}

// Returns the tile whose first pixel starts `pixels`. A file has the leftmost in the highest bit.
// What it reads beyond the image's edges is dropped later.
inline fn tile_of(pixels: [u8], stride: Size) -> Tile {
  var tile = blank_tile
  if pixels.size >= (tile_height - 1) * stride + 4 {
    for k in 0..tile_height { tile[k] = pixels.load_be32(k * stride) }
  } else {
    for k in 0..min(tile_height, pixels.size.ceil_div(stride)) {
      tile[k] = word_of(pixels[k * stride..])
    }
  }

  for k in 0..tile_height { tile[k] = tile[k].reverse_bits() }
  tile
}

fn word_of(bytes: [u8]) -> u32 {
  var padded = [u8(0); 4]
  for i, byte in bytes.first_items(4) { padded[i] = byte }
  padded.load_be32(0)
}

fn decode_digits(extent: Extent, text: [u8]) -> Mask {
  pixels = text.filter(byte => not blank.has(byte))
  if pixels.any(byte => byte != '0' and byte != '1') { fail Damage.bad_pixel }
  if pixels.size < extent.width * extent.height { fail Damage.cut_short }
  if pixels.size > extent.width * extent.height { fail Damage.too_long }
  Mask.of_pixels(extent, (x, y) => pixels[y * extent.width + x] == '1')
}

pub fn encode(mask: Mask) -> List<u8> {
  var file = "P4\n{mask.extent.width} {mask.extent.height}\n".into_bytes()
  stride = mask.extent.width.ceil_div(8)
  for y in 0..mask.extent.height {
    for column in 0..mask.extent.columns() {
      file.extend(mask.word(y, column).reverse_bits().be_bytes().first_items(stride - 4 * column))
    }
  }

  file
}
