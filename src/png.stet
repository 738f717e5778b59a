// Writes PNG images that have a palette.
import crc
import gzip

pub type Rgb = [u8; 3]

const signature: [u8; 8] = [0x89, 'P', 'N', 'G', '\r', '\n', 0x1a, '\n']
const max_chunk_bytes = 1 << 20

// `paint` is given each row's number and pixels, which start as 0, and sets them to palette
// indexes.
pub fn encode(width: u32, height: u32, palette: [Rgb], paint: fn(Size, edit [u8])) -> List<u8> {
  // A row starts with a byte that stays 0, to say that it isn't filtered.
  stride = Int(width) + 1
  var rows = List.filled(stride * height, u8(0))
  for y in 0..Int(height) { paint(y, edit rows[y * stride + 1..(y + 1) * stride]) }

  // A pixel is 8 bits and an index. The compression, filtering and order are the standard ones.
  var file = copy signature[..]
  add_chunk(edit file, "IHDR", concat([width.be_bytes(), height.be_bytes(), [8, 3, 0, 0, 0]]))
  add_chunk(edit file, "PLTE", palette.flat_map(color => copy color[..]))
  for piece in gzip.compress(rows, format: :zlib).chunks(max_chunk_bytes) {
    add_chunk(edit file, "IDAT", piece)
  }

  add_chunk(edit file, "IEND", [])
  file
}

fn add_chunk(edit file: List<u8>, kind: Str, body: [u8]) {
  file.put_be32(u32(body.size))
  file.extend(kind)
  file.extend(body)
  file.put_be32(crc.crc32(crc.crc32(0, kind), body))
}
